// Rewards the ambitions that have come true, whoever brought that about.
import ./conduct
import ./deputies
import ./names { Name }
import ./news { News }
import ./prose
import ./state { State }
import ./views

// A deputy who is off duty is rewarded when they come back, if it's still true then.
pub fn award(edit state: State) {
  // Until someone on duty has succeeded, nobody's ambition makes any difference.
  claim if every name in (old state).palace.deputies() {
    not (old state).deputy(name).has_succeeded(old state.palace)
  } {
    identical(state, old state)
  }

  claim conduct.surplus(old state, state) == 0
  claim every each: Name { state.to_spend(each) >= (old state).to_spend(each) }
  claim state.has_same_seals(old state)

  for name in state.palace.deputies() {
    invariant conduct.surplus(old state, state) == 0
    invariant every each: Name { state.to_spend(each) >= (old state).to_spend(each) }
    invariant state.has_same_seals(old state)

    if state.deputy(name).has_succeeded(state.palace) { reward(edit state, name) }
  }
}

fn reward(edit state: State, name: Name) {
  claim state.has_only_credited(old state, name, 2) and conduct.surplus(old state, state) == 0
  claim state.has_same_seals(old state)

  var deputy = state.deputy(name)

  // allow(slow-guard): it looks through the people in the palace twice at most.
  achieved = deputy.take_honour(state.palace)
  state.edit_deputy(name, row => { row = deputy })

  state.gazette.record_honour(name, deputy.honours, achieved)
  state.tell_others(name, "*** {name} has achieved a secret ambition: to {achieved.wish}.")
  state.tell(name, "*** You have achieved your ambition: to {achieved.wish}.")
  state.tell_everyone("    The Gazette explains: {achieved.excuse()}")
  brought = prose.favours(deputies.favours_per_honour)
  state.tell(name, "The honour brings you {brought}. You have {deputy.favours} to spend.")
  remind(edit state, name, "")
}

// Tells a deputy their ambition, unless they're about to be rewarded for it.
pub fn remind(edit state: State, name: Name, preface: Str) fails nothing uses nothing {
  // It tells nobody else, and does nothing else.
  claim before News.add(_, notice) { notice.audience == [name] }
  claim state.has_only_news_since(old state)

  deputy = state.deputy(name)
  if not deputy.has_succeeded(state.palace) { state.tell(name, preface + views.ambition(deputy)) }
}
