// Rewards the ambitions that have come true, whoever brought that about.
import ./ambitions
import ./names { Name }
import ./state { State }
import ./views

// A deputy who is off duty is rewarded when they come back, if it's still true then.
pub fn award(edit state: State) {
  for name in state.palace.deputies() {
    if state.deputy(name).ambition.is_met(state.palace) { reward(edit state, name) }
  }
}

fn reward(edit state: State, name: Name) {
  achieved = state.deputy(name).ambition
  next = ambitions.choose(state.palace)
  state.edit_deputy(name, deputy => {
    deputy.honours += 1
    deputy.ambition = next
  })

  state.gazette.record_honour(name, state.deputy(name).honours, achieved)
  state.tell_others(name, "*** {name} has achieved a secret ambition: to {achieved.wish}.")
  state.tell(name, "*** You have achieved your ambition: to {achieved.wish}.")
  state.tell_everyone("    The Gazette explains: {achieved.excuse()}")
  state.tell(name, views.ambition(state.deputy(name)))
}
