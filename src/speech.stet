// What deputies say to one another. It's heard during a bow too.
import ./names { Name }
import ./refusal { Refusal }
import ./state { State }

pub fn say(edit state: State, name: Name, words: Str) {
  claim state.has_only_news_since(old state)

  present = state.palace.deputies_in(state.person(name).room)
  state.quote([name], "You say", words)
  state.quote(present.filter(each => each != name), "{name} says", words)
}

pub fn shout(edit state: State, name: Name, words: Str) {
  claim state.has_only_news_since(old state)

  state.quote([name], "You shout", words)
  state.quote(state.palace.deputies().filter(each => each != name), "{name} shouts", words)
}

pub fn tell(edit state: State, name: Name, other: Name, words: Str) {
  claim state.has_only_news_since(old state)

  if state.palace.find(:deputy(other)) is none { fail Refusal("{other} isn't on duty.") }
  state.quote([name], "You send {other} a note", words)
  state.quote([other], "A note from {name}", words)
}
