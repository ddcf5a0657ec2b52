// Taking, dropping and giving. A bow doesn't stop any of it, and nobody sees who did it.
import ./cast { Who }
import ./names { Name }
import ./palace { Person }
import ./prose
import ./refusal { Refusal }
import ./state { State }
import ./things { Thing }

pub fn pick_up(edit state: State, name: Name, thing: Thing) {
  me = state.person(name)
  if me.holding == thing { fail Refusal("You already have {thing.title()}.") }
  grows_here = thing.flower()?.bed == me.room
  if not grows_here and state.palace.holder_in(me.room, thing) is some(at) {
    return pilfer(edit state, name, thing, at)
  }

  if me.holding is not none { drop(edit state, name) }
  if not state.palace.pick_up(state.position(name), thing) {
    fail Refusal(
      "You can't find {if thing.is_flower() { "any" } else { "the" }} {thing.name} here."
    )
  }

  state.tell(name, "You pick up {thing.title()}.")
  state.show_room(me.room, name, "{name} picks up {thing.title()}.")
}

fn pilfer(edit state: State, name: Name, thing: Thing, from: Size) {
  victim = state.palace.people[from].who
  if not state.palace.is_bowing(state.person(name).room) {
    fail Refusal("One doesn't snatch from {victim.title()}. Not while anyone is looking.")
  }

  if state.person(name).holding is not none { drop(edit state, name) }
  state.palace.hand_over(from, state.position(name))
  state.tell(name, "Going by feel, you ease {thing.title()} away from {victim.title()}.")
  if victim is :deputy(other) {
    state.tell(other, "Someone eases {thing.title()} out of your hands.")
  }
}

pub fn drop(edit state: State, name: Name, named: Thing? = none) {
  me = state.person(name)
  thing = held_by(me, named)
  state.palace.put_down(state.position(name))
  state.tell(
    name,
    "You put down {thing.title()}{if thing.is_flower() { ", which wilt" } else { "" }}.",
  )
  state.show_room(me.room, name, "{name} puts down {thing.title()}.")
}

pub fn give(edit state: State, name: Name, named: Thing?, receiver: Who) {
  me = state.person(name)
  thing = held_by(me, named)
  at = state.find_company(name, receiver)
  :deputy(other) = receiver else fail Refusal(
    "{prose.capitalized(receiver.title())} can't accept gifts. Only a double obliges a courtier."
  )

  if state.palace.people[at].holding is not none { fail Refusal("{other}'s hands are full.") }
  state.palace.hand_over(state.position(name), at)
  state.tell(name, "You give {thing.title()} to {other}.")
  state.show_room(me.room, name, "{name} gives {thing.title()} to {other}.")
  if state.palace.is_bowing(me.room) {
    state.tell(other, "Someone presses {thing.title()} into your hands.")
  }
}

// A double may have changed what's in a deputy's hands while they were typing.
fn held_by(person: Person, named: Thing?) -> Thing {
  thing = person.holding else fail Refusal("Your hands are empty.")
  if named is not none and named != thing { fail Refusal("What you have is {thing.title()}.") }
  thing
}
