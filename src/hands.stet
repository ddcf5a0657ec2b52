// Taking, dropping and giving.
import ./cast { Who }
import ./names { Name }
import ./prose
import ./refusal { Refusal }
import ./state { State }
import ./things { Thing }

pub fn pick_up(edit state: State, name: Name, thing: Thing) {
  me = state.person(name)
  if me.holding == thing { fail Refusal("You already have {thing.title()}.") }
  if state.palace.circle(me.room).first_where(other => other.holding == thing) is some(holder) {
    fail Refusal("One doesn't snatch from {holder.who.title()}. Not while anyone is looking.")
  }

  if me.holding is not none { drop(edit state, name) }
  if not state.palace.pick_up(state.position(name), thing) {
    fail Refusal("You can't find {thing.title()} here.")
  }

  state.tell(name, "You pick up {thing.title()}.")
  state.show_room(me.room, name, "{name} picks up {thing.title()}.")
}

pub fn drop(edit state: State, name: Name) {
  me = state.person(name)
  thing = me.holding else fail Refusal("Your hands are empty.")
  state.palace.put_down(state.position(name))
  state.tell(name, "You put down {thing.title()}.")
  state.show_room(me.room, name, "{name} puts down {thing.title()}.")
}

pub fn give(edit state: State, name: Name, receiver: Who) {
  me = state.person(name)
  thing = me.holding else fail Refusal("Your hands are empty.")
  at = state.find_company(name, receiver)
  :deputy(other) = receiver else fail Refusal(
    "{prose.capitalized(receiver.title())} can't accept gifts. Only a double obliges a courtier."
  )

  if state.palace.people[at].holding is not none { fail Refusal("{other}'s hands are full.") }
  state.palace.hand_over(state.position(name), at)
  state.tell(name, "You give {thing.title()} to {other}.")
  state.show_room(me.room, name, "{name} gives {thing.title()} to {other}.")
}
