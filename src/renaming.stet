// Changing a deputy's name. All that's theirs is kept under it, so it all moves in one change.
import ./names { Name }
import ./offers
import ./refusal { Refusal }
import ./state { State }

pub fn rename(edit state: State, name: Name, new_name: Name) {
  if new_name == name { fail Refusal("You are already Deputy {name}.") }
  if state.deputies.has(new_name) {
    fail Refusal("There's already a Deputy {new_name}. Pick another name.")
  }

  state.rename_on_roll(name, new_name)
  state.palace.rename(state.position(name), new_name)
  state.backlog.rename(name, new_name)
  state.gazette.rename(name, new_name)
  state.reservations.rename(name, new_name)
  offers.rename(edit state.offers, state.backlog, name, new_name)

  state.tell(
    new_name,
    "You are now Deputy {new_name}."
      + "\nTo come back, give the name {new_name} at the gate, with the same seal.",
  )
  state.tell_others(new_name, "Deputy {name} is now Deputy {new_name}.")
}
