// Changing a deputy's name. All that's theirs is kept under it, so it all moves in one change.
import ./conduct
import ./names { Name }
import ./offers
import ./refusal { Refusal }
import ./reservations { Reservation }
import ./state { State }

pub fn rename(edit state: State, name: Name, new_name: Name) {
  spec before = old state

  // Nobody's name is taken from them, and any other can be had.
  claim succeeds == (new_name != name and before.deputies.row(new_name) is none)
  claim if fails { identical(state, before) }

  // Their whole entry on the roll moves, seal and all, and no copy is left under the old name.
  claim if succeeds {
    state.deputies.row(new_name) == before.deputies.row(name) and state.deputies.row(name) is none
  }

  claim every other: Name {
    other == name or other == new_name or state.deputies.row(other) == before.deputies.row(other)
  }

  // Nobody moves, lets go of anything or stops bowing.
  claim if succeeds {
    state.palace.only_renamed(before.palace, before.position(name), new_name)
  }

  // Their orders, offers and reservation are still theirs, and nobody else's have changed.
  claim if succeeds { state.backlog.only_renamed(before.backlog, name, new_name) }
  claim if succeeds {
    spec keys = offers.possible_keys(before.backlog, name)
    offers.are_renamed(state.offers, before.offers, keys, name, new_name)
  }

  claim if succeeds {
    every number: Int {
      spec was = before.reservations.held.row(number)
      state.reservations.held.row(number)
        == if before.reservations.held_by(name) == number and was is some(it) {
          some(Reservation { ..it, holder: new_name })
        } else {
          was
        }
    }
  }

  // They're as short of breath as they were.
  claim if succeeds and before.breathless.row(name) is some(spell) {
    state.breathless.row(new_name) == spell and state.breathless.row(name) is none
  }

  claim if succeeds { conduct.surplus(before, state) == 0 }

  if new_name == name { fail Refusal("You are already Deputy {name}.") }
  if state.deputies.has(new_name) {
    fail Refusal("There's already a Deputy {new_name}. Pick another name.")
  }

  offers.rename(edit state, name, new_name)
  state.rename_on_roll(name, new_name)

  // allow(slow-guard): it looks once through the people in the palace, who are about 200 at most.
  state.palace.rename(state.position(name), new_name)
  state.backlog.rename(name, new_name)
  state.gazette.rename(name, new_name)
  state.reservations.rename(name, new_name)
  state.forget_start_of_news(name)
  state.mark_start_of_news(new_name)
  if state.breathless.get(name) is some(spell) {
    state.breathless.remove(name)
    state.breathless.put(new_name, spell)
  }

  state.tell(
    new_name,
    "You are now Deputy {new_name}."
      + "\nTo come back, give the name {new_name} at the gate, with the same seal.",
  )
  state.tell_others(new_name, "Deputy {name} is now Deputy {new_name}.")
}
