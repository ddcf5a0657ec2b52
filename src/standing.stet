// Getting people into position before a sneeze.
import ./cast { Who }
import ./names { Name }
import ./palace { Person }
import ./prose
import ./refusal { Refusal }
import ./rooms { has_door, Room }
import ./state { State }
import ./views

pub fn stand_by_door(edit state: State, name: Name, door: Room) {
  spec before = old state.palace
  spec me = (old state).person(name)
  claim succeeds == (has_door(me.room, door) and not before.is_bowing(me.room))
  claim if succeeds { state.palace.only_moved(before, Person { ..me, door }) }

  room = state.person(name).room
  check_upright(state, room)
  if not has_door(room, door) { fail Refusal(views.no_such_door(room, door)) }
  state.palace.stand_by_door(state.position(name), door)
  state.tell(name, "You stand by the {door.name} door.")
  state.show_room(room, name, "{name} drifts toward the {door.name} door.")
}

pub fn stand_beside(edit state: State, name: Name, other: Who) {
  spec before = old state.palace
  spec me = (old state).person(name)
  claim succeeds == (before.are_together(me.who, other) and not before.is_bowing(me.room))
  claim if succeeds and before.entry(other) is some(host) {
    state.palace.only_moved(before, Person { ..me, door: host.door })
      and state.palace.are_neighbours(me.who, other)
  }

  room = state.person(name).room
  check_upright(state, room)
  at = state.find_company(name, other)

  // allow(slow-guard): it looks through ten rooms at most.
  state.palace.join(state.position(name), at, :right)
  state.tell(
    name,
    "You now have {other.title()} on your left, by the {state.person(name).door.name} door.",
  )
  state.show_room(room, name, "{name} sidles up on the right of {other.title()}.")
}

pub fn beckon(edit state: State, name: Name, other: Who) {
  spec before = old state.palace
  spec me = (old state).person(name)
  spec is_tempted = other is :courtier(courtier) and me.holding == courtier.fancy
  claim succeeds
    == (is_tempted and before.are_together(me.who, other) and not before.is_bowing(me.room))
  claim if succeeds and before.entry(other) is some(guest) {
    state.palace.only_moved(before, Person { ..guest, door: me.door })
      and state.palace.are_neighbours(me.who, other)
  }

  me = state.person(name)
  check_upright(state, me.room)
  at = state.find_company(name, other)
  :courtier(courtier) = other else fail Refusal("Deputies can't be beckoned. Try bargaining.")
  title = prose.capitalized(courtier.title)
  fancy = courtier.fancy.title()
  if me.holding != courtier.fancy {
    fail Refusal("{title} comes only to someone holding {fancy}.")
  }

  // allow(slow-guard): it looks through ten rooms at most.
  state.palace.join(at, state.position(name), :left)
  state.tell(
    name,
    "{title} comes to stand on your left, by the {me.door.name} door, eyeing {fancy}.",
  )
  state.show_room(me.room, name, "{name} lures {courtier.title} to the {me.door.name} door.")
}

fn check_upright(state: State, room: Room) {
  if state.palace.is_bowing(room) { fail Refusal("Nobody changes places during a bow.") }
}
