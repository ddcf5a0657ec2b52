// Taking, dropping and giving. A bow doesn't stop any of it, and nobody sees who did it.
import ./cast { Who }
import ./commands { Source }
import ./conduct
import ./names { Name }
import ./palace { Dropped, Palace, Person }
import ./prose
import ./refusal { Refusal }
import ./rooms { Room }
import ./state { State }
import ./things { Thing }

pub fn pick_up(edit state: State, name: Name, thing: Thing, source: Source) {
  spec before = old state.palace
  spec me = (old state).person(name)
  spec is_free = if thing.is_flower() {
    thing.flower()?.bed == me.room
  } else {
    before.floor.has(Dropped { thing, room: me.room })
  }

  spec is_held_here =
    before.people.any(person => person.room == me.room and person.holding == thing)
  spec is_within_reach = match source {
    :anywhere => is_free or (is_held_here and before.is_bowing(me.room))
    :person(who) => before.are_together(me.who, who)
      and before.entry(who)?.holding == thing
      and before.is_bowing(me.room)
    :floor => is_free
    :room(room) => room == me.room and is_free
  }

  claim succeeds == (me.holding != thing and is_within_reach)
  claim if succeeds {
    state.palace.entry(me.who) == Person { ..me, holding: thing }
  }

  // What they held before is put down, and all else stays on the floor.
  claim if succeeds {
    every each: Dropped {
      each.thing == thing
        or state.palace.floor.has(each) == palace.floor_after_drop(before.floor, me).has(each)
    }
  }

  // `State.rules` says this too, but its proof is too long for the prover without it.
  claim if succeeds { conduct.keeps_floor(old state, state) }

  // Anyone else can only lose that thing, and only during a bow in the same room. If a holder is
  // named, nobody else loses anything, and if a place is, nobody does.
  claim every who: Who {
    who == me.who
      or state.palace.entry(who) == before.entry(who)
      or (before.is_bowing(me.room)
        and (source is :anywhere or source == :person(who))
        and before.entry(who) is some(victim)
        and victim.room == me.room
        and victim.holding == thing
        and state.palace.entry(who) == Person { ..victim, holding: none })
  }

  me = state.person(name)
  if me.holding == thing { fail Refusal("You already have {thing.title()}.") }
  if find_victim(state, name, thing, source) is some(at) {
    return pilfer(edit state, name, thing, at)
  }

  if me.holding is not none { drop(edit state, name) }
  if not state.palace.pick_up(state.position(name), thing) {
    fail Refusal("You can't find {missing(thing)} here.")
  }

  state.tell(name, "You pick up {thing.title()}.")
  state.show_room(me.room, name, "{name} picks up {thing.title()}.")
}

// The position of whoever the thing would be taken from. Returns none if it's to be looked for on
// the floor or in a flower bed.
fn find_victim(state: State, name: Name, thing: Thing, source: Source) -> Size? {
  here = state.person(name).room
  match source {
    :anywhere => holder_of(state.palace, here, thing)
    :person(who) => {
      at = state.find_company(name, who)
      if state.palace.people[at].holding == thing { return at }
      fail Refusal("{prose.capitalized(who.title())} doesn't have {missing(thing)}.")
    }
    :room(room) if room != here => fail Refusal("You aren't {room.place}.")
    :floor | :room(_) => {
      if holder_of(state.palace, here, thing) is none { return none }
      fail Refusal("You can't find {missing(thing)} on the floor.")
    }
  }
}

// Flowers that grow in the room are picked, whoever else there has some.
fn holder_of(palace: Palace, room: Room, thing: Thing) -> Size? {
  if thing.flower()?.bed == room { none } else { palace.holder_in(room, thing) }
}

fn missing(thing: Thing) -> Text {
  if thing.is_flower() { "any {thing.name}" } else { thing.title() }
}

fn pilfer(edit state: State, name: Name, thing: Thing, from: Size) {
  // This shortens the proof of `pick_up`.
  spec me = (old state).person(name)
  spec was = (old state.palace.people)[from]
  claim if succeeds and was.who != me.who {
    state.palace.entry(me.who) == Person { ..me, holding: was.holding }
  }

  victim = state.palace.people[from].who
  if not state.palace.is_bowing(state.person(name).room) {
    fail Refusal("One doesn't snatch from {victim.title()}. Not while anyone is looking.")
  }

  if state.person(name).holding is not none { drop(edit state, name) }
  state.palace.hand_over(from, state.position(name))
  state.tell(name, "Going by feel, you ease {thing.title()} away from {victim.title()}.")
  if victim is :deputy(other) {
    state.tell(other, "Someone eases {thing.title()} out of your hands.")
  }
}

pub fn drop(edit state: State, name: Name, named: Thing? = none) {
  spec before = old state.palace
  spec me = (old state).person(name)
  claim succeeds == (me.holding is not none and (named is none or named == me.holding))
  claim if succeeds {
    state.palace.entry(me.who) == Person { ..me, holding: none }
      and state.palace.floor == palace.floor_after_drop(before.floor, me)
  }

  claim state.palace.differs_only_in(before, me.who)

  me = state.person(name)
  thing = held_by(me, named)
  state.palace.put_down(state.position(name))
  state.tell(
    name,
    "You put down {thing.title()}{if thing.is_flower() { ", which wilt" } else { "" }}.",
  )
  state.show_room(me.room, name, "{name} puts down {thing.title()}.")
}

pub fn give(edit state: State, name: Name, named: Thing?, receiver: Who) {
  spec before = old state.palace
  spec me = (old state).person(name)
  spec can_receive = receiver is :deputy(_)
    and before.are_together(me.who, receiver)
    and before.entry(receiver)?.holding is none
  claim succeeds
    == (can_receive and me.holding is not none and (named is none or named == me.holding))
  claim if succeeds and before.entry(receiver) is some(them) {
    state.palace.entry(me.who) == Person { ..me, holding: none }
      and state.palace.entry(receiver) == Person { ..them, holding: me.holding }
  }

  claim every who: Who {
    who == me.who or who == receiver or state.palace.entry(who) == before.entry(who)
  }

  claim state.palace.floor == before.floor

  me = state.person(name)
  thing = held_by(me, named)
  at = state.find_company(name, receiver)
  :deputy(other) = receiver else fail Refusal(
    "{prose.capitalized(receiver.title())} can't accept gifts. Only a double obliges a courtier."
  )

  if state.palace.people[at].holding is not none { fail Refusal("{other}'s hands are full.") }
  state.palace.hand_over(state.position(name), at)
  state.tell(name, "You give {thing.title()} to {other}.")
  state.show_room(me.room, name, "{name} gives {thing.title()} to {other}.")
  if state.palace.is_bowing(me.room) {
    state.tell(other, "Someone presses {thing.title()} into your hands.")
  }
}

// A double may have changed what's in a deputy's hands while they were typing.
pub fn held_by(person: Person, named: Thing?) -> Thing {
  thing = person.holding else fail Refusal("Your hands are empty.")
  if named is not none and named != thing { fail Refusal("What you have is {thing.title()}.") }
  thing
}
