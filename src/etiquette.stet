// Proclaiming a sneeze, and what the room then has to do.
import ./backlog { Kind, Sneeze }
import ./cast { Courtier, Who }
import ./conduct
import ./names { Name }
import ./news { Notice, Proclamation }
import ./offers
import ./palace { Person }
import ./prose
import ./refusal { Refusal }
import ./reservations { Reservation }
import ./reserving
import ./rooms { Room }
import ./spell { Spell }
import ./state { State }
import ./views

const bow_in_company = 10s
const bow_alone = 2s

// One deputy can't spend the whole queue before anyone else has read it.
const breath = 3s

// There's time to leave between two bows, so nobody can be held in a room for good.
const recovery = 3s

// A deputy who names the kind that they expect doesn't spend another if a rival got in first.
pub fn proclaim(edit state: State, name: Name, expected: Kind?, now: MonotonicTime) {
  spec before = old state.palace
  spec room = (old state).person(name).room
  spec oldest = (old state.backlog.waiting)[0]
  spec is_too_soon = ((old state.bows).row(room.name) is some(bow) and bow.extended(3s).covers(now))
    or ((old state.breathless).row(name) is some(spell) and spell.covers(now))
  spec is_kept_for_another = (old state.reservations.held).row(oldest.number) is some(reservation)
    and reservation.holder != name
    and reservation.term?.began is some(began)
    and now - began < 30s
  claim fails
    == (before.is_bowing(room)
      or is_too_soon
      or is_kept_for_another
      or (expected is some(kind) and kind != oldest.kind))
  claim if fails { identical(state, old state) }

  // The oldest sneeze is the one that's taken, and the one that everyone on duty is told of.
  claim if succeeds {
    state.backlog.announced == oldest.number and state.backlog.continues(old state.backlog)
  }

  claim if succeeds {
    state.news.last_proclamation() == Notice {
      audience: before.deputies(),
      story: :proclamation(Proclamation {
        sneeze: oldest,
        by: name,
        room,
        next: (old state.backlog.waiting)[1].kind,
      }),
    }
  }

  // Its etiquette falls on the proclaimer's room, and nothing else happens in the palace.
  claim if succeeds { state.palace.has_obeyed(before, oldest.kind, room) }
  claim every who: Who {
    before.entry(who)?.room == room or state.palace.entry(who) == before.entry(who)
  }

  // Its offers are settled, and the time starts on any reservation of the next sneeze.
  claim if succeeds {
    conduct.surplus(old state, state) == 0 and conduct.keeps_offers(old state, state)
  }

  claim if succeeds {
    spec offered = old state.offers
    every each: Name {
      state.to_spend(each) - (old state).to_spend(each)
        == offers.due_to(each, offered, offered.keys_in(:under(oldest.number)), name, room)
    }
  }

  claim if succeeds and (old state.reservations.held).row(oldest.number + 1) is some(next) {
    spec term = Spell { began: next.term?.began else now, length: 30s }
    state.reservations.held.row(oldest.number + 1) == Reservation { holder: next.holder, term }
  }

  claim if succeeds { state.has_same_seals(old state) }

  room = state.person(name).room
  reserving.check_not_kept(state, name, now)
  check_can_proclaim(state, name, expected, now)
  state.breathless.put(name, Spell { began: now, length: breath })

  sneeze = state.backlog.announce()
  state.reservations.move_on(sneeze.number, now)
  state.gazette.record_sneeze(sneeze, name, room)
  state.tell_of_sneeze(Proclamation { sneeze, by: name, room, next: state.backlog.waiting[0].kind })
  if remark(state, room, sneeze) is some(text) { state.tell_all_in(room, text) }
  match sneeze.kind {
    :small => bow(edit state, room, now)
    :double => pass_left(edit state, room)
    :thunderous => send_out(edit state, room)
  }

  offers.settle(edit state, sneeze.number, name, room)
}

// The courtiers in a room take turns to have something to say.
fn remark(state: State, room: Room, sneeze: Sneeze) -> Text? {
  present = Courtier.all.filter(courtier => state.palace.courtier(courtier).room == room)
  if present.is_empty() { return none }
  speaker = present[sneeze.number.floor_mod(present.size)]
  "{prose.capitalized(speaker.title)}: '{cast.remark(speaker, sneeze.kind)}'"
}

fn check_can_proclaim(state: State, name: Name, expected: Kind?, now: MonotonicTime) {
  room = state.person(name).room
  next = state.backlog.waiting[0]
  if state.palace.is_bowing(room) { fail Refusal("Nobody can proclaim while bowing.") }
  if expected is some(kind) and kind != next.kind {
    fail Refusal("Oldest first! That's {prose.title(next)}. You hold your tongue.")
  }

  if state.bows.get(room.name) is some(spell) and spell.extended(recovery).covers(now) {
    fail Refusal("The room is still straightening its wigs. Give it a moment.")
  }

  if state.breathless.get(name) is some(spell) and spell.covers(now) {
    fail Refusal("You haven't got your breath back. Give it a moment.")
  }
}

// ## Small

fn bow(edit state: State, room: Room, now: MonotonicTime) {
  is_alone = state.palace.circle(room).size == 1
  state.palace.bow(room)
  state.bows.put(room.name, Spell {
    began: now,
    length: if is_alone { bow_alone } else { bow_in_company },
  })

  state.tell_all_in(
    room,
    if is_alone {
      "You bow briefly, to nobody."
    } else {
      "The whole room bows with its eyes shut. Hands, however, are free."
    },
  )
}

// A bow that isn't being timed began before the server last stopped.
pub fn finished_bows(state: State, now: MonotonicTime) -> List<Room> {
  state.palace.bowing.filter(room => {
    spell = state.bows.get(room.name) else return true
    not spell.covers(now)
  })
}

pub fn end_finished_bows(edit state: State, now: MonotonicTime) {
  spec before = old state.palace
  claim state.backlog == old state.backlog
  claim state.palace.people == before.people and state.palace.floor == before.floor

  // A bow ends when its time is up, and no sooner.
  claim every room in Room.all {
    state.palace.is_bowing(room)
      == (before.is_bowing(room)
        and (old state.bows).row(room.name) is some(spell)
        and spell.covers(now))
  }

  finished = finished_bows(state, now)
  for at, room in finished {
    invariant every each in Room.all {
      state.palace.is_bowing(each) == (before.is_bowing(each) and not finished[..at].has(each))
    }

    state.palace.rise(room)
    state.tell_all_in(room, "The bow is over, and you open your eyes.")
  }
}

// ## Double

fn pass_left(edit state: State, room: Room) {
  circle = state.palace.circle(room)
  state.palace.pass_left(room)

  var text = "Everyone passes what they're holding to the left."
  for at, giver in circle {
    thing = giver.holding else continue
    receiver = circle[(at + 1) % circle.size]
    to = if circle.size == 1 { "the other hand" } else { receiver.who.title() }
    text.add("\n  {prose.capitalized(giver.who.title())} passes {thing.title()} to {to}.")
  }

  if circle.all(person => person.holding is none) { text.add(" It is nothing, but well passed.") }
  state.tell_all_in(room, text)
}

// ## Thunderous

fn send_out(edit state: State, room: Room) {
  circle = state.palace.circle(room)
  var text = "Everyone leaves at once, by the nearest door."
  for door in room.doors() {
    party = circle.filter(person => person.door == door)
    if party.is_empty() { continue }
    way_out = if door == :moat { "into the moat. Splash" } else { "the {door.name} door" }
    text.add("\n  {titles(party)}: {way_out}.")
    state.show_all_in(door, "Out of the {room.name} door, at speed: {titles(party)}.")
  }

  state.tell_all_in(room, text)
  deputies = state.palace.deputies_in(room)
  state.palace.send_out(room)
  for name in deputies { state.tell(name, views.look(state, name)) }
}

fn titles(people: [Person]) -> Text {
  prose.capitalized(prose.list(people.map(person => person.who.title())))
}
