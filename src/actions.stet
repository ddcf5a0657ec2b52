// Carries out a deputy's action, and posts the news of it. An action edits a draft of the State,
// which is discarded if the action is refused.
import ./commands { Action }
import ./conduct
import ./etiquette
import ./favours
import ./hands
import ./honours
import ./names { Name }
import ./offers
import ./palace { Person }
import ./refusal { Refusal }
import ./reserving
import ./rooms { has_door, Room }
import ./smuggling
import ./speech
import ./standing
import ./state { State }
import ./views

pub fn run(edit state: State, name: Name, action: Action, now: MonotonicTime) {
  spec before = old state.palace
  spec room = (old state).person(name).room

  // Talk changes nothing in the palace, and only a proclamation or flowers change the queue.
  claim if action is :say(_) | :shout(_) | :tell(_, _) { state.palace == before }
  claim action is :proclaim(_) | :arrange(_) or state.backlog == old state.backlog

  // Nobody does anything to a deputy in another room.
  claim if succeeds {
    every other: Name {
      before.entry(:deputy(other))?.room == room
        or state.palace.entry(:deputy(other)) == before.entry(:deputy(other))
    }
  }

  // Without a sneeze, another deputy stays put, and keeps what they hold unless they're bowing.
  claim if succeeds and action is not :proclaim(_) {
    every other: Name {
      if other != name and before.entry(:deputy(other)) is some(was) {
        state.palace.entry(was.who) is some(person)
          and person.room == was.room
          and person.door == was.door
          and (person.holding == was.holding or was.holding is none or before.is_bowing(was.room))
      }
    }
  }

  // Nobody can cost another deputy a favour, and none is made, lost or stranded.
  claim if succeeds {
    every other: Name {
      other == name or state.to_spend(other) >= (old state).to_spend(other)
    }
  }

  claim if succeeds { conduct.surplus(old state, state) == 0 }
  claim if succeeds { conduct.keeps_offers(old state, state) }

  // Every name keeps its seal.
  claim if succeeds { state.has_same_seals(old state) }

  // The rounds may not have got to it yet.
  reserving.end_if_overdue(edit state, now)
  match action {
    :proclaim(expected) => etiquette.proclaim(edit state, name, expected, now)
    :go(room) => go(edit state, name, room)
    :stand_by_door(door) => standing.stand_by_door(edit state, name, door)
    :stand_beside(other) => standing.stand_beside(edit state, name, other)
    :beckon(other) => standing.beckon(edit state, name, other)
    :pick_up(thing, source) => hands.pick_up(edit state, name, thing, source)
    :drop(named) => hands.drop(edit state, name, named)
    :give(named, receiver) => hands.give(edit state, name, named, receiver)
    :arrange(named) => smuggling.arrange(edit state, name, named)
    :pay(payee, amount) => favours.pay(edit state, name, payee, amount)
    :offer(amount, number, room) => offers.offer(edit state, name, amount, number, room)
    :reserve(number) => reserving.reserve(edit state, name, number, now)
    :release => reserving.release(edit state, name)
    :say(words) => speech.say(edit state, name, words)
    :shout(words) => speech.shout(edit state, name, words)
    :tell(other, words) => speech.tell(edit state, name, other, words)
  }

  // The proof that every action keeps `State.rules` is near the prover's limit. These steps are
  // here to keep it within that, and so are the helpers' claims of `conduct.surplus` and
  // `State.has_same_seals`. If a new action defeats that proof, give its helper the same claims.
  prove conduct.surplus(old state, state) == 0
  prove state.has_same_seals(old state) by { cases action }
  prove every other: Name {
    before.entry(:deputy(other))?.room == room
      or state.palace.entry(:deputy(other)) == before.entry(:deputy(other))
  } by {
    cases action
  }

  honours.award(edit state)
}

fn go(edit state: State, name: Name, to: Room) {
  spec before = old state.palace
  spec me = (old state).person(name)
  claim succeeds
    == (has_door(me.room, to)
      and not before.is_bowing(me.room)
      and not smuggling.is_stopped_by_usher(before, me, to))
  claim if succeeds {
    state.palace.only_moved(before, Person { ..me, room: to, door: me.room })
  }

  from = state.person(name).room
  if state.palace.is_bowing(from) { fail Refusal("Nobody walks out on a bow.") }
  if to == from { fail Refusal("You are already {to.place}.") }
  if not has_door(from, to) { fail Refusal(views.no_such_door(from, to)) }
  if smuggling.is_stopped_by_usher(state.palace, state.person(name), to) {
    fail Refusal("The Usher bars the way. 'No flowers!' But he can watch only one door at a time.")
  }

  state.palace.walk(state.position(name), to)
  state.show_room(from, name, "{name} leaves by the {to.name} door.")
  state.show_room(to, name, "{name} comes in by the {from.name} door.")
  state.tell(name, views.look(state, name))
}
