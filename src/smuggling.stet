// Getting flowers past the Usher and into the King's vase.
import ./cast { Who }
import ./hands
import ./names { Name }
import ./palace { Palace, Person }
import ./prose
import ./refusal { Refusal }
import ./rooms { Room }
import ./state { State }
import ./things { Thing }

// The throne room has two doors, so there's always one that he isn't watching.
pub fn is_stopped_by_usher(palace: Palace, walker: Person, to: Room) -> Bool {
  usher = palace.courtier(:usher)
  is_watching =
    usher.room == :throne and usher.door == walker.room and not palace.is_bowing(:throne)
  to == :throne and is_watching and walker.holding is some(thing) and thing.is_flower()
}

pub fn arrange(edit state: State, name: Name, named: Thing?) {
  spec before = old state.palace
  spec me = (old state).person(name)
  spec usher = before.courtier(:usher)
  spec is_seen = not before.is_bowing(:throne)
  claim succeeds
    == (me.room == :throne
      and me.holding?.flower() is not none
      and (named is none or named == me.holding))
  claim if succeeds { state.palace.entry(me.who) == Person { ..me, holding: none } }

  // The Usher runs to the smuggler's door unless either is bowing, and nobody else stirs.
  claim if succeeds {
    state.palace.entry(usher.who)
      == if is_seen and not before.is_bowing(usher.room) {
        Person { ..usher, room: :throne, door: me.door }
      } else {
        usher
      }
  }

  claim every who: Who {
    who == me.who or who == usher.who or state.palace.entry(who) == before.entry(who)
  }

  claim state.palace.floor == before.floor

  // The flowers order their own kind, and a bow hides who arranged them.
  claim if succeeds and me.holding?.flower() is some(flower) {
    spec earlier = old state.backlog.waiting
    state.backlog.vase == flower.brings_on
      and state.backlog.waiting.size == min(earlier.size + 3, 60)
      and every i in earlier.size..state.backlog.waiting.size {
        state.backlog.waiting[i].kind == flower.brings_on
          and (is_seen or state.backlog.waiting[i].ordered_by is none)
      }
  }

  me = state.person(name)
  if me.room != :throne { fail Refusal("The King's vase is in the throne room.") }
  flower = me.holding?.flower() else fail Refusal("You have no flowers to arrange.")
  flowers = hands.held_by(me, named).name
  is_seen = not state.palace.is_bowing(:throne)

  state.palace.put_down(state.position(name))
  fit = state.backlog.provoke(flower.brings_on, if is_seen { name } else { none })
  state.tell(name, "You slip the {flowers} into the vase.")
  state.show_room(:throne, name, "{name} slips some {flowers} into the vase.")
  state.tell_everyone(
    if fit.is_empty() {
      "The King smells {flowers}, but holds it in until the backlog is shorter."
    } else {
      numbers = prose.list(fit.map(sneeze => "No. {sneeze.number}"))
      "ATISHOO! The King smells {flowers}. Added to the queue, {flower.brings_on.name}: {numbers}."
    }
  )

  if is_seen { call_usher(edit state, me.door) }
}

// He can't be got rid of for good, and the next smuggler has to find another way in.
fn call_usher(edit state: State, door: Room) {
  at = state.palace.courtier_position(:usher)
  from = state.palace.people[at].room
  if state.palace.is_bowing(from) { return }
  state.palace.summon(at, :throne, door)
  if from != :throne {
    state.tell_all_in(from, "The Usher turns pale, and runs for the throne room.")
  }

  state.tell_all_in(:throne, "The Usher, too late, rushes to guard the {door.name} door.")
}
