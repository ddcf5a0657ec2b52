// What any one change may do, whoever makes it. `State.rules` holds every change to these.
import ./backlog { Kind, Sneeze }
import ./cast { Courtier }
import ./names { Name }
import ./news { Proclamation }
import ./palace { Person }
import ./reservations { Reservation }
import ./rooms { Room }
import ./state { State }

// What was proclaimed in this change, if anything was.
pub fn proclaimed(before: State, after: State) -> Proclamation? {
  notice = try after.news.last_proclamation()
  if before.news.last_proclamation() == notice { return none }
  if notice.story is :proclamation(proclamation) { proclamation } else { none }
}

// The name that this change gave to the deputy who was called `name`, if it gave them one. That's
// so if it's new to the roll, and has taken over their seal and their place in the palace.
fn new_name_of(before: State, after: State, name: Name) -> Name? {
  person = try after.palace.people.get(try before.palace.find(:deputy(name)))
  :deputy(new_name) = person.who else return none
  if after.deputies.has(name) or before.deputies.has(new_name) { return none }
  imprint = (try before.deputies.get(name)).imprint
  if after.deputies.get(new_name)?.imprint == imprint { new_name } else { none }
}

// A name keeps its seal, and leaves the roll only when its deputy takes another.
pub fn keeps_seals(before: State, after: State) -> Bool {
  after.deputies.all_changes(before.deputies, (name, was, now) => {
    was is none or now?.imprint == was?.imprint or new_name_of(before, after, name) is not none
  })
}

// No sneeze is lost, altered or put back, except to give the new name of whoever ordered it.
pub fn keeps_order(before: State, after: State) -> Bool {
  after.backlog.continues(before.backlog)
    or after.backlog.waiting == before.backlog.waiting.map(sneeze => {
      name = sneeze.ordered_by else return sneeze
      Sneeze { ..sneeze, ordered_by: new_name_of(before, after, name) else name }
    })
}

// A sneeze leaves the queue only if a deputy proclaims it where they stand, to everyone on duty,
// and no sneeze is proclaimed without leaving it.
pub fn tells_of_sneeze(before: State, after: State) -> Bool {
  is_taken = after.backlog.announced != before.backlog.announced
  Proclamation { sneeze, by, room, .. } = proclaimed(before, after) else return not is_taken
  is_taken
    and sneeze == before.backlog.waiting[0]
    and before.palace.people.any(person => person.who == :deputy(by) and person.room == room)
    and after.news.last_proclamation()?.audience == before.palace.deputies()
}

pub spec fn obeys_sneeze(before: State, after: State) -> Bool {
  if proclaimed(before, after) is some(Proclamation { sneeze, room, .. }) {
    after.palace.has_obeyed(before.palace, sneeze.kind, room)
  }
}

fn is_proclaimed(before: State, after: State, kind: Kind, room: Room) -> Bool {
  proclaimed(before, after) is some(it) and it.sneeze.kind == kind and it.room == room
}

// Whether a deputy in the throne room has parted with some flowers.
fn may_have_arranged(before: State, after: State) -> Bool {
  before.palace.people.any(person => {
    person.room == :throne
      and person.who is :deputy(_)
      and person.holding?.flower() is not none
      and after.palace.people.has(Person { ..person, holding: none })
  })
}

// Only a double gets a courtier to accept a thing, and they lose one otherwise only in a bow.
pub fn keeps_courtiers_things(before: State, after: State) -> Bool {
  Courtier.all.all(courtier => {
    was = before.palace.courtier(courtier)
    holding = after.palace.courtier(courtier).holding
    holding == was.holding
      or is_proclaimed(before, after, :double, was.room)
      or (holding is none and before.palace.is_bowing(was.room))
  })
}

// Only a thunderous sneeze gets a courtier out of a room, unless it's the Usher running to the
// vase.
pub fn keeps_courtiers_rooms(before: State, after: State) -> Bool {
  Courtier.all.all(courtier => {
    was = before.palace.courtier(courtier)
    room = after.palace.courtier(courtier).room
    room == was.room
      or (room == was.door and is_proclaimed(before, after, :thunderous, was.room))
      or (courtier == :usher and room == :throne and may_have_arranged(before, after))
  })
}

pub fn bows_only_for_sneezes(before: State, after: State) -> Bool {
  after.palace.bowing.all(
    room => before.palace.is_bowing(room) or is_proclaimed(before, after, :small, room)
  )
}

// A treasure lies where it was left until a deputy in that room has it.
pub fn keeps_floor(before: State, after: State) -> Bool {
  before.palace.floor.all(lying => {
    after.palace.floor.has(lying)
      or after.palace.people.any(
        person => person.who is :deputy(_)
          and person.room == lying.room
          and person.holding == lying.thing
      )
  })
}

// The King sneezes only for flowers, or to replace a sneeze when the queue is at its shortest.
pub fn adds_sneezes_for_cause(before: State, after: State) -> Bool {
  (was, now) = (before.backlog, after.backlog)
  kept = was.waiting.size - (now.announced - was.announced)
  (now.waiting.size == max(kept, 5) and now.vase == was.vase) or may_have_arranged(before, after)
}

// The favours in the palace go up by two for each new honour, and otherwise only change places.
pub fn keeps_favours(before: State, after: State) -> Bool {
  claim result == (surplus(before, after) == 0)

  (honours, to_spend, on_offer) = growth(before, after)
  spent = after.reservations.favours_spent - before.reservations.favours_spent
  to_spend + on_offer + spent == 2 * honours
}

// How many favours have been made from nothing. It's negative if some have been lost. The helpers
// that move favours each claim their own part of this, to keep the proof of `keeps_favours` within
// the prover's limit. `actions.run` says more.
pub spec fn surplus(before: State, after: State) -> Int {
  (honours, to_spend, on_offer) = growth(before, after)
  spent = after.reservations.favours_spent - before.reservations.favours_spent
  Int(to_spend) + Int(on_offer) + spent - 2 * Int(honours)
}

// How far the totals of honours, of favours to spend and of favours on offer have gone up.
fn growth(before: State, after: State) -> (i128, i128, i128) {
  (
    after.deputies.total_change(before.deputies, deputy => deputy.honours),
    after.deputies.total_change(before.deputies, deputy => deputy.favours),
    after.offers.total_change(before.offers, amount => amount),
  )
}

// While a sneeze waits, its offers can only grow, or move to their maker's new name. None is left
// once it has gone, or its favours would never be paid.
pub fn keeps_offers(before: State, after: State) -> Bool {
  announced = after.backlog.announced
  (announced == before.backlog.announced or after.offers.count_under(announced) == 0)
    and after.offers.all_changes(before.offers, (key, was, now) => {
      (number, maker, room) = key
      if after.backlog.find(number) is none { return now is none }
      (now else 0) >= (was else 0)
        or (new_name_of(before, after, maker) is some(new_name)
          and after.offers.get((number, new_name, room)) == was)
    })
}

// Either a second reservation or a fresh start to the first could hold a sneeze up for too long.
pub fn reserves_once(before: State, after: State) -> Bool {
  (earlier, later) = (before.reservations, after.reservations)
  earlier.used.all(number => later.used.has(number) or number <= after.backlog.announced)
    and later.held.all_changes(earlier.held, (number, was, now) => {
      is_first = later.used.has(number) and not earlier.used.has(number)
      is_starting = was is some(it) and it.term is none and now?.holder == it.holder
      is_renamed = was is some(it)
        and new_name_of(before, after, it.holder) is some(holder)
        and now == Reservation { ..it, holder }
      now is none or is_first or is_starting or is_renamed
    })
}
