// What a player is shown when they ask. Nothing here changes the palace.
import ./backlog { Backlog }
import ./cast { Who }
import ./commands { Query }
import ./deputies { Deputy }
import ./handbook
import ./names { Name }
import ./offers { Offers }
import ./palace { Palace, Person }
import ./prose
import ./reservations { Reservations }
import ./rooms { Room }
import ./state { State }
import ./things { Flower, Thing }

const short_queue_size = 8

const eyes_shut = "The room is bowing, and so are you. Your eyes are shut."

pub fn answer(state: State, name: Name, query: Query) -> Text {
  are_eyes_shut = state.palace.is_bowing(state.person(name).room)
  match query {
    :find_thing(_) | :find_person(_) if are_eyes_shut => eyes_shut
    :look => look(state, name)
    :look_at(room) if room == state.person(name).room => look(state, name)
    :map | :look_at(_) => "{rooms.plan}\n\nYou are {state.person(name).room.place}."
    :who => on_duty(state.palace.deputies().map(each => who_line(state, each)))
    :ambition => ambition(state.deputy(name))
    :favours => favours(state, name)
    :find_thing(thing) => thing_whereabouts(state.palace, thing)
    :find_person(who) => person_whereabouts(state.palace, who)
    :help => handbook.help
    :customs => handbook.customs
    :gazette => state.gazette.page()
    :queue(is_whole) => queue(state, is_whole)
  }
}

pub fn look(state: State, name: Name) -> Text {
  room = state.person(name).room
  if state.palace.is_bowing(room) { return "== {room.title} ==\n{eyes_shut}" }
  var text = "== {room.title} ==\n{rooms.description(room)}"
  if room == :throne { text.add("\n{vase(state.backlog)}") }
  for thing in Thing.all {
    if thing.flower() is some(flower) and flower.bed == room {
      text.add("\n{flower_bed(thing, flower)}")
    }
  }

  text.add("\n{doors(room)}")
  text.add("\n{company(state.palace.circle(room), name)}")
  lying = state.palace.things_in(room).map(thing => thing.title())
  if not lying.is_empty() { text.add("\nLying here: {prose.list(lying)}.") }
  text + "\nNext in the queue: {prose.title(state.backlog.waiting[0])}."
}

fn company(circle: [Person], name: Name) -> Text {
  if circle is [me] { return "You are alone, {stance(me)}." }
  var text = "In a circle, each with the next on their left:"
  for person in circle {
    title = if person.who == :deputy(name) { "you" } else { person.who.title() }
    text.add("\n  {prose.capitalized(title)}, {stance(person)}")
  }

  text
}

fn stance(person: Person) -> Text {
  place = "by the {person.door.name} door"
  if person.holding is some(thing) { "{place}, with {thing.title()}" } else { place }
}

pub fn no_such_door(room: Room, door: Room) -> Text {
  "There's no {door.name} door here. {doors(room)}"
}

fn doors(room: Room) -> Text {
  "Doors: {room.doors().map(door => Text(door.name)).join(", ")}."
}

fn vase(backlog: Backlog) -> Text {
  flowers = things.flowers_for(backlog.vase)
  "The vase holds {flowers.name}, so he is prone to {backlog.vase.name} sneezes."
}

fn flower_bed(thing: Thing, flower: Flower) -> Text {
  name = prose.capitalized(thing.name)
  "{name} grow {flower.bed.place}, and bring on {flower.brings_on.name} sneezes."
}

fn thing_whereabouts(palace: Palace, thing: Thing) -> Text {
  if thing.flower() is some(flower) { return flower_bed(thing, flower) }
  if palace.people.first_where(person => person.holding == thing) is some(holder) {
    return "{prose.capitalized(holder.who.title())} has {thing.title()}, {holder.room.place}."
  }

  dropped = palace.floor.first_where(each => each.thing == thing) else panic("nothing is ever lost")
  "A page has seen {thing.title()} lying {dropped.room.place}."
}

fn person_whereabouts(palace: Palace, who: Who) -> Text {
  at = palace.find(who) else return "No page has heard of a {who.title()} on duty today."
  text = "{prose.capitalized(who.title())} is {palace.people[at].room.place}."
  :courtier(courtier) = who else return text
  "{text}\n{courtier.description()}\nComes if beckoned with {courtier.fancy.title()}."
}

fn on_duty(lines: [Text]) -> Text { "On duty:\n  {lines.join("\n  ")}" }

fn who_line(state: State, name: Name) -> Text {
  deputy = state.deputy(name)
  "{name}, {rank(deputy.honours)}, {prose.favours(deputy.favours)}"
}

fn favours(state: State, name: Name) -> Text {
  var text = "You have {prose.favours(state.deputy(name).favours)} to spend."
  if state.reservations.held_by(name) is some(number) {
    text.add("\nYou have No. {number} reserved.")
  }

  text + own_offers(state.backlog, state.offers, name)
}

fn own_offers(backlog: Backlog, offered: Offers, name: Name) -> Text {
  var text = ""
  for sneeze in backlog.waiting {
    if by_room(room => offers.made_by(offered, name, sneeze.number, room)) is some(amounts) {
      text.add("\nYou offer for No. {sneeze.number}: {amounts}.")
    }
  }

  text
}

// Such as "3 in the garden and 1 in the moat". Returns none if every room's amount is 0.
fn by_room(amount_for: fn(Room) -> Int) -> Text? {
  amounts = Room.all.filter_map(room => {
    amount = amount_for(room)
    if amount > 0 { "{amount} {room.place}" } else { none }
  })

  if amounts.is_empty() { none } else { prose.list(amounts) }
}

table rank_title(honours: Size) -> Str {
  0       => "Deputy"
  1..=2   => "Senior Deputy"
  3..=5   => "Groom of the Handkerchief"
  6..=9   => "Warden of the Pepper"
  10..=17 => "Nostril Pursuivant"
  else    => "Lord High Gesundheit"
}

fn rank(honours: Size) -> Text {
  if honours == 0 { return rank_title(honours) }
  "{rank_title(honours)} ({honours.with_noun("honour", "honours")})"
}

// This is only for the deputy's own eyes.
pub fn ambition(deputy: Deputy) -> Text {
  secret = deputy.secret_ambition()
  "Your rank is {rank(deputy.honours)}.\nYour secret ambition is to {secret.wish}."
    + "\n  {secret.hint()}"
}

// Lists the oldest few sneezes, or all of them if `is_whole` is set.
pub fn queue(state: State, is_whole: Bool) -> Text {
  list_sneezes(state.backlog, state.reservations, state.offers, is_whole)
}

// This is given no deputies, which is how secrecy.stet knows that it shows no ambition.
fn list_sneezes(backlog: Backlog, reserved: Reservations, offered: Offers, is_whole: Bool) -> Text {
  waiting = backlog.waiting
  shown = if is_whole { waiting[..] } else { waiting.first_items(short_queue_size) }
  var text = "The announcer is {waiting.size} sneezes behind. Oldest first:"
  for sneeze in shown {
    text.add("\n  {prose.title(sneeze)}, {prose.occasion(sneeze)}")
    if reserved.held.get(sneeze.number) is some(reservation) {
      text.add("\n    Reserved by {reservation.holder}.")
    } else if reserved.used.has(sneeze.number) {
      text.add("\n    It can't be reserved again.")
    }

    if by_room(room => offers.total_for(offered, sneeze.number, room)) is some(amounts) {
      text.add("\n    Favours on offer: {amounts}.")
    }
  }

  if shown.size < waiting.size {
    text.add("\n  ...and {waiting.size - shown.size} more (queue all).")
  }

  text
}
