// Where everyone and everything is. Other modules can only change that through the methods here,
// which name a person by their position in `people`.
import server/store
import ./backlog { Kind }
import ./cast { Courtier, Who }
import ./names { Name }
import ./rooms { has_door, main_door, Room }
import ./things { Thing }

// `door` is the door that they're nearest to.
pub data Person { who: Who, room: Room, door: Room, holding: Thing? = none }

pub data Dropped { thing: Thing, room: Room }

pub type Palace {
  // The courtiers, and the deputies who are on duty.
  pub readonly people: List<Person>,
  pub readonly floor: List<Dropped>,
  // The rooms in which everyone is bowing, including anyone who came in late.
  pub readonly bowing: List<Room> = [],
}
  // Nobody is in two places.
  // allow(slow-guard): it's only run on reading the saved palace, which has about 200 people at most.
  claim every i in 0..@people.size {
    every j in 0..i { @people[i].who != @people[j].who }
  }
  // No courtier ever leaves.
  claim every courtier in Courtier.all { @people.any(person => person.who == :courtier(courtier)) }
  // Everyone's nearest door is a door of the room that they're in.
  claim every person in @people { has_door(person.room, person.door) }
  // Each treasure is in exactly one place, which is someone's hands or a floor.
  claim every thing in Thing.all {
    thing.is_flower()
      or @people.count(person => person.holding == thing)
          + @floor.count(each => each.thing == thing)
        == 1
  }

pub Palace is store.Row

pub fn Palace.new() -> Palace {
  people = Courtier.all.map(courtier => {
    Person {
      who: :courtier(courtier),
      room: courtier.home,
      door: main_door(courtier.home),
      holding: courtier.first_thing,
    }
  })

  floor: List<Dropped> = [
    Dropped { thing: :trumpet, room: :hall },
    Dropped { thing: :purse, room: :chapel },
    Dropped { thing: :ladle, room: :hothouse },
    Dropped { thing: :trout, room: :moat },
  ]

  Palace { people, floor }
}

pub fn Palace.find(self, who: Who) -> Size? { @people.find_where(person => person.who == who) }

// Where someone is and what they hold, or none for a deputy who is off duty. Claims use this, since
// positions in `people` change.
pub spec fn Palace.entry(self, who: Who) -> Person? {
  opaque

  claim every person in @people {
    if person.who == who { result == person }
  }

  claim if result is some(person) { person.who == who and @people.has(person) }

  @people.first_where(person => person.who == who)
}

// Whether these are two different people in one room.
pub spec fn Palace.are_together(self, one: Who, other: Who) -> Bool {
  one != other and @entry(one) is some(person) and @entry(other)?.room == person.room
}

// Whether everyone but `changed` is as they were in `earlier`.
pub spec fn Palace.differs_only_in(self, earlier: Palace, changed: Who) -> Bool {
  every who: Who { who == changed or @entry(who) == earlier.entry(who) }
}

// Whether `person` is now as given, and that's all that has changed but the order of a circle.
pub spec fn Palace.only_moved(self, earlier: Palace, person: Person) -> Bool {
  @entry(person.who) == person
    and @differs_only_in(earlier, person.who)
    and @floor == earlier.floor
    and @bowing == earlier.bowing
}

// The floor once someone has let go of what they hold. Flowers wilt.
pub spec fn floor_after_drop(floor: [Dropped], person: Person) -> [Dropped] {
  if person.holding is some(thing) and not thing.is_flower() {
    floor + [Dropped { thing, room: person.room }]
  } else {
    floor
  }
}

pub fn Palace.courtier_position(self, courtier: Courtier) -> Size {
  @find(:courtier(courtier)) else panic("courtiers never leave the palace")
}

pub fn Palace.courtier(self, courtier: Courtier) -> Person {
  claim @entry(:courtier(courtier)) == result

  @people[@courtier_position(courtier)]
}

// The people in a room, in order. Each has the next on their left, and the last has the first.
pub fn Palace.circle(self, room: Room) -> List<Person> {
  @people.filter(person => person.room == room)
}

pub fn Palace.deputies(self) -> List<Name> {
  claim every name: Name { result.has(name) == (@entry(:deputy(name)) is not none) }

  deputies_among(@people)
}

pub fn Palace.deputies_in(self, room: Room) -> List<Name> { deputies_among(@circle(room)) }

fn deputies_among(people: [Person]) -> List<Name> {
  people.filter_map(person => if person.who is :deputy(name) { name } else { none })
}

pub fn Palace.holder_in(self, room: Room, thing: Thing) -> Size? {
  claim result is none or thing.is_flower() or not @floor.has(Dropped { thing, room })

  prove Thing.all.has(thing)
  prove every person in @people {
    if person.holding == thing { @people.count(each => each.holding == thing) >= 1 }
  }

  @people.find_where(person => person.room == room and person.holding == thing)
}

pub fn Palace.things_in(self, room: Room) -> List<Thing> {
  @floor.filter(each => each.room == room).map(each => each.thing)
}

pub fn Palace.is_bowing(self, room: Room) -> Bool { @bowing.has(room) }

// ## Coming and going

pub fn Palace.enter(edit self, name: Name, room: Room) {
  require @find(:deputy(name)) is none
  claim @only_moved(old self, Person { who: :deputy(name), room, door: main_door(room) })

  @people.push(Person { who: :deputy(name), room, door: main_door(room) })
}

// What they were holding stays behind.
pub fn Palace.leave(edit self, at: Size) {
  require at < @people.size and @people[at].who is :deputy(_)
  spec leaver = (old @people)[at]
  claim @entry(leaver.who) is none and @differs_only_in(old self, leaver.who)
  claim @floor == floor_after_drop(old @floor, leaver) and @bowing == old @bowing

  @put_down(at)
  _ = @people.remove(at)
}

// Whether this is `earlier` with another name for the deputy at `at`, and no other change.
pub spec fn Palace.only_renamed(self, earlier: Palace, at: Size, new_name: Name) -> Bool {
  @floor == earlier.floor
    and @bowing == earlier.bowing
    and @people.size == earlier.people.size
    and every i, was in earlier.people {
      @people[i] == if i == at { Person { ..was, who: :deputy(new_name) } } else { was }
    }
}

pub fn Palace.rename(edit self, at: Size, new_name: Name) {
  require at < @people.size and @people[at].who is :deputy(_) and @find(:deputy(new_name)) is none
  claim @only_renamed(old self, at, new_name)

  @people[at].who = :deputy(new_name)
}

pub fn Palace.walk(edit self, at: Size, to: Room) {
  require at < @people.size and has_door(@people[at].room, to)
  require not @is_bowing(@people[at].room)
  spec walker = (old @people)[at]
  claim @only_moved(old self, Person { ..walker, room: to, door: walker.room })

  @people[at].door = @people[at].room
  @people[at].room = to
}

pub fn Palace.stand_by_door(edit self, at: Size, door: Room) {
  require at < @people.size and has_door(@people[at].room, door)
  require not @is_bowing(@people[at].room)
  claim @only_moved(old self, Person { ..(old @people)[at], door })

  @people[at].door = door
}

// Brings someone straight to a door, from wherever they are.
pub fn Palace.summon(edit self, at: Size, room: Room, door: Room) {
  require at < @people.size and has_door(room, door)
  require not @is_bowing(@people[at].room)
  claim @only_moved(old self, Person { ..(old @people)[at], room, door })

  @people[at].room = room
  @people[at].door = door
}

pub type Side = left | right

// Whether `left` comes straight after `right` in `people`, and so in any circle that they share.
pub spec fn Palace.are_neighbours(self, right: Who, left: Who) -> Bool {
  any i in 1..@people.size { @people[i - 1].who == right and @people[i].who == left }
}

// Moves someone to one side of a host, and to the host's door. It changes positions in `people`.
pub fn Palace.join(edit self, mover: Size, host: Size, side: Side) {
  require mover < @people.size and host < @people.size and mover != host
  require @people[mover].room == @people[host].room and not @is_bowing(@people[host].room)
  spec before = old @people
  claim @only_moved(old self, Person { ..before[mover], door: before[host].door })
  claim match side {
    :left => @are_neighbours(before[host].who, before[mover].who)
    :right => @are_neighbours(before[mover].who, before[host].who)
  }

  @people[mover].door = @people[host].door
  person = @people.remove(mover)
  host_now = if mover < host { host - 1 } else { host }
  @people.insert(if side is :left { host_now + 1 } else { host_now }, person)
  prove every each in before { each.who == before[mover].who or @people.has(each) }
}

// ## Hands

// Flowers are used up by this.
pub fn Palace.put_down(edit self, at: Size) {
  require at < @people.size
  spec holder = (old @people)[at]
  claim @people.size == old @people.size and @people[at] == Person { ..holder, holding: none }
  claim every i in 0..@people.size { i == at or @people[i] == (old @people)[i] }
  claim @differs_only_in(old self, holder.who) and @bowing == old @bowing
  claim @floor == floor_after_drop(old @floor, holder)

  thing = @people[at].holding else return
  @people[at].holding = none
  if not thing.is_flower() { @floor.push(Dropped { thing, room: @people[at].room }) }
}

// Returns false if the thing neither lies nor grows in their room.
pub fn Palace.pick_up(edit self, at: Size, thing: Thing) -> Bool {
  require at < @people.size and @people[at].holding is none
  spec taker = (old @people)[at]
  spec lying = Dropped { thing, room: taker.room }
  claim result
    == if thing.is_flower() { thing.flower()?.bed == taker.room } else { (old @floor).has(lying) }
  claim if result {
    @entry(taker.who) == Person { ..taker, holding: thing }
  } else {
    self == old self
  }

  claim @differs_only_in(old self, taker.who) and @bowing == old @bowing

  // All else stays on the floor.
  claim every each: Dropped { each == lying or @floor.has(each) == (old @floor).has(each) }

  room = @people[at].room
  if thing.flower() is some(flower) {
    if flower.bed != room { return false }
  } else {
    _ = @floor.remove(@floor.find(Dropped { thing, room }) else return false)
  }

  @people[at].holding = thing
  true
}

pub fn Palace.hand_over(edit self, from: Size, to: Size) {
  require from < @people.size and to < @people.size
  require @people[from].room == @people[to].room and @people[to].holding is none
  spec giver = (old @people)[from]
  spec receiver = (old @people)[to]
  claim @entry(giver.who) == Person { ..giver, holding: none }
  claim @entry(receiver.who) == Person { ..receiver, holding: giver.holding }
  claim every who: Who {
    who == giver.who or who == receiver.who or @entry(who) == (old self).entry(who)
  }

  claim @floor == old @floor and @bowing == old @bowing

  @people[to].holding = @people[from].holding.take()
}

// ## Etiquette
// None of this asks whether a person is a deputy or a courtier.

// Whether this is `earlier` after a sneeze in `room`, and after nothing else.
pub spec fn Palace.has_obeyed(self, earlier: Palace, kind: Kind, room: Room) -> Bool {
  @floor == earlier.floor
    and every each in Room.all {
      @is_bowing(each) == (earlier.is_bowing(each) or (each == room and kind == :small))
    }
    and match kind {
      :small => @people == earlier.people
      :double => have_passed_left(earlier.people, @people, room)
      :thunderous => have_left(earlier.people, @people, room)
    }
}

// For a small sneeze.
pub fn Palace.bow(edit self, room: Room) {
  claim @has_obeyed(old self, :small, room)

  @bowing.push_unique(room)
}

pub fn Palace.rise(edit self, room: Room) {
  claim every each in Room.all {
    @is_bowing(each) == (each != room and (old self).is_bowing(each))
  }

  claim @people == old @people and @floor == old @floor

  @bowing.retain(each => each != room)
}

spec fn none_in(people: [Person], room: Room, from: Int, until: Int) -> Bool {
  every i in 0..people.size {
    if from <= i < until { people[i].room != room }
  }
}

// Whether `receiver` is on `giver`'s left in a room's circle.
spec fn is_on_left(people: [Person], room: Room, giver: Int, receiver: Int) -> Bool {
  if not (0 <= giver < people.size and 0 <= receiver < people.size) { return false }
  if people[giver].room != room or people[receiver].room != room { return false }
  if giver < receiver { return none_in(people, room, giver + 1, receiver) }
  none_in(people, room, giver + 1, people.size) and none_in(people, room, 0, receiver)
}

spec fn have_passed_left(before: [Person], after: [Person], room: Room) -> Bool {
  after.size == before.size
    // Everyone in the room gets what their neighbor held.
    and every giver in 0..before.size {
      every receiver in 0..before.size {
        if is_on_left(before, room, giver, receiver) {
          after[receiver].holding == before[giver].holding
        }
      }
    }
    // Nobody moves, and nobody elsewhere gains or loses anything.
    and every i in 0..before.size {
      after[i] == Person { ..before[i], holding: after[i].holding }
        and (before[i].room == room or after[i] == before[i])
    }
}

// For a double.
pub fn Palace.pass_left(edit self, room: Room) {
  spec before = old @people
  claim @has_obeyed(old self, :double, room) and @bowing == old @bowing

  // The first person's hands carry each thing on to the next, and end up with the last one's.
  first = @people.find_where(person => person.room == room) else return
  spec var latest = first
  for at in first + 1..@people.size {
    invariant @people.size == before.size and @floor == old @floor
    invariant first <= latest < at and before[latest].room == room
    invariant none_in(before, room, latest + 1, at)
    invariant @people[first].holding == before[latest].holding
    invariant every i in 0..before.size {
      @people[i] == Person { ..before[i], holding: @people[i].holding }
        and (if i >= at or before[i].room != room { @people[i] == before[i] })
    }

    invariant every giver in 0..before.size {
      every receiver in first + 1..at {
        if is_on_left(before, room, giver, receiver) {
          @people[receiver].holding == before[giver].holding
        }
      }
    }

    if @people[at].room != room { continue }
    carried = @people[first].holding
    @people[first].holding = @people[at].holding
    @people[at].holding = carried
    spec latest = at
  }
}

// Everyone in the room goes through their nearest door with what they hold, and nobody else moves.
spec fn have_left(before: [Person], after: [Person], room: Room) -> Bool {
  after.size == before.size and every i in 0..before.size {
    after[i]
      == if before[i].room == room {
        Person { ..before[i], room: before[i].door, door: room }
      } else {
        before[i]
      }
  }
}

// For a thunderous sneeze.
pub fn Palace.send_out(edit self, room: Room) {
  claim @has_obeyed(old self, :thunderous, room) and @bowing == old @bowing
  claim every person in @people { person.room != room }

  for edit person in @people {
    if person.room == room {
      person.room = person.door
      person.door = room
    }
  }
}
