// Where everyone and everything is. Other modules can only change that through the methods here,
// which name a person by their position in `people`.
import server/store
import ./cast { Courtier, Who }
import ./names { Name }
import ./rooms { has_door, main_door, Room }
import ./things { Thing }

// `door` is the door that they're nearest to.
pub data Person { who: Who, room: Room, door: Room, holding: Thing? = none }

pub data Dropped { thing: Thing, room: Room }

pub type Palace {
  // The courtiers, and the deputies who are on duty.
  pub readonly people: List<Person>,
  pub readonly floor: List<Dropped>,
}
  // Everyone's nearest door is a door of the room that they're in.
  claim every person in @people { has_door(person.room, person.door) }
  // Each thing is in exactly one place, which is someone's hands or a floor.
  claim every thing in Thing.all {
    @people.count(person => person.holding == thing) + @floor.count(each => each.thing == thing)
      == 1
  }

pub Palace is store.Row

pub fn Palace.new() -> Palace {
  people = Courtier.all.map(courtier => {
    Person {
      who: :courtier(courtier),
      room: courtier.home,
      door: main_door(courtier.home),
      holding: courtier.first_thing,
    }
  })

  floor: List<Dropped> = [
    Dropped { thing: :trumpet, room: :hall },
    Dropped { thing: :purse, room: :chapel },
    Dropped { thing: :ladle, room: :hothouse },
    Dropped { thing: :trout, room: :moat },
  ]

  Palace { people, floor }
}

pub fn Palace.find(self, who: Who) -> Size? { @people.find_where(person => person.who == who) }

// The people in a room, in order. Each has the next on their left, and the last has the first.
pub fn Palace.circle(self, room: Room) -> List<Person> {
  @people.filter(person => person.room == room)
}

pub fn Palace.deputies(self) -> List<Name> { deputies_among(@people) }

pub fn Palace.deputies_in(self, room: Room) -> List<Name> { deputies_among(@circle(room)) }

fn deputies_among(people: [Person]) -> List<Name> {
  people.filter_map(person => if person.who is :deputy(name) { name } else { none })
}

pub fn Palace.holder(self, thing: Thing) -> Size? {
  @people.find_where(person => person.holding == thing)
}

pub fn Palace.things_in(self, room: Room) -> List<Thing> {
  @floor.filter(each => each.room == room).map(each => each.thing)
}

// ## Coming and going

pub fn Palace.enter(edit self, name: Name, room: Room) {
  require @find(:deputy(name)) is none

  @people.push(Person { who: :deputy(name), room, door: main_door(room) })
}

// What they were holding stays behind.
pub fn Palace.leave(edit self, at: Size) {
  require at < @people.size and @people[at].who is :deputy(_)

  @put_down(at)
  _ = @people.remove(at)
}

pub fn Palace.walk(edit self, at: Size, to: Room) {
  require at < @people.size and has_door(@people[at].room, to)

  @people[at].door = @people[at].room
  @people[at].room = to
}

// ## Hands

pub fn Palace.put_down(edit self, at: Size) {
  require at < @people.size

  thing = @people[at].holding else return
  @people[at].holding = none
  @floor.push(Dropped { thing, room: @people[at].room })
}

// Returns false if the thing isn't on the floor of their room.
pub fn Palace.pick_up(edit self, at: Size, thing: Thing) -> Bool {
  require at < @people.size and @people[at].holding is none

  index = @floor.find(Dropped { thing, room: @people[at].room }) else return false
  _ = @floor.remove(index)
  @people[at].holding = thing
  true
}

pub fn Palace.hand_over(edit self, from: Size, to: Size) {
  require from < @people.size and to < @people.size
  require @people[from].room == @people[to].room and @people[to].holding is none

  @people[to].holding = @people[from].holding.take()
}
