// Where everyone is. Other modules can only change that through the methods here, which name a
// person by their position in `people`.
import server/store
import ./cast { Courtier, Who }
import ./names { Name }
import ./rooms { has_door, main_door, Room }

// `door` is the door that they're nearest to.
pub data Person { who: Who, room: Room, door: Room }

pub type Palace {
  // The courtiers, and the deputies who are on duty.
  pub readonly people: List<Person>,
}
  // Everyone's nearest door is a door of the room that they're in.
  claim every person in @people { has_door(person.room, person.door) }

pub Palace is store.Row

pub fn Palace.new() -> Palace {
  people = Courtier.all.map(courtier => {
    Person { who: :courtier(courtier), room: courtier.home, door: main_door(courtier.home) }
  })

  Palace { people }
}

pub fn Palace.find(self, who: Who) -> Size? { @people.find_where(person => person.who == who) }

// The people in a room, in order. Each has the next on their left, and the last has the first.
pub fn Palace.circle(self, room: Room) -> List<Person> {
  @people.filter(person => person.room == room)
}

pub fn Palace.deputies(self) -> List<Name> { deputies_among(@people) }

pub fn Palace.deputies_in(self, room: Room) -> List<Name> { deputies_among(@circle(room)) }

fn deputies_among(people: [Person]) -> List<Name> {
  people.filter_map(person => if person.who is :deputy(name) { name } else { none })
}

pub fn Palace.enter(edit self, name: Name, room: Room) {
  require @find(:deputy(name)) is none

  @people.push(Person { who: :deputy(name), room, door: main_door(room) })
}

pub fn Palace.leave(edit self, at: Size) {
  require at < @people.size and @people[at].who is :deputy(_)

  _ = @people.remove(at)
}

pub fn Palace.walk(edit self, at: Size, to: Room) {
  require at < @people.size and has_door(@people[at].room, to)

  @people[at].door = @people[at].room
  @people[at].room = to
}
