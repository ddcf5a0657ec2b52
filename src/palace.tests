fn Palace.at(self, who: Who) -> Size { @find(who) else panic("they aren't in the palace") }

fn Palace.person(self, who: Who) -> Person { @people[@at(who)] }

const ann: Who = :deputy("Ann")

test "someone who walks into a room stands by the door that they came through" {
  var palace = Palace.new()
  palace.enter("Ann", :hall)
  palace.walk(palace.at(ann), :treasury)
  expect palace.person(ann) is Person { room: :treasury, door: :hall, .. }
  expect palace.circle(:treasury).map(person => person.who) == [:courtier(:treasurer), ann]

  palace.leave(palace.at(ann))
  expect palace.deputies().is_empty()
}

fn Palace.holdings(self, room: Room) -> List<Thing?> { @circle(room).map(person => person.holding) }

test "a double moves each thing one place round the circle" {
  var palace = Palace.new()
  palace.enter("Ann", :hall)
  expect palace.pick_up(palace.at(ann), :trumpet)
  expect palace.holdings(:hall) == [some(:teapot), none, some(:trumpet)]
  palace.pass_left(:hall)
  expect palace.holdings(:hall) == [some(:trumpet), some(:teapot), none]
}

test "a double changes nothing for someone alone, or in an empty room" {
  var palace = Palace.new()
  palace.pass_left(each(Room.gallery, Room.moat))
  expect palace == Palace.new()
}

test "a thunderous sneeze sends each person out by their own door" {
  var palace = Palace.new()
  palace.enter("Ann", :treasury)
  palace.walk(palace.at(ann), :hall)
  palace.send_out(:hall)
  expect palace.person(ann).room == :treasury
  expect palace.holdings(:bridge) == [some(:teapot), none]
  expect palace.things_in(:hall) == [:trumpet]
}
