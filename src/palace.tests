fn Palace.at(self, who: Who) -> Size { @find(who) else panic("they aren't in the palace") }

fn Palace.person(self, who: Who) -> Person { @people[@at(who)] }

const ann: Who = :deputy("Ann")

test "someone who walks into a room stands by the door that they came through" {
  var palace = Palace.new()
  palace.enter("Ann", :hall)
  palace.walk(palace.at(ann), :treasury)
  expect palace.person(ann) is Person { room: :treasury, door: :hall, .. }
  expect palace.circle(:treasury).map(person => person.who) == [:courtier(:treasurer), ann]

  palace.leave(palace.at(ann))
  expect palace.deputies().is_empty()
}
