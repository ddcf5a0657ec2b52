import ./game { bargainers }

test "offers for the room that a sneeze is proclaimed in are paid, and the others go back" {
  var game = bargainers()
  terms = "2 favours for No. 3, Monday's thunderous sneeze, if proclaimed in the garden."
  expect game.play("Ann", "offer 2 for 3 in garden") == "You offer {terms}"
  expect game.heard("Cy") == "Ann offers {terms}"
  expect game.play("Bo", "offer 1 for 3 in garden;offer 1 for 3 in moat;favours")
    == "You have 0 favours to spend.\nYou offer for No. 3: 1 in the garden and 1 in the moat."
  expect game.play("Cy", "queue")
    .contains("treaty\n    Favours on offer: 3 in the garden and 1 in the moat.\n  No. 4,")
  expect game.play("Ann", "pay Cy 3") == "That takes 3 favours, and you have 2 to spend."

  for _ in 0..2 {
    expect not game.play("Ann", "proclaim").contains("favour")
    game.wait(13s)
  }

  _ = game.heard("Bo")
  reply = game.play("Cy", "stand moat;proclaim")
  expect reply.contains("== The Moat ==")
  expect reply.ends_with("You earn 3 favours for proclaiming it in the garden.")
  earnings = "Cy earns 3 favours for proclaiming it in the garden."
  expect game.heard("Ann").ends_with(earnings)
  expect game.heard("Bo").ends_with("{earnings}\nYou get back 1 favour that you offered for No. 3.")
  expect game.favours() == [2, 1, 3] and game.state.offers.size() == 0
}

test "a deputy can earn their own offers, and get back their others in the same moment" {
  var game = bargainers()
  _ = game.play("Ann", "offer 1 for 1 in hall;offer 1 for 1 on the bridge;offer 1 for 1 in moat")
  expect game.play("Ann", "offer 1 for 1 in the hall;favours")
    .ends_with("No. 1: 2 in the hall, 1 on the bridge and 1 in the moat.")
  expect game.play("Ann", "proclaim").ends_with(
    "You earn 2 favours for proclaiming it in the hall."
      + "\nYou get back 2 favours that you offered for No. 1."
  )
  expect game.favours() == [4, 2, 0]
}

test "an offer is settled while its maker is away" {
  var game = bargainers()
  _ = game.play("Ann", "offer 1 for 1 in garden;offer 2 for 1 in the throne room;quit")
  _ = game.play("Cy", "proclaim")
  expect game.heard("Ann") == ""
  game.come_on("Ann")
  expect game.favours() == [3, 2, 1]
}

test "an offer that's refused says why, and changes nothing" {
  var game = bargainers()
  _ = game.play("Cy", "proclaim")
  _ = game.heard("Bo")
  (line, reason) = each(
    ("offer 0 for 2 in hall", "An amount is a whole number"),
    ("offer 5 for 2 in hall", "That takes 5 favours, and you have 4 to spend."),
    ("offer 1 for 2 in attic", "There's no such room."),
    ("offer 1 for 1 in hall", "No. 1 isn't waiting."),
    ("offer 1 for 41 in hall", "No. 41 isn't waiting."),
    ("offer 1 for -9223372036854775808 in hall", "No. -9223372036854775808 isn't waiting."),
    ("offer 1 for Tuesday in hall", "No such sneeze is waiting."),
    ("offer 1 for 2", "The correct form is"),
  )

  expect game.play("Ann", line).starts_with(reason)
  expect game.favours() == [4, 2, 0] and game.state.offers.size() == 0 and game.heard("Bo") == ""
}
