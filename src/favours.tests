import ./game { bargainers }

test "a payment reaches another room during a bow, and only its two parties are told" {
  var game = bargainers()
  _ = game.play("Ann", "proclaim")
  _ = (game.heard("Bo"), game.heard("Cy"))
  expect game.play("Ann", "pay cy 1") == "You pay Cy 1 favour."
  expect game.heard("Cy") == "Ann pays you 1 favour." and game.heard("Bo") == ""
  expect game.play("Ann", "pay Bo 3;favours") == "You have 0 favours to spend."
  expect game.favours() == [0, 5, 1]
  expect game.play("Ann", "who").contains("Ann, Senior Deputy (2 honours), 0 favours")
}

test "the help has each command for favours, and the customs say how to get the first" {
  var game = bargainers()
  for verb in ["favours", "pay", "offer", "reserve", "release"] {
    expect game.play("Cy", "help").contains("\n{verb} ")
  }

  expect game.play("Cy", "customs").contains("To get your first, achieve your ambition")
}

test "a payment that's refused says why, and changes nothing" {
  var game = bargainers()
  _ = game.play("Cy", "quit")
  _ = game.heard("Bo")
  (line, reason) = each(
    ("pay Ann 1", "You can't pay yourself."),
    ("pay goose 1", "Only a deputy can be paid"),
    ("pay Cy 1", "Cy isn't on duty."),
    ("pay Zed 1", "Zed isn't on duty."),
    ("pay Bo 5", "That takes 5 favours, and you have 4 to spend."),
    ("pay Bo 9223372036854775807", "That takes 9223372036854775807 favours"),
    ("pay Bo 0", "An amount is a whole number"),
    ("pay Bo -1", "An amount is a whole number"),
    ("pay Bo 1.5", "An amount is a whole number"),
    ("pay Bo 99999999999999999999", "An amount is a whole number"),
    ("pay Bo", "The correct form is"),
  )

  expect game.play("Ann", line).starts_with(reason)
  expect game.favours() == [4, 2] and game.heard("Bo") == ""
}

test "the amount may come before the deputy" {
  var game = bargainers()
  expect game.play("Bo", "pay 1 to Cy") == "You pay Cy 1 favour."
  expect game.favours() == [4, 1, 1]
}

test "a payment is made or refused just the same, whichever way round it's worded" {
  who = each("Bo", "ann", "Zed", "the goose", "the King", "B0")
  amount = each("1", "4", "5", "+2", "0", "-1", "1.5", "99999999999999999999")
  var one = bargainers(), other = bargainers()
  expect one.play("Ann", "pay {amount} to {who}") == other.play("Ann", "pay {who} {amount}")
  expect one.favours() == other.favours() and one.heard("Bo") == other.heard("Bo")
}
