import ./game { Game }

test "standing beside someone makes them the one that you pass to" {
  var game = Game(["Ann", "Bo"])
  _ = game.play("Bo", "go pantry;proclaim")
  expect game.play("Ann", "take trumpet;stand beside the admiral;proclaim")
    .contains("Ann passes the trumpet to the Admiral.")
}

test "a courtier is beckoned to a door by what they fancy, and a thunderous sneeze does the rest" {
  var game = Game(["Ann", "Bo"])
  _ = game.play("Bo", "go pantry;go garden;go moat;take trout;go bridge;proclaim")
  game.wait(3s)
  expect game.play("Ann", "beckon admiral")
    == "The Admiral comes only to someone holding the trout."
  expect game.play("Ann", "stand by moat").starts_with("There's no moat door here.")
  _ = game.play("Ann", "go pantry;proclaim")
  expect game.play("Bo", "go hall;stand by the treasury door;beckon admiral;proclaim")
    .contains("  Bo and the Admiral: the treasury door.\n  The Ambassador: the bridge door.")
}

test "nobody changes places during a bow" {
  var game = Game(["Ann"])
  line = each("stand pantry", "stand admiral", "beckon admiral")
  expect game.play("Ann", "proclaim;{line}") == "Nobody changes places during a bow."
}
