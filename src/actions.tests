import ./game { Game }

test "a deputy walks through doors, and is seen from both sides" {
  var game = Game(["Ann", "Bo", "Cy"])
  expect game.play("Ann", "go throne").starts_with("There's no throne door here. Doors: pantry,")
  expect game.play("Ann", "go up to the gallery").starts_with("== The Long Gallery ==")
  expect game.heard("Cy") == "Ann leaves by the gallery door."
  _ = game.play("Bo", "gallery")
  expect game.heard("Ann") == "Bo comes in by the hall door."
}

test "speech reaches a room, a shout the palace, and a note one deputy" {
  var game = Game(["Ann", "Bo", "Cy"])
  _ = game.play("Cy", "go pantry")
  _ = game.heard("Bo")
  _ = game.play("Ann", "say Go to the door;shout Mine!;tell bo It's a Secret")
  expect game.heard("Bo")
    == "Ann says: Go to the door\nAnn shouts: Mine!\nA note from Ann: It's a Secret"
  expect game.heard("Cy") == "Ann shouts: Mine!"
  expect game.play("Ann", "tell di hello") == "Di isn't on duty."
}

// Each word is one that the parser knows, so that a good share of the lines are commands.
type Word =
  | proclaim
  | go
  | stand
  | beckon
  | get
  | drop
  | give
  | arrange
  | look
  | tell
  | hall
  | gallery
  | throne
  | hothouse
  | bridge
  | crown
  | trumpet
  | teapot
  | orchids
  | usher
  | dowager
  | admiral
  | ann
  | bo

test "no commands from two deputies make the server panic" (lines: [(Bool, Word, Word?, u8)]) {
  var game = Game(["Ann", "Bo"])
  for (is_ann, verb, object, pause) in lines {
    line = "{verb.name} {object?.name else ""}"
    expect not game.play(if is_ann { "Ann" } else { "Bo" }, line).is_empty()
    game.wait(100ms * Int(pause))
  }
}

test "no bytes make the parser panic" (line: [u8]) {
  _ = commands.parse(line) catch _ {}
}
