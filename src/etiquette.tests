import ./game { Game }

// The backlog opens with a small sneeze, a double and a thunderous one.

test "a small sneeze shuts the eyes and stops the feet of the whole room, for ten seconds" {
  var game = Game(["Ann", "Bo", "Cy"])
  _ = game.play("Cy", "go pantry")
  expect game.play("Ann", "proclaim")
    .ends_with("The whole room bows with its eyes shut. Hands, however, are free.")
  expect game.heard("Cy")
    == "In the hall, Ann proclaims No. 1, Monday's small sneeze, during the soup! (Next: double.)"
  expect game.heard("Bo").contains("The Admiral: 'Boom coming over!'")

  game.wait(9s)
  expect game.play("Cy", "go hall").contains("eyes are shut")
  expect not game.heard("Bo").contains("Cy comes in")
  for name in [Name("Ann"), Name("Bo"), Name("Cy")] {
    expect game.play(name, "go gallery") == "Nobody walks out on a bow."
    expect game.play(name, "proclaim") == "Nobody can proclaim while bowing."
    for query in ["look", "where crown"] { expect game.play(name, query).contains("eyes are shut") }
    expect game.play(name, "queue").contains("39 sneezes behind")
  }

  game.wait(1s)
  expect game.heard("Cy") == "The bow is over, and you open your eyes."
  expect game.play("Bo", "proclaim").contains("straightening its wigs")
  expect game.play("Bo", "go gallery").starts_with("== The Long Gallery ==")
}

test "a double and a thunderous sneeze bind deputies and courtiers alike" {
  var game = Game(["Ann", "Bo", "Cy"])
  _ = game.play("Cy", "go pantry;proclaim")
  _ = game.play("Bo", "take trumpet")
  expect game.play("Ann", "proclaim double").ends_with(
    "  The Ambassador passes the teapot to the Admiral.\n  Bo passes the trumpet to the Ambassador."
  )

  _ = game.play("Bo", "go gallery;go hall")
  expect game.play("Bo", "proclaim").contains("== The Long Gallery ==")
  expect game.heard("Ann").contains("The Ambassador, the Admiral and Ann: the bridge door.")
  expect game.play("Ann", "where teapot") == "The Admiral has the teapot, on the bridge."
}

test "a deputy who is alone still has to obey each kind of sneeze" {
  var game = Game(["Ann"])
  expect game.play("Ann", "take trumpet;go bridge;proclaim")
    .ends_with("\nYou bow briefly, to nobody.")
  game.wait(1999ms)
  expect game.heard("Ann") == ""
  game.wait(1ms)
  expect game.heard("Ann") == "The bow is over, and you open your eyes."

  game.wait(3s)
  expect game.play("Ann", "proclaim").ends_with("\n  Ann passes the trumpet to the other hand.")
  game.wait(3s)
  expect game.play("Ann", "stand moat;proclaim").contains("\n  Ann: into the moat. Splash.\n")
  expect game.play("Ann", "where trumpet") == "Ann has the trumpet, in the moat."
}

test "a refused proclamation spends nothing" {
  var game = Game(["Ann"])
  expect game.play("Ann", "proclaim double").starts_with("Oldest first! That's No. 1,")
  _ = game.play("Ann", "go bridge;proclaim")
  game.wait(2s)
  expect game.play("Ann", "go moat;proclaim").contains("breath")
  expect game.state.backlog.announced == 1
}

test "nobody misses a sneeze when a full palace is thrown from room to room" {
  names = List.filled_by(200, i => Name("Dep{Char(u8(97 + i / 26))}{Char(u8(97 + i % 26))}"))
  var game = Game(names)
  for _ in 0..4 { _ = game.state.backlog.provoke(:thunderous, none) }
  for _ in 0..40 { _ = game.state.backlog.announce() }

  // These could all be saved together, before any connection has had a turn.
  for name in names[..12] { _ = game.play(name, "proclaim thunderous") }
  expect game.heard(names[199]).count("proclaims No.") == 12
}
