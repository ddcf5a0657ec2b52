import ./backlog { Sneeze }
import ./game { Game }

const fetch_orchids = "go gallery;go hothouse;take orchids;go gallery"
const by_back_stairs = "go hall;go pantry;go chapel;go throne"

test "flowers get in by the door that the Usher isn't watching, and order three sneezes" {
  var game = Game(["Ann", "Bo"])
  expect game.play("Ann", "{fetch_orchids};go throne").starts_with("The Usher bars the way.")
  expect game.play("Ann", "arrange") == "The King's vase is in the throne room."
  expect game.play("Ann", "{by_back_stairs};arrange").ends_with("guard the chapel door.")
  expect game.heard("Bo").ends_with("thunderous: No. 41, No. 42 and No. 43.")
  expect game.play("Bo", "queue all")
    .ends_with("No. 43, Monday's thunderous sneeze, as ordered by Ann")
  expect game.play("Ann", "look").contains("The vase holds orchids")
  expect game.play("Ann", "arrange") == "You have no flowers to arrange."
  expect game.play("Ann", "{fetch_orchids};go throne").starts_with("== The Throne Room ==")
}

test "a bow shuts the Usher's eyes too, and hides who smuggled" {
  var game = Game(["Ann", "Bo"])
  _ = game.play("Bo", "go gallery;go throne;proclaim")
  expect not game.play("Ann", "{fetch_orchids};go throne;arrange").contains("Usher")
  expect not game.heard("Bo").contains("Ann")
  expect game.state.backlog.waiting.last() == Sneeze { number: 43, kind: :thunderous }
}

test "a thunderous sneeze carries a smuggler past the Usher" {
  var game = Game(["Ann", "Bo", "Cy"])
  _ = game.play("Bo", "proclaim")
  game.wait(13s)
  _ = game.play("Cy", "proclaim")
  expect game.play("Ann", "{fetch_orchids};stand throne;proclaim thunderous;arrange")
    .contains("ATISHOO!")
}

test "flowers grow in one room each, and wilt when they're put down" {
  var game = Game(["Ann"])
  expect game.play("Ann", "take lilies") == "You can't find any lilies here."
  expect game.play("Ann", "where lilies").starts_with("Lilies grow in the moat")
  expect game.play("Ann", "go bridge;go moat;pick lilies;go bridge;drop").contains("wilt")
  expect game.play("Ann", "take lilies") == "You can't find any lilies here."
}

test "naming one thing never puts another in the vase" {
  var game = Game(["Ann"])
  line = each("arrange lilies", "smuggle lilies into the throne room", "put the crown in the vase")
  expect game.play("Ann", "{fetch_orchids};{by_back_stairs};{line}")
    == "What you have is some orchids."
  expect game.play("Ann", each("arrange orchids", "arrange the flowers", "put flowers in the vase"))
    .starts_with("You slip the orchids")
}

test "flowers bring the Usher back from another room, as the customs warn" {
  var game = Game(["Ann", "Bo"])
  for _ in 0..2 { _ = game.state.backlog.announce() }
  expect game.play("Bo", "gallery;throne;proclaim thunderous;where usher")
    .starts_with("The Usher is in the gallery.")
  _ = game.play("Ann", "{fetch_orchids};go throne;arrange")
  expect game.heard("Bo").contains("The Usher turns pale, and runs for the throne room.")
  expect game.play("Bo", "where usher").starts_with("The Usher is in the throne room.")
  expect game.play("Bo", "customs").contains("he runs back from wherever he is")
}

test "flowers order only what fits in a queue of 60, and are spent even if nothing does" {
  with_daisies: List<Name> = ["Ann", "Bo", "Cy", "Di", "Ed", "Flo", "Gus"]
  var game = Game(with_daisies + [Name("Hal")])
  for name in with_daisies {
    _ = game.play(name, "pantry;garden;take daisies;pantry;chapel;throne")
  }

  _ = game.play("Hal", "{fetch_orchids};{by_back_stairs}")
  for name in with_daisies[..6] { _ = game.play(name, "arrange") }

  // A word that the game doesn't know is skipped.
  expect game.play("Gus", "arrange lily")
    .contains("Added to the queue, small: No. 59 and No. 60.\n")
  expect game.play("Hal", "arrange")
    .contains("\nThe King smells orchids, but holds it in until the backlog is shorter.\n")
  for name in [Name("Gus"), Name("Hal")] {
    expect game.play(name, "drop") == "Your hands are empty."
  }

  expect game.play("Hal", "look").contains("The vase holds orchids")
  expect game.play("Hal", "queue").starts_with("The announcer is 60 sneezes behind.")
}
