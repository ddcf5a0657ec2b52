import ./game { Game }

test "a thing can be carried, given to a deputy and put down" {
  var game = Game(["Ann", "Bo"])
  expect game.play("Ann", "pick up the trumpet") == "You pick up the trumpet."
  expect game.play("Bo", "take trumpet").starts_with("One doesn't snatch from Ann.")
  expect game.play("Ann", "give admiral").starts_with("The Admiral can't accept gifts.")
  expect game.play("Ann", "give ann") == "That's you."
  expect game.play("Ann", "give the trumpet to Bo") == "You give the trumpet to Bo."
  expect game.play("Ann", "where is the trumpet") == "Bo has the trumpet, in the hall."
  expect game.play("Bo", "go pantry;drop;look").contains("Lying here: the trumpet.")
}

test "taking a second thing puts down the first, unless it can't be taken" {
  var game = Game(["Ann"])
  expect game.play("Ann", "take trumpet;take purse") == "You can't find the purse here."
  expect game.play("Ann", "go pantry;go chapel;take purse")
    == "You put down the trumpet.\nYou pick up the purse."
}

test "a deputy who goes off duty leaves behind what they held" {
  var game = Game(["Ann", "Bo"])
  _ = game.play("Ann", "take trumpet;go pantry;quit")
  expect game.play("Bo", "where trumpet") == "A page has seen the trumpet lying in the pantry."
}

test "during a bow, a thing can be taken from anyone in the room, and nobody sees who did it" {
  var game = Game(["Ann", "Bo"])
  _ = game.play("Bo", "take trumpet;proclaim")
  expect game.play("Ann", "take crown") == "You can't find the crown here."
  expect game.play("Ann", "take trumpet") == "Going by feel, you ease the trumpet away from Bo."
  expect game.play("Ann", "take teapot from the ambassador").ends_with("from the Ambassador.")
  _ = game.play("Ann", "give bo")
  expect game.heard("Bo")
    == "Someone eases the trumpet out of your hands.\nSomeone presses the teapot into your hands."

  game.wait(10s)
  expect game.play("Ann", "take teapot").starts_with("One doesn't snatch")
}

test "naming one thing never parts a deputy from another" {
  var game = Game(["Ann", "Bo"])
  line = each("drop crown", "give crown to Bo")
  expect game.play("Ann", "take trumpet;{line}") == "What you have is the trumpet."
}

test "a pilferer robs the one whom they name" {
  var game = Game(["Ann", "Bo", "Cy"])
  for name in [Name("Ann"), Name("Bo")] {
    _ = game.play(name, "bridge;moat;take lilies;bridge;hall")
  }

  expect game.play("Cy", "proclaim;take lilies from Bo").ends_with("some lilies away from Bo.")
  expect game.play("Cy", "take teapot from the admiral") == "The Admiral doesn't have the teapot."
  expect game.play("Cy", "take teapot from the goose") == "You can't find the goose here."
  expect game.play("Cy", "take trumpet from the floor").ends_with("You pick up the trumpet.")
}

test "naming a place robs nobody" {
  var game = Game(["Ann", "Bo", "Floor"])
  expect game.play("Bo", "take trumpet from garden") == "You aren't in the garden."
  expect game.play("Bo", "take trumpet from the floor") == "You pick up the trumpet."
  _ = game.play("Ann", "proclaim")
  for place in ["the floor", "Floor", "hall", "the room"] {
    expect game.play("Ann", "take trumpet from {place}")
      == "You can't find the trumpet on the floor."
  }

  expect game.play("Ann", "take trumpet from garden") == "You aren't in the garden."
  expect game.play("Ann", "take trumpet from Bo").ends_with("the trumpet away from Bo.")
}
