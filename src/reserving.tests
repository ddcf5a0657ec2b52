import ./game { bargainers }

test "a reserved sneeze is its holder's alone, and whoever else tries loses no breath" {
  var game = bargainers()
  terms = "No. 1, Monday's small sneeze, for 30 seconds from now."
  expect game.play("Ann", "reserve 1") == "You spend a favour to reserve {terms}"
  expect game.heard("Cy") == "Ann reserves {terms}"
  expect game.play("Ann", "favours") == "You have 3 favours to spend.\nYou have No. 1 reserved."
  expect game.play("Cy", "proclaim") == "No. 1 is reserved by Ann for another 30 seconds."
  expect game.play("Cy", "queue").contains("during the soup\n    Reserved by Ann.\n  No. 2,")

  game.wait(1s)
  expect game.play("Ann", "proclaim double").starts_with("Oldest first!")
  expect game.play("Ann", "proclaim").starts_with("You proclaim No. 1,")
  expect game.play("Cy", "proclaim").starts_with("You proclaim No. 2,")
  expect game.play("Ann", "favours") == "You have 3 favours to spend."
  game.wait(1m)
  expect not game.heard("Bo").contains("run out")
}

test "a reservation's time counts from when its sneeze becomes the oldest" {
  var game = bargainers()
  expect game.play("Ann", "reserve 2").ends_with("for 30 seconds from when it's the oldest.")
  game.wait(1m)
  expect game.play("Bo", "proclaim").starts_with("You proclaim No. 1,")
  game.wait(29s)
  expect game.play("Cy", "proclaim") == "No. 2 is reserved by Ann for another 1 second."
  game.wait(999ms)
  expect game.play("Cy", "proclaim") == "No. 2 is reserved by Ann for another 1 second."

  game.wait(1ms)
  for name in game.state.palace.deputies() {
    expect game.heard(name).ends_with("Ann's reservation of No. 2 has run out.")
  }

  expect game.play("Bo", "reserve 2")
    == "No. 2 has been reserved once, and can't be reserved again."
  expect game.play("Cy", "proclaim").starts_with("You proclaim No. 2,")
  expect game.favours() == [3, 2, 0]
}

test "a reservation runs out on time, and is told of once, even between two rounds" {
  var game = bargainers()
  _ = game.play("Ann", "reserve 1")
  game.wait_without_rounds(30s)
  (name, line, reply) = each(
    (Name("Cy"), "proclaim", "You proclaim No. 1,"),
    (Name("Ann"), "reserve 2", "You spend a favour"),
  )

  expect game.play(name, line).starts_with("Ann's reservation of No. 1 has run out.\n{reply}")
  game.wait(1s)
  expect game.heard("Bo").count("has run out") == 1
}

test "a holder still has to wait for a bow to end, and can pay out of what they've just earned" {
  var game = bargainers()
  _ = game.play("Ann", "reserve 1")
  _ = game.play("Bo", "offer 2 for 1 in pantry")
  expect game.play("Ann", "pantry;proclaim").contains("The whole room bows")
  _ = game.heard("Bo")
  expect game.play("Ann", "pay Cy 1") == "You pay Cy 1 favour." and game.heard("Bo") == ""
  expect game.play("Ann", "who")
    == "On duty:\n  Ann, Senior Deputy (2 honours), 4 favours"
      + "\n  Bo, Senior Deputy (1 honour), 0 favours\n  Cy, Deputy, 1 favour"
  expect game.play("Ann", "reserve 2;proclaim") == "Nobody can proclaim while bowing."
}

test "a reservation ends if it's released or its holder goes off duty, and the favour stays spent" {
  var game = bargainers()
  expect game.play("Ann", "reserve 1;reserve 3").starts_with("You have No. 1 reserved,")
  expect game.play("Ann", "release") == "You release your reservation of No. 1."
  expect game.heard("Cy").ends_with("Ann releases their reservation of No. 1.")
  expect game.play("Ann", "reserve 3").starts_with("You spend a favour")
  _ = game.play("Ann", "quit")
  expect game.heard("Cy").contains("Ann is leaving, which ends their reservation of No. 3.")

  game.come_on("Ann")
  expect game.play("Ann", "favours") == "You have 2 favours to spend."
  queue = game.play("Ann", "queue")
  for next in [2, 4] {
    expect queue.contains("can't be reserved again.\n  No. {next},")
  }

  expect game.play("Cy", "proclaim").starts_with("You proclaim No. 1,")
}

test "a reservation that's refused says why, and changes nothing" {
  var game = bargainers()
  _ = game.play("Bo", "reserve 2")
  queue = game.play("Ann", "queue all")
  (name, line, reason) = each(
    (Name("Cy"), "reserve 1", "That takes 1 favour, and you have 0 to spend."),
    (Name("Ann"), "reserve 41", "No. 41 isn't waiting."),
    (Name("Ann"), "reserve 0", "No. 0 isn't waiting."),
    (Name("Ann"), "reserve 2", "No. 2 is already reserved by Bo."),
    (Name("Ann"), "reserve", "The correct form is"),
    (Name("Ann"), "release", "You have no reservation."),
    (Name("Bo"), "reserve 3", "You have No. 2 reserved,"),
  )

  expect game.play(name, line).starts_with(reason)
  expect game.favours() == [4, 1, 0] and game.heard("Ann") == ""
  expect game.play("Ann", "queue all") == queue
}
