import ./game { Game, give_honours }

// Leaves the crown with Ann, who has the goose on her left, and a double next in the queue.
fn prepare_coronation(edit game: Game) {
  _ = game.play("Ann", "go gallery;proclaim;take crown")
  game.wait(10s)
  _ = game.play("Ann", "go hall;go pantry;go garden;stand goose")
}

test "a lone deputy crowns the goose, and is given an honour and a new ambition" {
  var game = Game(["Ann"])
  game.set_ambition("Ann", :crowned_goose)
  prepare_coronation(edit game)
  expect game.play("Ann", "proclaim").contains("You have achieved your ambition: to get the crown")
  deputy = game.state.deputy("Ann")
  expect deputy.honours == 1 and not deputy.secret_ambition().is_met(game.state.palace)
  page = game.play("Ann", "gazette")
  expect page.contains("No. 2, Monday's double, by Ann in the garden.")
  expect page.contains("There was no plot by Ann to get the crown on to the goose.")
}

test "an honour brings two favours, which a deputy keeps while away" {
  var game = Game(["Ann"])
  game.set_ambition("Ann", :crowned_goose)
  prepare_coronation(edit game)
  expect game.play("Ann", "favours") == "You have 0 favours to spend."
  expect game.play("Ann", "proclaim").contains("brings you 2 favours. You have 2 to spend.")
  _ = game.play("Ann", "quit")
  game.come_on("Ann")
  expect game.play("Ann", "favours") == "You have 2 favours to spend."
}

test "a deputy's rank goes by their honours" {
  (honours, rank) = each(
    (5, "Groom of the Handkerchief"),
    (6, "Warden of the Pepper"),
    (9, "Warden of the Pepper"),
    (10, "Nostril Pursuivant"),
    (17, "Nostril Pursuivant"),
    (18, "Lord High Gesundheit"),
  )

  var game = Game(["Ann"])
  give_honours(edit game.state, "Ann", honours)
  expect game.play("Ann", "who").contains("\n  Ann, {rank} ({honours} honours), ")
}

test "a friend's sneeze counts, even for a deputy who was off duty at the time" {
  var game = Game(["Ann", "Bo", "Cy"])
  for name in [Name("Bo"), Name("Cy")] { game.set_ambition(name, :crowned_goose) }
  _ = game.play("Cy", "quit")
  prepare_coronation(edit game)
  expect game.play("Ann", "proclaim").contains("Bo has achieved a secret ambition")
  expect game.state.deputy("Cy").honours == 0
  game.come_on("Cy")
  expect game.play("Ann", "who")
    .ends_with("Bo, Senior Deputy (1 honour), 2 favours\n  Cy, Senior Deputy (1 honour), 2 favours")
}
