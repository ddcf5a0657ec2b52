import ./game { bargainers, Game, give_honours }

// The bargainers, with Di on the roll but away. Bo has a second honour, so he ties with Ann in the
// Gazette, behind her.
fn court() -> Game {
  var game = bargainers()
  give_honours(edit game.state, "Bo", 1)
  for name in [Name("Ann"), Name("Bo")] { game.state.gazette.record_honour(name, 2, :audit) }
  game.admit("Di")
  _ = game.play("Di", "quit")
  game.skip_news()
  game
}

test "a deputy who changes their name is the same deputy, and everyone else is told once" {
  var game = court()
  _ = game.play("Ann", "take trumpet;stand pantry")
  (look, ambition) = (game.play("Bo", "look"), game.play("Ann", "ambition"))
  expect game.play("Ann", "rename aNNa")
    == "You are now Deputy Anna.\nTo come back, give the name Anna at the gate, with the same seal."
  for name in [Name("Bo"), Name("Cy")] {
    expect game.heard(name) == "Deputy Ann is now Deputy Anna."
  }

  expect game.heard("Di") == ""
  expect look.contains("\n  Ann, by the pantry door, with the trumpet\n")
  expect game.play("Bo", "look") == look.replace("Ann,", "Anna,")
  who = game.play("Bo", "who")
  expect who.contains("Anna, Senior Deputy (2 honours), 4 favours") and not who.contains("Ann,")
  expect game.play("Anna", "ambition") == ambition
}

test "others reach a deputy by their new name, and not by the old one" {
  var game = court()
  _ = game.play("Ann", "rename Anna")
  _ = game.play("Cy", "tell Anna hello")
  expect game.play("Cy", "tell Ann hello") == "Ann isn't on duty."
  expect game.heard("Anna") == "A note from Cy: hello"
  expect game.play("Cy", "where Anna") == "Anna is in the hall."
  _ = game.heard("Bo")
  _ = game.play("Anna", "say good morning")
  expect game.heard("Bo") == "Anna says: good morning"
}

test "a new name doesn't end a bow, and the Gazette ranks it but keeps its stories" {
  var game = court()
  _ = game.play("Ann", "proclaim small;rename Anna")
  expect game.heard("Bo").ends_with("Deputy Ann is now Deputy Anna.")
  expect game.play("Anna", "go pantry") == "Nobody walks out on a bow."
  page = game.play("Anna", "gazette")
  expect page.ends_with("Most honoured:\n  Anna: 2\n  Bo: 2")
  expect page.contains("small sneeze, by Ann in the hall.") and page.contains("no plot by Ann to")
  game.wait(10s)
  expect game.play("Anna", "go pantry").contains("== The Pantry ==")
}

test "a change of name that's refused says why, and changes nothing" {
  var game = court()
  (line, reason) = each(
    ("rename", "The correct form is, for example: rename Anna"),
    ("rename A", "A name is one word"),
    ("rename Ann3", "A name is one word"),
    ("rename Abcdefghijklmnopq", "A name is one word"),
    ("rename Anna Maria", "A name is one word"),
    ("rename the Anna", "A name is one word"),
    ("rename Zoë", "A name is one word"),
    ("rename goose", "That name would cause confusion"),
    ("rename moat", "That name would cause confusion"),
    ("rename Crown", "That name would cause confusion"),
    ("rename the", "That name would cause confusion"),
    ("rename queue", "That name would cause confusion"),
    ("rename HELP", "That name would cause confusion"),
    ("rename quit", "That name would cause confusion"),
    ("rename ANN", "You are already Deputy Ann."),
    ("rename bo", "There's already a Deputy Bo."),
    ("rename Di", "There's already a Deputy Di."),
  )

  latest = game.state.news.latest()
  expect game.play("Ann", line).starts_with(reason)
  expect game.state.news.latest() == latest
  expect game.state.deputies.all().keys() == ["Ann", "Bo", "Cy", "Di"]
}

test "offers go back to their maker, and not to whoever has taken the old name" {
  var game = court()
  _ = game.play("Ann", "offer 1 for 1 in moat;offer 2 for 40 in hall;rename Anna")
  _ = game.play("Bo", "offer 1 for 1 in garden;rename Ann")
  expect game.play("Anna", "favours")
    == "You have 1 favour to spend.\nYou offer for No. 1: 1 in the moat."
      + "\nYou offer for No. 40: 2 in the hall."
  expect game.play("Cy", "queue").contains("on offer: 1 in the garden and 1 in the moat.")
  expect game.play("Cy", "proclaim").contains("You earn 1 favour")
  expect game.heard("Anna").ends_with("You get back 1 favour that you offered for No. 1.")
  expect game.favours() == [3, 2, 1]
}

test "a reservation stays with its holder, and its time runs on" {
  var game = court()
  _ = game.play("Ann", "reserve 1")
  game.wait(20s)
  _ = game.play("Ann", "rename Anna")
  _ = game.play("Bo", "rename Ann")
  expect game.play("Ann", "proclaim") == "No. 1 is reserved by Anna for another 10 seconds."
  expect game.play("Ann", "queue").contains("Reserved by Anna.")
  expect game.play("Anna", "reserve 2").starts_with("You have No. 1 reserved")
  expect game.play("Anna", "proclaim").starts_with("You proclaim No. 1,")
}

test "a new name doesn't bring a deputy's breath back" {
  var game = court()
  _ = game.play("Cy", "proclaim")
  _ = game.play("Ann", "proclaim double;rename Anna")
  expect game.play("Anna", "proclaim").starts_with("You haven't got your breath back.")
}

test "the queue gives the new name of a deputy who ordered sneezes" {
  var game = court()
  _ = game.play("Cy", "take daisies;pantry;chapel;throne;arrange;rename Cyril")
  _ = game.play("Bo", "rename Cy")
  queue = game.play("Cy", "queue all")
  expect queue.count("as ordered by Cyril") == 3 and queue.count("as ordered by") == 3
}

test "the help lists the command" {
  var game = court()
  expect game.play("Cy", "help").contains("\nrename NAME ")
}
