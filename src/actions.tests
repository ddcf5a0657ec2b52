import ./cast
import ./game { Game }
import ./things { Thing }

test "a deputy walks through doors, and is seen from both sides" {
  var game = Game(["Ann", "Bo", "Cy"])
  expect game.play("Ann", "go throne").starts_with("There's no throne door here. Doors: pantry,")
  expect game.play("Ann", "go up to the gallery").starts_with("== The Long Gallery ==")
  expect game.heard("Cy") == "Ann leaves by the gallery door."
  _ = game.play("Bo", "gallery")
  expect game.heard("Ann") == "Bo comes in by the hall door."
}

test "a room's name isn't taken for a deputy's" {
  var game = Game(["Ann"])
  expect game.play("Ann", "look hall").starts_with("== The Great Hall ==")
  expect game.play("Ann", each("where hall", "look garden")).starts_with("UPSTAIRS")
}

test "asking about any room shows the map, unless it's to look at one's own" {
  var game = Game(["Ann"])
  here = each(Room.all)
  game.state.palace.summon(game.state.position("Ann"), here, rooms.main_door(here))
  if each(false, true) { _ = game.play("Ann", "proclaim small") }
  (look, map) = (game.play("Ann", "look"), game.play("Ann", "map"))
  for room in Room.all {
    expect game.play("Ann", "where is the {room.name}") == map
    expect game.play("Ann", "look at the {room.name}") == if room == here { look } else { map }
  }
}

test "a line that can come to nothing gets its own answer, and spends no sneeze" {
  var game = Game(["Ann", "Bo"])
  (line, answer) = each(
    ("gazette", "THE OFFICIAL GAZETTE\nNothing has happened, as planned."),
    ("where king", "The King is on his throne, and above all this."),
    ("where Zed", "No page has heard of a Zed on duty today."),
    ("take flowers", "Name them: daisies, lilies or orchids."),
    ("beckon Bo", "Deputies can't be beckoned. Try bargaining."),
    ("go hall", "You are already in the hall."),
    (
      "proclaim 1",
      "Sneezes go oldest first. Just type proclaim, or name the kind to be sure of it.",
    ),
  )

  expect game.play("Ann", line) == answer
  expect game.state.backlog.waiting.size == 40
}

test "a command's other wordings answer as it does" {
  (wording, command) = each(
    ("i", "look"),
    ("inventory", "look"),
    ("look vase", "look"),
    ("goal", "ambition"),
    ("score", "ambition"),
    ("favors", "favours"),
    ("rules", "customs"),
    ("?", "help"),
    ("q all", "queue all"),
    ("p double", "proclaim double"),
  )

  var game = Game(["Ann"])
  expect game.play("Ann", wording) == game.play("Ann", command)
}

test "speech reaches a room, a shout the palace, and a note one deputy" {
  var game = Game(["Ann", "Bo", "Cy"])
  _ = game.play("Cy", "go pantry")
  _ = game.heard("Bo")
  _ = game.play("Ann", "say Go to the door;shout Mine!;tell bo It's a Secret")
  expect game.heard("Bo")
    == "Ann says: Go to the door\nAnn shouts: Mine!\nA note from Ann: It's a Secret"
  expect game.heard("Cy") == "Ann shouts: Mine!"
  expect game.play("Ann", "tell di hello") == "Di isn't on duty."
}

test "straight after tell, Deputy is a title, even if someone has it as a name" {
  var game = Game(["Deputy", "Bo", "Cy"])
  _ = game.play("Bo", "tell Deputy Cy the plan;tell DEPUTY  deputy hello;tell Cy Deputy knows")
  expect game.heard("Cy") == "A note from Bo: the plan\nA note from Bo: Deputy knows"
  expect game.heard("Deputy") == "A note from Bo: hello"
  expect game.play("Bo", "tell deputy").starts_with("Tell which deputy?")
}

// Each word is one that the parser knows, so that a good share of the lines are commands.
type Word =
  | proclaim
  | go
  | stand
  | beckon
  | get
  | drop
  | give
  | arrange
  | look
  | tell
  | hall
  | gallery
  | throne
  | hothouse
  | bridge
  | crown
  | trumpet
  | teapot
  | orchids
  | usher
  | dowager
  | admiral
  | ann
  | bo

test "no commands from two deputies make the server panic" (lines: [(Bool, Word, Word?, u8)]) {
  var game = Game(["Ann", "Bo"])
  for (is_ann, verb, object, pause) in lines {
    line = "{verb.name} {object?.name else ""}"
    expect not game.play(if is_ann { "Ann" } else { "Bo" }, line).is_empty()
    game.wait(100ms * Int(pause))
  }
}

// Bo and Cy hold lilies, the Usher holds nothing and Ann holds orchids. They're all bowing by the
// vase, with the trumpet on the floor and Di's hands free.
fn bow_at_the_vase() -> Game {
  var game = Game(["Ann", "Bo", "Cy", "Di"])
  upstairs = "pantry;chapel;throne"
  _ = game.play("Ann", "gallery;hothouse;take orchids;gallery;hall;{upstairs}")
  for name in [Name("Bo"), Name("Cy")] {
    _ = game.play(name, "bridge;moat;take lilies;garden;{upstairs}")
  }

  expect game.play("Di", "take trumpet;{upstairs};drop;proclaim").contains("The whole room bows")
  game
}

const verbs = ["take", "get", "pick", "drop", "give", "put", "arrange", "smuggle"]
const nouns = ["", "lilies", "orchids", "trumpet", "crown", "bo", "cy", "di", "usher", "vase"]

test "however a command is worded, it moves only the thing named, and touches only the one named" {
  start = bow_at_the_vase()
  verb = each(verbs)
  for first in nouns {
    for second in nouns {
      var game = copy start
      _ = game.play("Ann", "{verb} {first} {second}")
      things = [first, second].filter_map(word => Thing.from_name(word))
      people = [first, second]
        .filter_map(word => cast.parse_who(word))
        .filter(who => start.state.palace.find(who) is not none)

      // Taking a second thing puts down the first, so then it's the new one that counts.
      holding = game.state.person("Ann").holding
      if holding != :orchids {
        expect things.is_empty() or things.has(holding else :orchids)
      }

      for person in game.state.palace.people {
        if person.who != :deputy("Ann") and not start.state.palace.people.has(person) {
          expect people.is_empty() or people.has(person.who)
        }
      }
    }
  }
}

test "a place gives just what's lying or growing there, and only to someone who is there" {
  var start = bow_at_the_vase()
  is_by_vase = each(true, false)
  if not is_by_vase {
    start.wait(10s)
    for name in [Name("Bo"), Name("Di")] { _ = start.play(name, "chapel;pantry;garden") }
  }

  (here, free) = if is_by_vase { ("throne", Thing.trumpet) } else { ("garden", Thing.daisies) }
  for place in Room.all.map(room => Text(room.name)) + ["floor", "room", "door"] {
    for thing in Thing.all {
      var game = copy start
      _ = game.play("Di", "take {thing.title()} from the {place}")
      is_within_reach = thing == free and (place == here or Room.from_name(place) is none)
      expect game.state.palace.people == start.state.palace.people.map(it => {
        if it.who == :deputy("Di") and is_within_reach {
          Person { ..it, holding: thing }
        } else {
          it
        }
      })
    }
  }
}

test "no bytes make the parser panic" (line: [u8]) {
  _ = commands.parse(line) catch _ {}
}
