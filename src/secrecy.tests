// Plays one game several times over, with nothing changed but Ann's ambition. Until she achieves
// it, the others have to be shown just the same. scenes/gate.tests does that for the gate.
import clock { FakeRandom }
import random
import ./drawn { company, Step }
import ./game { Game }

const queries = [
  "look", "map", "who", "ambition", "gazette", "queue", "where ann", "where goose", "where crown",
  "favours",
]

test "nothing that a rival is shown depends on my ambition until it's achieved" {
  line = each(
    "look",
    "who",
    "gazette",
    "where ann",
    "where crown",
    "ambition",
    "queue",
    "proclaim",
    "go pantry",
  )
  replies = [Ambition.crowned_goose, Ambition.wet_treasurer].map(ambition => {
    var game = Game(["Ann", "Bo"])
    game.set_ambition("Ann", ambition)
    _ = game.play("Ann", "quit")
    game.come_on("Ann")
    _ = game.play("Ann", "ambition")
    game.heard("Bo") + game.play("Bo", line)
  })

  expect replies[0] == replies[1]
}

fn game_where_ann_wants(ambition: Ambition) -> Game {
  var game = Game(company)
  drawn.endow(edit game.state)
  game.set_ambition("Ann", ambition)
  game
}

fn rivals(game: Game, ann: Name) -> List<Name> {
  drawn.names_in(game.state).filter(name => name != ann)
}

// Takes a step, and returns all that Ann's rivals are told of it. `ann` is her name by now.
fn shown(edit game: Game, edit ann: Name, step: Step) -> Text {
  reply = drawn.take_step(edit game, step)
  var text: Text = if step is :act(name, _) | :rename(name, _) and name != ann { reply } else { "" }
  if step is :rename(_, new_name) and not game.state.deputies.has(ann) { ann = new_name }
  for name in rivals(game, ann) { text.add("\n{name}: {game.heard(name)}") }
  text
}

// What the rivals are shown at each step of a drawn game, up to the one at which Ann succeeds.
fn transcript(seed: u64, steps: Int, ambition: Ambition) -> List<Text> {
  // Each game draws the same ambitions for the rivals.
  with Random = FakeRandom { seed } {
    var game = game_where_ann_wants(ambition), rng = random.new(seed), texts = List<Text>()
    var ann: Name = "Ann"
    for _ in 0..steps {
      var text = shown(edit game, edit ann, drawn.next_step(edit rng, game.state))
      if game.state.deputy(ann).honours > 0 { break }
      (asker, query) = (drawn.pick(edit rng, rivals(game, ann)), drawn.pick(edit rng, queries))
      if game.state.palace.deputies().has(asker) { text.add(game.play(asker, query)) }
      texts.push(text)
    }

    texts
  }
}

test "in drawn play, rivals are shown the same whatever Ann wants" (
  seed: u64,
  one: Ambition,
  other: Ambition,
) {
  (first, second) = (transcript(seed, 240, one), transcript(seed, 240, other))
  for at in 0..min(first.size, second.size) { expect first[at] == second[at] }
}

// Ann talks, uses her hands and smuggles. While she's away, Bo crowns the goose and then robs it,
// so one of the ambitions comes true and stops being so.
const script = """
  Ann: ambition;say hello;shout hello;tell bo hello;take trumpet;give bo
  Bo: tell ann hello;give ann;take trumpet;stand ann;beckon ann;where ann
  Ann: drop;go gallery;go hothouse;take orchids;go gallery;go throne;go hall;go pantry;go chapel
  Ann: go throne;arrange;quit
  Bo: go gallery;proclaim;take crown
  Bo: go hall;go pantry;go garden;stand goose;proclaim;where crown;who;gazette;where ann;tell ann hi
  Cy: go bridge;go moat;proclaim
  Cy: go moat;proclaim
  Bo: proclaim small;take crown
  """

fn scripted_transcript(ambition: Ambition) -> List<Text> {
  var game = game_where_ann_wants(ambition), texts = List<Text>(), ann: Name = "Ann"
  for turn in script.lines() {
    (word, lines) = turn.cut(':')
    player = Name(word)
    for line in (lines else "").split(';') {
      reply = game.play(player, line)
      if player != "Ann" { texts.push(reply) }
      for name in rivals(game, ann) { texts.push(game.heard(name)) }
    }

    game.wait(13s)
  }

  texts.push(shown(edit game, edit ann, :come_on("Ann")))
  texts
}

test "no ambition shows in talk, hands or flowers, nor by coming true while its owner is away" {
  texts = scripted_transcript(each(Ambition.all))
  expect texts == scripted_transcript(:goose_in_treasury)
  for event in ["ATISHOO!", "Bo passes the crown to the goose", "the crown away from the goose"] {
    expect texts.any(text => text.contains(event))
  }
}
