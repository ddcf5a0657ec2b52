// Checks that a deputy with no help can achieve any ambition, however others left the palace. The
// deputy here plays by typing commands, as a person would.
import random
import ./ambitions { Ambition }
import ./backlog { Kind }
import ./cast { Courtier }
import ./drawn { company }
import ./game { Game }
import ./names { Name }
import ./rooms { has_door, Room }
import ./things { Thing }

const solo: Name = "Solo"

fn is_done(game: Game) -> Bool { game.state.deputy(solo).honours > 0 }

// Takes back any honours that were won by accident, and their favours.
fn strip(edit game: Game) {
  game.state.edit_deputy(solo, deputy => {
    deputy.honours = 0
    deputy.favours = 0
  })
}

fn here(game: Game) -> Room { game.state.person(solo).room }

// The first door on a shortest way between two different rooms.
fn door_toward(from: Room, to: Room) -> Room {
  var near: List<Room> = [to]
  loop {
    if near.first_where(room => has_door(from, room)) is some(door) { return door }
    near = Room.all.filter(room => near.any(other => has_door(room, other)))
  }
}

fn walk(edit game: Game, to: Room) {
  while here(game) != to {
    door = door_toward(here(game), to)
    _ = game.play(solo, "go {door.name}")
    expect here(game) == door
  }
}

fn proclaim(edit game: Game) {
  expect game.play(solo, "proclaim").starts_with("You proclaim")
}

// Wastes sneezes in an empty room until the next is of this kind.
fn wait_for(edit game: Game, kind: Kind) {
  while game.state.backlog.waiting[0].kind != kind {
    empty = Room.all.first_where(
      room => Courtier.all.all(c => game.state.palace.courtier(c).room != room)
    )
    walk(edit game, empty else panic("there are more rooms than courtiers"))
    proclaim(edit game)
    game.wait(15s)
  }
}

fn fetch(edit game: Game, thing: Thing) {
  if game.state.person(solo).holding == thing { return }
  if game.state.palace.floor.first_where(each => each.thing == thing) is some(dropped) {
    walk(edit game, dropped.room)
  } else {
    wait_for(edit game, :small)
    holder = game.state.palace.people.first_where(person => person.holding == thing)
    walk(edit game, holder?.room else panic("the thing is lost"))
    proclaim(edit game)
  }

  _ = game.play(solo, "take {thing.name}")
  game.wait(15s)
  expect game.state.person(solo).holding == thing
}

fn herd(edit game: Game, courtier: Courtier, to: Room) {
  fetch(edit game, courtier.fancy)
  wait_for(edit game, :thunderous)
  from = game.state.palace.courtier(courtier).room
  walk(edit game, from)
  door = door_toward(from, to)
  _ = game.play(solo, "stand {door.name};beckon {courtier.name}")
  proclaim(edit game)
  game.wait(15s)
  expect game.state.palace.courtier(courtier).room == door
}

fn achieve(edit game: Game, ambition: Ambition) {
  game.set_ambition(solo, ambition)
  _ = game.play(solo, "say Here goes.")
  for _ in Room.all {
    if is_done(game) { break }
    match ambition.goal {
      :holds(courtier, thing) => {
        fetch(edit game, thing)
        wait_for(edit game, :double)
        walk(edit game, game.state.palace.courtier(courtier).room)
        _ = game.play(solo, "stand {courtier.name}")
        proclaim(edit game)
      }
      :is_in(courtier, room) => herd(edit game, courtier, room)
      :meets(one, other) => herd(edit game, one, game.state.palace.courtier(other).room)
    }
  }

  expect is_done(game)
}

type Mischief =
  | proclaim_in(Room)
  | fetch(Thing)
  | drop_in(Room)
  | move(Courtier, Room)
  | smuggle(Kind)

fn make_mischief(edit game: Game, mischief: Mischief) {
  match mischief {
    :proclaim_in(room) => {
      walk(edit game, room)
      proclaim(edit game)
      game.wait(15s)
    }
    :fetch(thing) => if not thing.is_flower() { fetch(edit game, thing) }
    :drop_in(room) => {
      walk(edit game, room)
      _ = game.play(solo, "drop")
    }
    :move(courtier, room) => {
      if game.state.palace.courtier(courtier).room != room { herd(edit game, courtier, room) }
    }
    :smuggle(kind) => smuggle(edit game, kind)
  }
}

// Tries the front way, and if the Usher is there, goes round by the back stairs.
fn smuggle(edit game: Game, kind: Kind) {
  flowers = things.flowers_for(kind)
  walk(edit game, flowers.flower()?.bed else panic("these are flowers"))
  _ = game.play(solo, "take {flowers.name}")
  if here(game) != :hothouse { walk(edit game, :hall) }
  _ = game.play(solo, "go gallery;go throne")
  if here(game) != :throne { _ = game.play(solo, "go hall;go pantry;go chapel;go throne") }
  expect game.play(solo, "arrange").contains("The King smells {flowers.name}")
}

test "a lone deputy can achieve each ambition in a new palace" {
  var game = Game([solo])
  ambition = each(Ambition.all)
  expect not ambition.is_met(game.state.palace)
  achieve(edit game, ambition)
}

test "a lone deputy can achieve each ambition with a full queue of one kind" {
  var game = Game([solo])
  kind = each(Kind.all)
  for _ in 0..40 { _ = game.state.backlog.announce() }
  for _ in 0..20 { _ = game.state.backlog.provoke(kind, none) }
  achieve(edit game, each(Ambition.all))
}

test "a lone deputy can achieve any ambition after any mischief" (
  history: [Mischief],
  ambition: Ambition,
) {
  set_time_limit(120s)
  var game = Game([solo])
  game.checks_rules = false  // A history can take many thousands of commands.
  for mischief in history { make_mischief(edit game, mischief) }
  strip(edit game)
  achieve(edit game, ambition)
}

// This reaches palaces that the mischief above doesn't, such as where courtiers hold flowers.
test "a lone deputy can achieve any ambition once a company has played and gone" (
  seed: u64,
  ambition: Ambition,
) {
  var game = Game(company + [solo]), rng = random.new(seed)
  game.checks_rules = false  // company.tests checks them on the same drawn play.
  game.go_off(solo)
  drawn.endow(edit game.state)
  for _ in 0..360 {
    _ = drawn.take_step(edit game, drawn.next_step(edit rng, game.state))
  }

  for name in game.state.palace.deputies() { game.go_off(name) }
  game.wait(15s)
  game.come_on(solo)
  strip(edit game)
  achieve(edit game, ambition)
}
