// Draws the play of several deputies. Most steps suit where the deputy stands, so that bows, thefts
// and smuggling really happen, and the rest may be anything.
import random { Rng }
import ./backlog { Kind }
import ./cast { Courtier, Who }
import ./commands { Action, Source }
import ./game { Game, give_honours }
import ./names { Name }
import ./palace { Palace, Person }
import ./rooms { Room }
import ./state { State }
import ./things { Thing }

pub const company: List<Name> = ["Ann", "Bo", "Cy", "Di"]

// There are few to choose from, so a name that's given up is soon taken by someone else.
const possible_names: List<Name> = ["Ann", "Bo", "Cy", "Di", "Ed", "Flo"]

// What the company are called by now.
pub fn names_in(state: State) -> List<Name> {
  possible_names.filter(name => state.deputies.has(name))
}

pub type Step =
  | act(Name, Action)
  | rename(Name, Name)
  | come_on(Name)
  | go_off(Name)
  | wait(Duration)

// Returns the reply to what was typed, or "" for a step in which nothing is.
pub fn take_step(edit game: Game, step: Step) -> Text {
  match step {
    :act(name, action) => return game.play(name, line(action))
    :rename(name, new_name) => return game.play(name, "rename {new_name}")
    :come_on(name) => game.come_on(name)
    :go_off(name) => game.go_off(name)
    :wait(time) => game.wait(time)
  }

  ""
}

pub fn pick<T: Copy>(edit rng: Rng, choices: [T]) -> T { choices[rng.below(choices.size)] }

// Gives the company something to bargain with. Ann has to earn hers.
pub fn endow(edit state: State) {
  for i, honours in [0, 1, 5, 40] { give_honours(edit state, company[i], honours) }
}

pub fn next_step(edit rng: Rng, state: State) -> Step {
  palace = state.palace
  name = pick(edit rng, names_in(state))
  at = palace.find(:deputy(name)) else return :come_on(name)
  match rng.below(50) {
    0 => :go_off(name)
    1 => :come_on(name)  // A second connection takes over.
    2..=6 => :wait(pick(edit rng, [999ms, 1s, 1s, 2s, 3s, 7s]))
    7 if rng.below(2) == 0 => :wait(29s)  // Nearly all of a reservation.
    7..=14 => :act(name, next_bargain(edit rng, state))
    15..=16 => :rename(name, pick(edit rng, possible_names))
    else => :act(name, next_action(edit rng, palace, palace.people[at]))
  }
}

fn next_bargain(edit rng: Rng, state: State) -> Action {
  number = state.backlog.announced + pick(edit rng, [0, 1, 1, 1, 2, 2, 3, 6, 61])
  amount = pick(edit rng, [1, 1, 1, 2, 3, 20])
  someone = pick(edit rng, state.palace.people)
  match rng.below(10) {
    0 => :pay(someone.who, amount)
    1..=2 => :pay(:deputy(pick(edit rng, names_in(state))), amount)
    3..=6 => :offer(amount, number, someone.room)
    7..=8 => :reserve(number)
    else => :release
  }
}

fn next_action(edit rng: Rng, palace: Palace, me: Person) -> Action {
  is_apt = rng.below(5) > 0
  circle = palace.circle(me.room)
  everyone =
    Courtier.all.map(each => Who.courtier(each)) + possible_names.map(each => Who.deputy(each))
  near = palace.things_in(me.room)
    + circle.filter_map(person => person.holding)
    + Thing.all.filter(thing => thing.flower()?.bed == me.room)

  room = pick(edit rng, if is_apt { me.room.doors() } else { copy Room.all[..] })
  who = pick(edit rng, if is_apt { circle.map(person => person.who) } else { everyone })
  thing = pick(edit rng, if is_apt and near.size > 0 { near } else { copy Thing.all[..] })
  named: Thing? = if is_apt { none } else { thing }
  if me.holding?.flower() is not none and rng.below(3) > 0 { return smuggle(edit rng, me.room) }
  match rng.below(24) {
    0..=3 => :proclaim(if is_apt { none } else { pick(edit rng, Kind.all) })
    4..=8 => :go(room)
    9 => :stand_by_door(room)
    10 => :stand_beside(who)
    11..=12 => :beckon(who)
    13..=14 => :pick_up(thing, :anywhere)
    15 => :pick_up(thing, pick(edit rng, [Source.floor, Source.room(me.room), Source.room(room)]))
    16 => :pick_up(thing, :person(who))
    17 => :drop(named)
    18..=19 => :give(named, who)
    20 => :arrange(named)
    21 => :say("psst")
    22 => :shout("psst")
    else => :tell(pick(edit rng, possible_names), "psst")
  }
}

// The next step toward the vase, by either of the throne room's doors.
fn smuggle(edit rng: Rng, room: Room) -> Action {
  match room {
    :throne => :arrange(none)
    :gallery | :chapel => :go(:throne)
    :hothouse => :go(:gallery)
    :pantry => :go(:chapel)
    :hall => :go(pick(edit rng, [Room.gallery, Room.pantry]))
    :garden => :go(:pantry)
    :treasury | :bridge => :go(:hall)
    :moat => :go(:garden)
  }
}

// What a player types for an action.
fn line(action: Action) -> Text {
  match action {
    :proclaim(kind) => "proclaim {kind?.name else ""}"
    :go(room) => "go {room.name}"
    :stand_by_door(room) => "stand {room.name}"
    :stand_beside(who) => "stand {who.title()}"
    :beckon(who) => "beckon {who.title()}"
    :pick_up(thing, :anywhere) => "take {thing.name}"
    :pick_up(thing, :person(who)) => "take {thing.name} {who.title()}"
    :pick_up(thing, :floor) => "take {thing.name} from the floor"
    :pick_up(thing, :room(room)) => "take {thing.name} from {room.name}"
    :drop(thing) => "drop {thing?.name else ""}"
    :give(thing, who) => "give {thing?.name else ""} {who.title()}"
    :arrange(thing) => "arrange {thing?.name else ""}"
    :pay(who, amount) => "pay {who.title()} {amount}"
    :offer(amount, number, room) => "offer {amount} for {number} {room.place}"
    :reserve(number) => "reserve {number}"
    :release => "release"
    :say(words) => "say {words}"
    :shout(words) => "shout {words}"
    :tell(name, words) => "tell {name} {words}"
  }
}
