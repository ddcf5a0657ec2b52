// What a player is shown when they ask. Nothing here changes the palace.
import ./backlog { Backlog }
import ./commands { Query }
import ./names { Name }
import ./palace { Palace }
import ./prose
import ./rooms { Room }
import ./state { State }

const short_queue_size = 8

const help = """
  LOOKING   look, map, who, queue, queue all
  MOVING    go ROOM
  TALKING   say WORDS, shout WORDS, tell DEPUTY WORDS
  LEAVING   quit
  """

pub fn answer(state: State, name: Name, query: Query) -> Text {
  match query {
    :look => look(state, name)
    :map => "{rooms.plan}\n\nYou are {state.person(name).room.place}."
    :who => on_duty(state.palace)
    :help => help
    :queue(is_whole) => queue(state.backlog, is_whole)
  }
}

pub fn look(state: State, name: Name) -> Text {
  room = state.person(name).room
  var text = "== {room.title} ==\n{rooms.description(room)}"
  text.add("\n{doors(room)}")
  text.add("\nEach has the next on their left, and the last has the first:")
  for person in state.palace.circle(room) {
    title = if person.who == :deputy(name) { "you" } else { person.who.title() }
    text.add("\n  {prose.capitalized(title)}, by the {person.door.name} door")
  }

  text
}

pub fn doors(room: Room) -> Text {
  "Doors: {room.doors().map(door => Text(door.name)).join(", ")}."
}

fn on_duty(palace: Palace) -> Text {
  "On duty: {prose.list(palace.deputies().map(name => name))}."
}

// Lists the oldest few sneezes, or all of them if `is_whole` is set.
pub fn queue(backlog: Backlog, is_whole: Bool) -> Text {
  waiting = backlog.waiting
  shown = if is_whole { waiting[..] } else { waiting.first_items(short_queue_size) }
  var text = "The announcer is {waiting.size} sneezes behind. Oldest first:"
  for sneeze in shown {
    text.add("\n  {prose.title(sneeze)}, {prose.occasion(sneeze)}")
  }

  if shown.size < waiting.size {
    text.add("\n  ...and {waiting.size - shown.size} more (queue all).")
  }

  text
}
