// The Official Gazette, which records what happened and explains that it didn't.
import server/store
import ./ambitions { Ambition }
import ./backlog { Kind, Sneeze }
import ./names { Name }
import ./prose
import ./rooms { Room }

const column_size = 5

data Ranking { name: Name, honours: Size }

pub type Gazette {
  proclamations: List<Text> = [],
  denials: List<Text> = [],
  most_honoured: List<Ranking> = [],
}

pub Gazette is store.Row

pub fn Gazette.new() -> Gazette { Gazette {} }

const excuses: List<Text> = [
  "The delay is attributed to fog.",
  "It had been filed under 'Coughs'.",
  "It was held back for reasons of national security.",
  "The goose had been sitting on it.",
  "It was being translated from the original.",
  "A committee had first to agree on the spelling.",
  "It was not late; the rest of the week was early.",
  "It had been left to mature.",
  "The announcer was waiting for a gap in the conversation.",
  "It was sent by sea.",
  "It had been mistaken for a policy.",
]

table aftermath(kind: Kind) -> Str {
  :small      => "Anything now missing was missing before."
  :double     => "All property is with its rightful holder."
  :thunderous => "Those who left had been meaning to."
}

pub fn Gazette.record_sneeze(edit self, sneeze: Sneeze, name: Name, room: Room) {
  excuse = excuses[sneeze.number.floor_mod(excuses.size)]
  add_to(
    edit @proclamations,
    "{prose.title(sneeze)}, by {name} {room.place}. {excuse} {aftermath(sneeze.kind)}",
  )
}

// `honours` is the deputy's new total. In a tie, whoever got there first stays ahead.
pub fn Gazette.record_honour(edit self, name: Name, honours: Size, ambition: Ambition) {
  add_to(edit @denials, "There was no plot by {name} to {ambition.wish}. {ambition.excuse()}")
  @most_honoured.retain(ranking => ranking.name != name)
  @most_honoured.push(Ranking { name, honours })
  @most_honoured.sort_by(ranking => -ranking.honours)
  @most_honoured.truncate(column_size)
}

// The stories have been printed, so they stay as they are.
pub fn Gazette.rename(edit self, name: Name, new_name: Name) {
  for edit ranking in @most_honoured {
    if ranking.name == name { ranking.name = new_name }
  }
}

fn add_to(edit column: List<Text>, take item: Text) {
  column.push(item)
  if column.size > column_size { _ = column.remove(0) }
}

pub fn Gazette.page(self) -> Text {
  if @proclamations.is_empty() {
    return "THE OFFICIAL GAZETTE\nNothing has happened, as planned."
  }

  "THE OFFICIAL GAZETTE"
    + section("Lately proclaimed", @proclamations)
    + section("Officially denied", @denials)
    + section("Most honoured", @most_honoured.map(each => "{each.name}: {each.honours}"))
}

fn section(heading: Str, items: [Text]) -> Text {
  if items.is_empty() { "" } else { "\n\n{heading}:\n  {items.join("\n  ")}" }
}

test "the Gazette keeps the latest five of each column, and the five most honoured" {
  var gazette = Gazette.new()
  for i, name in [Name("Al"), Name("Bo"), Name("Cy"), Name("Di"), Name("Ed"), Name("Flo")] {
    gazette.record_sneeze(Sneeze { number: i + 1, kind: :small }, name, :moat)
    gazette.record_honour(name, 1, :wet_treasurer)
  }

  gazette.record_honour("Flo", 2, :audit)
  page = gazette.page()
  expect page.contains("proclaimed:\n  No. 2, Monday's small sneeze, by Bo in the moat.")
  expect page.count("There was no plot") == 5
  expect page.ends_with("honoured:\n  Flo: 2\n  Al: 1\n  Bo: 1\n  Cy: 1\n  Di: 1")
}
