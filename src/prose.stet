// Small pieces of English that several modules use.
import ./backlog { Sneeze }

const weekdays: List<Text> = [
  "Monday", "Tuesday", "Wednesday", "Thursday", "Friday", "Saturday", "Sunday",
]

const occasions: List<Text> = [
  "during the soup",
  "at prayers",
  "into the peace treaty",
  "while knighting someone",
  "in the bath",
  "on horseback",
  "halfway through the anthem",
  "at the portrait painter",
  "in his sleep",
  "over the tax returns",
  "while hiding from the Bishop",
  "inside his helmet",
  "at a delicate moment in the chess",
]

// Such as "No. 9, Tuesday's double". By the court's calendar, a day lasts six sneezes.
pub fn title(sneeze: Sneeze) -> Text {
  day = weekdays[((sneeze.number - 1) / 6).floor_mod(weekdays.size)]
  noun = if sneeze.kind is :double { "" } else { " sneeze" }
  "No. {sneeze.number}, {day}'s {sneeze.kind.name}{noun}"
}

pub fn occasion(sneeze: Sneeze) -> Text {
  if sneeze.ordered_by is some(name) { return "as ordered by {name}" }
  occasions[(sneeze.number - 1).floor_mod(occasions.size)]
}

expect title(Sneeze { number: 9, kind: :double }) == "No. 9, Tuesday's double"
expect title(Sneeze { number: 43, kind: :small }) == "No. 43, Monday's small sneeze"

// There are no commas in the number, so it can be typed as it's shown.
pub fn favours(count: Int) -> Text {
  if count == 1 { "1 favour" } else { "{count} favours" }
}

pub fn capitalized(text: Str) -> Text {
  first = text.first_bytes(1)
  first.upper_ascii() + text[first.size..]
}

// Such as "Ann, Bo and the goose".
pub fn list(items: [Text]) -> Text {
  if items.size <= 1 { return items.join("") }
  "{items[..items.size - 1].join(", ")} and {items[items.size - 1]}"
}

expect list(["a", "b", "c"]) == "a, b and c"
expect list(["a"]) == "a"
