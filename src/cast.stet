// The people of the palace.
import ./names { Name }
import ./rooms { Room }
import ./things { Thing }

// `home` and `first_thing` are where they are and what they hold in a new palace.
pub table Courtier | title: Str       | home: Room | first_thing: Thing? {
  ambassador       | "the Ambassador" | :hall      | :teapot
  admiral          | "the Admiral"    | :hall      | none
  cook             | "the Cook"       | :pantry    | :cake
  treasurer        | "the Treasurer"  | :treasury  | none
  dowager          | "the Dowager"    | :gallery   | :crown
  usher            | "the Usher"      | :throne    | none
  bishop           | "the Bishop"     | :chapel    | :mitre
  goose            | "the goose"      | :garden    | none
}

pub type Who = deputy(Name) | courtier(Courtier)

pub fn Who.title(self) -> Text {
  match self {
    :deputy(name) => name
    :courtier(courtier) => courtier.title
  }
}

// Reads a word in lower case. It may name a deputy who doesn't exist.
pub fn parse_who(word: Str) -> Who? {
  if Courtier.from_name(word) is some(courtier) { return :courtier(courtier) }
  :deputy(try names.parse(word))
}
