// The people of the palace.
import ./names { Name }
import ./rooms { Room }

pub table Courtier | title: Str       | home: Room {
  ambassador       | "the Ambassador" | :hall
  admiral          | "the Admiral"    | :hall
  cook             | "the Cook"       | :pantry
  treasurer        | "the Treasurer"  | :treasury
  dowager          | "the Dowager"    | :gallery
  usher            | "the Usher"      | :throne
  bishop           | "the Bishop"     | :chapel
  goose            | "the goose"      | :garden
}

pub type Who = deputy(Name) | courtier(Courtier)

pub fn Who.title(self) -> Text {
  match self {
    :deputy(name) => name
    :courtier(courtier) => courtier.title
  }
}

// Reads a word in lower case. It may name a deputy who doesn't exist.
pub fn parse_who(word: Str) -> Who? {
  if Courtier.from_name(word) is some(courtier) { return :courtier(courtier) }
  :deputy(try names.parse(word))
}
