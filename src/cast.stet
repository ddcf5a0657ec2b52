// The people of the palace.
import ./names { Name }
import ./rooms { Room }
import ./things { Thing }

// `fancy` is the thing that lures them. `home` and `first_thing` are where they are and what they
// hold in a new palace.
pub table Courtier | title: Str       | fancy: Thing | home: Room | first_thing: Thing? {
  ambassador       | "the Ambassador" | :crown       | :hall      | :teapot
  admiral          | "the Admiral"    | :trout       | :hall      | none
  cook             | "the Cook"       | :ladle       | :pantry    | :cake
  treasurer        | "the Treasurer"  | :purse       | :treasury  | none
  dowager          | "the Dowager"    | :teapot      | :gallery   | :crown
  usher            | "the Usher"      | :trumpet     | :throne    | none
  bishop           | "the Bishop"     | :mitre       | :chapel    | :mitre
  goose            | "the goose"      | :cake        | :garden    | none
}

pub table Courtier.description(self) -> Str {
  :ambassador => "He came to deliver an ultimatum in March, and hasn't found the right moment."
  :admiral    => "The kingdom has no coast. He inspects the moat twice a day."
  :cook       => "She has been asked to leave out the pepper, and has taken it personally."
  :treasurer  => "He can't swim, and has never seen why he should need to."
  :dowager    => "The King's mother. She minds the crown for him until he's older. He is fifty."
  :usher      => "He is sworn to keep flowers from the King, but can watch only one door at a time."
  :bishop     => "He has blessed the King eleven thousand times, and is beginning to have doubts."
  :goose      => "Ennobled by a clerical error. Its manners are the best at court."
}

pub type Who = deputy(Name) | courtier(Courtier)

pub fn Who.title(self) -> Text {
  match self {
    :deputy(name) => name
    :courtier(courtier) => courtier.title
  }
}

// Reads a word in lower case. It may name a deputy who doesn't exist.
pub fn parse_who(word: Str) -> Who? {
  if Courtier.from_name(word) is some(courtier) { return :courtier(courtier) }
  :deputy(try names.parse(word))
}
