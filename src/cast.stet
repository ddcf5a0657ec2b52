// The people of the palace.
import ./backlog { Kind }
import ./names { Name }
import ./rooms { Room }
import ./things { Thing }

// `fancy` is the thing that lures them. `home` and `first_thing` are where they are and what they
// hold in a new palace.
pub table Courtier | title: Str       | fancy: Thing | home: Room | first_thing: Thing? {
  ambassador       | "the Ambassador" | :crown       | :hall      | :teapot
  admiral          | "the Admiral"    | :trout       | :hall      | none
  cook             | "the Cook"       | :ladle       | :pantry    | :cake
  treasurer        | "the Treasurer"  | :purse       | :treasury  | none
  dowager          | "the Dowager"    | :teapot      | :gallery   | :crown
  usher            | "the Usher"      | :trumpet     | :throne    | none
  bishop           | "the Bishop"     | :mitre       | :chapel    | :mitre
  goose            | "the goose"      | :cake        | :garden    | none
}

pub table Courtier.description(self) -> Str {
  :ambassador => "He came to deliver an ultimatum in March, and hasn't found the right moment."
  :admiral    => "The kingdom has no coast. He inspects the moat twice a day."
  :cook       => "She has been asked to leave out the pepper, and has taken it personally."
  :treasurer  => "He can't swim, and has never seen why he should need to."
  :dowager    => "The King's mother. She minds the crown for him until he's older. He is fifty."
  :usher      => "He is sworn to keep flowers from the King, but can watch only one door at a time."
  :bishop     => "He has blessed the King eleven thousand times, and is beginning to have doubts."
  :goose      => "Ennobled by a clerical error. Its manners are the best at court."
}

// What they're heard to say as they obey a sneeze.
pub table remark(courtier: Courtier, kind: Kind) -> Str {
  :ambassador | :small      => "In my country we simply say nothing."
  :ambassador | :double     => "I must stress that this is not a concession."
  :ambassador | :thunderous => "I am withdrawing for consultations!"
  :admiral    | :small      => "Boom coming over!"
  :admiral    | :double     => "To port, to port. That's left."
  :admiral    | :thunderous => "Abandon room!"
  :cook       | :small      => "If anything burns, it's on his head."
  :cook       | :double     => "I don't know where that's been."
  :cook       | :thunderous => "It was only a pinch!"
  :treasurer  | :small      => "Oh look, a farthing. No, I mustn't look."
  :treasurer  | :double     => "I shall want a receipt."
  :treasurer  | :thunderous => "Which door is this? WHICH DOOR IS THIS?"
  :dowager    | :small      => "I told him to wear a vest."
  :dowager    | :double     => "In my day we passed things properly."
  :dowager    | :thunderous => "I am not running. I am processing briskly."
  :usher      | :small      => "Does anyone else smell pollen?"
  :usher      | :double     => "Keep it moving, my lords, keep it moving."
  :usher      | :thunderous => "But who will watch the door?"
  :bishop     | :small      => "Bless him, I suppose."
  :bishop     | :double     => "It is more blessed to pass than to receive."
  :bishop     | :thunderous => "Go in peace! Faster!"
  :goose      | :small      => "(honk)"
  :goose      | :double     => "Honk. Honk."
  :goose      | :thunderous => "HONK."
}

pub type Who = deputy(Name) | courtier(Courtier)

pub fn Who.title(self) -> Text {
  match self {
    :deputy(name) => name
    :courtier(courtier) => courtier.title
  }
}

// Reads a word in lower case. It may name a deputy who doesn't exist.
pub fn parse_who(word: Str) -> Who? {
  if Courtier.from_name(word) is some(courtier) { return :courtier(courtier) }
  :deputy(try names.parse(word))
}
