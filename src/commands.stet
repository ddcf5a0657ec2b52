// Reads what a player types.
import ./cast { Courtier }
import ./refusal { Refusal }
import ./rooms { Room }

pub type Query = look | map | who | help | queue(is_whole: Bool)

pub type Command = query(Query) | quit

// These are skipped, so that "go up to the throne room" is "go throne".
const filler: List<Text> = [
  "the", "a", "to", "at", "in", "into", "up", "down", "by", "near", "beside", "room", "door",
]

const not_names: List<Text> = [
  "king", "you", "me", "someone", "everyone", "nobody", "look", "map", "who", "yes", "no",
]

// Whether a deputy with this name, given in lower case, would be mistaken for something else.
pub fn is_reserved(word: Str) -> Bool {
  filler.has(word)
    or not_names.has(word)
    or Room.from_name(word) is not none
    or Courtier.from_name(word) is not none
}

pub fn parse(line: [u8]) -> Command {
  text = line.utf8() else fail Refusal("The clerks can only read UTF-8.")
  lower = text.lower_ascii()
  match lower.words().filter(word => not filler.has(word)) {
    [] | ["look" | "l"] => :query(:look)
    ["map"] => :query(:map)
    ["who"] => :query(:who)
    ["help" | "?"] => :query(:help)
    ["queue" | "q"] => :query(:queue(false))
    ["queue" | "q", "all"] => :query(:queue(true))
    ["quit"] => :quit
    else => fail Refusal("Court etiquette has no form for that. Type help for what you can do.")
  }
}

expect parse(each("", "l", " LOOK  at the room")) == :query(:look)
expect parse(each("dance", "queue up now")) fails Refusal { .. }
expect parse([0xff]) fails Refusal { .. }
