// Which names a deputy may have. Each function takes a word in lower case.
import ./cast { Courtier }
import ./commands
import ./names { Name }
import ./phrases
import ./refusal { Refusal }
import ./rooms { Room }
import ./things { Thing }

const common_words: List<Text> = [
  "king", "you", "me", "someone", "everyone", "nobody", "look", "map", "who", "yes", "no", "vase",
]

// These are confusing too, but an older palace may have a deputy who goes by one.
const withdrawn_names: List<Text> = ["deputy", "floor"]

const confusing = "That name would cause confusion at court."

// Whether a deputy with this name would be mistaken for something else.
fn is_confusing(word: Str) -> Bool {
  phrases.is_filler(word)
    or common_words.has(word)
    or Room.from_name(word) is not none
    or Courtier.from_name(word) is not none
    or Thing.from_name(word) is not none
}

// Reads the name that someone says they go by.
pub fn parse_own_name(word: Str) -> Name {
  name = names.parse(word) else fail Refusal("A name is one word of 2 to 16 letters, A to Z.")
  if is_confusing(word) { fail Refusal(confusing) }
  name
}

// Reads a name that someone wants to go by. It has to be one that the gate could give a newcomer.
pub fn parse_new_name(word: Str) -> Name {
  is_gate_command = commands.parse_at_gate([word]) is not :identify(_, _)
  if is_gate_command or withdrawn_names.has(word) { fail Refusal(confusing) }
  parse_own_name(word)
}
