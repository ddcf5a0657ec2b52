// A typed line with its small words left out, so that "go up to the throne room" is "go throne".

const small_words: List<Text> = [
  "the", "a", "to", "at", "in", "into", "up", "down", "by", "near", "beside", "is", "from", "some",
]

// These add nothing to a room's name. Without one, they stand for where the deputy is.
const place_words: List<Text> = ["room", "door"]

pub data Phrase { words: List<Str>, mentions_place: Bool }

pub fn is_filler(word: Str) -> Bool { small_words.has(word) or place_words.has(word) }

// Reads a line that's in lower case.
pub fn Phrase.new(line: Str) -> Phrase {
  typed = line.words().list()
  Phrase {
    words: typed.filter(word => not is_filler(word)),
    mentions_place: typed.any(word => place_words.has(word)),
  }
}

expect Phrase("go up to the gallery") == Phrase { words: ["go", "gallery"], mentions_place: false }
expect Phrase("take cake from the room") == Phrase { words: ["take", "cake"], mentions_place: true }
