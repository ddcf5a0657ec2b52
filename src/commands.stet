// Reads what a player types.
import ./backlog { Kind }
import ./cast { Who }
import ./names { Name }
import ./naming
import ./phrases { Phrase }
import ./refusal { Refusal }
import ./rooms { Room }
import ./things { Thing }

pub type Query =
  | look
  | look_at(Room)
  | map
  | who
  | ambition
  | favours
  | help
  | customs
  | gazette
  | find_thing(Thing)
  | find_person(Who)
  | queue(is_whole: Bool)

// A number of favours to part with.
pub type Amount = Int where it >= 1

// Where a thing is to be taken from.
pub type Source = anywhere | person(Who) | floor | room(Room)

pub type Action =
  | proclaim(expected: Kind?)
  | go(Room)
  | stand_by_door(Room)
  | stand_beside(Who)
  | beckon(Who)
  | pick_up(thing: Thing, source: Source)
  | drop(named: Thing?)
  | give(named: Thing?, receiver: Who)
  | arrange(named: Thing?)
  | pay(Who, Amount)
  | offer(amount: Amount, number: Int, room: Room)
  | reserve(number: Int)
  | release
  | say(Text)
  | shout(Text)
  | tell(Name, Text)

pub type Command = query(Query) | action(Action) | rename(Name) | quit

// What a visitor may type, before they're let in.
pub type GateCommand = queue(is_whole: Bool) | help | quit | identify(name: Str, seal: Str?)

// Reads the words of a line that's in lower case.
pub fn parse_at_gate(words: [Str]) -> GateCommand {
  match words {
    ["queue"] => :queue(false)
    ["queue", "all"] => :queue(true)
    [] | ["help"] => :help
    ["quit"] => :quit
    [name, ..] => :identify(name, words.get(1))
  }
}

pub fn parse(line: [u8]) -> Command {
  text = (line.utf8() else fail Refusal("The clerks can only read UTF-8.")).trim()

  // With a control character, a deputy could rewrite what's on another's screen.
  if text.char_list().any(c => c.is_unsafe_to_print()) {
    fail Refusal("The clerks won't copy out control characters.")
  }

  (verb, rest) = first_word(text)
  match verb[..] {
    "say" => :action(:say(parse_speech(rest)))
    "shout" => :action(:shout(parse_speech(rest)))
    "tell" => {
      (title, after_title) = first_word(rest)
      (word, words) = first_word(if title == "deputy" { after_title } else { rest })
      name = names.parse(word) else fail Refusal("Tell which deputy? As in: tell Ann hello.")
      :action(:tell(name, parse_speech(words)))
    }
    "rename" if not rest.is_empty() => :rename(naming.parse_new_name(rest.lower_ascii()))
    else => parse_phrase(Phrase(text.lower_ascii()))
  }
}

// Returns the first word in lower case, and the rest as it was typed.
fn first_word(text: Str) -> (Text, Str) {
  (word, rest) = text.cut(' ')
  (word.lower_ascii(), (rest else "").trim())
}

fn parse_speech(words: Str) -> Text {
  if words.is_empty() {
    fail Refusal("You open your mouth, but haven't any words ready.")
  }

  words
}

fn parse_room(word: Str) -> Room {
  Room.from_name(word) else fail Refusal("There's no such room. Type map to see them all.")
}

fn parse_thing(word: Str) -> Thing {
  if word == "flowers" { fail Refusal("Name them: daisies, lilies or orchids.") }
  Thing.from_name(word) else fail Refusal("There's nothing of that name in the palace.")
}

fn parse_who(word: Str) -> Who {
  if word == "king" {
    fail Refusal("The King is on his throne, and above all this.")
  }

  cast.parse_who(word) else fail Refusal("There's nobody of that name in the palace.")
}

fn parse_amount(word: Str) -> Amount {
  if word.to_int() is some(number) and number >= 1 { return number }
  fail Refusal("An amount is a whole number, from 1 up to the favours that you have to spend.")
}

fn parse_number(word: Str) -> Int {
  word.to_int() else fail Refusal("No such sneeze is waiting. Type queue for their numbers.")
}

fn parse_source(word: Str) -> Source {
  if word == "floor" { return :floor }
  if Room.from_name(word) is some(room) { :room(room) } else { :person(parse_who(word)) }
}

// The payee may come first or second. That's told by whether the first word could be a name, and
// not by whether it's a number, so that "pay 1.5 to Bo" is refused for its amount.
fn parse_payment(first: Str, second: Str) -> Action {
  (payee, amount) = if names.parse(first) is none { (second, first) } else { (first, second) }
  :pay(parse_who(payee), parse_amount(amount))
}

fn parse_phrase(phrase: Phrase) -> Command {
  words = phrase.words
  match words {
    [] | ["look" | "l" | "inventory" | "i"] | ["look", "vase"] => :query(:look)
    ["map"] => :query(:map)
    ["ambition" | "goal" | "score"] => :query(:ambition)
    ["favours" | "favors"] => :query(:favours)
    ["customs" | "rules"] => :query(:customs)
    ["gazette"] => :query(:gazette)
    ["who"] => :query(:who)
    ["help" | "?"] => :query(:help)
    ["queue" | "q"] => :query(:queue(false))
    ["queue" | "q", "all"] => :query(:queue(true))
    ["proclaim" | "p"] => :action(:proclaim(none))
    ["proclaim" | "p", word] if Kind.from_name(word) is some(kind) => :action(:proclaim(kind))
    ["proclaim" | "p", ..] => fail Refusal(
      "Sneezes go oldest first. Just type proclaim, or name the kind to be sure of it."
    )
    ["go", room] => :action(:go(parse_room(room)))
    [word] if Room.from_name(word) is some(room) => :action(:go(room))
    ["stand", word] if Room.from_name(word) is some(door) => :action(:stand_by_door(door))
    ["stand", who] => :action(:stand_beside(parse_who(who)))
    ["beckon", who] => :action(:beckon(parse_who(who)))
    ["take" | "get" | "pick", thing] =>
      :action(:pick_up(parse_thing(thing), if phrase.mentions_place { :floor } else { :anywhere }))
    ["take", thing, source] => :action(:pick_up(parse_thing(thing), parse_source(source)))
    ["drop"] => :action(:drop(none))
    ["drop", thing] => :action(:drop(parse_thing(thing)))
    ["give", who] => :action(:give(none, parse_who(who)))
    ["give", thing, who] => :action(:give(parse_thing(thing), parse_who(who)))
    ["arrange" | "smuggle", ..] | ["put", _, "vase"] =>
      :action(:arrange(words.filter_map(word => Thing.from_name(word)).first()))
    ["pay", first, second] => :action(parse_payment(first, second))
    ["offer", amount, "for", number, room] | ["offer", amount, "for", number, "on", room] =>
      :action(:offer(parse_amount(amount), parse_number(number), parse_room(room)))
    ["reserve", number] => :action(:reserve(parse_number(number)))
    ["release"] => :action(:release)
    ["where" | "look", word] if Thing.from_name(word) is some(thing) => :query(:find_thing(thing))
    ["look", word] if Room.from_name(word) is some(room) => :query(:look_at(room))
    ["where", word] if Room.from_name(word) is not none => :query(:map)
    ["where" | "look", who] => :query(:find_person(parse_who(who)))
    ["quit"] => :quit
    [verb, ..] if example(verb) is some(line) =>
      fail Refusal("The correct form is, for example: {line}")
    else => fail Refusal("Court etiquette has no form for that. Type help for what you can do.")
  }
}

table example(verb: Str) -> Str? {
  "go"      => "go pantry"
  "stand"   => "stand pantry (a door), or stand goose (a person)"
  "beckon"  => "beckon goose"
  "take"    => "take trumpet"
  "give"    => "give Ann"
  "pay"     => "pay Bo 2"
  "offer"   => "offer 2 for 17 in garden"
  "reserve" => "reserve 17"
  "release" => "release"
  "rename"  => "rename Anna"
  "where"   => "where crown"
  else      => none
}

expect parse("stand") fails Refusal {
  message: "The correct form is, for example: stand pantry (a door), or stand goose (a person)",
}

expect parse(each("", "l", " LOOK  at the room")) == :query(:look)
expect parse(each("dance", "queue up now")) fails Refusal { .. }
expect parse(each("say", "tell ann", "say a\rb", "say \u{202e}b")) fails Refusal { .. }
expect parse([0xff]) fails Refusal { .. }
