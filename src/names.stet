// Deputies' names.

// A name has one spelling, such as "Ann", so two deputies can't be confused.
pub type Name = Text where is_well_formed(it)

fn is_well_formed(name: Str) -> Bool {
  2 <= name.size <= 16 and name[0] is 'A'..='Z' and name.bytes[1..].all(c => c is 'a'..='z')
}

// Reads a name that was typed in either case.
pub fn parse(word: Str) -> Name? {
  if word.is_empty() or not word.is_ascii() { return none }
  Name.of(word[..1].upper_ascii() + word[1..].lower_ascii())
}

expect parse("aNN") == "Ann"
expect parse(each("", "a", "ann2", "ann bo", "zoë", "abcdefghijklmnopq")) is none
