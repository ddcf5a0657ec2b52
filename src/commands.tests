// Any word that means something to the parser is somewhere in these. If some move to another file,
// add it here.
const commands_source: [u8] = embed "commands.stet"
const naming_source: [u8] = embed "naming.stet"
const phrases_source: [u8] = embed "phrases.stet"
const not_letters = ascii_set_where(c => c is not 'a'..='z')

fn can_be_taken(word: Str) -> Bool {
  (parse("rename {word}") is :rename(_)) catch _ { false }
}

test "whatever name can be taken, each command that's given it means that deputy" {
  source = concat([commands_source, naming_source, phrases_source]).utf8_lossy().lower_ascii()
  words = Set.of(source.split_in(not_letters).map(it => Text(it)))
  possible = words.keys().filter(word => can_be_taken(word)).filter_map(word => names.parse(word))
  expect possible.has("Shout")
  for name in possible {
    who = Who.deputy(name)
    for title in ["", "Deputy"] {
      expect parse("tell {title} {name} Cy knows") == :action(:tell(name, "Cy knows"))
    }

    expect parse("take crown from {name}") == :action(:pick_up(:crown, :person(who)))
    expect parse("give crown to {name}") == :action(:give(:crown, who))
    expect parse("stand by {name}") == :action(:stand_beside(who))
    expect parse("pay {name} 1") == :action(:pay(who, 1))
    expect parse("where is {name}") == :query(:find_person(who))
  }
}
