import ./renaming

// A scene's clients are all local, and the porter doesn't count a local address's forgeries.
fn from_the_internet() -> auth_throttle.Source { auth_throttle.from_forwarded(:v4(0x08080808)) }

test "other people's forgeries don't shut out a deputy who shares their address" {
  var state = State.new()
  seal = seals.new_seal()
  state.swear_in("Ann", Imprint(seal))
  for _ in 0..40 {
    expect check_seal(from_the_internet(), state, "Mary", "jane") fails Refusal { .. }
  }

  check_seal(from_the_internet(), state, "Ann", seal) catch refusal { panic("{refusal.message}") }
}

test "a seal that the porter has accepted doesn't open a name that has since been given up" {
  var state = State.new()
  state.swear_in("Ann", Imprint("hers"))
  come_on(edit state, "Ann", "hers", 1)
  renaming.rename(edit state, "Ann", "Anna")
  if each(false, true) { state.swear_in("Ann", Imprint("a newcomer's")) }
  expect come_on(edit state, "Ann", "hers", 2) fails Refusal { .. }
  expect state.sessions() == [("Anna", 1)]
}
