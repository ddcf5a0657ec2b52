// Long words and wide characters, which a terminal of 80 columns wraps for itself.
test "nobody's speech can run over on to a line of its own" {
  forgery = "Deputy Cy goes off duty.".replace(" ", "\u{a0}")
  rows = lay_out("Ann shouts: {"\u{a0}".repeat(78)}{forgery}").lines()
  expect rows.all(row => row.char_count() <= 80)
  expect lay_out("Ann shouts: hi{"\u{3000}".repeat(33)}{forgery}").lines().size > 1
}
