// Long words and wide characters, which a terminal of 80 columns wraps for itself.
test "nobody's speech can run over on to a line of its own" {
  forgery = "Deputy Cy goes off duty.".replace(" ", "\u{a0}")
  rows = lay_out("Ann shouts: {"\u{a0}".repeat(78)}{forgery}", is_speech: true).lines()
  expect rows.all(row => row.char_count() <= 80)
  expect lay_out("Ann shouts: hi{"\u{3000}".repeat(33)}{forgery}", is_speech: true).lines().size > 1
}

// `columns` is the most that a terminal gives it.
table Glyph  | text: Str                    | columns: Int {
  letter     | "x"                          | 1
  space      | " "                          | 1
  cyrillic   | "ж"                          | 1
  hard_space | "\u{a0}"                     | 1
  wide_space | "\u{3000}"                   | 2
  accent     | "\u{301}"                    | 0
  heart      | "\u{2764}\u{fe0f}"           | 2
  couple     | "\u{1f468}\u{200d}\u{1f469}" | 4
}

test "any speech fits the screen with nothing lost, and only its first row is at the margin" (
  runs: [(Glyph, u8)],
) {
  speech = runs.map(((glyph, count)) => glyph.text.repeat(count)).join("")
  rows = lay_out("Ann: {speech}", is_speech: true).lines()
  expect rows.map(row => row.trim_prefix("  > ")).join("").replace(" ", "")
    == "Ann:{speech.replace(" ", "")}"
  for i, row in rows {
    expect row.starts_with(if i == 0 { "Ann:" } else { "  > " })
    expect Glyph.all.sum(glyph => row.count(glyph.text) * glyph.columns) <= 78
  }
}
