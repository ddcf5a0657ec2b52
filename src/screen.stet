// Writes to a player's terminal.
import unicode
import server/listener
import unicode/wrapping

const width = 78

pub fn show(edit connection: listener.Connection, text: Str) { connection.send(lay_out(text)) }

// Wraps each long line and indents what runs over, so that nobody's speech can begin a line and
// pass for an event.
fn lay_out(text: Str) -> Text {
  var output = ""
  for line in text.lines() {
    if columns(line) <= width {
      output.add("{line}\r\n")
      continue
    }

    margin = " ".repeat(line.size - line.trim_start().size)
    room = width - 2 - margin.size
    rows = wrapping
      .at_spaces(line, F64(room), word => F64(columns(word)))
      .flat_map(row => cut_to_fit(row, room))
    output.add("{margin}{rows.join("\r\n  {margin}")}\r\n")
  }

  output
}

// Splits a word that's wider than a row.
fn cut_to_fit(row: Str, room: Int) -> List<Text> {
  if columns(row) <= room { return [row] }
  var pieces = List<Text>(), piece = "", used = 0
  for c in row.chars {
    if used + char_columns(c) > room {
      pieces.push(replace(edit piece, ""))
      used = 0
    }

    piece.push_char(c)
    used += char_columns(c)
  }

  pieces + [piece]
}

fn columns(text: Str) -> Int {
  if text.is_ascii() { text.size } else { text.char_list().sum(c => char_columns(c)) }
}

// Terminals disagree about marks and joined emoji, so no character is taken to be free.
fn char_columns(c: Char) -> Int { max(unicode.char_width(c), 1) }

expect lay_out("a\n\n  b  c") == "a\r\n\r\n  b  c\r\n"
expect lay_out("{"x".repeat(70)} Ann proclaims") == "{"x".repeat(70)} Ann\r\n  proclaims\r\n"
