// Writes to a player's terminal.
import server/listener
import unicode/wrapping

const width = 78

// It's speech if any of its words are a player's own.
pub data Passage { text: Text, is_speech: Bool = false }

pub fn show(edit connection: listener.Connection, text: Str) { connection.send(lay_out(text)) }

pub fn show_all(edit connection: listener.Connection, passages: [Passage]) {
  for passage in passages { connection.send(lay_out(passage.text, passage.is_speech)) }
}

// Wraps each long line and indents what runs over. Events have indented lines too, so speech is
// marked as well, or it could pass for one.
fn lay_out(text: Str, is_speech: Bool = false) -> Text {
  indent = if is_speech { "  > " } else { "  " }
  var output = ""
  for line in text.lines() {
    if columns(line) <= width {
      output.add("{line}\r\n")
      continue
    }

    margin = " ".repeat(line.size - line.trim_start().size)
    room = width - indent.size - margin.size
    rows = wrapping
      .at_spaces(line, F64(room), word => F64(columns(word)))
      .flat_map(row => cut_to_fit(row, room))
    output.add("{margin}{rows.join("\r\n{indent}{margin}")}\r\n")
  }

  output
}

// Splits a word that's wider than a row.
fn cut_to_fit(row: Str, room: Int) -> List<Text> {
  if columns(row) <= room { return [row] }
  var pieces = List<Text>(), piece = "", used = 0
  for c in row.chars {
    if used + char_columns(c) > room {
      pieces.push(replace(edit piece, ""))
      used = 0
    }

    piece.push_char(c)
    used += char_columns(c)
  }

  pieces + [piece]
}

fn columns(text: Str) -> Int {
  if text.is_ascii() { text.size } else { text.char_list().sum(c => char_columns(c)) }
}

// Terminals disagree about everything outside ASCII, but none gives a character more than two.
fn char_columns(c: Char) -> Int {
  if Int(c) < 128 { 1 } else { 2 }
}

expect lay_out("a\n\n  b  c") == "a\r\n\r\n  b  c\r\n"
expect lay_out("{"x".repeat(70)} Ann proclaims") == "{"x".repeat(70)} Ann\r\n  proclaims\r\n"
