// Writes to a player's terminal.
import server/listener
import unicode/wrapping

const width = 78

pub fn show(edit connection: listener.Connection, text: Str) { connection.send(lay_out(text)) }

// Wraps each long line and indents what runs over, so that nobody's speech can begin a line and
// pass for an event.
fn lay_out(text: Str) -> Text {
  var output = ""
  for line in text.lines() {
    if line.char_count() <= width {
      output.add("{line}\r\n")
      continue
    }

    margin = " ".repeat(line.size - line.trim_start().size)
    rows = wrapping.at_spaces(line, F64(width - 2 - margin.size), word => F64(word.char_count()))
    output.add("{margin}{rows.join("\r\n  {margin}")}\r\n")
  }

  output
}

expect lay_out("a\n\n  b  c") == "a\r\n\r\n  b  c\r\n"
expect lay_out("{"x".repeat(70)} Ann proclaims") == "{"x".repeat(70)} Ann\r\n  proclaims\r\n"
