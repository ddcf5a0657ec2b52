// Handles one connection.
import net
import server/listener
import ./state { database }
import ./views

const max_line_size = 512

pub const options: listener.Options = listener.Options {
  idle_timeout: 30m,
  request_read_timeout: 5m,  // Some clients send each key as it's typed.
  shutdown_timeout: 4s,
  files_per_connection: 0,
}

pub fn handle_connection(edit connection: listener.Connection) {
  loop {
    connection.mark_idle()
    line = connection.read_line(max_line_size).utf8_lossy()
    match line.words().list() {
      ["queue"] => show(edit connection, views.queue(database.state().backlog, false))
      ["queue", "all"] => show(edit connection, views.queue(database.state().backlog, true))
      else => return
    }
  }
}

fn show(edit connection: listener.Connection, text: Str) {
  connection.send("{text.replace("\n", "\r\n")}\r\n")
}

pub fn send_goodbye(socket: net.Conn, reason: listener.EndReason) {
  farewell = match reason {
    :full => "The palace is full. Try again shortly."
    :idle => "You have dozed off, and are carried out. Come back when you wake."
    :draining => "The palace is closing for a while. Everything will be where you left it."
    :too_long | :stopped(_) | :closed | :aborted => return
  }

  _ = Net.write(socket, "{farewell}\r\n")
}
