// Handles one connection.
import error
import net
import server/listener
import ./gate
import ./screen
import ./state { database }
import ./views

const max_line_size = 512

pub const options: listener.Options = listener.Options {
  idle_timeout: 30m,
  request_read_timeout: 5m,  // Some clients send each key as it's typed.
  shutdown_timeout: 4s,
  files_per_connection: 0,
}

pub fn handle_connection(edit connection: listener.Connection) {
  play(edit connection) catch error.Error(failure) {
    Log.line("can't save a change: {failure}")
    screen.show(edit connection, "The clerks can't be sure that was recorded. Come back shortly.")
  }
}

fn play(edit connection: listener.Connection) {
  _ = gate.admit(edit connection) else return
  connection.idle_timeout = options.idle_timeout
  loop {
    connection.mark_idle()
    line = connection.read_line(max_line_size).utf8_lossy()
    match line.words().list() {
      ["queue"] => screen.show(edit connection, views.queue(database.state().backlog, false))
      ["queue", "all"] => screen.show(edit connection, views.queue(database.state().backlog, true))
      else => return
    }
  }
}

pub fn send_goodbye(socket: net.Conn, reason: listener.EndReason) {
  farewell = match reason {
    :full => "The palace is full. Try again shortly."
    :idle => "You have dozed off, and are carried out. Come back when you wake."
    :draining => "The palace is closing for a while. Everything will be where you left it."
    :too_long | :stopped(_) | :closed | :aborted => return
  }

  _ = Net.write(socket, "{farewell}\r\n")
}
