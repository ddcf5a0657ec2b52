// Handles one connection.
import error
import net
import server/listener
import server/rules
import ./commands
import ./duty
import ./gate
import ./presence
import ./refusal { Refusal }
import ./screen
import ./state { database }
import ./views

const max_line_size = 512
const relieved = "Your seal has been shown on another connection, which takes over."

pub const options: listener.Options = listener.Options {
  idle_timeout: 30m,
  request_read_timeout: 5m,  // Some clients send each key as it's typed.
  shutdown_timeout: 4s,
  files_per_connection: 0,
}

pub fn handle_connection(edit connection: listener.Connection) {
  play(edit connection) catch error.Error(failure) {
    Log.line("can't save a change: {failure}")
    screen.show(edit connection, "The clerks can't be sure that was recorded. Come back shortly.")
  }
}

fn play(edit connection: listener.Connection) {
  name = gate.admit(edit connection) else return
  session = presence.new_session()
  id = session.id
  database.change(
    rules.no_caller(),
    (state, _) => duty.come_on(edit state, name, id),
  ) catch Refusal(refusal) {
    return screen.show(edit connection, refusal.message)
  }

  screen.show(edit connection, "\n{views.look(database.state(), name)}")
  connection.idle_timeout = options.idle_timeout
  loop {
    connection.mark_idle()
    line = connection.read_line(max_line_size)
    state = database.state()
    if state.deputy(name).session != session.id { return screen.show(edit connection, relieved) }
    command = commands.parse(line) catch refusal {
      screen.show(edit connection, refusal.message)
      continue
    }

    match command {
      :query(query) => screen.show(edit connection, views.answer(state, name, query))
      :quit => return screen.show(edit connection, "You go off duty. Bless you.")
    }
  }
}

pub fn send_goodbye(socket: net.Conn, reason: listener.EndReason) {
  farewell = match reason {
    :full => "The palace is full. Try again shortly."
    :idle => "You have dozed off, and are carried out. Come back when you wake."
    :draining => "The palace is closing for a while. Everything will be where you left it."
    :too_long | :stopped(_) | :closed | :aborted => return
  }

  _ = Net.write(socket, "{farewell}\r\n")
}
