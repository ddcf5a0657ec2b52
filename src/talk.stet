// Handles one connection.
import error
import net
import server/listener
import server/rules
import ./actions
import ./bookmarks { Bookmarks }
import ./commands { Query }
import ./deputies { SessionId }
import ./gate
import ./keyboard { Keyboard }
import ./names { Name }
import ./news { News }
import ./presence
import ./refusal { Refusal }
import ./renaming
import ./reserving
import ./screen { Passage }
import ./state { database, State }
import ./views

const relieved = "Your seal has been shown on another connection, which takes over."

pub const options: listener.Options = listener.Options {
  max_connections: 200,
  idle_timeout: 30m,
  request_read_timeout: 30m,  // Some clients send each key as it's typed.
  shutdown_timeout: 4s,
  files_per_connection: 0,
  memory_per_connection: 1 << 20,  // Enough for a long stretch of unread news.
}

pub fn handle_connection(edit connection: listener.Connection) {
  play(edit connection) catch error.Error(failure) {
    Log.line("can't save a change: {failure}")
    screen.show(edit connection, "The clerks can't be sure that was recorded. Come back shortly.")
  }
}

// Whether the gate let this connection in under that name, or the connection has changed to it.
pub spec fn is_admitted(name: Name) -> Bool {
  any gate.admit(_, _) returned admitted { admitted == name }
    or any rename(_, _, _, _) returned reply { reply is :renamed(it) and it.name == name }
}

fn play(edit connection: listener.Connection) {
  session = presence.new_session()
  id = session.id
  var name = gate.admit(edit connection, id) else return
  var keyboard = Keyboard.new()
  connection.idle_timeout = options.idle_timeout

  // Each wait for a line, or for its turn, ends as soon as there's news.
  loop {
    // Only a change that this connection has saved gives it another name.
    invariant is_admitted(name)

    seen = catch_up(edit connection, name, id) else return
    watch = database.watch(state => state.news.latest() > seen)
    line = keyboard.next_line(edit connection, watch) else continue
    reply = respond(name, session.id, seen, line) catch Refusal(refusal) {
      Reply.text(refusal.message)
    }

    match reply {
      :text(text) => screen.show(edit connection, text)
      :in_the_news => {}
      :renamed(renamed) => {
        name = renamed.name
        screen.show_all(edit connection, renamed.unread)
      }
      :farewell => return screen.show(edit connection, "You go off duty. Bless you.")
    }
  }
}

// Sends the deputy their news, and returns the number of the latest notice. Returns none if another
// connection has taken over.
fn catch_up(edit connection: listener.Connection, name: Name, id: SessionId) -> Int? {
  claim before News.since(_, _, reader) { State.acts_for(_, id, reader) returned true }

  (unread, latest) = {
    state = database.state()
    if not state.acts_for(id, name) {
      screen.show(edit connection, relieved)
      return none
    }

    // There's no wait since that check, so only the connection that's in charge moves the bookmark.
    seen = max(Bookmarks.advance(name, state.news.latest()), state.news.start_for(name))
    (state.news.since(seen, name), state.news.latest())
  }

  screen.show_all(edit connection, unread)
  latest
}

type Reply = text(Text) | in_the_news | renamed(Renamed) | farewell

// News is addressed by name, and `unread` is the last of it for the old one.
data Renamed { name: Name, unread: List<Passage> }

// This is inline so that the proofs of main.stet's claims can see where `name` came from.
inline fn respond(name: Name, id: SessionId, seen: Int, line: [u8]) -> Reply {
  match commands.parse(line) {
    :query(query) => answer(name, id, query)
    :action(action) => {
      database.change(rules.no_caller(), (state, _) => {
        if state.acts_for(id, name) { actions.run(edit state, name, action, Clock.monotonic()) }
      })

      :in_the_news
    }
    :rename(new_name) => rename(name, id, seen, new_name)
    :quit => {
      forfeit_reservation(name, id)
      :farewell
    }
  }
}

fn rename(name: Name, id: SessionId, seen: Int, new_name: Name) -> Reply {
  claim if succeeds and result is :renamed(it) {
    it.name == new_name and renaming.rename(name: name, new_name: new_name) returned _
  }

  database.change(rules.no_caller(), (state, _) => {
    if not state.acts_for(id, name) { return Reply.in_the_news }
    unread = state.news.since(seen, name)
    renaming.rename(edit state, name, new_name)
    :renamed(Renamed { name: new_name, unread })
  })
}

// The rounds would miss a deputy who quits and comes straight back.
fn forfeit_reservation(name: Name, id: SessionId) {
  if database.state().reservations.held_by(name) is none { return }
  database.change(rules.no_caller(), (state, _) => {
    if state.acts_for(id, name) { reserving.forfeit(edit state, name) }
  })
}

fn answer(name: Name, id: SessionId, query: Query) -> Reply {
  claim result is not :renamed(_)

  state = database.state()
  if state.acts_for(id, name) { :text(views.answer(state, name, query)) } else { :in_the_news }
}

pub fn send_goodbye(socket: net.Conn, reason: listener.EndReason) {
  farewell = match reason {
    :full => "The palace is full. Try again shortly."
    :idle => "You have dozed off, and are carried out. Come back when you wake."
    :draining => "The palace is closing for a while. Keep your seal, and come back soon."
    :too_long | :stopped(_) | :closed | :aborted => return
  }

  _ = Net.write(socket, "{farewell}\r\n")
}
