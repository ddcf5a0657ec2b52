// Handles one connection.
import error
import net
import server/listener
import server/rules
import server/saved_state { Watch }
import ./actions
import ./bookmarks
import ./commands { Action, Query }
import ./deputies { SessionId }
import ./gate
import ./keyboard { Keyboard }
import ./names { Name }
import ./news { News }
import ./presence
import ./refusal { Refusal }
import ./renaming
import ./reserving
import ./screen
import ./state { database, State }
import ./views

const relieved = "Your seal has been shown on another connection, which takes over."
const unsaved = "The clerks can't be sure that was recorded. Come back shortly."

pub const options: listener.Options = listener.Options {
  max_connections: 200,
  idle_timeout: 30m,
  request_read_timeout: 30m,  // Some clients send each key as it's typed.
  shutdown_timeout: 4s,
  files_per_connection: 0,
  memory_per_connection: 1 << 20,  // Enough for a long stretch of unread news.
}

// The deputy's seal has been shown on another connection, which has taken over from this one.
type Relieved {}

pub fn handle_connection(edit connection: listener.Connection) {
  play(edit connection) catch failure {
    match failure {
      Relieved(_) => screen.show(edit connection, relieved)
      error.Error(cause) => {
        Log.line("can't save a change: {cause}")
        screen.show(edit connection, unsaved)
      }
      listener.EndReason(reason) => fail reason
    }
  }
}

// Whether the gate let this connection in under that name, or the connection has changed to it.
pub spec fn is_admitted(name: Name) -> Bool {
  any gate.admit(_, _) returned admitted { admitted == name }
    or any rename(_, _, _, _) returned renamed { renamed == name }
}

fn play(edit connection: listener.Connection) {
  session = presence.new_session()
  id = session.id
  var name = gate.admit(edit connection, id) else return
  var keyboard = Keyboard.new()
  connection.idle_timeout = options.idle_timeout
  loop {
    // Only a change that this connection has saved gives it another name.
    invariant is_admitted(name)

    more_news = catch_up(edit connection, name, id)
    line = keyboard.next_line(edit connection, more_news) else continue
    {
      match commands.parse(line) {
        :query(query) => screen.show(edit connection, answer(name, id, query))
        :action(action) => act(name, id, action)
        :rename(new_name) => name = rename(edit connection, name, id, new_name)
        :quit => return quit(edit connection, name, id)
      }
    } catch Refusal(refusal) {
      screen.show(edit connection, refusal.message)
    }
  }
}

// ## Acting for a deputy
// A takeover can come at any wait, so all that's read or changed for a deputy goes through these.

fn check_in_charge(state: State, name: Name, id: SessionId) {
  if not state.acts_for(id, name) { fail Relieved {} }
}

fn read_as(name: Name, id: SessionId) -> Frozen<State> {
  state = database.state()
  check_in_charge(state, name, id)
  state
}

fn change_as<T: Copy + Owned, E: Copy + Owned>(
  name: Name,
  id: SessionId,
  change: fn(edit State) -> T fails E,
) -> T {
  database.change(rules.no_caller(), (state, _) => {
    check_in_charge(state, name, id)
    change(edit state)
  })
}

// ## What's sent and done

// Sends the deputy their news, and returns a watch that's due once there's more.
fn catch_up(edit connection: listener.Connection, name: Name, id: SessionId) -> Watch {
  claim before News.since(_, _, reader) { State.acts_for(_, id, reader) returned true }

  // There's no wait in here, so only the connection that's in charge moves the bookmark.
  (unread, latest) = {
    state = read_as(name, id)
    (bookmarks.take_unread(state.news, name), state.news.latest())
  }

  screen.show_all(edit connection, unread)
  database.watch(state => state.news.latest() > latest)
}

fn answer(name: Name, id: SessionId, query: Query) -> Text {
  views.answer(read_as(name, id), name, query)
}

// The deputy learns what came of it from the news.
fn act(name: Name, id: SessionId, action: Action) {
  change_as(name, id, state => actions.run(edit state, name, action, Clock.monotonic()))
}

// Returns the name that the connection goes by from now on.
fn rename(edit connection: listener.Connection, name: Name, id: SessionId, new_name: Name) -> Name {
  claim if succeeds {
    result == new_name and renaming.rename(name: name, new_name: new_name) returned _
  }

  // News is addressed by name, so this is the last chance to read what there is for the old one.
  place = bookmarks.place(database.state().news, name)
  unread = change_as(name, id, state => {
    last_news = state.news.since(place, name)
    renaming.rename(edit state, name, new_name)
    last_news
  })

  screen.show_all(edit connection, unread)
  new_name
}

fn quit(edit connection: listener.Connection, name: Name, id: SessionId) {
  // The rounds would miss a deputy who quits and comes straight back. A connection that has been
  // relieved is leaving anyway, so it gets the same goodbye.
  if database.state().reservations.held_by(name) is not none {
    change_as(name, id, state => reserving.forfeit(edit state, name)) catch Relieved(_) {}
  }

  screen.show(edit connection, "You go off duty. Bless you.")
}

pub fn send_goodbye(socket: net.Conn, reason: listener.EndReason) {
  farewell = match reason {
    :full => "The palace is full. Try again shortly."
    :idle => "You have dozed off, and are carried out. Come back when you wake."
    :draining => "The palace is closing for a while. Keep your seal, and come back soon."
    :too_long | :stopped(_) | :closed | :aborted => return
  }

  _ = Net.write(socket, "{farewell}\r\n")
}
