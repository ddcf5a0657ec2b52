// sneezes --listen HOST:PORT [--data DIR]
//
// The Backlog of Royal Sneezes, a game for a plain line-by-line TCP client.
import cli
import net
import system
import tasks
import server/listener
import server/saved_state
import ./actions
import ./bookmarks { Bookmarks }
import ./deputies { Deputy }
import ./duty
import ./gate
import ./honours
import ./names { Name }
import ./news { News }
import ./presence { Presence }
import ./renaming
import ./rounds
import ./secrecy
import ./state { database, State }
import ./talk { is_admitted }
import ./views

// Nothing else can learn anything of an ambition that hasn't been achieved. secrecy.stet and the
// claims in honours.stet say what these do with it.
claim never uses Deputy.secret_ambition except [views.answer, honours.remind]
claim never uses Deputy.has_succeeded except [honours.award, honours.remind]
claim never uses Deputy.take_honour except [honours.award]

// Code could find an ambition by setting each in turn on a copy of a Deputy, and comparing the two.
claim never uses Deputy.set_ambition

// An answer may hold the asker's ambition, so it can't be used in the news.
claim never uses views.answer except [talk.answer]

// A deputy is put on duty only for a seal that opens their name in that same change.
claim never uses duty.come_on except [gate.come_on]

// A connection acts, asks and hears only as the deputy whom the gate let in on it, by that name or
// by one that it has since given them.
claim before actions.run(_, name, _, _) inside talk.handle_connection { is_admitted(name) }
claim before renaming.rename(_, name, _) inside talk.handle_connection { is_admitted(name) }
claim before views.answer(_, name, _) inside talk.handle_connection { is_admitted(name) }
claim before News.since(_, _, name) inside talk.handle_connection { is_admitted(name) }

// A name may since have passed to someone else. So at that very moment, the roll has to have it
// down for the session with which the gate let this connection in.
spec fn is_theirs(state: State, name: Name) -> Bool {
  any gate.admit(_, session) returned _ { state.acts_for(session, name) }
}

claim before actions.run(state, name, _, _) inside talk.handle_connection { is_theirs(state, name) }

claim before renaming.rename(state, name, _) inside talk.handle_connection {
  is_theirs(state, name)
}

claim before views.answer(state, name, _) inside talk.handle_connection { is_theirs(state, name) }

data Options is cli.Cli {
  listen: net.Address,  // where players connect
  data: cli.File?,      // the folder that the palace is saved in (data by default)
}

fn serve(address: net.Address) {
  has_listened = listener.serve(
    address.host,
    address.port,
    talk.options,
    port => Console.line("listening on {address.line_with_port(port)}"),
    connection => talk.handle_connection(edit connection),
    talk.send_goodbye,
    background: rounds.run,
  )
  if not has_listened { tasks.quit(1) }
}

// The exit code is 2 for a bad option, 3 if the data is in use, 4 if it's damaged, and 1 for any
// other failure.
fn main() {
  system.private_file_modes()
  options = cli.read<Options>("sneezes")
  folder: Path = options.data?.path() else "data"
  with saved_state.Store = database.open_in(folder, saved_state.Options {}),
      Presence = presence.new(),
      Bookmarks = bookmarks.new() {
    database.upkeep().run(() => serve(options.listen))
  }
}
