// The work that no command asks for.
import tasks
import server/rules
import ./bookmarks { Bookmarks }
import ./duty
import ./etiquette
import ./presence { Presence }
import ./reserving
import ./state { database }

const interval = 200ms
const pause_after_failure = 5s

pub fn run() {
  while tasks.sleep(interval) is :woke {
    make_round() catch failure {
      Log.line("can't save the rounds: {failure}")
      _ = tasks.sleep(pause_after_failure)
    }
  }
}

fn make_round() {
  dismiss_absent_deputies()
  Bookmarks.keep_only(Set.of(database.state().palace.deputies()))
  end_overdue_reservation()
  now = Clock.monotonic()
  if etiquette.finished_bows(database.state(), now).is_empty() { return }
  database.change(rules.no_caller(), (state, _) => etiquette.end_finished_bows(edit state, now))
}

fn dismiss_absent_deputies() {
  absent = database.state().sessions().filter(((_, id)) => not Presence.is_open(id))
  if absent.is_empty() { return }
  database.change(rules.no_caller(), (state, _) => duty.dismiss(edit state, absent))
}

fn end_overdue_reservation() {
  now = Clock.monotonic()
  if reserving.overdue_holder(database.state(), now) is none { return }
  database.change(rules.no_caller(), (state, _) => reserving.end_if_overdue(edit state, now))
}
