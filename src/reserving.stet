// Keeping a sneeze for one deputy to proclaim.
import ./conduct
import ./favours
import ./names { Name }
import ./prose
import ./refusal { Refusal }
import ./reservations { Reservation }
import ./state { State }

pub fn reserve(edit state: State, name: Name, number: Int, now: MonotonicTime) {
  spec before = old state
  spec held = before.reservations.held
  claim succeeds
    == (before.backlog.is_waiting(number)
      and before.to_spend(name) >= 1
      and not before.reservations.used.has(number)
      and held.row(number) is none
      and every each: Int { held.row(each)?.holder != name })

  // Its time starts now if it's the oldest, and otherwise hasn't started.
  claim if succeeds {
    state.reservations.held.differs_only_at(held, number)
      and state.reservations.held.row(number) is some(reservation)
      and reservation.holder == name
      and reservation.term?.began
        == if number == before.backlog.announced + 1 { some(now) } else { none }
  }

  claim if succeeds {
    state.has_only_credited(before, name, -1) and conduct.surplus(before, state) == 0
  }

  sneeze = state.waiting_sneeze(number)
  if state.reservations.held_by(name) is some(held) {
    fail Refusal("You have No. {held} reserved, and may have only one reservation at a time.")
  }

  if state.reservations.held.get(number) is some(Reservation { holder, .. }) {
    fail Refusal("No. {number} is already reserved by {holder}.")
  }

  if state.reservations.used.has(number) {
    fail Refusal("No. {number} has been reserved once, and can't be reserved again.")
  }

  favours.debit(edit state, name, 1)
  is_oldest = number == state.backlog.waiting[0].number
  state.reservations.add(number, Reservation {
    holder: name,
    term: if is_oldest { reservations.term_from(now) } else { none },
  })

  start = if is_oldest { "now" } else { "when it's the oldest" }
  details = "{prose.title(sneeze)}, for {reservations.length.seconds()} seconds from {start}"
  state.tell(name, "You spend a favour to reserve {details}.")
  state.tell_others(name, "{name} reserves {details}.")
}

pub fn release(edit state: State, name: Name) {
  spec held = old state.reservations.held
  claim fails == every each: Int { held.row(each)?.holder != name }
  claim every each: Int {
    held.row(each)?.holder == name or state.reservations.held.row(each) == held.row(each)
  }

  number = state.reservations.held_by(name) else fail Refusal("You have no reservation.")
  state.reservations.end(number)
  state.tell(name, "You release your reservation of No. {number}.")
  state.tell_others(name, "{name} releases their reservation of No. {number}.")
}

// Ends any reservation of a deputy who is going off duty.
pub fn forfeit(edit state: State, name: Name) {
  number = state.reservations.held_by(name) else return
  state.reservations.end(number)
  state.tell_others(name, "{name} is leaving, which ends their reservation of No. {number}.")
}

// Refuses a deputy who wants the oldest sneeze while it's being kept for another.
pub fn check_not_kept(state: State, name: Name, now: MonotonicTime) {
  oldest = state.backlog.waiting[0]
  reservation = state.reservations.held.get(oldest.number) else return
  if reservation.holder != name and reservation.term is some(term) and term.covers(now) {
    seconds = term.time_left(now).round_up(1s).seconds().with_noun("second")
    fail Refusal("No. {oldest.number} is reserved by {reservation.holder} for another {seconds}.")
  }
}

// The deputy whose reservation is out of time, if there is one. It can only be of the oldest.
pub fn overdue_holder(state: State, now: MonotonicTime) -> Name? {
  reservation = try state.reservations.held.get(state.backlog.waiting[0].number)
  if (try reservation.term).covers(now) { none } else { reservation.holder }
}

pub fn end_if_overdue(edit state: State, now: MonotonicTime) {
  // Only the oldest sneeze's reservation ends, and only once it has had its 30 seconds.
  claim every each: Int {
    spec was = (old state.reservations.held).row(each)
    spec is_over =
      each == state.backlog.announced + 1 and was?.term?.began is some(began) and now - began >= 30s
    state.reservations.held.row(each) == if is_over { none } else { was }
  }

  holder = overdue_holder(state, now) else return
  number = state.backlog.waiting[0].number
  state.reservations.end(number)
  state.tell_everyone("{holder}'s reservation of No. {number} has run out.")
}
