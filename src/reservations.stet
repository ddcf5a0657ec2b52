// Which sneezes are reserved, and which have been. Each is known by its number.
import server/store
import ./names { Name }
import ./spell { Spell }

pub const length = 30s

// The time for which a sneeze is kept.
pub type Term = Spell where it.length == length

pub fn term_from(now: MonotonicTime) -> Term { Spell { began: now, length } }

// `term` is none until its sneeze is the oldest.
pub data Reservation { holder: Name, term: Term? }

pub type Reservations {
  // These end when the server stops.
  pub readonly held: store.Table<Int, Reservation, store.Unsaved> = store.Table(),
  // The waiting sneezes that have ever been reserved.
  pub readonly used: Set<Int> = Set(),
  // One for each reservation that has ever been made.
  pub readonly favours_spent: Size = 0,
}

pub Reservations is store.Tables

pub fn Reservations.new() -> Reservations { Reservations {} }

pub fn Reservations.held_by(self, name: Name) -> Int? {
  claim if result is some(number) {
    @held.row(number)?.holder == name
  } else {
    every number: Int { @held.row(number)?.holder != name }
  }

  for row in @held.all() {
    if row.value().holder == name { return row.key() }
  }

  none
}

pub fn Reservations.add(edit self, number: Int, reservation: Reservation) {
  require not @used.has(number)

  @held.put(number, reservation)
  @used.add(number)
  @favours_spent += 1
}

pub fn Reservations.rename(edit self, name: Name, new_name: Name) {
  number = @held_by(name) else return
  _ = @held.update(number, reservation => { reservation.holder = new_name })
}

pub fn Reservations.end(edit self, number: Int) { @held.remove(number) }

// Forgets a sneeze that has been proclaimed, and starts the time of the one that's now the oldest.
pub fn Reservations.move_on(edit self, proclaimed: Int, now: MonotonicTime) {
  @held.remove(proclaimed)
  @used.swap_remove(proclaimed)
  if @held.get(proclaimed + 1) is some(Reservation { holder, term: none }) {
    @held.put(proclaimed + 1, Reservation { holder, term: term_from(now) })
  }
}
