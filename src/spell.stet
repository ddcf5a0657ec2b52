// A short stretch of time, such as a bow, a breath or a reservation. It's by the steady clock, so
// setting the machine's clock makes no difference to it, and it can't be saved.
pub data Spell { began: MonotonicTime, length: Duration }

pub fn Spell.covers(self, now: MonotonicTime) -> Bool { now - @began < @length }

// This is 0s or less once it's over.
pub fn Spell.time_left(self, now: MonotonicTime) -> Duration { @length - (now - @began) }

pub fn Spell.extended(self, extra: Duration) -> Spell { Spell { ..self, length: @length + extra } }

test "a spell covers its start but not its end" {
  began = MonotonicTime.distant_past()
  spell = Spell { began, length: 3s }
  expect spell.covers(began + each(0s, 2999ms))
  expect not spell.covers(began + each(3s, 1h))
  expect spell.time_left(began + 1s) == 2s
}
