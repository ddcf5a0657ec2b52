// A short stretch of time, such as a bow.
pub data Spell { began: Moment, length: Duration }

// If the clock is set back to before it began, it's over, so nobody is left bowing for hours.
pub fn Spell.covers(self, now: Moment) -> Bool { @began <= now and now - @began < @length }

pub fn Spell.extended(self, extra: Duration) -> Spell { Spell { ..self, length: @length + extra } }

test "a spell covers its start but not its end, nor any time before it" {
  spell = Spell { began: Moment.epoch(), length: 3s }
  expect spell.covers(Moment.epoch() + each(0s, 2999ms))
  expect not spell.covers(Moment.epoch() + each(3s, -1h))
}
