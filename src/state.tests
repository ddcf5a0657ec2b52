// These break the rule in `State.rules` on purpose, which no command does.

fn is_allowed(before: State, after: State) -> Bool {
  var tx = saved_state.fake_tx("", Moment.epoch())
  saved_state.run_rules(before, after, edit tx)
  tx.broken_rule is none
}

fn after_announcing(count: Size) -> State {
  var state = State.new()
  for _ in 0..count { _ = state.backlog.announce() }
  state
}

test "a change can't skip a sneeze or put one back" {
  expect is_allowed(after_announcing(1), after_announcing(each(1, 2)))
  expect not is_allowed(after_announcing(1), after_announcing(each(0, 3)))
}

test "a change can't remove or alter a sneeze that's waiting" {
  var doubles = State.new(), smalls = State.new()
  _ = doubles.backlog.provoke(:double, none)
  _ = smalls.backlog.provoke(:small, none)
  expect is_allowed(State.new(), doubles)
  expect not is_allowed(doubles, State.new())
  expect not is_allowed(doubles, smalls)
}
