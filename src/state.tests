// These break the rules in `State.rules` on purpose, which no command does.
import ./game { broken_rule }

const out_of_order = "sneezes leave the queue one by one, oldest first"
const untold = "everyone on duty is told of the sneeze that leaves the queue, and of no other"

fn is_allowed(before: State, after: State) -> Bool { broken_rule(before, after) is none }

// Ann is in the hall, and Bo is in the pantry.
fn two_on_duty() -> State {
  var state = State.new()
  state.palace.enter("Ann", :hall)
  state.palace.enter("Bo", :pantry)
  state
}

// Takes the oldest sneeze, and returns what Ann would say of it.
fn take_sneeze(edit state: State) -> Proclamation {
  sneeze = state.backlog.announce()
  Proclamation { sneeze, by: "Ann", room: :hall, next: state.backlog.waiting[0].kind }
}

fn after_announcing(count: Size) -> State {
  var state = two_on_duty()
  for _ in 0..count { state.tell_of_sneeze(take_sneeze(edit state)) }
  state
}

test "a change can't skip a sneeze or put one back" {
  expect is_allowed(after_announcing(1), after_announcing(each(1, 2)))
  expect broken_rule(after_announcing(1), after_announcing(each(0, 3))) == out_of_order
}

test "a change can't remove or alter a sneeze that's waiting" {
  var doubles = State.new(), smalls = State.new()
  _ = doubles.backlog.provoke(:double, none)
  _ = smalls.backlog.provoke(:small, none)
  expect is_allowed(State.new(), doubles)
  expect broken_rule(doubles, State.new()) == out_of_order
  expect broken_rule(doubles, smalls) == out_of_order
}

test "a change can't take a sneeze without telling everyone on duty of just that one" {
  var state = two_on_duty()
  told = take_sneeze(edit state)
  match each(0..6) {
    0 => {}
    1 => state.tell_everyone("Ann proclaims No. 1")
    2 => state.tell_of_sneeze(Proclamation { ..told, sneeze: state.backlog.waiting[0] })
    3 => state.tell_of_sneeze(Proclamation { ..told, room: :pantry })
    4 => state.tell_of_sneeze(Proclamation { ..told, by: "Cy" })
    else => state.news.proclaim(["Ann"], told)
  }

  expect broken_rule(two_on_duty(), state) == untold
}

test "a change can't proclaim a sneeze and leave it in the queue" {
  var state = two_on_duty(), scratch = two_on_duty()
  state.tell_of_sneeze(take_sneeze(edit scratch))
  expect broken_rule(two_on_duty(), state) == untold
}
