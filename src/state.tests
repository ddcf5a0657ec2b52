// These break the rules in `State.rules` on purpose, which no command does.
import ./backlog { Kind }
import ./cast { Courtier }
import ./game { broken_rule, give_honours }
import ./renaming
import ./reservations { Reservation }
import ./reserving

const out_of_order = "sneezes leave the queue one by one, oldest first"
const untold = "everyone on duty is told of the sneeze that leaves the queue, and of no other"

fn is_allowed(before: State, after: State) -> Bool { broken_rule(before, after) is none }

// Ann is in the hall, and Bo is in the pantry.
fn two_on_duty() -> State {
  var state = State.new()
  state.palace.enter("Ann", :hall)
  state.palace.enter("Bo", :pantry)
  state
}

// Takes the oldest sneeze, and returns what Ann would say of it.
fn take_sneeze(edit state: State) -> Proclamation {
  sneeze = state.backlog.announce()
  Proclamation { sneeze, by: "Ann", room: :hall, next: state.backlog.waiting[0].kind }
}

fn after_announcing(count: Size) -> State {
  var state = two_on_duty()
  for _ in 0..count { state.tell_of_sneeze(take_sneeze(edit state)) }
  state
}

test "a change can't skip a sneeze or put one back" {
  expect is_allowed(after_announcing(1), after_announcing(each(1, 2)))
  expect broken_rule(after_announcing(1), after_announcing(each(0, 3))) == out_of_order
}

// Ann is at the vase, with lilies.
fn with_flowers() -> State {
  var state = State.new()
  state.palace.enter("Ann", :moat)
  expect state.palace.pick_up(state.position("Ann"), :lilies)
  state.palace.summon(state.position("Ann"), :throne, :chapel)
  state
}

test "a change can't remove or alter a sneeze that's waiting" {
  var doubles = with_flowers(), smalls = with_flowers()
  doubles.palace.put_down(doubles.position("Ann"))
  _ = doubles.backlog.provoke(:double, none)
  _ = smalls.backlog.provoke(:small, none)
  expect is_allowed(with_flowers(), doubles)
  expect broken_rule(doubles, with_flowers()) == out_of_order
  expect broken_rule(doubles, smalls) == out_of_order
}

test "a change can't take a sneeze without telling everyone on duty of just that one" {
  var state = two_on_duty()
  told = take_sneeze(edit state)
  match each(0..6) {
    0 => {}
    1 => state.tell_everyone("Ann proclaims No. 1")
    2 => state.tell_of_sneeze(Proclamation { ..told, sneeze: state.backlog.waiting[0] })
    3 => state.tell_of_sneeze(Proclamation { ..told, room: :pantry })
    4 => state.tell_of_sneeze(Proclamation { ..told, by: "Cy" })
    else => state.news.proclaim(["Ann"], told)
  }

  expect broken_rule(two_on_duty(), state) == untold
}

test "a change can't proclaim a sneeze and leave it in the queue" {
  var state = two_on_duty(), scratch = two_on_duty()
  state.tell_of_sneeze(take_sneeze(edit scratch))
  expect broken_rule(two_on_duty(), state) == untold
}

fn expect_refused(before: State, rule: Str, change: fn(edit State)) {
  var after = copy before
  change(edit after)
  expect broken_rule(before, after) is some(name) and name.starts_with(rule)
}

test "no etiquette is saved without its own sneeze, in its own room" {
  // The queue opens with a small sneeze, a double and a thunderous one.
  kind = each(Kind.all)
  before = after_announcing(each(0..3))
  is_proclaimed = each(false, true)
  room = each(Room.hall, Room.pantry)
  var after = copy before
  if is_proclaimed { after.tell_of_sneeze(take_sneeze(edit after)) }
  match kind {
    :small => after.palace.bow(room)
    :double => after.palace.pass_left(room)
    :thunderous => after.palace.send_out(room)
  }

  is_due = is_proclaimed and room == :hall and before.backlog.waiting[0].kind == kind
  expect is_allowed(before, after) == (is_due or after.palace == before.palace)
}

test "a change can't rob a courtier outside a bow, or hand one a thing even in a bow" {
  var state = two_on_duty()
  (ann, ambassador) = (state.position("Ann"), state.palace.courtier_position(:ambassador))
  expect_refused(state, "a courtier's hands", draft => draft.palace.hand_over(ambassador, ann))
  state.palace.bow(:hall)
  state.palace.hand_over(ambassador, ann)
  expect_refused(state, "a courtier's hands", draft => draft.palace.hand_over(ann, ambassador))
}

test "a change can't move a courtier, tidy a floor or add a sneeze for no reason" {
  var state = two_on_duty()
  state.palace.walk(state.palace.courtier_position(:usher), :chapel)
  at = state.palace.courtier_position(each(Courtier.usher, Courtier.goose))
  expect_refused(state, "a courtier changes", draft => draft.palace.summon(at, :throne, :chapel))
  expect_refused(state, "the King sneezes", draft => { _ = draft.backlog.provoke(:small, none) })
  expect_refused(state, "a treasure lies", draft => {
    ann = draft.position("Ann")
    expect draft.palace.pick_up(ann, :trumpet)
    draft.palace.walk(ann, :bridge)
  })
}

test "a change can't make or lose a favour, or give an honour without its two" {
  var before = two_on_duty()
  before.swear_in("Ann", Imprint("seal"))
  before.edit_deputy("Ann", deputy => { deputy.favours = 1 })
  (honours, favours) = (each(0..3), each(-1..5))
  var after = copy before
  after.edit_deputy("Ann", deputy => {
    deputy.honours += honours
    deputy.favours += favours
  })

  expect is_allowed(before, after) == ((honours, favours) is (0, 0) | (1, 2) | (2, 4))
}

// Ann has three favours to spend, and one on offer for No. 1.
fn with_offer() -> State {
  var state = two_on_duty()
  state.swear_in("Ann", Imprint("seal"))
  give_honours(edit state, "Ann", 2)
  offers.offer(edit state, "Ann", 1, 1, :moat)
  state
}

test "a change can't withdraw an offer, strand one, or make one for a sneeze that isn't waiting" {
  rule = "an offer stands"
  expect_refused(with_offer(), rule, draft => offers.settle(edit draft, 1, "Ann", :hall))
  expect_refused(with_offer(), rule, draft => draft.tell_of_sneeze(take_sneeze(edit draft)))
  expect_refused(with_offer(), rule, draft => {
    draft.edit_deputy("Ann", deputy => { deputy.favours -= 1 })
    draft.offers.put((41, "Ann", "moat"), 1)
  })

  expect_refused(with_offer(), "there are two", draft => draft.offers.put((1, "Ann", "moat"), 2))
}

test "a change can't reserve a sneeze for nothing, or start its time again" {
  var state = with_offer()
  start = MonotonicTime.distant_past()
  first = Reservation { holder: "Ann", term: reservations.term_from(start) }
  expect_refused(state, "there are two", draft => draft.reservations.add(1, first))

  reserving.reserve(edit state, "Ann", 1, start)
  expect_refused(state, "a sneeze is reserved", draft => draft.reservations.move_on(1, start))
  expect_refused(state, "a sneeze is reserved", draft => {
    draft.reservations.move_on(1, start)
    reserving.reserve(edit draft, "Ann", 1, start + 1s)
  })
}

// Ann has also reserved No. 1, and has ordered Nos. 41 to 43. Bo is on the roll too.
fn with_much_in_her_name() -> State {
  var state = with_offer()
  state.swear_in("Bo", Imprint("another"))
  reserving.reserve(edit state, "Ann", 1, MonotonicTime.distant_past())
  _ = state.backlog.provoke(:double, "Ann")
  state
}

test "what's in a deputy's name can move to their new name, and to no other" {
  before = with_much_in_her_name()
  var renamed = copy before
  renaming.rename(edit renamed, "Ann", "Anna")
  expect is_allowed(before, renamed)

  (start, name) = each((copy before, Name("Ann")), (copy renamed, Name("Anna")))
  other = each(Name("Bo"), Name("Zed"))
  var sneezes = copy start, offered = copy start, reserved = copy start
  sneezes.backlog.rename(name, other)
  offers.rename(edit offered, name, other)
  reserved.reservations.rename(name, other)
  expect broken_rule(before, sneezes) == out_of_order
  expect broken_rule(before, offered) is some(rule) and rule.starts_with("an offer stands")
  expect broken_rule(before, reserved) is some(rule) and rule.starts_with("a sneeze is reserved")
}

test "a change can't strike a deputy off the roll, or put another seal to their name" {
  rule = "a seal goes on opening"
  before = with_much_in_her_name()
  stranger = Deputy(Imprint("forged"), before.palace)
  expect_refused(before, rule, draft => draft.deputies.remove("Bo"))
  expect_refused(before, rule, draft => draft.deputies.put("Bo", stranger))
  expect_refused(before, rule, draft => {
    renaming.rename(edit draft, "Bo", "Bob")
    draft.deputies.put("Bob", stranger)
  })
}

test "a name can be changed when the roll is full" {
  var state = State { deputies: store.Table(max_rows: 1) }
  state.swear_in("Ann", Imprint("seal"))
  state.palace.enter("Ann", :hall)
  renaming.rename(edit state, "Ann", "Anna")
  expect state.deputies.all().keys() == ["Anna"]
}
