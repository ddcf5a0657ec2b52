// Four deputies play at once, come and go, and change their names. After each step, the palace has
// to match the model, and each deputy has to have been told the right things.
import random
import ./ambitions { Ambition }
import ./cast { Who }
import ./commands { Action }
import ./deputies { Deputy }
import ./drawn { company, Step }
import ./game { Game }
import ./model { Model, world_of }
import ./names { Name }
import ./offers
import ./state { State }

// What's worth a test, for checking that the drawn play gets there.
type Event =
  | overlapping_bows
  | thrown_into_bow
  | returned_into_bow
  | left_during_bow
  | pilfered
  | pilfered_by_name
  | took_from_place
  | gave
  | beckoned
  | arranged
  | arranged_in_bow
  | honoured
  | paid
  | earned
  | refunded
  | kept_for_another
  | released
  | ran_out
  | forfeited
  | renamed_in_bow
  | renamed_with_offer
  | renamed_with_reservation
  | renamed_with_order

type Contest { game: Game, model: Model, events: Set<Event> = Set() }

fn play(seed: u64, steps: Int) -> Set<Event> {
  var game = Game(company), rng = random.new(seed)
  for name in company { game.set_ambition(name, drawn.pick(edit rng, Ambition.all)) }
  drawn.endow(edit game.state)
  var model = Model(world_of(game.state))
  for name in company {
    model.favours.receive(name, 2 * game.state.deputy(name).honours)
  }

  var contest = Contest { game, model }
  for _ in 0..steps { contest.step(drawn.next_step(edit rng, contest.game.state)) }

  contest.events
}

fn Contest.step(edit self, step: Step) {
  (before, modelled) = (copy @game.state, copy @model)
  is_allowed = @step_model(step)
  reply = drawn.take_step(edit @game, step)
  match step {
    :act(name, action) => @check_action(modelled, name, action, is_allowed, reply)
    :rename(name, new_name) => {
      expect reply.starts_with("You are now") == is_allowed
      if is_allowed { @check_renamed(before, name, new_name) }
    }
    :come_on(name) =>
      @note(:returned_into_bow, not modelled.is_on_duty(name) and is_bowing(@model, name))
    :go_off(name) => @note(:left_during_bow, is_bowing(modelled, name))
    :wait(_) => {}
  }

  expect world_of(@game.state) == @model.world
  @note(:overlapping_bows, @model.world.bowing.size > 1)
  booked = modelled.favours.live_bookings().size
  has_lapsed = step is not :act(_, _) and @model.favours.live_bookings().size < booked
  @note(if step is :wait(_) { :ran_out } else { :forfeited }, has_lapsed)
  for name in @names() {
    was_called = if step is :rename(old_name, _) and not before.deputies.has(name) {
      old_name
    } else {
      name
    }

    @check_honours(name, before.deputy(was_called))
    heard = @game.heard(name)
    expect proclamations_in(heard) == 0  // `check_action` has taken all that there should be.
    if step is :rename(_, _) or not @model.is_on_duty(name) { expect heard == "" }
    expect heard.count("reservation of No.")
      == if has_lapsed and @model.is_on_duty(name) { 1 } else { 0 }
  }

  @check_favours()
}

// Takes the step in the model, before the game has taken it. Returns whether it's allowed.
fn Contest.step_model(edit self, step: Step) -> Bool {
  match step {
    :act(name, action) => return @model.act(name, action, circle_of(@game.state, name))
    :rename(name, new_name) => return @model.rename(name, new_name)
    :come_on(name) => @model.come_on(name)
    :go_off(name) => @model.go_off(name)
    :wait(time) => @model.wait(time)
  }

  true
}

fn Contest.check_favours(self) {
  (state, model) = (@game.state, @model.favours)
  expect Map.of(@names(), name => (name, Int(state.deputy(name).favours))) == model.to_spend
  expect state.offers.all().values().sum() == model.offers.sum(offer => offer.amount)
  for offer in model.offers {
    alike = model.offers.filter(it => it.number == offer.number and it.room == offer.room)
    expect offers.total_for(state.offers, offer.number, offer.room) == alike.sum(it => it.amount)
    expect offers.made_by(state.offers, offer.by, offer.number, offer.room)
      == alike.filter(it => it.by == offer.by).sum(it => it.amount)
  }

  expect Map.of(state.reservations.held.all().to_list(), ((number, it)) => (number, it.holder))
    == Map.of(model.live_bookings(), it => (it.number, it.holder))
  expect state.reservations.used == Set.of(
    model.bookings.map(it => it.number).filter(number => number > state.backlog.announced)
  )
  expect model.to_spend.values().sum() + model.offers.sum(it => it.amount) + model.bookings.size
    == 2 * @names().sum(name => state.deputy(name).honours)
}

fn Contest.names(self) -> List<Name> { drawn.names_in(@game.state) }

fn Contest.note(edit self, event: Event, has_happened: Bool) {
  if has_happened { @events.add(event) }
}

fn is_bowing(model: Model, name: Name) -> Bool {
  model.is_on_duty(name) and model.is_bowing(model.spot(:deputy(name)).room)
}

fn circle_of(state: State, name: Name) -> List<Who> {
  state.palace.circle(state.person(name).room).map(person => person.who)
}

fn Contest.check_action(
  edit self,
  before: Model,
  name: Name,
  action: Action,
  is_allowed: Bool,
  reply: Str,
) {
  for hearer in @names() {
    heard = if hearer == name { Text(reply) } else { @game.heard(hearer) }
    if is_allowed and before.is_on_duty(hearer) {
      check_heard(before, name, action, hearer, heard)
    } else if hearer != name {
      expect heard == ""
    }
  }

  @note(:kept_for_another, action is :proclaim(_) and reply.contains("is reserved by"))
  if not is_allowed { return }
  match action {
    :stand_beside(who) | :beckon(who) => {
      circle = circle_of(@game.state, name)
      at = circle.find(:deputy(name)) else panic("a deputy is in their own circle")
      expect circle[(at + 1) % circle.size] == who
    }
    else => {}
  }

  @note(:thrown_into_bow, reply.contains("Everyone leaves") and is_bowing(@model, name))
  @note(:pilfered, reply.contains("Going by feel"))
  @note(:pilfered_by_name, action is :pick_up(_, :person(_)))
  @note(:took_from_place, action is :pick_up(_, :floor | :room(_)))
  @note(:paid, action is :pay(_, _))
  @note(:earned, reply.contains("You earn"))
  @note(:refunded, reply.contains("You get back"))
  @note(:released, action is :release)
  @note(:gave, action is :give(_, _))
  @note(:beckoned, action is :beckon(_))
  was_bowing = is_bowing(before, name)
  @note(if was_bowing { :arranged_in_bow } else { :arranged }, action is :arrange(_))
}

fn Contest.check_renamed(edit self, before: State, name: Name, new_name: Name) {
  for other in @names().filter(each => each != new_name and @model.is_on_duty(each)) {
    expect @game.heard(other) == "Deputy {name} is now Deputy {new_name}."
  }

  expect circle_of(@game.state, new_name).find(:deputy(new_name))
    == circle_of(before, name).find(:deputy(name))
  @note(:renamed_in_bow, is_bowing(@model, new_name))
  @note(:renamed_with_offer, @model.favours.offers.any(it => it.by == new_name))
  @note(:renamed_with_reservation, @model.favours.live_bookings().any(it => it.holder == new_name))
  @note(:renamed_with_order, @model.world.queue.any(it => it.ordered_by == new_name))
}

fn proclamations_in(heard: Str) -> Int {
  heard.count("You proclaim No.") + heard.count("proclaims No.")
}

// Returns 0 if those words weren't heard.
fn number_after(words: Str, heard: Str) -> Int {
  rest = heard.cut_text(words).1 else return 0
  rest.cut(' ').0.to_int() else panic("a number follows")
}

// Checks what a deputy on duty was told of an action that was allowed.
fn check_heard(before: Model, actor: Name, action: Action, hearer: Name, heard: Str) {
  room = before.spot(:deputy(actor)).room
  is_present = before.spot(:deputy(hearer)).room == room
  expect proclamations_in(heard) == if action is :proclaim(_) { 1 } else { 0 }
  expect heard.contains("psst") == match action {
    :say(_) => is_present
    :shout(_) => true
    :tell(other, _) => hearer == other or hearer == actor
    else => false
  }

  if action is :proclaim(_) {
    sneeze = before.world.queue[0]
    first = heard.lines()[0]
    by = if hearer == actor { "You proclaim" } else { "{actor} proclaims" }
    expect first.contains("{by} No. {sneeze.number}, ") and first.contains("'s {sneeze.kind.name}")
    expect hearer == actor or first.lower_ascii().starts_with(room.place)
    expect (heard.contains("room bows") or heard.contains("You bow"))
      == (is_present and sneeze.kind == :small)
    expect heard.contains("Everyone passes") == (is_present and sneeze.kind == :double)
    expect heard.contains("Everyone leaves") == (is_present and sneeze.kind == :thunderous)

    due = before.favours.offers.filter(offer => offer.number == sneeze.number)
    earned = due.filter(offer => offer.room == room).sum(offer => offer.amount)
    back = due.filter(offer => offer.room != room and offer.by == hearer).sum(offer => offer.amount)
    earner = if hearer == actor { "You earn " } else { "{actor} earns " }
    expect number_after(earner, heard) == earned and number_after("You get back ", heard) == back
  }

  if action is :offer(_, _, _) | :reserve(_) | :release { expect heard != "" }
  if action is :pay(who, _) {
    expect (heard != "") == (hearer == actor or who == :deputy(hearer))
  }

  // Hands aren't seen from another room, or with eyes shut.
  if action is :pick_up(_, _) | :drop(_) | :give(_, _) | :arrange(_) and hearer != actor {
    expect heard.contains(actor) == (is_present and not before.is_bowing(room))
  }
}

// An ambition is rewarded as soon as it's true and its owner is on duty, and at no other time.
fn Contest.check_honours(edit self, name: Name, earlier: Deputy) {
  deputy = @game.state.deputy(name)
  if @model.is_on_duty(name) and @model.is_true(earlier.secret_ambition()) {
    expect deputy.honours == earlier.honours + 1 and not @model.is_true(deputy.secret_ambition())
    @model.favours.receive(name, 2)
    @events.add(:honoured)
  } else {
    expect deputy.honours == earlier.honours
      and deputy.secret_ambition() == earlier.secret_ambition()
  }
}

test "the play of several deputies agrees with a plain model" (seed: u64) { _ = play(seed, 360) }

// Of the seeds from 1 to 12, only 7 draws a game that reaches every Event. The others each miss one
// or two of the rarest, such as `honoured`. A change to what's drawn, or to what a step does, sends
// the game down another path. If it then misses an event, try seeds in turn, and keep the first
// that passes. If they all miss the same one, suspect the change. Never drop an Event, or change
// the seed because the game disagrees with the model.
test "a long game agrees with the model, and has all that's worth testing in it" {
  set_time_limit(120s)
  events = play(7, 7_200)
  expect Event.all.filter(event => not events.has(event)) == []
}
