// Helpers for playing the game with no server.
import server/saved_state
import ./actions
import ./ambitions { Ambition }
import ./commands
import ./duty
import ./etiquette
import ./names { Name }
import ./refusal { Refusal }
import ./renaming
import ./reserving
import ./seals { Imprint }
import ./state { State }
import ./views

pub type Game {
  pub state: State,
  // Checking the rules makes play several times slower, and a slow test is given fewer inputs.
  pub checks_rules: Bool = true,
  now: MonotonicTime = MonotonicTime.distant_past(),
  seen: Map<Name, Int> = Map(),
}

// The first of the rules on saved changes that this change would break.
pub fn broken_rule(before: State, after: State) -> Text? {
  var tx = saved_state.fake_tx("", Moment.epoch())
  saved_state.run_rules(before, after, edit tx)
  tx.broken_rule.map(rule => "{rule.text()}")
}

pub fn Game.new(deputies: [Name]) -> Game {
  var game = Game { state: State.new() }
  for name in deputies { game.admit(name) }
  game.skip_news()
  game
}

// Swears in a newcomer, and puts them on duty.
pub fn Game.admit(edit self, name: Name) {
  @state.swear_in(name, Imprint("seal"))
  @set_ambition(name, :goose_in_treasury)  // No test achieves this by accident.
  duty.come_on(edit @state, name, 1)
}

pub fn Game.set_ambition(edit self, name: Name, ambition: Ambition) {
  @state.edit_deputy(name, deputy => deputy.set_ambition(ambition))
}

pub fn give_honours(edit state: State, name: Name, count: Size) {
  state.edit_deputy(name, deputy => {
    deputy.honours += count
    deputy.favours += 2 * count
  })
}

// Ann has four favours and Bo two, in the hall. Cy has none, and is in the garden.
pub fn bargainers() -> Game {
  var game = Game(["Ann", "Bo", "Cy"])
  give_honours(edit game.state, "Ann", 2)
  give_honours(edit game.state, "Bo", 1)
  _ = game.play("Cy", "pantry;garden")
  game.skip_news()
  game
}

// What each deputy on duty has to spend, in the order of their names.
pub fn Game.favours(self) -> List<Int> {
  @state.palace.deputies().sorted().map(name => Int(@state.deputy(name).favours))
}

// What a deputy has been told since this was last called.
pub fn Game.heard(edit self, name: Name) -> Text {
  texts = @state.news.since(@seen.get(name) else 0, name).map(passage => passage.text)
  @seen[name] = @state.news.latest()
  texts.join("\n")
}

pub fn Game.skip_news(edit self) {
  for name in @state.palace.deputies() { _ = @heard(name) }
}

// Makes a change as the store would. It's dropped if it fails, and otherwise has to keep the rules.
fn Game.change<E>(edit self, make_change: fn(edit State) fails E) {
  var draft = copy @state
  make_change(edit draft)
  if @checks_rules { expect broken_rule(@state, draft) is none }
  @state = draft
}

// If they're already on duty, this is a second connection that takes over.
pub fn Game.come_on(edit self, name: Name) { @change(state => duty.come_on(edit state, name, 2)) }

pub fn Game.go_off(edit self, name: Name) { @change(state => duty.go_off(edit state, name)) }

pub fn Game.wait(edit self, time: Duration) {
  @wait_without_rounds(time)
  now = @now
  @change(state => {
    reserving.end_if_overdue(edit state, now)
    etiquette.end_finished_bows(edit state, now)
  })
}

pub fn Game.wait_without_rounds(edit self, time: Duration) { @now += time }

// Runs commands that are separated by semicolons, and returns what the last one showed.
pub fn Game.play(edit self, name: Name, lines: Str) -> Text {
  var reply = ""
  for line in lines.split(';') {
    _ = @heard(name)
    reply = @run(name, line) catch refusal { refusal.message }
  }

  reply
}

fn Game.run(edit self, name: Name, line: Str) -> Text fails Refusal {
  now = @now
  match commands.parse(line) {
    :query(query) => return views.answer(@state, name, query)
    :action(action) => @change(state => actions.run(edit state, name, action, now))
    :rename(new_name) => {
      start = @state.news.latest()
      @change(state => renaming.rename(edit state, name, new_name))
      @seen[new_name] = start
      return @heard(new_name)
    }
    :quit => @go_off(name)
  }

  @heard(name)
}
