// All that's saved, and the rules that every change to it has to follow.
import server/saved_state
import server/store
import ./backlog { Backlog, Sneeze }
import ./cast { Who }
import ./conduct
import ./deputies { Deputy, SessionId }
import ./gazette { Gazette }
import ./names { Name }
import ./news { News, Proclamation }
import ./offers { Offers }
import ./palace { Palace, Person }
import ./refusal { Refusal }
import ./reservations { Reservations }
import ./rooms { Room }
import ./seals { Imprint }
import ./spell { Spell }

const max_deputies = 1_000_000

pub type State {
  pub backlog: Backlog = Backlog.new(),
  pub palace: Palace = Palace.new(),
  pub gazette: Gazette = Gazette.new(),
  pub readonly news: News = News.new(),
  pub readonly deputies: store.Table<Name, Deputy> = store.Table(max_rows: max_deputies),
  pub offers: Offers = store.Table(),
  pub reservations: Reservations = Reservations.new(),
  // Each room's latest bow, and each deputy's latest want of breath. These end when the server
  // stops. A table's key can't be a variant such as Room, so a bow is kept under the room's name.
  pub bows: store.Table<Text, Spell, store.Unsaved> = store.Table(),
  pub breathless: store.Table<Name, Spell, store.Unsaved> = store.Table(),
}

pub State is store.Tables { removed = ["latest_bows"] }

pub const database = saved_state.Database<State>.new()

pub fn State.new() -> State { State {} }

pub State is saved_state.Stored {
  fn rules(before: State, after: State, edit tx: saved_state.Tx) {
    kept_order = tx.keeps_rule(
      "sneezes leave the queue one by one, oldest first",
      conduct.keeps_order(before, after),
    )
    proved require kept_order

    kept_telling = tx.keeps_rule(
      "everyone on duty is told of the sneeze that leaves the queue, and of no other",
      conduct.tells_of_sneeze(before, after),
    )
    proved require kept_telling
    proved require tx.skips_proof or conduct.obeys_sneeze(before, after)

    kept_things = tx.keeps_rule(
      "a courtier's hands change only by a double, or by theft in a bow",
      conduct.keeps_courtiers_things(before, after),
    )
    proved require kept_things

    kept_rooms = tx.keeps_rule(
      "a courtier changes rooms only for a thunderous sneeze, or the Usher for flowers",
      conduct.keeps_courtiers_rooms(before, after),
    )
    proved require kept_rooms

    kept_bows = tx.keeps_rule(
      "only a small sneeze starts a bow",
      conduct.bows_only_for_sneezes(before, after),
    )
    proved require kept_bows

    kept_floor = tx.keeps_rule(
      "a treasure lies where it was left until a deputy there picks it up",
      conduct.keeps_floor(before, after),
    )
    proved require kept_floor

    kept_cause = tx.keeps_rule(
      "the King sneezes only for flowers, or when the queue is short",
      conduct.adds_sneezes_for_cause(before, after),
    )
    proved require kept_cause

    kept_favours =
      tx.keeps_rule("there are two favours for each honour", conduct.keeps_favours(before, after))
    proved require kept_favours

    kept_offers = tx.keeps_rule(
      "an offer stands for as long as its sneeze waits, and no longer",
      conduct.keeps_offers(before, after),
    )
    proved require kept_offers

    kept_once = tx.keeps_rule(
      "a sneeze is reserved only once, and its time starts only once",
      conduct.reserves_once(before, after),
    )
    proved require kept_once

    kept_seals =
      tx.keeps_rule("a seal goes on opening its deputy's name", conduct.keeps_seals(before, after))
    proved require kept_seals
  }
}

pub fn State.waiting_sneeze(self, number: Int) -> Sneeze {
  @backlog.find(number)
    else fail Refusal("No. {number} isn't waiting. Type queue for those that are.")
}

// ## Deputies

pub fn State.swear_in(edit self, name: Name, imprint: Imprint) {
  claim @palace == old @palace and @backlog == old @backlog

  // A name that's on the roll is never given to anyone else.
  claim if succeeds {
    (old @deputies).row(name) is none and @deputies.differs_only_at(old @deputies, name)
  }

  @check_can_swear_in(name)
  @deputies.insert(name, Deputy(imprint, @palace))
}

pub fn State.check_can_swear_in(self, name: Name) {
  if @deputies.has(name) {
    fail Refusal("There's already a Deputy {name}. Add your seal after the name, or pick another.")
  }

  if @deputies.size() >= max_deputies { fail Refusal("The roll of deputies is full.") }
}

// The old name goes first, since the roll may be full.
pub fn State.rename_on_roll(edit self, name: Name, new_name: Name) {
  deputy = @deputy(name)
  @deputies.remove(name)
  @deputies.insert(new_name, deputy)
}

pub fn State.deputy(self, name: Name) -> Deputy {
  @deputies.get(name) else panic("the name is on the roll")
}

pub fn State.edit_deputy(edit self, name: Name, make_edit: fn(edit Deputy)) {
  if not @deputies.update(name, make_edit) { panic("the name is on the roll") }
}

// Whether the roll has the same names as in `earlier`, each with the same seal. The helpers that
// edit the roll each claim this, to keep the proof of `conduct.keeps_seals` within the prover's
// limit. `actions.run` says more.
pub spec fn State.has_same_seals(self, earlier: State) -> Bool {
  every name: Name {
    @deputies.row(name)?.imprint == earlier.deputies.row(name)?.imprint
  }
}

// A connection that has been relieved may still go by a name that its deputy has since given up.
pub fn State.acts_for(self, session: SessionId, name: Name) -> Bool {
  @deputies.get(name)?.session == session
}

pub fn State.position(self, name: Name) -> Size {
  @palace.find(:deputy(name)) else panic("the deputy is on duty")
}

pub fn State.person(self, name: Name) -> Person {
  claim @palace.entry(:deputy(name)) == result

  @palace.people[@position(name)]
}

// The position of someone else who is in the deputy's room.
pub fn State.find_company(self, name: Name, other: Who) -> Size {
  if other == :deputy(name) { fail Refusal("That's you.") }
  if @palace.find(other) is some(at) and @palace.people[at].room == @person(name).room { return at }
  fail Refusal("You can't find {other.title()} here.")
}

pub fn State.sessions(self) -> List<(Name, SessionId)> {
  @palace.deputies().map(name => (name, @deputy(name).session else panic("they are on duty")))
}

// ## Favours

pub spec fn State.to_spend(self, name: Name) -> Int { @deputies.row(name)?.favours else 0 }

// Whether `name` has `amount` more to spend than in `earlier`, and everyone else the same.
pub spec fn State.has_only_credited(self, earlier: State, name: Name, amount: Int) -> Bool {
  every each: Name {
    @to_spend(each) == earlier.to_spend(each) + if each == name { amount } else { 0 }
  }
}

// ## Telling deputies
// What's told is heard with eyes shut too, and what's shown isn't.

pub spec fn State.has_only_news_since(self, earlier: State) -> Bool {
  identical(self, State { ..earlier, news: @news })
}

pub fn State.mark_start_of_news(edit self, name: Name) { @news.mark_start(name) }

pub fn State.forget_start_of_news(edit self, name: Name) { @news.forget_start(name) }

pub fn State.tell(edit self, name: Name, text: Str) { @news.post([name], text) }

// A player's own words have to go through this, to be marked as speech.
pub fn State.quote(edit self, audience: [Name], lead: Str, words: Str) {
  @news.post(audience, "{lead}: {words}", is_speech: true)
}

pub fn State.tell_everyone(edit self, text: Str) { @news.post(@palace.deputies(), text) }

pub fn State.tell_of_sneeze(edit self, proclamation: Proclamation) {
  @news.proclaim(@palace.deputies(), proclamation)
}

pub fn State.tell_others(edit self, actor: Name, text: Str) {
  @news.post(@palace.deputies().filter(name => name != actor), text)
}

pub fn State.tell_all_in(edit self, room: Room, text: Str) {
  @news.post(@palace.deputies_in(room), text)
}

pub fn State.show_room(edit self, room: Room, actor: Name, text: Str) {
  if not @palace.is_bowing(room) {
    @news.post(@palace.deputies_in(room).filter(name => name != actor), text)
  }
}

pub fn State.show_all_in(edit self, room: Room, text: Str) {
  if not @palace.is_bowing(room) { @tell_all_in(room, text) }
}
