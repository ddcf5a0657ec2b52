// All that's saved, and the rules that every change to it has to follow.
import server/saved_state
import server/store
import ./backlog { Backlog }
import ./names { Name }
import ./palace { Palace }
import ./refusal { Refusal }
import ./seals { Imprint }

const max_deputies = 1_000_000

// Someone who has been sworn in, whether or not they're connected.
pub data Deputy { imprint: Imprint }

pub type State {
  pub backlog: Backlog = Backlog.new(),
  pub palace: Palace = Palace.new(),
  pub deputies: store.Table<Name, Deputy> = store.Table(max_rows: max_deputies),
}

pub State is store.Tables

pub const database = saved_state.Database<State>.new()

pub State is saved_state.Stored {
  fn rules(_before: State, _after: State, edit _tx: saved_state.Tx) {}
}

pub fn State.swear_in(edit self, name: Name, imprint: Imprint) {
  if @deputies.has(name) {
    fail Refusal("There's already a Deputy {name}. Add your seal after the name, or pick another.")
  }

  if @deputies.size() >= max_deputies { fail Refusal("The roll of deputies is full.") }
  @deputies.insert(name, Deputy { imprint })
}
