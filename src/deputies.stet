// What's on the roll about each deputy. An ambition is private to this module, so that the claims
// in main.stet can list all who read one.
import server/store
import ./ambitions { Ambition }
import ./palace { Palace }
import ./rooms { Room }
import ./seals { Imprint }

pub type SessionId = Int

pub type Favours = Int where it >= 0

pub const favours_per_honour = 2

// Someone who has been sworn in, whether or not they're connected.
pub type Deputy {
  pub readonly imprint: Imprint,
  ambition: Ambition,
  pub honours: Size = 0,     // One for each ambition achieved.
  pub favours: Favours = 0,  // Those that they have to spend.
  // The one connection that may act for them, while they're on duty.
  pub session: SessionId? = none,
  pub last_room: Room = :hall,  // Where they went off duty.
}

pub Deputy is store.Row {
  version = 2
  removed = ["breathless"]

  fn upgrade(take old: DeputyV1) -> Deputy {
    DeputyV1 { imprint, ambition, honours, session, last_room } = take old
    favours = favours_per_honour * honours
    Deputy { imprint, ambition, honours, favours, session, last_room }
  }
}

// A Deputy as saved before there were favours.
type DeputyV1 {
  imprint: Imprint,
  ambition: Ambition,
  honours: Size = 0,
  session: SessionId? = none,
  last_room: Room = :hall,
}

pub DeputyV1 is store.Row { removed = ["breathless"] }

pub fn Deputy.new(imprint: Imprint, palace: Palace) -> Deputy {
  Deputy { imprint, ambition: ambitions.choose(palace) }
}

pub fn Deputy.secret_ambition(self) -> Ambition { @ambition }

pub fn Deputy.set_ambition(edit self, ambition: Ambition) { @ambition = ambition }

pub fn Deputy.has_succeeded(self, palace: Palace) -> Bool { @ambition.is_met(palace) }

// Returns the ambition that's been achieved, which is no longer a secret, and draws another.
pub fn Deputy.take_honour(edit self, palace: Palace) -> Ambition {
  require @ambition.is_met(palace)
  claim result == old @ambition and result.is_met(palace) and not @ambition.is_met(palace)
  claim @honours == old @honours + 1 and @favours == old @favours + 2

  @honours += 1
  @favours += favours_per_honour
  replace(edit @ambition, ambitions.choose(palace))
}
