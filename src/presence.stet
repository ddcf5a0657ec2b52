// Which connections are open. This isn't saved, so after a restart there are none, and the rounds
// take everyone off duty just as if they had hung up.
import ./deputies { SessionId }

pub shared port Presence = OpenSessions { open, close, is_open }

pub type OpenSessions { ids: Set<SessionId> = Set() }

// However a connection ends, its Session is dropped.
pub unique type Session { pub readonly id: SessionId } cleanup Presence.close(id)

pub fn new() -> OpenSessions { OpenSessions {} }

pub fn new_session() -> Session { Presence.open(Random.below(Int.max_value())) }

fn OpenSessions.open(edit self, id: SessionId) -> Session {
  @ids.add(id)
  Session { id }
}

fn OpenSessions.close(edit self, id: SessionId) { @ids.swap_remove(id) }

fn OpenSessions.is_open(self, id: SessionId) -> Bool { @ids.has(id) }
