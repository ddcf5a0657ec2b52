// A seal is the secret with which a deputy comes back under the same name.
import codec
import sha256
import server/store

// Only this is saved, so the palace's files don't give away a seal.
pub type Imprint { hash: [u8; 32] }

pub Imprint is store.Row

pub fn new_seal() -> Text { codec.hex(Random.bytes(16)) }

pub fn Imprint.new(seal: Str) -> Imprint { Imprint { hash: sha256.sha256(seal) } }

pub fn Imprint.hex(self) -> Text { codec.hex(@hash) }

pub fn Imprint.matches(self, seal: Str) -> Bool {
  sha256.constant_time_eq(@hash, sha256.sha256(seal))
}
