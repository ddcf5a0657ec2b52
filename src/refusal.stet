// A request that the palace turns down. The message is for the player, and nothing is changed.
pub data Refusal { message: Text }

pub fn Refusal.new(take message: Text) -> Refusal { Refusal { message } }
