// The queue of sneezes that have been sneezed but not yet announced.
import server/store

pub type Kind = small | double | thunderous

// Sneezes are numbered from 1, in the order that the King sneezed them.
pub data Sneeze { number: Int, kind: Kind }

pub type Backlog { pub readonly announced: Size, pub readonly waiting: List<Sneeze> }
  // The queue has every sneeze after the last one announced, each once and oldest first.
  claim every i in 0..@waiting.size { @waiting[i].number == @announced + i + 1 }
  // There's always a sneeze to proclaim.
  claim @waiting.size >= 1

pub Backlog is store.Row

// The opening backlog goes through these four times.
const opening_kinds: [Kind; 10] = [
  :small,
  :double,
  :thunderous,
  :double,
  :small,
  :thunderous,
  :thunderous,
  :small,
  :double,
  :small,
]

pub fn Backlog.new() -> Backlog {
  claim result.announced == 0 and result.waiting.size == 40

  waiting = List.filled_by(40, i => Sneeze { number: i + 1, kind: opening_kinds[i % 10] })
  Backlog { announced: 0, waiting }
}
