// The queue of sneezes that have been sneezed but not yet announced.
import server/store

// The King sneezes again rather than let the queue get shorter than this.
const min_waiting = 5

pub type Kind = small | double | thunderous

// Sneezes are numbered from 1, in the order that the King sneezed them.
pub data Sneeze { number: Int, kind: Kind }

pub type Backlog { pub readonly announced: Size, pub readonly waiting: List<Sneeze> }
  // The queue has every sneeze after the last one announced, each once and oldest first.
  claim every i in 0..@waiting.size { @waiting[i].number == @announced + i + 1 }
  // There's always a sneeze to proclaim.
  claim @waiting.size >= min_waiting

pub Backlog is store.Row

// The opening backlog goes through these four times.
const opening_kinds: [Kind; 10] = [
  :small,
  :double,
  :thunderous,
  :double,
  :small,
  :thunderous,
  :thunderous,
  :small,
  :double,
  :small,
]

pub fn Backlog.new() -> Backlog {
  claim result.announced == 0 and result.waiting.size == 40

  waiting = List.filled_by(40, i => Sneeze { number: i + 1, kind: opening_kinds[i % 10] })
  Backlog { announced: 0, waiting }
}

// Removes the oldest sneeze, and returns it.
pub fn Backlog.announce(edit self) -> Sneeze {
  claim result == (old @waiting)[0] and result.number == @announced
  claim @announced == old @announced + 1

  // The others all stay, in order.
  claim @waiting.size >= old @waiting.size - 1
  claim every i in 1..old @waiting.size { @waiting[i - 1] == (old @waiting)[i] }

  if @waiting.size == min_waiting {
    number = @announced + @waiting.size + 1
    @waiting.push(Sneeze { number, kind: Kind.all[number % 3] })
  }

  @announced += 1
  @waiting.remove(0)
}

// Whether `self` could follow `earlier` with no sneeze lost, altered or put back.
pub fn Backlog.continues(self, earlier: Backlog) -> Bool {
  spent = @announced - earlier.announced
  if not 0 <= spent <= 1 { return false }
  kept = earlier.waiting[spent..]
  @waiting.first_items(kept.size) == kept
}

test "the queue never runs dry" {
  var backlog = Backlog.new()
  for number in 1..=100 { expect backlog.announce().number == number }
  expect backlog.waiting.size == 5
}
