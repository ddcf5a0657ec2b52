// The queue of sneezes that have been sneezed but not yet announced.
import server/store
import ./names { Name }

// The King sneezes again rather than let the queue get shorter than this.
const min_waiting = 5

// He holds a sneeze in rather than let the queue get longer than this, so that no rival can put
// what you order out of reach.
const max_waiting = 60

const fit_size = 3

pub type Kind = small | double | thunderous

// Sneezes are numbered from 1, in the order that the King sneezed them.
pub data Sneeze { number: Int, kind: Kind, ordered_by: Name? = none }

pub type Backlog {
  pub readonly announced: Size,
  pub readonly waiting: List<Sneeze>,
  // What the flowers in the King's vase bring on.
  pub readonly vase: Kind = :small,
}
  // The queue has every sneeze after the last one announced, each once and oldest first.
  claim every i in 0..@waiting.size { @waiting[i].number == @announced + i + 1 }
  // There's always a sneeze to proclaim.
  claim min_waiting <= @waiting.size <= max_waiting

pub Backlog is store.Row

// The opening backlog goes through these four times.
const opening_kinds: [Kind; 10] = [
  :small,
  :double,
  :thunderous,
  :double,
  :small,
  :thunderous,
  :thunderous,
  :small,
  :double,
  :small,
]

pub fn Backlog.new() -> Backlog {
  claim result.announced == 0 and result.waiting.size == 40

  waiting = List.filled_by(40, i => Sneeze { number: i + 1, kind: opening_kinds[i % 10] })
  Backlog { announced: 0, waiting }
}

pub spec fn Backlog.is_waiting(self, number: Int) -> Bool {
  @announced < number <= @announced + @waiting.size
}

pub fn Backlog.find(self, number: Int) -> Sneeze? {
  claim result?.number == if @is_waiting(number) { some(number) } else { none }

  @waiting.first_where(sneeze => sneeze.number == number)
}

// Removes the oldest sneeze, and returns it.
pub fn Backlog.announce(edit self) -> Sneeze {
  claim result == (old @waiting)[0] and result.number == @announced
  claim @announced == old @announced + 1

  // The others all stay, in order.
  claim @waiting.size == max(old @waiting.size - 1, 5) and @vase == old @vase
  claim every i in 1..old @waiting.size { @waiting[i - 1] == (old @waiting)[i] }

  if @waiting.size == min_waiting {
    number = @announced + @waiting.size + 1
    is_own_idea = number % 5 == 0
    @waiting.push(Sneeze { number, kind: if is_own_idea { Kind.all[number % 3] } else { @vase } })
  }

  @announced += 1
  @waiting.remove(0)
}

// Changes the flowers in the vase. Returns the sneezes that they bring on at once.
pub fn Backlog.provoke(edit self, kind: Kind, ordered_by: Name?) -> List<Sneeze> {
  claim @waiting == old @waiting + result and @announced == old @announced and @vase == kind
  claim result.size == min(3, 60 - old @waiting.size)
  claim every sneeze in result { sneeze.kind == kind }

  first = @announced + @waiting.size + 1
  count = min(fit_size, max_waiting - @waiting.size)
  fit = List.filled_by(count, i => Sneeze { number: first + i, kind, ordered_by })
  @waiting.extend(fit)
  @vase = kind
  fit
}

// Whether this is `earlier` with another name on the sneezes that `name` ordered.
pub spec fn Backlog.only_renamed(self, earlier: Backlog, name: Name, new_name: Name) -> Bool {
  @announced == earlier.announced
    and @vase == earlier.vase
    and @waiting.size == earlier.waiting.size
    and every i, was in earlier.waiting {
      @waiting[i]
        == if was.ordered_by == name { Sneeze { ..was, ordered_by: new_name } } else { was }
    }
}

pub fn Backlog.rename(edit self, name: Name, new_name: Name) {
  claim @only_renamed(old self, name, new_name)

  for edit sneeze in @waiting {
    if sneeze.ordered_by == name { sneeze.ordered_by = new_name }
  }
}

// Whether `self` could follow `earlier` with no sneeze lost, altered or put back.
pub fn Backlog.continues(self, earlier: Backlog) -> Bool {
  spec spent = @announced - earlier.announced
  claim result
    == (0 <= spent <= 1
      and @waiting.size >= earlier.waiting.size - spent
      and every i in spent..earlier.waiting.size { @waiting[i - spent] == earlier.waiting[i] })

  spent = @announced - earlier.announced
  if not 0 <= spent <= 1 { return false }
  kept = earlier.waiting[spent..]
  @waiting.first_items(kept.size) == kept
}

test "the queue never runs dry" {
  var backlog = Backlog.new()
  for number in 1..=100 { expect backlog.announce().number == number }
  expect backlog.waiting.size == 5
}

test "when the queue is short, four in five new sneezes are of the vase's kind" {
  var backlog = Backlog.new()
  for _ in 0..10 { _ = backlog.provoke(:double, none) }
  expect backlog.waiting.size == 60
  for _ in 0..60 { _ = backlog.announce() }
  kinds = List.filled_by(15, _ => backlog.announce().kind)
  expect kinds.count(kind => kind == :double) == 13 and Kind.all.all(kind => kinds.has(kind))
}
