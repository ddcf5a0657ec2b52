// What deputies are to be told. It's added in the change that it describes, so nobody hears of
// anything that wasn't saved, and everyone hears things in the same order. Each deputy has their
// own bookmark in it, so a slow one holds up nobody else.
import server/store
import ./backlog { Kind, Sneeze }
import ./names { Name }
import ./prose
import ./rooms { Room }
import ./screen { Passage }

// One crowded room can post more than `max_notices` before any connection has had a turn, so a
// sneeze is kept for longer.
const max_notices = 2_000
const max_sneezes = 2_000
const missed = Passage { text: "(You may have missed some news.)" }

// A sneeze as it's announced. `next` is the kind of the one behind it.
pub data Proclamation { sneeze: Sneeze, by: Name, room: Room, next: Kind }

pub type Story = words(Passage) | proclamation(Proclamation)

pub data Notice { audience: List<Name>, story: Story }

pub type News {
  notices: store.Table<Int, Notice, store.Unsaved> = store.Table(),
  // The latest notice of a proclamation, which `State.rules` compares with the queue. It's a table
  // of one row, since other fields are saved.
  last_proclaimed: store.Table<Int, Notice, store.Unsaved> = store.Table(),
  // The last notice before each deputy came on duty, or took their present name. Only
  // `bookmarks.place` reads this.
  starts: store.Table<Name, Int, store.Unsaved> = store.Table(),
}

pub News is store.Tables

pub fn News.new() -> News { News {} }

// Notices are numbered from 1, so this is 0 if there have been none.
pub fn News.latest(self) -> Int { @notices.all().reversed().limit(1).keys().first() else 0 }

pub fn News.last_proclamation(self) -> Notice? { @last_proclaimed.get(0) }

// What was addressed to this name up to now isn't for whoever is on duty under it from now on. This
// doesn't choose who's told of anything, which each notice's audience does.
pub fn News.mark_start(edit self, name: Name) { @starts.put(name, @latest()) }

pub fn News.forget_start(edit self, name: Name) { @starts.remove(name) }

// A deputy's news starts after this notice. It's 0 for one who was on duty when the server started.
pub fn News.start_for(self, name: Name) -> Int { @starts.get(name) else 0 }

// Whether each sneeze in `earlier` is still here, if its number is above `after`.
spec fn News.keeps_sneezes(self, earlier: News, after: Int) -> Bool {
  every number: Int {
    if earlier.notices.row(number) is some(notice)
        and notice.story is :proclamation(proclamation)
        and proclamation.sneeze.number > after {
      @notices.row(number) == notice
    }
  }
}

pub fn News.post(edit self, audience: [Name], text: Str, is_speech: Bool = false) {
  // No amount of other news pushes out a sneeze.
  claim @keeps_sneezes(old self, 0)

  if not audience.is_empty() {
    @add(Notice { audience, story: :words(Passage { text, is_speech }) })
  }
}

pub fn News.proclaim(edit self, audience: [Name], proclamation: Proclamation) {
  spec notice = Notice { audience, story: :proclamation(proclamation) }
  claim @notices.row((old self).latest() + 1) == notice and @last_proclamation() == notice
  claim @keeps_sneezes(old self, proclamation.sneeze.number - 2_000)

  if @last_proclamation()?.story is some(:proclamation(last))
      and last.sneeze.number >= proclamation.sneeze.number {
    panic("a sneeze is proclaimed only once")
  }

  notice = Notice { audience, story: :proclamation(proclamation) }
  @add(notice)
  @last_proclaimed.put(0, notice)
  @forget_sneeze(proclamation.sneeze.number - max_sneezes)
}

fn News.add(edit self, take notice: Notice) {
  number = @latest() + 1
  @notices.insert(number, notice)
  stale = number - max_notices
  if @notices.get(stale)?.story is some(:words(_)) { @notices.remove(stale) }
}

// By the time that a sneeze is forgotten, so is all that came before it.
fn News.forget_sneeze(edit self, number: Int) {
  oldest = @notices.all().limit(1).keys().first() else return
  if @notices.get(oldest)?.story is some(:proclamation(it)) and it.sneeze.number <= number {
    @notices.remove(oldest)
  }
}

fn Story.told_to(self, reader: Name) -> Passage {
  match self {
    :words(passage) => passage
    :proclamation(Proclamation { sneeze, by, room, next }) => {
      words = "{prose.title(sneeze)}, {prose.occasion(sneeze)}! (Next: {next.name}.)"
      if reader == by { return Passage { text: "You proclaim {words}" } }
      Passage { text: "{prose.capitalized(room.place)}, {by} proclaims {words}" }
    }
  }
}

spec fn News.is_for(self, name: Name, passage: Passage) -> Bool {
  any number: Int {
    @notices.row(number) is some(notice)
      and notice.audience.has(name)
      and passage == notice.story.told_to(name)
  }
}

// What there is for a deputy after the notice numbered `seen`.
pub fn News.since(self, seen: Int, name: Name) -> List<Passage> {
  // Nobody reads what's meant for someone else.
  claim every passage in result { passage == missed or @is_for(name, passage) }

  // Nothing that's kept for them is left out.
  claim every number: Int {
    if number > seen and @notices.row(number) is some(notice) and notice.audience.has(name) {
      result.has(notice.story.told_to(name))
    }
  }

  var passages = List<Passage>()
  if @latest() - seen > max_notices { passages.push(missed) }
  for row in @notices.all().after(seen) {
    invariant every number: Int {
      if number > seen and @notices.row(number) is some(kept) and kept.audience.has(name) {
        _rest.rows_left().has(number) or passages.has(kept.story.told_to(name))
      }
    }

    notice = row.value()
    if notice.audience.has(name) { passages.push(notice.story.told_to(name)) }
  }

  passages
}

test "a reader who falls too far behind is told so" {
  var news = News.new()
  for i in 0..=max_notices { news.post(["Ann"], "{i}") }
  expect news.since(0, "Ann")[..2].map(it => it.text) == ["(You may have missed some news.)", "1"]
  expect news.since(1, "Ann").size == max_notices
  expect news.since(1, "Bo").is_empty()
}
