// What deputies are to be told. It's added in the change that it describes, so nobody hears of
// anything that wasn't saved, and everyone hears things in the same order. Each connection keeps
// its own place in it, so a slow one holds up nobody else.
import server/store
import ./names { Name }

const max_notices = 2_000

data Notice { audience: List<Name>, text: Text }

pub type News { notices: store.Table<Int, Notice, store.Unsaved> = store.Table() }

pub News is store.Tables

pub fn News.new() -> News { News {} }

// Notices are numbered from 1, so this is 0 if there have been none.
pub fn News.latest(self) -> Int { @notices.all().reversed().limit(1).keys().first() else 0 }

pub fn News.post(edit self, audience: [Name], text: Str) {
  if audience.is_empty() { return }
  number = @latest() + 1
  @notices.insert(number, Notice { audience, text })
  @notices.remove(number - max_notices)
}

// What there is for a deputy after the notice numbered `seen`.
pub fn News.since(self, seen: Int, name: Name) -> List<Text> {
  var texts = List<Text>()
  if @latest() - seen > max_notices { texts.push("(You may have missed some news.)") }
  for row in @notices.all().after(seen) {
    notice = row.value()
    if notice.audience.has(name) { texts.push(notice.text) }
  }

  texts
}

test "a reader who falls too far behind is told so" {
  var news = News.new()
  for i in 0..=max_notices { news.post(["Ann"], "{i}") }
  expect news.since(0, "Ann")[..2] == ["(You may have missed some news.)", "1"]
  expect news.since(1, "Ann").size == max_notices
  expect news.since(1, "Bo").is_empty()
}
