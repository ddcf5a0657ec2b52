// Each deputy's place in the news. Connections share this, so one that takes over carries on from
// just where the last one stopped.
import ./names { Name }
import ./news { News }
import ./screen { Passage }

// The last notice that was sent under each name. These are kept outside the store, so that reading
// the news doesn't take a change.
pub shared port Bookmarks = LastSent { get, set, keep_only }

pub type LastSent { numbers: Map<Name, Int> = Map() }

pub fn new() -> LastSent { LastSent {} }

// The deputy's unread news is what comes after this notice.
//
// The bookmark alone can't say that. For a deputy who has just come on duty or taken this name,
// it's missing or left over, and would give them old news that may be someone else's. A change
// can't move a bookmark, so it marks their start in the news instead, and the later one counts.
pub fn place(news: News, name: Name) -> Int { max(Bookmarks.get(name), news.start_for(name)) }

// Moves the bookmark past what it returns, so the caller has to send it all.
pub fn take_unread(news: News, name: Name) -> List<Passage> {
  unread = news.since(place(news, name), name)
  Bookmarks.set(name, news.latest())
  unread
}

fn LastSent.get(self, name: Name) -> Int { @numbers.get(name) else 0 }

fn LastSent.set(edit self, name: Name, number: Int) { @numbers[name] = number }

fn LastSent.keep_only(edit self, on_duty: Set<Name>) {
  @numbers.retain((name, _) => on_duty.has(name))
}
