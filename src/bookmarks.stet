// How far the news for each name has been read. Connections share this, so one that takes over
// carries on from just where the last one stopped.
import ./names { Name }

pub shared port Bookmarks = LastRead { advance, keep_only }

pub type LastRead { numbers: Map<Name, Int> = Map() }

pub fn new() -> LastRead { LastRead {} }

// Returns where the bookmark was. The caller has to send all that lies between.
fn LastRead.advance(edit self, name: Name, latest: Int) -> Int {
  replace(edit @numbers.get_or_insert(name, 0), latest)
}

fn LastRead.keep_only(edit self, on_duty: Set<Name>) {
  @numbers.retain((name, _) => on_duty.has(name))
}
