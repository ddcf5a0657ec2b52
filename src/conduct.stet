// What any one change may do, whoever makes it. `State.rules` holds every change to these.
import ./news { Proclamation }
import ./state { State }

// What was proclaimed in this change, if anything was.
pub fn proclaimed(before: State, after: State) -> Proclamation? {
  notice = try after.news.last_proclamation()
  if before.news.last_proclamation() == notice { return none }
  if notice.story is :proclamation(proclamation) { proclamation } else { none }
}

// A sneeze leaves the queue only if a deputy proclaims it where they stand, to everyone on duty,
// and no sneeze is proclaimed without leaving it.
pub fn tells_of_sneeze(before: State, after: State) -> Bool {
  is_taken = after.backlog.announced != before.backlog.announced
  Proclamation { sneeze, by, room, .. } = proclaimed(before, after) else return not is_taken
  is_taken
    and sneeze == before.backlog.waiting[0]
    and before.palace.people.any(person => person.who == :deputy(by) and person.room == room)
    and after.news.last_proclamation()?.audience == before.palace.deputies()
}

pub spec fn obeys_sneeze(before: State, after: State) -> Bool {
  if proclaimed(before, after) is some(Proclamation { sneeze, room, .. }) {
    after.palace.has_obeyed(before.palace, sneeze.kind, room)
  }
}
