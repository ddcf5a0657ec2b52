// Favours that are set aside for whoever proclaims a sneeze in a certain room.
import server/store
import ./backlog { Backlog }
import ./commands { Amount }
import ./conduct
import ./favours
import ./names { Name }
import ./prose
import ./rooms { Room }
import ./state { State }

// The sneeze's number, who made the offer, and the room. A deputy's offers for the same sneeze and
// room are added together, since they can only be settled alike.
//
// A table's key can't hold a variant such as Room, so this has the room's name. Saved palaces have
// those names in their keys, so renaming a room takes a new version of the keys.
pub type OfferKey = (Int, Name, Text)

// Anyone may read the queue, so its totals are kept, and not added up each time.
pub data OfferIndexes { sneeze_and_room: store.Index<(Int, Text)> }

pub OfferIndexes is store.Indexes<OfferKey, Amount> {
  fn add_keys(edit self, key: OfferKey, amount: Amount) {
    @sneeze_and_room.add_amount((key.0, key.2), amount)
  }
}

pub type Offers = store.Table<OfferKey, Amount, store.InMemory, OfferIndexes>

pub fn total_for(offers: Offers, number: Int, room: Room) -> Size {
  offers.sum_by(it => it.sneeze_and_room, (number, room.name))
}

pub fn made_by(offers: Offers, name: Name, number: Int, room: Room) -> Int {
  offers.get((number, name, room.name)) else 0
}

pub fn offer(edit state: State, name: Name, amount: Amount, number: Int, room: Room) {
  spec before = old state
  spec key = (number, name, Text(room.name))
  claim succeeds == (before.backlog.is_waiting(number) and amount <= before.to_spend(name))
  claim if succeeds {
    state.has_only_credited(before, name, -amount)
      and state.offers.differs_only_at(before.offers, key)
      and state.offers.row(key) == (before.offers.row(key) else 0) + amount
  }

  claim if succeeds { conduct.surplus(before, state) == 0 }

  sneeze = state.waiting_sneeze(number)
  favours.debit(edit state, name, amount)
  state.offers.put((number, name, room.name), made_by(state.offers, name, number, room) + amount)

  terms = "{prose.favours(amount)} for {prose.title(sneeze)}, if proclaimed {room.place}"
  state.tell(name, "You offer {terms}.")
  state.tell_others(name, "{name} offers {terms}.")
}

// Each offer that a deputy could have made. Looking these up passes over the others' offers, which
// may be very many.
pub fn possible_keys(backlog: Backlog, name: Name) -> List<OfferKey> {
  claim every key in result { key.1 == name and backlog.is_waiting(key.0) }
  claim every sneeze in backlog.waiting {
    every room in Room.all { result.has((sneeze.number, name, Text(room.name))) }
  }

  backlog.waiting.flat_map(sneeze => Room.all.map(room => (sneeze.number, name, Text(room.name))))
}

// Whether `offers` is `earlier`, with those of `name` that are among `keys` put in `new_name`.
pub spec fn are_renamed(
  offers: Offers,
  earlier: Offers,
  keys: [OfferKey],
  name: Name,
  new_name: Name,
) -> Bool {
  every key: OfferKey {
    spec source = (key.0, name, key.2)
    spec is_moved = keys.has(source) and earlier.row(source) is not none
    if is_moved and key.1 == name {
      offers.row(key) is none
    } else if is_moved and key.1 == new_name {
      offers.row(key) == earlier.row(source) and earlier.row(key) is none
    } else {
      offers.row(key) == earlier.row(key)
    }
  }
}

pub fn rename(edit state: State, name: Name, new_name: Name) {
  require new_name != name
  spec before = old state
  claim are_renamed(
    state.offers,
    before.offers,
    possible_keys(before.backlog, name),
    name,
    new_name,
  )
  claim conduct.surplus(before, state) == 0

  keys = possible_keys(state.backlog, name)
  for done, key in keys {
    invariant are_renamed(state.offers, before.offers, keys[..done], name, new_name)

    amount = state.offers.get(key) else continue
    state.offers.remove(key)
    state.offers.insert((key.0, new_name, key.2), amount)
  }
}

// What these offers bring `name`. One for this room is the proclaimer's, and any other its maker's.
pub spec fn due_to(
  name: Name,
  offers: Offers,
  keys: [OfferKey],
  proclaimer: Name,
  room: Room,
) -> Int {
  claim result >= 0

  keys.sum(key => {
    payee = if key.2 == room.name { proclaimer } else { key.1 }
    if payee == name { offers.row(key) else 0 } else { 0 }
  })
}

// Pays out or gives back every offer for a sneeze that has just been proclaimed in `room`.
pub fn settle(edit state: State, number: Int, proclaimer: Name, room: Room) {
  spec before = old state
  claim conduct.surplus(before, state) == 0
  claim every name: Name {
    state.to_spend(name) - before.to_spend(name)
      == due_to(name, before.offers, before.offers.keys_in(:under(number)), proclaimer, room)
  }

  claim state.has_same_seals(before)
  claim state.offers.count_in(:under(number)) == 0
  claim every key: OfferKey {
    state.offers.row(key) == if key.0 == number { none } else { before.offers.row(key) }
  }

  var earned = 0, refunds = Map<Name, Int>()
  keys = state.offers.keys_in(:under(number))
  for done, key in keys {
    invariant conduct.surplus(before, state) == 0
    invariant every name: Name {
      state.to_spend(name) - before.to_spend(name)
        == due_to(name, before.offers, keys[..done], proclaimer, room)
    }

    invariant state.has_same_seals(before)
    invariant state.offers.count_in(:under(number)) == keys.size - done
    invariant every each: OfferKey {
      state.offers.row(each) == if keys[..done].has(each) { none } else { before.offers.row(each) }
    }

    (_, maker, wanted) = key
    amount = state.offers.get(key) else panic("each key comes once")
    state.offers.remove(key)
    if wanted == room.name {
      favours.credit(edit state, proclaimer, amount)
      earned += amount
    } else {
      favours.credit(edit state, maker, amount)
      refunds.get_or_insert(maker, 0) += amount
    }
  }

  if earned > 0 {
    earnings = "{prose.favours(earned)} for proclaiming it {room.place}"
    state.tell(proclaimer, "You earn {earnings}.")
    state.tell_others(proclaimer, "{proclaimer} earns {earnings}.")
  }

  for name in state.palace.deputies() {
    amount = refunds.get(name) else continue
    state.tell(name, "You get back {prose.favours(amount)} that you offered for No. {number}.")
  }
}
