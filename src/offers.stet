// Favours that are set aside for whoever proclaims a sneeze in a certain room.
import server/store
import ./commands { Amount }
import ./favours
import ./names { Name }
import ./prose
import ./rooms { Room }
import ./state { State }

// The sneeze's number, who made the offer, and the name of the room. A deputy's offers for the same
// sneeze and room are added together, since they can only be settled alike.
pub type OfferKey = (Int, Name, Text)

// Anyone may read the queue, so its totals are kept, and not added up each time.
pub data OfferIndexes { sneeze_and_room: store.Index<(Int, Text)> }

pub OfferIndexes is store.Indexes<OfferKey, Amount> {
  fn add_keys(edit self, key: OfferKey, amount: Amount) {
    @sneeze_and_room.add_amount((key.0, key.2), amount)
  }
}

pub type Offers = store.Table<OfferKey, Amount, store.InMemory, OfferIndexes>

pub fn total_for(offers: Offers, number: Int, room: Room) -> Size {
  offers.sum_by(it => it.sneeze_and_room, (number, room.name))
}

pub fn made_by(offers: Offers, name: Name, number: Int, room: Room) -> Int {
  offers.get((number, name, room.name)) else 0
}

pub fn offer(edit state: State, name: Name, amount: Amount, number: Int, room: Room) {
  sneeze = state.waiting_sneeze(number)
  favours.debit(edit state, name, amount)
  state.offers.put((number, name, room.name), made_by(state.offers, name, number, room) + amount)

  terms = "{prose.favours(amount)} for {prose.title(sneeze)}, if proclaimed {room.place}"
  state.tell(name, "You offer {terms}.")
  state.tell_others(name, "{name} offers {terms}.")
}

// Pays out or gives back every offer for a sneeze that has just been proclaimed in `room`.
pub fn settle(edit state: State, number: Int, proclaimer: Name, room: Room) {
  var earned = 0, refunds = Map<Name, Int>()
  for key in state.offers.keys_in(:under(number)) {
    (_, maker, wanted) = key
    amount = state.offers.get(key) else panic("each key comes once")
    state.offers.remove(key)
    if wanted == room.name {
      favours.credit(edit state, proclaimer, amount)
      earned += amount
    } else {
      favours.credit(edit state, maker, amount)
      refunds.get_or_insert(maker, 0) += amount
    }
  }

  if earned > 0 {
    earnings = "{prose.favours(earned)} for proclaiming it {room.place}"
    state.tell(proclaimer, "You earn {earnings}.")
    state.tell_others(proclaimer, "{proclaimer} earns {earnings}.")
  }

  for name in state.palace.deputies() {
    amount = refunds.get(name) else continue
    state.tell(name, "You get back {prose.favours(amount)} that you offered for No. {number}.")
  }
}
