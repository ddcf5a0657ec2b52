// Favours as README.md and NOTES.md describe them, written plainly to test the real ones against.
// It's a part of the model in model.tests.
import ./names { Name }
import ./rooms { Room }

pub data Offer { by: Name, amount: Int, number: Int, room: Room }

// Every one that was ever made is kept. `ends` is none until its sneeze is the oldest.
pub data Booking { holder: Name, number: Int, ends: Duration? = none, is_over: Bool = false }

pub type FavourModel {
  pub readonly to_spend: Map<Name, Int> = Map(),
  pub readonly offers: List<Offer> = [],
  pub readonly bookings: List<Booking> = [],
}

pub fn FavourModel.new() -> FavourModel { FavourModel {} }

pub fn FavourModel.receive(edit self, name: Name, amount: Int) {
  @to_spend.get_or_insert(name, 0) += amount
}

fn FavourModel.spend(edit self, name: Name, amount: Int) -> Bool {
  if @to_spend[name] < amount { return false }
  @to_spend[name] -= amount
  true
}

pub fn FavourModel.pay(edit self, name: Name, other: Name, amount: Int) -> Bool {
  if name == other or not @spend(name, amount) { return false }
  @receive(other, amount)
  true
}

pub fn FavourModel.offer(edit self, offer: Offer) -> Bool {
  if not @spend(offer.by, offer.amount) { return false }
  @offers.push(offer)
  true
}

pub fn FavourModel.live_bookings(self) -> List<Booking> { @bookings.filter(it => not it.is_over) }

pub fn FavourModel.reserve(edit self, name: Name, number: Int) -> Bool {
  if @bookings.any(it => it.number == number) { return false }
  if @live_bookings().any(it => it.holder == name) or not @spend(name, 1) { return false }
  @bookings.push(Booking { holder: name, number })
  true
}

pub fn FavourModel.release(edit self, name: Name) -> Bool {
  had_one = @live_bookings().any(it => it.holder == name)
  for edit booking in @bookings {
    if booking.holder == name { booking.is_over = true }
  }

  had_one
}

pub fn FavourModel.is_kept_from(self, name: Name, number: Int) -> Bool {
  @live_bookings().any(it => it.number == number and it.holder != name)
}

pub fn FavourModel.settle(edit self, name: Name, number: Int, room: Room) {
  for offer in @offers.filter(it => it.number == number) {
    @receive(if offer.room == room { name } else { offer.by }, offer.amount)
  }

  @offers.retain(it => it.number != number)
}

// This is called whenever the time, the oldest sneeze or the bookings may have changed.
pub fn FavourModel.keep_time(edit self, oldest: Int, now: Duration) {
  for edit booking in @bookings {
    if booking.number == oldest and booking.ends is none { booking.ends = now + 30s }
    if booking.number < oldest or (booking.ends is some(end) and end <= now) {
      booking.is_over = true
    }
  }
}

pub fn FavourModel.rename(edit self, name: Name, new_name: Name) {
  @to_spend[new_name] = @to_spend.swap_remove(name) else panic("they're on the roll")
  @offers = @offers.map(it => if it.by == name { Offer { ..it, by: new_name } } else { it })
  @bookings =
    @bookings.map(it => if it.holder == name { Booking { ..it, holder: new_name } } else { it })
}
