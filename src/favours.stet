// The favours that a deputy has to spend, and paying them to another.
import ./cast { Who }
import ./commands { Amount }
import ./names { Name }
import ./prose
import ./refusal { Refusal }
import ./state { State }

pub fn pay(edit state: State, name: Name, payee: Who, amount: Amount) {
  :deputy(other) = payee else fail Refusal("Only a deputy can be paid in favours.")
  if other == name { fail Refusal("You can't pay yourself.") }
  if state.palace.find(payee) is none { fail Refusal("{other} isn't on duty.") }
  debit(edit state, name, amount)
  credit(edit state, other, amount)
  state.tell(name, "You pay {other} {prose.favours(amount)}.")
  state.tell(other, "{name} pays you {prose.favours(amount)}.")
}

// The caller has to put them somewhere, or `State.rules` refuses the change.
pub fn debit(edit state: State, name: Name, amount: Amount) {
  held = state.deputy(name).favours
  if amount > held {
    fail Refusal("That takes {prose.favours(amount)}, and you have {held} to spend.")
  }

  state.edit_deputy(name, deputy => { deputy.favours -= amount })
}

pub fn credit(edit state: State, name: Name, amount: Amount) {
  state.edit_deputy(name, deputy => { deputy.favours += amount })
}
