// The favours that a deputy has to spend, and paying them to another.
import ./cast { Who }
import ./commands { Amount }
import ./conduct
import ./names { Name }
import ./prose
import ./refusal { Refusal }
import ./state { State }

pub fn pay(edit state: State, name: Name, payee: Who, amount: Amount) {
  spec before = old state
  claim succeeds
    == (payee is :deputy(other)
      and other != name
      and before.palace.entry(payee) is not none
      and amount <= before.to_spend(name))
  claim if succeeds and payee is :deputy(other) {
    every each: Name {
      state.to_spend(each) - before.to_spend(each)
        == if each == name { -amount } else if each == other { amount } else { 0 }
    }
  }

  claim if succeeds { conduct.surplus(before, state) == 0 }

  :deputy(other) = payee else fail Refusal("Only a deputy can be paid in favours.")
  if other == name { fail Refusal("You can't pay yourself.") }
  if state.palace.find(payee) is none { fail Refusal("{other} isn't on duty.") }
  debit(edit state, name, amount)
  credit(edit state, other, amount)
  state.tell(name, "You pay {other} {prose.favours(amount)}.")
  state.tell(other, "{name} pays you {prose.favours(amount)}.")
}

// The caller has to put them somewhere, or `State.rules` refuses the change.
pub fn debit(edit state: State, name: Name, amount: Amount) {
  claim succeeds == (amount <= (old state).to_spend(name))
  claim if succeeds {
    state.has_only_credited(old state, name, -amount)
      and conduct.surplus(old state, state) == -amount
      and state.has_same_seals(old state)
  }

  held = state.deputy(name).favours
  if amount > held {
    fail Refusal("That takes {prose.favours(amount)}, and you have {held} to spend.")
  }

  state.edit_deputy(name, deputy => { deputy.favours -= amount })
}

pub fn credit(edit state: State, name: Name, amount: Amount) {
  claim state.has_only_credited(old state, name, amount)
  claim conduct.surplus(old state, state) == amount
  claim state.has_same_seals(old state)

  state.edit_deputy(name, deputy => { deputy.favours += amount })
}
