// Coming on duty and going off it.
import ./names { Name }
import ./refusal { Refusal }
import ./state { SessionId, State }

pub const max_on_duty = 200

// If the deputy is already on duty, this session takes over from the older one.
pub fn come_on(edit state: State, name: Name, session: SessionId) {
  state.edit_deputy(name, deputy => { deputy.session = session })
  if state.palace.find(:deputy(name)) is not none { return }
  if state.palace.deputies().size >= max_on_duty {
    fail Refusal("The palace is full. Try again shortly.")
  }

  state.palace.enter(name, state.deputy(name).last_room)
}

pub fn go_off(edit state: State, name: Name) {
  room = state.person(name).room
  state.palace.leave(state.position(name))
  state.edit_deputy(name, deputy => {
    deputy.session = none
    deputy.last_room = room
  })
}
