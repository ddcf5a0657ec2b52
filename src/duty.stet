// Coming on duty and going off it.
import ./handbook
import ./honours
import ./names { Name }
import ./palace { Person }
import ./state { SessionId, State }
import ./views

// If the deputy is already on duty, this session takes over from the older one.
pub fn come_on(edit state: State, name: Name, session: SessionId) {
  state.edit_deputy(name, deputy => { deputy.session = session })
  if state.palace.find(:deputy(name)) is none {
    state.palace.enter(name, state.deputy(name).last_room)
    state.tell_others(name, "Deputy {name} comes on duty.")
  }

  // This news also wakes the older connection, which then finds that it has been relieved.
  state.tell(name, "\n{views.look(state, name)}")
  deputy = state.deputy(name)
  if not deputy.ambition.is_met(state.palace) { state.tell(name, "\n{views.ambition(deputy)}") }
  if deputy.honours == 0 { state.tell(name, "\n{handbook.briefing}") }
  honours.award(edit state)
}

pub fn go_off(edit state: State, name: Name) {
  Person { room, holding, .. } = state.person(name)
  state.palace.leave(state.position(name))
  state.edit_deputy(name, deputy => {
    deputy.session = none
    deputy.last_room = room
  })

  state.tell_others(name, "Deputy {name} goes off duty.")
  if holding is some(thing) and not thing.is_flower() {
    state.show_room(room, name, "{name} has left {thing.title()} behind.")
  }
}
