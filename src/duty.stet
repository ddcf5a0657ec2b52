// Coming on duty and going off it.
import ./cast { Who }
import ./deputies { SessionId }
import ./handbook
import ./honours
import ./names { Name }
import ./palace { Person }
import ./reserving
import ./rooms { main_door }
import ./state { State }
import ./views

// If the deputy is already on duty, this session takes over from the older one.
pub fn come_on(edit state: State, name: Name, session: SessionId) {
  spec before = old state.palace
  spec room = (old state).deputy(name).last_room
  claim state.backlog == old state.backlog

  // They come back empty-handed to the room that they left, and nothing else moves.
  claim if before.entry(:deputy(name)) is none {
    state.palace.only_moved(before, Person { who: :deputy(name), room, door: main_door(room) })
  } else {
    state.palace == before
  }

  state.edit_deputy(name, deputy => { deputy.session = session })
  if state.palace.find(:deputy(name)) is none {
    state.palace.enter(name, state.deputy(name).last_room)
    state.mark_start_of_news(name)
    state.tell_others(name, "Deputy {name} comes on duty.")
  }

  // This news also wakes the older connection, which then finds that it has been relieved.
  state.tell(name, "\n{views.look(state, name)}")
  honours.remind(edit state, name, "\n")
  if state.deputy(name).honours == 0 { state.tell(name, "\n{handbook.briefing}") }
  honours.award(edit state)
}

pub fn go_off(edit state: State, name: Name) {
  spec before = old state.palace
  spec me = (old state).person(name)
  spec was = (old state).deputy(name)
  claim state.backlog == old state.backlog and state.palace.bowing == before.bowing
  claim state.palace.entry(me.who) is none and state.palace.differs_only_in(before, me.who)
  claim state.palace.floor == palace.floor_after_drop(before.floor, me)

  // Their room is remembered, and they keep their seal, ambition and honours.
  claim state.deputies.differs_only_at(old state.deputies, name)
  claim state.deputies.row(name) is some(deputy)
    and deputy.session is none
    and deputy.last_room == me.room
    and deputy.imprint == was.imprint
    and deputy.honours == was.honours
    and deputy.secret_ambition() == was.secret_ambition()

  reserving.forfeit(edit state, name)
  Person { room, holding, .. } = state.person(name)
  state.palace.leave(state.position(name))
  state.forget_start_of_news(name)
  state.edit_deputy(name, deputy => {
    deputy.session = none
    deputy.last_room = room
  })

  state.tell_others(name, "Deputy {name} goes off duty.")
  if holding is some(thing) and not thing.is_flower() {
    state.show_room(room, name, "{name} has left {thing.title()} behind.")
  }
}

// Takes off duty the deputies whose connections have closed.
pub fn dismiss(edit state: State, absent: [(Name, SessionId)]) {
  spec before = old state.palace
  claim state.backlog == old state.backlog and state.palace.bowing == before.bowing
  claim every each in before.floor { state.palace.floor.has(each) }
  claim state.has_same_seals(old state)

  // Reservations can only end.
  claim every number: Int {
    spec now = state.reservations.held.row(number)
    now is none or now == (old state.reservations.held).row(number)
  }

  // Nobody else is touched.
  claim every who: Who {
    state.palace.entry(who) == before.entry(who)
      or (state.palace.entry(who) is none and absent.any(((name, _)) => who == :deputy(name)))
  }

  for (name, id) in absent {
    // They may have come back on a new connection meanwhile.
    if state.acts_for(id, name) { go_off(edit state, name) }
  }
}
