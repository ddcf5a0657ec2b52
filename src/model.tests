// The game as README.md and NOTES.md describe it, written plainly to test the real one against. It
// shares the map and the cast with the real one, and none of its rules.
import ./ambitions { Ambition }
import ./backlog { Kind, Sneeze }
import ./cast { Courtier, Who }
import ./commands { Action }
import ./favour_model { FavourModel, Offer }
import ./names { Name }
import ./rooms { has_door, main_door, Room }
import ./state { State }
import ./things { Thing }

pub data Spot { room: Room, door: Room, holding: Thing? = none }

// What there is to see in a palace.
pub data World {
  spots: Map<Who, Spot>,
  floor: Map<Thing, Room>,
  bowing: List<Room>,
  queue: List<Sneeze>,
  vase: Kind,
}

pub fn world_of(state: State) -> World {
  World {
    spots: Map.of(state.palace.people, each => {
      (each.who, Spot { room: each.room, door: each.door, holding: each.holding })
    }),
    floor: Map.of(state.palace.floor, each => (each.thing, each.room)),
    bowing: Room.all.filter(room => state.palace.bowing.has(room)),
    queue: state.backlog.waiting,
    vase: state.backlog.vase,
  }
}

pub type Model {
  pub readonly world: World,
  pub favours: FavourModel = FavourModel.new(),
  now: Duration = 0s,
  bow_ends: Map<Room, Duration> = Map(),
  breath_returns: Map<Name, Duration> = Map(),
  left_from: Map<Name, Room> = Map(),
}

pub fn Model.new(world: World) -> Model { Model { world } }

pub fn Model.spot(self, who: Who) -> Spot { @world.spots.get(who) else panic("they're away") }

pub fn Model.is_on_duty(self, name: Name) -> Bool { @world.spots.has(:deputy(name)) }

pub fn Model.is_bowing(self, room: Room) -> Bool { @world.bowing.has(room) }

pub fn Model.people_in(self, room: Room) -> List<Who> {
  @world.spots.keys().filter(who => @spot(who).room == room)
}

pub fn Model.is_true(self, ambition: Ambition) -> Bool {
  match ambition.goal {
    :holds(courtier, thing) => @spot(:courtier(courtier)).holding == thing
    :is_in(courtier, room) => @spot(:courtier(courtier)).room == room
    :meets(one, other) => @spot(:courtier(one)).room == @spot(:courtier(other)).room
  }
}

pub fn Model.wait(edit self, time: Duration) {
  @now += time
  @update_bows()
  @favours.keep_time(@world.queue[0].number, @now)
}

fn Model.is_waiting(self, number: Int) -> Bool { @world.queue.any(it => it.number == number) }

fn Model.update_bows(edit self) {
  @world.bowing = Room.all.filter(room => @now < (@bow_ends.get(room) else 0s))
}

pub fn Model.come_on(edit self, name: Name) {
  room = @left_from.get(name) else :hall
  if not @is_on_duty(name) {
    @world.spots[:deputy(name)] = Spot { room, door: main_door(room) }
  }
}

pub fn Model.go_off(edit self, name: Name) {
  _ = @favours.release(name)
  @left_from[name] = @spot(:deputy(name)).room
  @put_down(:deputy(name))
  _ = @world.spots.swap_remove(:deputy(name))
}

// Returns whether it's allowed. Everyone on the roll has an entry in `to_spend`.
pub fn Model.rename(edit self, name: Name, new_name: Name) -> Bool {
  if @favours.to_spend.has(new_name) { return false }
  @favours.rename(name, new_name)
  @world.spots[:deputy(new_name)] = @spot(:deputy(name))
  _ = @world.spots.swap_remove(:deputy(name))
  if @breath_returns.swap_remove(name) is some(time) { @breath_returns[new_name] = time }
  @world.queue = @world.queue.map(it => {
    if it.ordered_by == name { Sneeze { ..it, ordered_by: new_name } } else { it }
  })

  true
}

fn Model.move(edit self, who: Who, room: Room, door: Room) {
  @world.spots[who] = Spot { ..@spot(who), room, door }
}

fn Model.hold(edit self, who: Who, holding: Thing?) {
  @world.spots[who] = Spot { ..@spot(who), holding }
}

fn Model.put_down(edit self, who: Who) {
  spot = @spot(who)
  if spot.holding is some(thing) and kind_of(thing) is none { @world.floor[thing] = spot.room }
  @hold(who, none)
}

table kind_of(flowers: Thing) -> Kind? {
  :daisies => :small
  :lilies  => :double
  :orchids => :thunderous
  else     => none
}

// Returns whether the action is allowed. Nothing says where in a circle a newcomer stands, so the
// caller passes the deputy's circle as `look` would show it.
pub fn Model.act(edit self, name: Name, action: Action, circle: [Who]) -> Bool {
  me = Who.deputy(name)
  Spot { room, door, holding } = @spot(me)
  can_move = not @is_bowing(room)
  others = @people_in(room).filter(who => who != me)
  match action {
    :proclaim(expected) => return @proclaim(name, expected, circle)
    :pick_up(thing, :anywhere) => return @pick_up(me, thing, circle)
    :pick_up(thing, :floor) => return @pick_up(me, thing, [])
    :pick_up(thing, :room(named)) if named == room => return @pick_up(me, thing, [])
    :pick_up(thing, :person(who)) if not can_move and others.has(who) and holding != thing => {
      if @spot(who).holding != thing { return false }
      @put_down(me)
      @hold(who, none)
      @hold(me, thing)
    }
    :go(to) if can_move and has_door(room, to) and not @is_barred(me, to) => @move(me, to, room)
    :stand_by_door(to) if can_move and has_door(room, to) => @move(me, room, to)
    :stand_beside(who) if can_move and others.has(who) => @move(me, room, @spot(who).door)
    :beckon(:courtier(courtier)) => {
      who = Who.courtier(courtier)
      if not (can_move and others.has(who) and holding == courtier.fancy) { return false }
      @move(who, room, door)
    }
    :drop(named) if holding is not none and (named is none or named == holding) => @put_down(me)
    :give(named, who) if holding is not none and (named is none or named == holding) => {
      if not (who is :deputy(_) and others.has(who) and @spot(who).holding is none) { return false }
      @hold(who, holding)
      @hold(me, none)
    }
    :arrange(named) if room == :throne and (named is none or named == holding) => {
      kind = kind_of(holding else return false) else return false
      @hold(me, none)
      @world.vase = kind
      for _ in 0..3 {
        if @world.queue.size < 60 {
          @sneeze(kind, if can_move { name } else { none })
        }
      }

      usher = Who.courtier(:usher)
      if can_move and not @is_bowing(@spot(usher).room) { @move(usher, :throne, door) }
    }
    :pay(:deputy(other), amount) if @is_on_duty(other) => return @favours.pay(name, other, amount)
    :offer(amount, number, wanted) if @is_waiting(number) =>
      return @favours.offer(Offer { by: name, amount, number, room: wanted })
    :reserve(number) if @is_waiting(number) => {
      if not @favours.reserve(name, number) { return false }
      @favours.keep_time(@world.queue[0].number, @now)
    }
    :release => return @favours.release(name)
    :say(_) | :shout(_) => {}
    :tell(other, _) => return @is_on_duty(other)
    else => return false
  }

  true
}

fn Model.is_barred(self, me: Who, to: Room) -> Bool {
  usher = @spot(:courtier(:usher))
  has_flowers = @spot(me).holding is some(thing) and kind_of(thing) is not none
  has_flowers
    and to == :throne
    and not @is_bowing(to)
    and (usher.room, usher.door) == (to, @spot(me).room)
}

fn Model.pick_up(edit self, me: Who, thing: Thing, victims: [Who]) -> Bool {
  room = @spot(me).room
  if @spot(me).holding == thing { return false }
  if (thing, room) is (:daisies, :garden) | (:lilies, :moat) | (:orchids, :hothouse) {
    // There are always more.
  } else if @world.floor.get(thing) == room {
    _ = @world.floor.swap_remove(thing)
  } else {
    holder = victims.first_where(who => @spot(who).holding == thing) else return false
    if not @is_bowing(room) { return false }
    @hold(holder, none)
  }

  @put_down(me)
  @hold(me, thing)
  true
}

fn Model.sneeze(edit self, kind: Kind, ordered_by: Name?) {
  number = @world.queue[@world.queue.size - 1].number + 1
  @world.queue.push(Sneeze { number, kind, ordered_by })
}

fn Model.proclaim(edit self, name: Name, expected: Kind?, circle: [Who]) -> Bool {
  room = @spot(:deputy(name)).room
  kind = @world.queue[0].kind
  if expected is not none and expected != kind { return false }
  if @now < (@breath_returns.get(name) else 0s) { return false }
  if @bow_ends.get(room) is some(end) and @now < end + 3s { return false }
  if @favours.is_kept_from(name, @world.queue[0].number) { return false }

  @breath_returns[name] = @now + 3s
  @favours.settle(name, @world.queue.remove(0).number, room)
  @favours.keep_time(@world.queue[0].number, @now)
  if @world.queue.size < 5 {
    number = @world.queue[0].number + 4
    @sneeze(if number % 5 == 0 { Kind.all[number % 3] } else { @world.vase }, none)
  }

  spots = circle.map(who => @spot(who))
  for at, spot in spots {
    match kind {
      :small => @bow_ends[room] = @now + if circle.size == 1 { 2s } else { 10s }
      :double => @hold(circle[(at + 1) % circle.size], spot.holding)
      :thunderous => @move(circle[at], spot.door, room)
    }
  }

  @update_bows()
  true
}
