// The rooms of the palace. A door is known by the room that it leads to.

pub table Room | title: Str           | place: Str {
  hall         | "The Great Hall"     | "in the hall"
  pantry       | "The Pantry"         | "in the pantry"
  treasury     | "The Treasury"       | "in the treasury"
  gallery      | "The Long Gallery"   | "in the gallery"
  hothouse     | "The Hothouse"       | "in the hothouse"
  throne       | "The Throne Room"    | "in the throne room"
  chapel       | "The Chapel"         | "in the chapel"
  garden       | "The Kitchen Garden" | "in the garden"
  bridge       | "The Drawbridge"     | "on the bridge"
  moat         | "The Moat"           | "in the moat"
}

pub const plan = """
  UPSTAIRS     chapel ---- throne ---- gallery ---- hothouse
                 |                        |
  DOWNSTAIRS   pantry ------------------ hall ----- treasury
                 |                        |            |
  OUTSIDE      garden ----- moat ------ bridge --------+
  """

// Lists each door once, from either of its sides.
table is_listed(a: Room, b: Room) -> Bool {
  :hall    | :pantry or :treasury or :gallery or :bridge => true
  :gallery | :hothouse or :throne => true
  :chapel  | :throne or :pantry   => true
  :garden  | :pantry or :moat     => true
  :bridge  | :moat or :treasury   => true
  _        | _                    => false
}

pub fn has_door(from: Room, to: Room) -> Bool { is_listed(from, to) or is_listed(to, from) }

pub fn Room.doors(self) -> List<Room> { Room.all.filter(other => has_door(self, other)) }

// Where someone stands if they didn't come in by a door.
pub table main_door(room: Room) -> Room {
  :hall                            => :bridge
  :pantry or :treasury or :gallery => :hall
  :hothouse or :throne             => :gallery
  :chapel or :garden               => :pantry
  :bridge                          => :hall
  :moat                            => :bridge
}

pub table description(room: Room) -> Str {
  :hall     => "Banners, draughts, and a grand staircase worn smooth by people leaving in a hurry."
  :pantry   => "Shelves of jam, and the back stairs. Many a fine sneeze has been wasted here."
  :treasury => "Eleven iron chests, ten of them for show. A postern lets out on to the bridge."
  :gallery  => "Nineteen kings hang in a row, each painted with the same watery eyes."
  :hothouse => "Glass, steam, and a notice: NOTHING FROM HERE IS TO GO NEAR HIS MAJESTY."
  :throne   => "The King sits with a handkerchief at the ready. He pays you no attention."
  :chapel   => "A choir is kept here to say 'Bless you'. It has been holding its breath for days."
  :garden   => "Cabbages stand in order of precedence. The lawn slopes down to the moat."
  :bridge   => "The railings were taken down by royal decree, as they slowed people up."
  :moat     => "Waist deep and bracing. In law it is a reception room, so etiquette applies."
}

test "every room can be reached from the hall" {
  var reached: List<Room> = [:hall]
  for _ in Room.all {
    reached = Room.all.filter(room => reached.any(r => r == room or has_door(r, room)))
  }

  expect reached.size == Room.all.size
}
