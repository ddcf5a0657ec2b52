// Helpers for the scenes in this folder, which run the real main on a simulated network, disk and
// clock.
import server/rules
import server/saved_state
import server/scenarios { write_bytes }
import /src/ambitions { Ambition }
import /src/game { give_honours }
import /src/main
import /src/names { Name }
import /src/seals { Imprint }
import /src/state { database }

// ## Starting the server

// A deputy who is on the roll before the server first starts. Their seal is their name, in lower
// case. No scene achieves the default ambition by accident.
pub data Veteran { name: Name, honours: Size = 0, ambition: Ambition = :goose_in_treasury }

pub fn with_roll(roll: [Veteran], scene: fn()) {
  scenarios.run(() => serve(roll), settings: ["--listen", "127.0.0.1:8090"], scene)
}

fn serve(roll: [Veteran]) -> u8 {
  if not roll.is_empty() {
    enrol(roll) catch _ { return 1 }
  }

  main.main()
}

// This runs at each start, but only changes a new palace.
fn enrol(roll: [Veteran]) {
  with saved_state.Store = database.open_in("data", saved_state.Options {}) {
    if database.state().deputies.size() > 0 { return }
    database.change(rules.no_caller(), (state, _) => {
      for Veteran { name, honours, ambition } in roll {
        state.swear_in(name, Imprint(name.lower_ascii()))
        state.edit_deputy(name, deputy => deputy.set_ambition(ambition))
        give_honours(edit state, name, honours)
      }
    })
  }
}

// A new palace, with nobody on the roll.
pub fn with_server(scene: fn()) { with_roll([], scene) }

// Each is in the hall, on a connection of their own name, and has read all their news.
fn with_all_on_duty(roll: [Veteran], scene: fn()) {
  with_roll(roll, () => {
    for veteran in roll { _ = come_back(veteran.name, veteran.name) }
    for veteran in roll[..roll.size - 1] { _ = receive(veteran.name) }
    scene()
  })
}

// Ann, Bo and Cy are on duty, with no favours.
pub fn with_three_in_hall(scene: fn()) {
  with_all_on_duty([Veteran { name: "Ann" }, Veteran { name: "Bo" }, Veteran { name: "Cy" }], scene)
}

// Ann has four favours and Bo two, in the hall. Cy has none, and is in the garden.
pub fn with_bargainers(scene: fn()) {
  roll = [
    Veteran { name: "Ann", honours: 2 },
    Veteran { name: "Bo", honours: 1 },
    Veteran { name: "Cy" },
  ]

  with_all_on_duty(roll, () => {
    _ = send("Cy", "pantry\ngarden")
    for name in ["Ann", "Bo"] { _ = receive(name) }
    scene()
  })
}

// ## Talking to it

// Sends bytes on the named connection, which stays open, and returns what has arrived there.
pub fn exchange(connection: Str, bytes: [u8]) -> Text {
  write_bytes(connection, bytes, 1s).bytes().utf8_lossy().replace("\r\n", "\n").trim_end()
}

pub fn send(connection: Str, line: Str) -> Text { exchange(connection, "{line}\r\n") }

pub fn receive(connection: Str) -> Text { exchange(connection, "") }

// Swears in a deputy, on a connection of the same name. Returns the line that lets them back in.
pub fn swear_in(name: Str) -> Text {
  line = send(name, name).lines().first_where(line => line.starts_with("    {name} "))
  (line else panic("no seal was given")).trim()
}

// Shows a veteran's seal.
pub fn come_back(connection: Str, name: Str) -> Text { send(connection, "{name} {name}") }

// ## For drawn play

pub type Player = ann | bo | cy
pub type Exit = hall | pantry | gallery
