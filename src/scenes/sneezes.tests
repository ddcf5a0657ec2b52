// Several deputies proclaim from the one queue.
import tasks
import server/scenarios { close, power_loss, start, wait }
import ./stage { Exit, Player, receive, send, swear_in, with_server }

with scenarios

test "deputies who proclaim at once get different sneezes, and everyone hears each once, in order" {
  with_server(() => {
    doors = ["pantry", "treasury", "gallery"]
    names = ["Ann", "Bo", "Cy"]
    _ = swear_in("Di")
    for i, name in names {
      _ = swear_in(name)
      _ = send(name, "go {doors[i]}")
    }

    replies = simulate(only: [], () => tasks.map(names, name => send(name, "proclaim")))
    heard = receive("Di").lines().filter_map(line => line.cut_text("proclaims No. ").1)
    expect heard.map(rest => rest.cut(',').0).join(" ") == "1 2 3"
    for number in 1..=3 {
      expect replies.count(reply => reply.contains("You proclaim No. {number},")) == 1
    }
  })
}

test "when two deputies race for one sneeze, or for one thing, only one gets it" {
  with_server(() => {
    names = ["Ann", "Bo"]
    for name in names { _ = swear_in(name) }
    simulate(only: [], () => {
      taken = tasks.map(names, name => send(name, "take trumpet"))
      expect taken.count(reply => reply.contains("You pick up the trumpet")) == 1

      _ = send("Bo", "go pantry")
      proclaimed = tasks.map(names, name => send(name, "proclaim small"))
      expect proclaimed.count(reply => reply.contains("You proclaim")) == 1
      expect proclaimed.count(reply => reply.contains("Oldest first!")) == 1
    })
  })
}

test "two bows overlap, and each ends in its own time" {
  with_server(() => {
    for name in ["Ann", "Bo", "Cy"] { _ = swear_in(name) }
    _ = send("Ann", "go pantry")
    _ = send("Bo", "go gallery")
    _ = send("Cy", "go bridge")

    // Nos. 8 and 10 are small, and No. 9 is a double.
    for _ in 1..=7 {
      expect send("Cy", "proclaim").contains("You proclaim")
      wait(14s)
    }

    expect send("Ann", "proclaim small").contains("The whole room bows")
    expect send("Cy", "proclaim double").contains("You proclaim")
    wait(5s)
    expect send("Bo", "proclaim small").contains("The whole room bows")
    wait(5s)
    expect send("Ann", "go hall").contains("== The Great Hall ==")
    expect send("Bo", "go hall").ends_with("Nobody walks out on a bow.")
    wait(5s)
    expect receive("Bo") == "The bow is over, and you open your eyes."
  })
}

type Move = proclaim | go(Exit) | hang_up | take_over | pause | power_failure
type Moves = List<(Player, Move)> where it.size <= 24

// A connection, and how many sneezes it has heard of or been too late for.
data Seat { connection: Text, heard: Int }

fn sneezes_in(text: Str) -> List<Int> {
  text.lines().filter_map(line => {
    rest = try (line.cut_text("proclaims No. ").1 else line.cut_text("You proclaim No. ").1)
    rest.cut(',').0.to_int()
  })
}

fn play_on_server(moves: [(Player, Move)]) {
  passes = ["Ann", "Bo", "Cy"].map(name => swear_in(name))
  var seats = Map<Player, Seat>(), proclaimed = 0
  for turn, (player, move) in moves {
    if move is :take_over or not seats.has(player) {
      seats[player] = Seat { connection: "seat-{turn}", heard: proclaimed }
      expect send("seat-{turn}", passes[Int(player)]).contains("Welcome back")
    }

    connection = copy seats[player].connection
    var reply = ""
    match move {
      :proclaim => reply = send(connection, "proclaim")
      :go(exit) => reply = send(connection, "go {exit.name}")
      :take_over => {}
      :pause => wait(7s)
      :hang_up => {
        close(connection)
        _ = seats.swap_remove(player)
      }
      :power_failure => {
        power_loss()
        start([])
        seats.clear()
      }
    }

    proclaimed += reply.count("You proclaim No.")
    for each, edit seat in seats {
      text = if each == player and reply != "" { copy reply } else { receive(seat.connection) }
      expect sneezes_in(text) == List.filled_by(proclaimed - seat.heard, i => seat.heard + i + 1)
      seat.heard = proclaimed
    }
  }

  expect send("visitor", "queue").contains("Oldest first:\n  No. {proclaimed + 1},")
}

test "whoever comes and goes, each sneeze is heard once by all who are there" (moves: Moves) {
  with_server(() => play_on_server(moves))
}
