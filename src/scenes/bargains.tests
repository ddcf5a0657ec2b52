// Payments, offers and reservations, through races and failures.
import tasks
import server/scenarios { close, kill, power_loss, send_sigterm, set_disk_fault, start, wait }
import ./stage { come_back, receive, send, with_bargainers }

with scenarios

// What `who` says that Ann, Bo and Cy have to spend.
fn favours_in(reply: Str) -> List<Int> {
  ["Ann", "Bo", "Cy"].filter_map(name => {
    line = try reply.lines().first_where(line => line.starts_with("  {name}, "))
    (try (try line.cut_last(',').1).words().first()).to_int()
  })
}

test "a reservation ends with a quit or a hang-up, but not with a takeover" {
  with_bargainers(() => {
    _ = send("Ann", "reserve 1")
    _ = come_back("second", "Ann")
    expect send("second", "favours").ends_with("You have No. 1 reserved.")

    _ = send("second", "quit")
    _ = come_back("third", "Ann")
    expect send("third", "favours") == "You have 3 favours to spend."

    _ = send("third", "reserve 2")
    close("third")
    wait(1s)
    expect receive("Cy").count("Ann is leaving, which ends their reservation") == 2
  })
}

test "deputies who bargain at once get one reservation, one payment and one reward between them" {
  with_bargainers(() => {
    simulate(only: [], () => {
      reserved = tasks.map(["Ann", "Bo"], name => send(name, "reserve 2"))
      expect reserved.count(reply => reply.contains("You spend a favour")) == 1

      turns = [
        ("Ann", "offer 3 for 1 in garden\npay Bo 3"),
        ("Bo", "proclaim small"),
        ("Cy", "proclaim small"),
      ]

      replies = tasks.map(turns, ((name, lines)) => send(name, lines))
      wait(1s)
      was_offered = replies[0].contains("You offer")
      was_earned = was_offered and replies[2].contains("You proclaim")
      was_paid = (replies[0] + receive("Ann")).contains("You pay")
      expect replies.count(reply => reply.contains("You proclaim")) == 1
      expect not (was_earned and was_paid)

      (ann, bo) = if reserved[0].contains("You spend") { (3, 2) } else { (4, 1) }
      expect favours_in(send("Cy", "who"))
        == if was_earned {
          [ann - 3, bo, 3]
        } else if was_paid {
          [ann - 3, bo + 3, 0]
        } else {
          [ann, bo, 0]
        }
    })
  })
}

test "an offer outlasts the server, but a reservation doesn't, and can't be made again" {
  with_bargainers(() => {
    _ = send("Ann", "offer 3 for 1 in chapel")
    _ = send("Bo", "reserve 1")
    offer = "\n    Favours on offer: 3 in the chapel.\n  No. 2,"
    expect send("visitor", "queue").contains("Reserved by Bo.{offer}")
    match each(0..3) {
      0 => kill()
      1 => power_loss()
      else => send_sigterm()
    }

    start([])
    expect send("later", "queue").contains("It can't be reserved again.{offer}")
    _ = come_back("Cy again", "Cy")
    expect send("Cy again", "proclaim").contains("You proclaim No. 1,")
    wait(1s)
    for name in ["Ann", "Bo"] { _ = come_back("{name} again", name) }
    expect favours_in(send("Bo again", "who")) == [4, 1, 0]
  })
}

// Who types what, how they're told that it worked, and what everyone then has to spend.
const bargains = [
  ("Ann", "pay Cy 1", "You pay", [0, 2, 1]),
  ("Bo", "offer 2 for 1 in moat", "You offer", [1, 0, 0]),
  ("Bo", "reserve 2", "You spend", [1, 1, 0]),
  ("Cy", "proclaim", "You proclaim", [2, 2, 2]),
]

test "whatever fails, a bargain is struck or settled whole, or not at all" {
  set_time_limit(120s)
  (name, line, success, favours_after) = each(bargains)
  with_bargainers(() => {
    _ = send("Ann", "offer 2 for 1 in garden\noffer 1 for 1 in moat")
    reply = simulate(() => send(name, line))

    for each in ["Ann", "Bo", "Cy"] { _ = come_back("{each} again", each) }
    favours = favours_in(send("Cy again", "who"))
    queue = send("Cy again", "queue")
    is_as_before = queue.contains("soup\n    Favours on offer: 2 in the garden and 1 in the moat.")
      and not queue.lower_ascii().contains("reserved")
    if favours != favours_after {
      expect favours == [1, 2, 0] and is_as_before and not reply.contains(success)
    } else {
      expect match line.cut(' ').0 {
        "pay" => is_as_before
        "offer" => queue.contains("2 in the garden and 3 in the moat.")
        "reserve" => queue.lower_ascii().contains("reserved")
        else => queue.contains("first:\n  No. 2,") and not queue.contains("on offer")
      }
    }
  })
}

test "a reservation that couldn't be saved costs nothing, and keeps nobody waiting" {
  with_bargainers(() => {
    set_disk_fault(:full)
    expect send("Ann", "reserve 1").ends_with("Come back shortly.")
    expect not send("Bo", "queue").lower_ascii().contains("reserved")

    set_disk_fault(:ok)
    wait(6s)
    expect send("Cy", "proclaim").contains("You proclaim No. 1,")
    _ = come_back("again", "Ann")
    expect send("again", "favours") == "You have 4 favours to spend."
  })
}
