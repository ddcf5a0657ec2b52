// These tests run the real main on a simulated network, disk and clock.
import tasks
import server/scenarios {
  checkpoint, close, kill, move_clock, power_loss, send_sigterm, set_disk_fault, start, wait,
}
import ./scenes/stage { come_back, receive, send, swear_in, with_bargainers, with_server }

with scenarios

test "a shutdown says goodbye, and doesn't wait for an idle player" {
  with_server(() => {
    _ = send("visitor", "queue")
    since = checkpoint()
    send_sigterm()
    expect since.exit_codes() == [0]
    expect checkpoint().at - since.at < 1000
    expect receive("visitor")
      == "The palace is closing for a while. Keep your seal, and come back soon."
  })
}

test "the palace and my ambition stay as they were left, through a power failure and a long night" {
  with_server(() => {
    pass = swear_in("Ann")
    _ = send("Ann", "go gallery\nproclaim\ntake crown")
    ambition = send("Ann", "ambition")
    power_loss()
    start([])
    close("Ann")  // That connection died with the server.
    move_clock(12h)
    wait(1s)
    expect send("Ann", pass).contains("Lying here: the crown.")
    expect send("Ann", "ambition") == ambition
    expect send("Ann", "queue").contains("Oldest first:\n  No. 2,")
    expect send("Ann", "gazette").contains("No. 1, Monday's small sneeze, by Ann in the gallery.")
  })
}

test "whatever fails, a sneeze is either still waiting or announced and obeyed" {
  with_server(() => {
    pass = swear_in("Ann")
    _ = send("Ann", "go pantry\nproclaim")
    wait(11s)
    _ = send("Ann", "go hall")
    reply = simulate(() => send("Ann", "proclaim"))

    _ = send("later", pass)
    queue = send("later", "queue")
    teapot = send("later", "where teapot")
    was_saved = queue.contains("first:\n  No. 3,") and teapot.contains("The Admiral has")
    was_dropped = queue.contains("first:\n  No. 2,") and teapot.contains("The Ambassador has")
    expect was_saved or (was_dropped and not reply.contains("You proclaim"))
  })
}

test "nobody hears of a proclamation that couldn't be saved" {
  with_server(() => {
    for name in ["Ann", "Bo"] { _ = swear_in(name) }
    set_disk_fault(:full)
    expect send("Ann", "proclaim").ends_with("can't be sure that was recorded. Come back shortly.")
    expect send("Bo", "queue").starts_with("The announcer is 40 sneezes behind.")

    set_disk_fault(:ok)
    wait(6s)
    expect receive("Bo") == "Deputy Ann goes off duty."
    expect send("Bo", "proclaim").starts_with("You proclaim No. 1,")
  })
}

test "a reservation ends with a quit or a hang-up, but not with a takeover" {
  with_bargainers(() => {
    _ = send("Ann", "reserve 1")
    _ = come_back("second", "Ann")
    expect send("second", "favours").ends_with("You have No. 1 reserved.")

    _ = send("second", "quit")
    _ = come_back("third", "Ann")
    expect send("third", "favours") == "You have 3 favours to spend."

    _ = send("third", "reserve 2")
    close("third")
    wait(1s)
    expect receive("Cy").count("Ann is leaving, which ends their reservation") == 2
  })
}

test "an offer outlasts the server, but a reservation doesn't, and can't be made again" {
  with_bargainers(() => {
    _ = send("Ann", "offer 3 for 1 in chapel")
    _ = send("Bo", "reserve 1")
    offer = "\n    Favours on offer: 3 in the chapel.\n  No. 2,"
    expect send("visitor", "queue").contains("Reserved by Bo.{offer}")
    match each(0..3) {
      0 => kill()
      1 => power_loss()
      else => send_sigterm()
    }

    start([])
    expect send("later", "queue").contains("It can't be reserved again.{offer}")
    _ = come_back("Cy again", "Cy")
    expect send("Cy again", "proclaim").contains("You proclaim No. 1,")
    wait(1s)
    for name in ["Ann", "Bo"] { _ = come_back("{name} again", name) }
    expect favours_in(send("Bo again", "who")) == [4, 1, 0]
  })
}

// What `who` says that Ann, Bo and Cy have to spend.
fn favours_in(reply: Str) -> List<Int> {
  ["Ann", "Bo", "Cy"].filter_map(name => {
    line = try reply.lines().first_where(line => line.starts_with("  {name}, "))
    (try (try line.cut_last(',').1).words().first()).to_int()
  })
}

test "deputies who bargain at once get one reservation, one payment and one reward between them" {
  with_bargainers(() => {
    simulate(only: [], () => {
      reserved = tasks.map(["Ann", "Bo"], name => send(name, "reserve 2"))
      expect reserved.count(reply => reply.contains("You spend a favour")) == 1

      turns = [
        ("Ann", "offer 3 for 1 in garden\npay Bo 3"),
        ("Bo", "proclaim small"),
        ("Cy", "proclaim small"),
      ]

      replies = tasks.map(turns, ((name, lines)) => send(name, lines))
      wait(1s)
      was_offered = replies[0].contains("You offer")
      was_earned = was_offered and replies[2].contains("You proclaim")
      was_paid = (replies[0] + receive("Ann")).contains("You pay")
      expect replies.count(reply => reply.contains("You proclaim")) == 1
      expect not (was_earned and was_paid)

      (ann, bo) = if reserved[0].contains("You spend") { (3, 2) } else { (4, 1) }
      expect favours_in(send("Cy", "who"))
        == if was_earned {
          [ann - 3, bo, 3]
        } else if was_paid {
          [ann - 3, bo + 3, 0]
        } else {
          [ann, bo, 0]
        }
    })
  })
}

// Who types what, how they're told that it worked, and what everyone then has to spend.
const bargains = [
  ("Ann", "pay Cy 1", "You pay", [0, 2, 1]),
  ("Bo", "offer 2 for 1 in moat", "You offer", [1, 0, 0]),
  ("Bo", "reserve 2", "You spend", [1, 1, 0]),
  ("Cy", "proclaim", "You proclaim", [2, 2, 2]),
]

test "whatever fails, a bargain is struck or settled whole, or not at all" {
  set_time_limit(120s)
  (name, line, success, favours_after) = each(bargains)
  with_bargainers(() => {
    _ = send("Ann", "offer 2 for 1 in garden\noffer 1 for 1 in moat")
    reply = simulate(() => send(name, line))

    for each in ["Ann", "Bo", "Cy"] { _ = come_back("{each} again", each) }
    favours = favours_in(send("Cy again", "who"))
    queue = send("Cy again", "queue")
    is_as_before = queue.contains("soup\n    Favours on offer: 2 in the garden and 1 in the moat.")
      and not queue.lower_ascii().contains("reserved")
    if favours != favours_after {
      expect favours == [1, 2, 0] and is_as_before and not reply.contains(success)
    } else {
      expect match line.cut(' ').0 {
        "pay" => is_as_before
        "offer" => queue.contains("2 in the garden and 3 in the moat.")
        "reserve" => queue.lower_ascii().contains("reserved")
        else => queue.contains("first:\n  No. 2,") and not queue.contains("on offer")
      }
    }
  })
}

test "a reservation that couldn't be saved costs nothing, and keeps nobody waiting" {
  with_bargainers(() => {
    set_disk_fault(:full)
    expect send("Ann", "reserve 1").ends_with("Come back shortly.")
    expect not send("Bo", "queue").lower_ascii().contains("reserved")

    set_disk_fault(:ok)
    wait(6s)
    expect send("Cy", "proclaim").contains("You proclaim No. 1,")
    _ = come_back("again", "Ann")
    expect send("again", "favours") == "You have 4 favours to spend."
  })
}

test "a change of name outlasts a crash, and the seal then opens only the new one" {
  with_bargainers(() => {
    expect send("Ann", "rename Anna").starts_with("You are now Deputy Anna.")
    expect receive("Cy") == "Deputy Ann is now Deputy Anna."
    if each(false, true) { kill() } else { power_loss() }
    start([])
    expect send("later", "Ann ann").contains("That isn't the seal of a Deputy Ann.")
    expect send("later", "Anna ann").starts_with("Welcome back, Deputy Anna.")
    expect send("later", "who").contains("Anna, Senior Deputy (2 honours), 4 favours")
  })
}

test "an old name is free at once, for a newcomer or for another deputy" {
  with_bargainers(() => {
    _ = send("Ann", "rename Anna")
    expect send("new", "Ann").contains("You are sworn in, Deputy Ann.")
    expect send("new", "who").ends_with("\n  Ann, Deputy, 0 favours")
    expect send("visitor", "Ann ann").contains("That isn't the seal")
    expect send("Ann", "rename Ann").ends_with("There's already a Deputy Ann. Pick another name.")
    expect send("new", "rename Flo").starts_with("You are now Deputy Flo.")
    expect send("Ann", "rename Ann").contains("You are now Deputy Ann.")
    expect send("Ann", "favours") == "You have 4 favours to spend."
    expect send("visitor", "Ann ann").starts_with("Welcome back, Deputy Ann.")
  })
}

test "when two deputies, or a newcomer too, ask for a name at once, one gets it" {
  turns = [("Ann", "rename Zed"), ("Bo", "rename Zed"), ("visitor", "Zed")]
  count = each(2, 3)
  with_bargainers(() => {
    replies =
      simulate(only: [], () => tasks.map(turns[..count], ((name, line)) => send(name, line)))
    expect replies.count(reply => reply.contains("There's already a Deputy Zed.")) == count - 1
    who = send("Cy", "who")
    expect who.count("\n  Zed, ") == 1
    for i, name in ["Ann", "Bo"] {
      expect who.contains("\n  {name}, ") != replies[i].contains("You are now Deputy Zed.")
    }
  })
}

test "a seal that's shown while its name changes hands never lets anyone in as someone else" {
  rival = each(("Bo", "rename Ann"), ("visitor", "Ann"))
  with_bargainers(() => {
    turns = [("Ann", "rename Anna"), rival, ("second", "Ann ann")]
    replies = simulate(only: [], () => tasks.map(turns, ((name, line)) => send(name, line)))
    is_renamed = replies[0].contains("You are now Deputy Anna.")
    expect replies[2].contains("Welcome back") != is_renamed
    expect replies[2].contains("That isn't the seal") == is_renamed
    expect replies[0].contains("takes over") != is_renamed
    expect not (replies[1] + receive(rival.0)).contains("takes over")
    expect send(if is_renamed { "Ann" } else { "second" }, "favours")
      .ends_with("You have 4 favours to spend.")
  })
}

test "a note that's sent while a name changes hands reaches only whoever had it then" {
  with_bargainers(() => {
    turns = [("Cy", "tell Ann psst"), ("Ann", "rename Anna"), ("Bo", "rename Ann")]
    replies = simulate(only: [], () => tasks.map(turns, ((name, line)) => send(name, line)))
    heard = turns.map(((name, _)) => receive(name))

    // Cy hears things in the order that they happened.
    (earlier, later) = (replies[0] + heard[0]).cut_text("You send Ann a note")
    is_for_ann = later is not none and not earlier.contains("Deputy Ann is now Deputy Anna.")
    is_for_bo = later is not none and earlier.contains("Deputy Bo is now Deputy Ann.")
    expect (replies[1] + heard[1]).count("psst") == if is_for_ann { 1 } else { 0 }
    expect (replies[2] + heard[2]).count("psst") == if is_for_bo { 1 } else { 0 }
  })
}

test "whatever fails, a seal opens exactly one name, and it's the new one if I was told so" {
  set_time_limit(120s)
  with_bargainers(() => {
    _ = send("Ann", "offer 3 for 1 in moat")
    reply = simulate(() => send("Ann", "rename Anna"))

    opened = ["Ann", "Anna"].filter(name => send("as {name}", "{name} ann").contains("Welcome"))
    expect opened == ["Anna"] or (opened == ["Ann"] and not reply.contains("You are now"))
    expect send("as {opened[0]}", "favours")
      .ends_with("You have 1 favour to spend.\nYou offer for No. 1: 3 in the moat.")
  })
}

test "a deputy who hangs up after changing their name goes off duty under the new one" {
  with_bargainers(() => {
    _ = send("Ann", "reserve 1\nrename Anna")
    if each(false, true) { close("Ann") } else { _ = send("Ann", "quit") }
    wait(1s)
    expect receive("Cy").ends_with(
      "Anna is leaving, which ends their reservation of No. 1.\nDeputy Anna goes off duty."
    )
  })
}
