// Setting the machine's clock makes no difference to the game.
import server/scenarios { move_clock, power_loss, send_sigterm, start, wait }
import ./stage {
  come_back, Exit, Player, receive, send, swear_in, with_bargainers, with_server,
  with_three_in_hall,
}

with scenarios

const clock_steps = [0s, -50s, -1h, 1h]

test "a bow ends on time if the clock is set back" {
  with_server(() => {
    _ = swear_in("Ann")
    _ = send("Ann", "proclaim")
    move_clock(-1h)
    wait(8s)
    expect receive("Ann") == ""
    wait(1s)
    expect receive("Ann") == "The bow is over, and you open your eyes."
  })
}

test "a bow lasts ten seconds, and its room needs three more, however the clock is set" {
  with_three_in_hall(() => {
    _ = send("Ann", "proclaim")
    move_clock(each(clock_steps))
    wait(9s)
    expect send("Ann", "go pantry") == "Nobody walks out on a bow."
    wait(2s)
    expect send("Ann", "go pantry").contains("== The Pantry ==")
    wait(1s)
    expect send("Bo", "proclaim").ends_with("straightening its wigs. Give it a moment.")
    wait(1s)
    expect send("Bo", "proclaim").starts_with("You proclaim No. 2,")
  })
}

test "a deputy's breath is back in three seconds, however the clock is set" {
  with_three_in_hall(() => {
    _ = send("Cy", "go pantry\nproclaim")
    _ = send("Ann", "proclaim")
    move_clock(each(clock_steps))
    wait(2s)
    expect send("Ann", "proclaim").starts_with("You haven't got your breath back.")
    wait(1s)
    expect send("Ann", "proclaim").starts_with("You proclaim No. 3,")
  })
}

test "a reservation runs out after 30 seconds with nothing typed, however the clock is set" {
  with_bargainers(() => {
    _ = send("Ann", "reserve 2")
    wait(1m)
    _ = send("Bo", "proclaim")
    wait(29s)
    move_clock(each(0s, -20s, -1h, 1h))
    expect send("Cy", "proclaim").ends_with("No. 2 is reserved by Ann for another 1 second.")
    wait(1200ms)
    for name in ["Ann", "Bo", "Cy"] {
      expect receive(name).ends_with("Ann's reservation of No. 2 has run out.")
    }

    expect send("Cy", "proclaim").starts_with("You proclaim No. 2,")
  })
}

test "a restart ends bows and breaths, however the clock is set" {
  with_three_in_hall(() => {
    _ = send("Ann", "proclaim")
    if each(false, true) { power_loss() } else { send_sigterm() }
    move_clock(each(clock_steps))
    start([])
    _ = come_back("again", "Ann")
    wait(200ms)
    expect send("again", "proclaim").contains("You proclaim No. 2,")
  })
}

// A deputy proclaims or walks, the clock is set by `shift` seconds, and `pause` seconds pass.
data Turn { player: Player, exit: Exit?, shift: i16, pause: Pause }
type Pause = Int where 0 <= it <= 7
type Turns = List<Turn> where it.size <= 12

fn replies_to(turns: [Turn], sets_clock: Bool) -> List<Text> {
  var replies = List<Text>()
  with_three_in_hall(() => {
    for turn in turns {
      replies.push(send(["Ann", "Bo", "Cy"][Int(turn.player)], turn.exit?.name else "proclaim"))
      if sets_clock { move_clock(1s * Int(turn.shift)) }
      wait(1s * turn.pause)
    }
  })

  replies
}

test "setting the clock makes no difference to anything that a player is told" (turns: Turns) {
  expect replies_to(turns, sets_clock: true) == replies_to(turns, sets_clock: false)
}
