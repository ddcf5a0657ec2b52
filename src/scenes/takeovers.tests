// A deputy's seal is shown on a second connection, which takes over from the first.
import tasks
import server/scenarios { set_disk_fault, wait, write_bytes }
import ./stage {
  come_back, receive, send, swear_in, with_bargainers, with_server, with_three_in_hall,
}

with scenarios

test "a deputy's new connection takes over from their old one" {
  with_server(() => {
    pass = swear_in("Ann")
    _ = send("again", pass)
    expect receive("Ann") == "Your seal has been shown on another connection, which takes over."
    wait(1s)
    expect send("again", "who") == "On duty:\n  Ann, Deputy, 0 favours"
  })
}

test "a line that's typed while a takeover is being saved is answered once its outcome is known" {
  (line, answer) = each(
    ("go pantry", "Your seal has been shown on another connection, which takes over."),
    ("rename Anna", "Your seal has been shown on another connection, which takes over."),
    ("quit", "You go off duty. Bless you."),
  )

  is_saved = each(true, false)
  with_bargainers(() => {
    _ = send("Ann", "reserve 1")
    set_disk_fault(:slow(3s))
    _ = come_back("second", "Ann")
    expect send("Ann", line) == ""
    set_disk_fault(if is_saved { :ok } else { :error })
    wait(10s)
    if is_saved {
      expect receive("Ann") == answer
      expect send("second", "favours").ends_with("You have No. 1 reserved.")
    } else {
      expect receive("Ann") == "The clerks can't be sure that was recorded. Come back shortly."
    }
  })
}

test "a connection that has been relieved can't act under a name that has since changed hands" {
  with_bargainers(() => {
    // Her last lines are still waiting their turn when she comes back.
    _ = write_bytes("Ann", "who\n".repeat(8) + "pay Cy 1\nrename Zed\n", 1ms)
    expect send("second", "Ann ann\nrename Anna").contains("You are now Deputy Anna.")
    _ = send("Bo", "rename Ann")
    wait(2s)
    expect receive("Ann").ends_with("which takes over.")
    expect send("Cy", "who").ends_with(
      "Anna, Senior Deputy (2 honours), 4 favours\n  Ann, Senior Deputy (1 honour), 2 favours"
        + "\n  Cy, Deputy, 0 favours"
    )
  })
}

test "news that comes just as a connection is taken over reaches one of the two" {
  (line, news) = each(("proclaim", "Bo proclaims No. 1,"), ("tell Ann hello", "from Bo: hello"))
  with_three_in_hall(() => {
    _ = receive("second")
    turns = [("Bo", line), ("second", "Ann ann")]
    replies = simulate(only: [], () => tasks.map(turns, ((name, typed)) => send(name, typed)))
    expect (receive("Ann") + replies[1] + receive("second")).count(news) == 1
  })
}

// Things that all happen at once, while Bo proclaims and Cy shouts. Ann may swap her name between
// Ann and Anna, and her seal is shown on new connections under either.
data Scramble { is_renaming: Bool, shown_as: List<Alias> } where shown_as.size <= 2
type Alias = ann | anna
type Scrambles = List<Scramble> where it.size <= 4

fn news_for_everyone(text: Str) -> List<Str> {
  text.lines().filter(line => line.contains("Bo proclaims") or line.starts_with("Cy shouts"))
}

// Returns all that Ann's connections were sent, in the order that they took over.
fn heard_through(scrambles: [Scramble]) -> Text {
  var current = "Ann", other_name = "Anna", heard = ""
  for round, scramble in scrambles {
    var turns: List<(Text, Text)> = [
      ("Bo", "proclaim"),
      ("Cy", "shout {round}a\nshout {round}b"),
      (current, if scramble.is_renaming { "rename {other_name}" } else { "who" }),
    ]

    for i, alias in scramble.shown_as { turns.push(("seat-{round}-{i}", "{alias.name} ann")) }
    replies =
      tasks.map(turns, ((seat, line)) => (copy seat, "{send(seat, line)}\n{receive(seat)}\n"))
    if replies[2].1.contains("You are now") {
      other_name = if other_name == "Ann" { "Anna" } else { "Ann" }
    }

    heard.add(replies[2].1)
    admitted = replies.filter(((_, text)) => text.contains("Welcome back"))
    for (seat, text) in admitted.sorted_by(((_, text)) => not text.contains("takes over")) {
      heard.add(text)
      current = seat
    }

    wait(13s)
  }

  heard + receive(current)
}

test "however her connections change, a deputy hears just what a bystander does" (
  scrambles: Scrambles,
) {
  with_three_in_hall(() => {
    _ = swear_in("Di")
    heard = simulate(only: [], () => heard_through(scrambles))
    expect news_for_everyone(heard) == news_for_everyone(receive("Di"))
    expect news_for_everyone(heard).size == 3 * scrambles.size
  })
}
