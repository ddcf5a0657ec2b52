// Visitors at the gate.
import tasks
import server/scenarios { close, power_loss, start, wait, write_bytes }
import /src/ambitions { Ambition }
import ./stage {
  exchange, receive, send, swear_in, Veteran, with_roll, with_server, with_three_in_hall,
}

with scenarios

// ## What a visitor can do

test "anyone may read the queue, which starts forty behind" {
  with_server(() => {
    short = send("visitor", "queue")
    expect short.contains(
      "40 sneezes behind. Oldest first:\n  No. 1, Monday's small sneeze, during the"
    )
    expect short.contains("...and 32 more")
    expect send("visitor", "queue all").count("No. ") == 40
  })
}

test "the gate explains itself, and hangs up without a word on a quit or a line of 129 bytes" {
  with_server(() => {
    _ = receive("visitor")
    for line in ["", "HELP"] {
      expect send("visitor", line) == "Type a name to be sworn in, or queue to read the backlog."
    }

    expect send("visitor", "x".repeat(128)) == "A name is one word of 2 to 16 letters, A to Z."
    reply = write_bytes("visitor", "{each("x".repeat(129), Text("quit"))}\r\n", 1s)
    expect reply.is_closed() and reply.bytes().is_empty()
  })
}

test "the gate shuts on a visitor who never gives a name" {
  with_server(() => {
    reply = write_bytes("visitor", "x\n".repeat(10) + "ann\n", 1s)
    expect reply.bytes().contains("shuts the gate") and not reply.bytes().contains("sworn in")
    expect reply.is_closed()
  })
}

test "a visitor has five minutes to finish a line" {
  with_server(() => {
    _ = receive("visitor")
    wait(each(0s, 4m))
    _ = exchange("visitor", each("An", "G"))  // The listener waits to see if that's HTTP's GET.
    wait(295s)
    expect not write_bytes("visitor", each("", "n"), 1s).is_closed()
    wait(10s)
    reply = write_bytes("visitor", "", 1s)
    expect reply.is_closed() and reply.bytes().contains("You have dozed off")
  })
}

// ## Names and seals

test "a new deputy finds themselves in the hall, and can't take a courtier's name" {
  with_server(() => {
    expect send("Ann", "Goose").contains("would cause confusion")
    reply = send("Ann", "Ann")
    expect reply.contains("== The Great Hall ==") and reply.contains("You, by the bridge door")
    expect send("Ann", "dance").contains("no form for that")
    expect send("Ann", "map").contains("You are in the hall.")
  })
}

test "Deputy and Floor are refused as names, at the gate and by rename" {
  with_three_in_hall(() => {
    for word in ["Floor", "floor", "Deputy", "deputy"] {
      expect send("visitor", word).ends_with("That name would cause confusion at court.")
      expect send("Ann", "rename {word}") == "That name would cause confusion at court."
    }
  })
}

test "when two visitors ask for a name at once, one gets it" {
  with_server(() => {
    replies = simulate(only: [], () => tasks.map_index(2, i => send("visitor-{i}", "ann")))
    expect replies.count(reply => reply.contains("You are sworn in")) == 1
    expect replies.count(reply => reply.contains("There's already a Deputy Ann")) == 1
  })
}

test "one deputy's seal doesn't let them in as another" {
  with_server(() => {
    pass = swear_in("Ann")
    _ = swear_in("Bo")
    expect send("rival", pass.replace("Ann", "Bo")).contains("That isn't the seal")
    expect receive("Bo") == ""
  })
}

test "a name belongs to whoever has its seal, even after a power failure" {
  with_server(() => {
    pass = swear_in("Ann")
    power_loss()
    start([])
    expect send("rival", "ANN").contains("There's already a Deputy Ann")
    expect send("rival", "ann {"0".repeat(32)}").contains("That isn't the seal")
    expect send("rival", pass.replace("Ann", "Bo")).contains("That isn't the seal")
    expect send("again", pass).contains("Welcome back, Deputy Ann.")
  })
}

// ## Limits on new names and returns

// Gives a line at the gate 300 times, which takes 30 connections.
fn pester_the_porter(line: Str) {
  for i in 0..30 {
    expect send("pest-{i}", "{line}\n".repeat(10)).ends_with("shuts the gate.")
  }
}

test "asking for a name that's taken doesn't use up an address's new names" {
  with_server(() => {
    _ = swear_in("Ann")
    pester_the_porter("ann")
    expect send("Bo", "Bo").contains("You are sworn in")
  })
}

test "a deputy can't flood the others by coming back over and over" {
  with_server(() => {
    pass = swear_in("Ann")
    for i in 0..20 { expect send("again-{i}", pass).contains("Welcome back") }
    expect send("last", pass).ends_with("Wait a minute.")
  })
}

test "whatever the porter has refused, an address has just 300 new names, and a name 20 returns" {
  set_time_limit(120s)
  with_server(() => {
    pass = swear_in("Ann")
    refused = ["ann", "ann {"0".repeat(32)}", "mary jane", "goose", "x", "ann2", "queue", "help"]
    expect not send("pest", refused.join("\n")).contains("== The Great Hall ==")

    // A change of name uses up none of them, and needs none to be left.
    expect send("Ann", "rename Anna").contains("You are now")
    for i in 1..=300 {
      name = "Dep{Char(u8(97 + i / 26))}{Char(u8(97 + i % 26))}"
      expect send(name, "{name}\nquit").contains("You are sworn in") == (i < 300)
      close(name)
    }

    expect send("Ann", "rename Ann").contains("You are now")
    for i in 0..=20 {
      expect send("again-{i}", pass).contains("Welcome back") == (i < 20)
    }
  })
}

test "a deputy's 20 returns follow them to a new name, and don't pass to the old name's next owner" {
  with_server(() => {
    pass = swear_in("Ann")
    for i in 0..20 { expect send("again-{i}", pass).contains("Welcome back") }
    expect send("again-19", "rename Anna").starts_with("You are now")
    expect send("last", pass.replace("Ann", "Anna")).ends_with("Wait a minute.")
    close("Ann")
    expect send("newcomer", swear_in("Ann")).contains("Welcome back")
  })
}

// ## Secrets

fn shown_to_outsiders(ambition: Ambition) -> List<Text> {
  var texts = List<Text>()
  with_roll([Veteran { name: "Ann", ambition }, Veteran { name: "Bo", ambition: :audit }], () => {
    texts.push(send("Bo", "bo bo"))
    for stage in ["away", "on duty", "away again"] {
      if stage == "on duty" {
        expect send("Ann", "ann ann\nambition").contains(ambition.wish)
      }

      if stage == "away again" { close("Ann") }
      wait(1s)
      for line in ["queue all", "help", "ambition ann", "ann", "ann bo"] {
        texts.push(send(stage, line))
      }

      for line in ["who", "where ann", "tell ann hi", "gazette"] { texts.push(send("Bo", line)) }
    }
  })

  texts
}

test "neither the gate nor a rival's connection gives away an ambition" {
  texts = shown_to_outsiders(each(Ambition.crowned_goose, Ambition.old_flames))
  expect texts == shown_to_outsiders(:wet_treasurer)
  expect texts.count(text => text.contains("There's already a Deputy Ann")) == 3
}
