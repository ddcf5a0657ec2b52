// Lines that are too long, too fast or too slow.
import server/scenarios { wait, write_bytes }
import ./stage { exchange, receive, send, swear_in, with_server, with_three_in_hall }

with scenarios

test "a line that's too long is refused, and a flood is slowed down but all carried out" {
  with_server(() => {
    _ = swear_in("Ann")
    expect send("Ann", "say {"a".repeat(600)}").contains("more than the clerks can write")
    expect exchange("Ann", "say hi\n".repeat(20)).count("You say") == 8
    wait(6s)
    expect receive("Ann").count("You say") == 12
  })
}

test "news doesn't wait for the end of a line that's too long" {
  with_server(() => {
    for name in ["Ann", "Bo"] { _ = swear_in(name) }
    _ = exchange("Ann", "say {"a".repeat(600)}")
    _ = send("Bo", "proclaim")
    expect receive("Ann").contains("Bo proclaims No. 1,")
  })
}

test "news doesn't wait for a command that's being slowed down" {
  with_server(() => {
    for name in ["Ann", "Bo"] { _ = swear_in(name) }
    expect exchange("Ann", "who\n".repeat(9)).count("On duty") == 8
    _ = send("Bo", "proclaim")
    expect write_bytes("Ann", "", 100ms).bytes().contains("Bo proclaims No. 1,")
  })
}

// What a client may send, whether or not it ends a line.
type Input = command | flood | word | long_speech | huge_speech
type Inputs = List<Input> where it.size <= 6

fn typed(input: Input) -> Text {
  match input {
    :command => "who\n"
    :flood => "who\n".repeat(9)
    :word => "say "
    :long_speech => "say ".repeat(128)
    :huge_speech => "say ".repeat(5_000)
  }
}

test "whatever a deputy sends, news reaches them at once and each line gets its reply" (
  inputs: Inputs,
) {
  with_server(() => {
    for name in ["Ann", "Bo"] { _ = swear_in(name) }
    var sent = "", received = ""
    for i, input in inputs + [Input.command] {
      sent.add(typed(input))
      received.add(write_bytes("Ann", typed(input), 10ms).bytes().utf8_lossy())
      _ = send("Bo", "shout {i}")
      received.add(write_bytes("Ann", "", 10ms).bytes().utf8_lossy())
      expect received.contains("Bo shouts: {i}")
    }

    wait(30s)
    received.add(receive("Ann"))
    lines = sent.lines()
    too_long = lines.count(line => line.size > 512)
    questions = lines.count(line => line == "who")
    expect received.count("more than the clerks can write") == too_long
    expect received.count("On duty:") == questions
    expect received.count("You say:") == lines.size - too_long - questions
  })
}

test "a deputy has 30 minutes to finish a line" {
  with_three_in_hall(() => {
    for name in ["Bo", "Cy"] { _ = exchange(name, "say hel") }
    wait(29m)
    _ = send("Bo", "lo")
    expect receive("Ann") == "Bo says: hello"
    wait(2m)
    expect receive("Cy").contains("You have dozed off")
  })
}

// None is long enough to count as silence.
type Minutes = Int where 0 <= it <= 29
type Gaps = List<Minutes> where it.size <= 3

test "however a line trickles in, a deputy has 30 minutes from its first byte" (
  silence: Minutes,
  gaps: Gaps,
  has_news: Bool,
) {
  with_three_in_hall(() => {
    wait(1m * silence, jumps: 5)
    var shown = exchange("Bo", "say a")
    for i, gap in gaps {
      wait(1m * gap, jumps: 5)

      // Ann comes back each time, since she may have dozed off herself.
      if has_news { _ = send("Ann-{i}", "Ann ann\nshout hurry") }
      shown.add(exchange("Bo", "h"))
    }

    shown.add(send("Bo", ""))
    expect shown.contains("You say: a{"h".repeat(gaps.size)}") == (gaps.sum() < 30)
    expect shown.contains("You have dozed off") == (gaps.sum() >= 30)
  })
}
