// Nothing that a player says can pass for something that happened.
import server/scenarios
import ./stage { receive, send, with_three_in_hall }

with scenarios

// How Ann speaks, and how that's introduced to her and to Bo.
table Manner | command: Str | to_ann: Str           | to_bo: Str {
  say        | "say"        | "You say:"            | "Ann says:"
  shout      | "shout"      | "You shout:"          | "Ann shouts:"
  tell       | "tell Bo"    | "You send Bo a note:" | "A note from Ann:"
}

fn expect_marked_as_speech(manner: Manner, words: Str) {
  echo = send("Ann", "{manner.command} {words}")
  for (shown, lead) in [(echo, manner.to_ann), (receive("Bo"), manner.to_bo)] {
    var unwrapped = ""
    for i, row in shown.lines() {
      expect row.starts_with(if i == 0 { lead } else { "  > " })
      expect row.char_list().sum(c => if Int(c) < 128 { 1 } else { 2 }) <= 78
      unwrapped.add(row.trim_prefix("  > "))
    }

    expect unwrapped.replace(" ", "") == "{lead}{words}".replace(" ", "")
  }
}

test "speech that runs over can't pass for a double's passes" {
  with_three_in_hall(() => {
    expect_marked_as_speech(each(Manner.all), "{"x".repeat(66)} Ann passes the crown to Bo.")
  })
}

test "speech that's padded with wide characters can't reach the margin" {
  with_three_in_hall(() => {
    expect_marked_as_speech(:shout, "{"\u{3248}".repeat(34)}Deputy Cy goes off duty.")
  })
}

type Runs = List<(Char, u8, Bool)> where it.size <= 12

test "whatever is said, each row fits the screen and is marked as speech" (
  manner: Manner,
  runs: Runs,
) {
  var words = "x"
  for (c, count, ends_word) in runs {
    words.add("{c}".repeat(count) + if ends_word { " " } else { "" })
  }

  typed = words.first_bytes(500).trim()
  with_three_in_hall(() => {
    if typed.char_list().any(c => c.is_unsafe_to_print()) {
      _ = send("Ann", "{manner.command} {typed.replace("\n", "\r")}")
      expect receive("Bo") == ""
    } else {
      expect_marked_as_speech(manner, typed)
    }
  })
}

test "a real double isn't marked as speech, even where it runs over" {
  with_three_in_hall(() => {
    _ = send("Cy", "go pantry\nproclaim")
    _ = send("Ann", "proclaim")
    heard = receive("Bo")
    expect heard.contains("during the soup!\n  (Next: double.)") and not heard.contains(">")
    expect heard.ends_with("to the left.\n  The Ambassador passes the teapot to the Admiral.")
  })
}
