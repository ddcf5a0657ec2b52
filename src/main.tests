// These tests run the real main on a simulated network, disk and clock.
import server/scenarios { checkpoint, send_sigterm, write_bytes }

with scenarios

fn with_server(scenario: fn()) {
  scenarios.run(main, settings: ["--listen", "127.0.0.1:8090"], scenario)
}

// Sends bytes on the named connection, which stays open, and returns what has arrived there.
fn exchange(connection: Str, bytes: [u8]) -> Text {
  write_bytes(connection, bytes, 1s).bytes().utf8_lossy().replace("\r\n", "\n").trim_end()
}

fn send(connection: Str, line: Str) -> Text { exchange(connection, "{line}\r\n") }

fn receive(connection: Str) -> Text { exchange(connection, "") }

test "anyone may read the queue, which starts forty behind" {
  with_server(() => {
    short = send("visitor", "queue")
    expect short.contains("40 sneezes behind. Oldest first:\n  No. 1, Monday's small, during the")
    expect short.contains("...and 32 more")
    expect send("visitor", "queue all").count("No. ") == 40
  })
}

test "a shutdown says goodbye, and doesn't wait for an idle player" {
  with_server(() => {
    _ = send("visitor", "queue")
    since = checkpoint()
    send_sigterm()
    expect since.exit_codes() == [0]
    expect checkpoint().at - since.at < 1000
    expect receive("visitor").contains("The palace is closing")
  })
}
