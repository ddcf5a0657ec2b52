// The server stops, crashes or can't save. The scenes on other subjects are in scenes/.
import server/scenarios {
  checkpoint, close, move_clock, power_loss, send_sigterm, set_disk_fault, start, wait,
}
import ./scenes/stage { receive, send, swear_in, with_server }

with scenarios

test "a shutdown says goodbye, and doesn't wait for an idle player" {
  with_server(() => {
    _ = send("visitor", "queue")
    since = checkpoint()
    send_sigterm()
    expect since.exit_codes() == [0]
    expect checkpoint().at - since.at < 1000
    expect receive("visitor")
      == "The palace is closing for a while. Keep your seal, and come back soon."
  })
}

test "the palace and my ambition stay as they were left, through a power failure and a long night" {
  with_server(() => {
    pass = swear_in("Ann")
    _ = send("Ann", "go gallery\nproclaim\ntake crown")
    ambition = send("Ann", "ambition")
    power_loss()
    start([])
    close("Ann")  // That connection died with the server.
    move_clock(12h)
    wait(1s)
    expect send("Ann", pass).contains("Lying here: the crown.")
    expect send("Ann", "ambition") == ambition
    expect send("Ann", "queue").contains("Oldest first:\n  No. 2,")
    expect send("Ann", "gazette").contains("No. 1, Monday's small sneeze, by Ann in the gallery.")
  })
}

test "whatever fails, a sneeze is either still waiting or announced and obeyed" {
  with_server(() => {
    pass = swear_in("Ann")
    _ = send("Ann", "go pantry\nproclaim")
    wait(11s)
    _ = send("Ann", "go hall")
    reply = simulate(() => send("Ann", "proclaim"))

    _ = send("later", pass)
    queue = send("later", "queue")
    teapot = send("later", "where teapot")
    was_saved = queue.contains("first:\n  No. 3,") and teapot.contains("The Admiral has")
    was_dropped = queue.contains("first:\n  No. 2,") and teapot.contains("The Ambassador has")
    expect was_saved or (was_dropped and not reply.contains("You proclaim"))
  })
}

test "nobody hears of a proclamation that couldn't be saved" {
  with_server(() => {
    for name in ["Ann", "Bo"] { _ = swear_in(name) }
    set_disk_fault(:full)
    expect send("Ann", "proclaim").ends_with("can't be sure that was recorded. Come back shortly.")
    expect send("Bo", "queue").starts_with("The announcer is 40 sneezes behind.")

    set_disk_fault(:ok)
    wait(6s)
    expect receive("Bo") == "Deputy Ann goes off duty."
    expect send("Bo", "proclaim").starts_with("You proclaim No. 1,")
  })
}
