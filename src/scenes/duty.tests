// Deputies come on duty and go off it.
import server/scenarios { close, power_loss, start, wait, write_bytes }
import ./stage { come_back, receive, send, swear_in, with_server, with_three_in_hall }

with scenarios

test "a deputy goes off duty by quitting, by hanging up or when the server dies" {
  with_server(() => {
    for name in ["Ann", "Bo", "Cy"] { _ = swear_in(name) }
    expect send("Cy", "who")
      == "On duty:\n  Ann, Deputy, 0 favours\n  Bo, Deputy, 0 favours\n  Cy, Deputy, 0 favours"
    expect write_bytes("Bo", "quit\n", 1s).is_closed()
    close("Cy")
    wait(1s)
    expect send("Ann", "who").ends_with("On duty:\n  Ann, Deputy, 0 favours")

    power_loss()
    start([])
    _ = swear_in("Di")
    wait(1s)
    expect send("Di", "who").ends_with("On duty:\n  Di, Deputy, 0 favours")
  })
}

test "a deputy who can't give away what they hold, and quits, leaves it behind" {
  with_server(() => {
    for name in ["Ann", "Bo"] { _ = swear_in(name) }
    _ = send("Bo", "bridge\nmoat\ntake lilies\nbridge\nhall")
    _ = send("Ann", "take trumpet")
    _ = receive("Bo")
    expect send("Ann", "give Bo") == "Bo's hands are full."
    reply = write_bytes("Ann", "quit the room\r\n", 1s)
    expect reply.is_closed() and reply.bytes() == "You go off duty. Bless you.\r\n"
    expect receive("Bo") == "Deputy Ann goes off duty.\nAnn has left the trumpet behind."
  })
}

test "news arrives unasked, and a deputy comes back to the room that they left" {
  with_server(() => {
    _ = swear_in("Ann")
    pass = swear_in("Bo")
    _ = send("Bo", "go pantry")
    close("Bo")
    wait(1s)
    expect receive("Ann")
      == "Deputy Bo comes on duty.\nBo leaves by the pantry door.\nDeputy Bo goes off duty."
    expect send("Bo", pass).contains("== The Pantry ==")
  })
}

test "a deputy who went off duty isn't told what they missed" {
  with_three_in_hall(() => {
    _ = send("Ann", "quit")
    expect receive("Bo") == "Deputy Ann goes off duty."
    _ = send("Bo", "proclaim")
    expect not (come_back("second", "Ann") + receive("second")).contains("No. 1,")
  })
}

test "old news isn't sent again to a deputy who comes back, or to their name's next owner" {
  (leaving, connection, line) = each(
    ("quit", "second", "Ann ann"),
    ("rename Anna", "visitor", "Ann"),
    ("rename Anna", "Cy", "rename Ann"),
  )

  with_three_in_hall(() => {
    _ = send("Bo", "tell Ann psst")
    expect send("Ann", leaving).contains("psst")
    wait(1s)
    reply = send(connection, line)
    expect reply.contains("Deputy Ann.") and not reply.contains("psst")
  })
}

test "a bow ends by itself, and reconnecting doesn't get anyone out of it" {
  with_server(() => {
    pass = swear_in("Ann")
    _ = send("Ann", "proclaim")
    close("Ann")
    wait(1s)
    expect send("Ann", pass).contains("Your eyes are shut.")
    expect send("Ann", "go pantry") == "Nobody walks out on a bow."
    wait(10s)
    expect receive("Ann") == "The bow is over, and you open your eyes."
  })
}

test "going off duty doesn't bring a deputy's breath back" {
  with_three_in_hall(() => {
    _ = send("Cy", "go pantry\nproclaim")
    _ = send("Ann", "proclaim\nquit")
    wait(1s)
    _ = come_back("again", "Ann")
    expect send("again", "proclaim").starts_with("You haven't got your breath back.")
  })
}
