// Changes of name, through races and failures.
import tasks
import server/scenarios { close, kill, power_loss, start, wait }
import ./stage { receive, send, with_bargainers }

with scenarios

test "an old name is free at once, for a newcomer or for another deputy" {
  with_bargainers(() => {
    _ = send("Ann", "rename Anna")
    expect send("new", "Ann").contains("You are sworn in, Deputy Ann.")
    expect send("new", "who").ends_with("\n  Ann, Deputy, 0 favours")
    expect send("visitor", "Ann ann").contains("That isn't the seal")
    expect send("Ann", "rename Ann").ends_with("There's already a Deputy Ann. Pick another name.")
    expect send("new", "rename Flo").starts_with("You are now Deputy Flo.")
    expect send("Ann", "rename Ann").contains("You are now Deputy Ann.")
    expect send("Ann", "favours") == "You have 4 favours to spend."
    expect send("visitor", "Ann ann").starts_with("Welcome back, Deputy Ann.")
  })
}

test "a deputy who hangs up after changing their name goes off duty under the new one" {
  with_bargainers(() => {
    _ = send("Ann", "reserve 1\nrename Anna")
    if each(false, true) { close("Ann") } else { _ = send("Ann", "quit") }
    wait(1s)
    expect receive("Cy").ends_with(
      "Anna is leaving, which ends their reservation of No. 1.\nDeputy Anna goes off duty."
    )
  })
}

// ## Races

test "when two deputies, or a newcomer too, ask for a name at once, one gets it" {
  turns = [("Ann", "rename Zed"), ("Bo", "rename Zed"), ("visitor", "Zed")]
  count = each(2, 3)
  with_bargainers(() => {
    replies =
      simulate(only: [], () => tasks.map(turns[..count], ((name, line)) => send(name, line)))
    expect replies.count(reply => reply.contains("There's already a Deputy Zed.")) == count - 1
    who = send("Cy", "who")
    expect who.count("\n  Zed, ") == 1
    for i, name in ["Ann", "Bo"] {
      expect who.contains("\n  {name}, ") != replies[i].contains("You are now Deputy Zed.")
    }
  })
}

test "a seal that's shown while its name changes hands never lets anyone in as someone else" {
  rival = each(("Bo", "rename Ann"), ("visitor", "Ann"))
  with_bargainers(() => {
    turns = [("Ann", "rename Anna"), rival, ("second", "Ann ann")]
    replies = simulate(only: [], () => tasks.map(turns, ((name, line)) => send(name, line)))
    is_renamed = replies[0].contains("You are now Deputy Anna.")
    expect replies[2].contains("Welcome back") != is_renamed
    expect replies[2].contains("That isn't the seal") == is_renamed
    expect replies[0].contains("takes over") != is_renamed
    expect not (replies[1] + receive(rival.0)).contains("takes over")
    expect send(if is_renamed { "Ann" } else { "second" }, "favours")
      .ends_with("You have 4 favours to spend.")
  })
}

test "a note that's sent while a name changes hands reaches only whoever had it then" {
  with_bargainers(() => {
    turns = [("Cy", "tell Ann psst"), ("Ann", "rename Anna"), ("Bo", "rename Ann")]
    replies = simulate(only: [], () => tasks.map(turns, ((name, line)) => send(name, line)))
    heard = turns.map(((name, _)) => receive(name))

    // Cy hears things in the order that they happened.
    (earlier, later) = (replies[0] + heard[0]).cut_text("You send Ann a note")
    is_for_ann = later is not none and not earlier.contains("Deputy Ann is now Deputy Anna.")
    is_for_bo = later is not none and earlier.contains("Deputy Bo is now Deputy Ann.")
    expect (replies[1] + heard[1]).count("psst") == if is_for_ann { 1 } else { 0 }
    expect (replies[2] + heard[2]).count("psst") == if is_for_bo { 1 } else { 0 }
  })
}

// ## Failures

test "a change of name outlasts a crash, and the seal then opens only the new one" {
  with_bargainers(() => {
    expect send("Ann", "rename Anna").starts_with("You are now Deputy Anna.")
    expect receive("Cy") == "Deputy Ann is now Deputy Anna."
    if each(false, true) { kill() } else { power_loss() }
    start([])
    expect send("later", "Ann ann").contains("That isn't the seal of a Deputy Ann.")
    expect send("later", "Anna ann").starts_with("Welcome back, Deputy Anna.")
    expect send("later", "who").contains("Anna, Senior Deputy (2 honours), 4 favours")
  })
}

test "whatever fails, a seal opens exactly one name, and it's the new one if I was told so" {
  set_time_limit(120s)
  with_bargainers(() => {
    _ = send("Ann", "offer 3 for 1 in moat")
    reply = simulate(() => send("Ann", "rename Anna"))

    opened = ["Ann", "Anna"].filter(name => send("as {name}", "{name} ann").contains("Welcome"))
    expect opened == ["Anna"] or (opened == ["Ann"] and not reply.contains("You are now"))
    expect send("as {opened[0]}", "favours")
      .ends_with("You have 1 favour to spend.\nYou offer for No. 1: 3 in the moat.")
  })
}
