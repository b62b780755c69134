// A game from the deal to the reckoning, and its timer.
import server/scenarios { wait }
import ../catalog
import ../main { begin, hear, is_true, line_with, play_without_bids, send, start, with_server }

test "each player is shown a share and a clue of their own" with scenarios {
  with_server(() => {
    players = begin(["ann", "bob", "cy", "di"])
    briefings = players.map(player => send(player, "look"))
    expect briefings[0].ends_with("Round 1 of 3. Your turn to tear. You hold A1-E3.\n")
    expect briefings[1].ends_with("{players[0]} is choosing where to tear.\n")
    for briefing in briefings {
      clue = line_with("Your clue: ", briefing)
      expect briefings.count(other => other.contains(clue)) == 1
    }
  })
}

test "the middle of three seats starts with less cash" with scenarios {
  with_server(() => {
    [first, second, third] = begin(["ann", "bob", "cy"]) else panic("three play")
    expect line_with("Cash: ", send(first, "look")) == "{first} $110, {second} $80, {third} $110."
    _ = send(first, "tear A1-B2")
    expect send(second, "bid 81") == "! You only have $80.\n"
  })
}

test "the sheet that's turned over bears out every clue, and the table can play again"
    with scenarios {
  (size, rounds) = each((3, 4), (4, 3), (5, 2), (6, 2))
  with_server(() => {
    names = ["ann", "bob", "cy", "di", "ed", "flo"]
    players = begin(names[..size])
    clues = players.map(player => line_with("Your clue: ", send(player, "look")))

    ending = play_without_bids(players, rounds * size)
    crack = line_with("Crack: ", ending).cut('.').0
    twins = line_with("Twins: ", ending).cut('.').0
    for at, clue in clues {
      expect is_true(clue, crack, twins)
      expect line_with("\n{players[at]} has $", ending).ends_with(", and knew: {clue}")
    }

    expect ending.ends_with("Type start when everyone is here.\n")
    expect send("ann", "start").contains("Round 1 of {rounds}.")
  })
}

test "the rules give the catalog's prices" with scenarios {
  with_server(() => {
    rules = send("ann", "rules")
    premiums = line_with("  premium ", rules).words().map(word => copy word)
    expect premiums == List.filled_by(3, errors => "${catalog.premium(errors)}")
    expect line_with("  errors ", rules).words().list() == ["0", "1", "2"]
    expect catalog.Shape.all.all(shape => rules.contains("{shape.name} x{shape.factor}"))
  })
}

test "each table runs by its own timer" with scenarios {
  with_server(() => {
    _ = begin(["ann", "bob", "cy"])
    wait(1m)
    for name in ["di", "ed", "flo"] { _ = send(name, "join {name} attic") }
    _ = start("di")
    wait(125s, jumps: 125)
    expect hear("ann").contains("Time is up") and hear("di") == ""
    wait(1m, jumps: 60)
    expect hear("di").contains("Time is up")
  })
}

test "a seller who stalls has their smallest block put up" with scenarios {
  with_server(() => {
    [first, second, third] = begin(["ann", "bob", "cy"]) else panic("three play")
    _ = send(first, "tear J1-J2")
    _ = send(third, "pass")
    expect send(second, "bid 80").contains("Sold!")
    wait(170s)
    expect hear(second) == "{second} has 15s to tear.\n"
    wait(11s)
    expect hear(second).contains("For sale by {second}: J1-J2 (strip of 2).")
  })
}

test "a game in which nobody types anything still ends" with scenarios {
  with_server(() => {
    players = begin(["ann", "bob", "cy"])
    wait(50m, jumps: 50 * 60)
    heard = hear(players[0])
    expect heard.count("No bids.") == 12
    expect heard.ends_with("Type start when everyone is here.\n")
  })
}
