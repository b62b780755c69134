// How long an auction, a turn and a whole game wait for those who are away.
import server/scenarios { close, wait }
import ../main {
  begin, hear, line_with, lone_hint, no_seat, seat, send, start, too_late, wait_until, with_server,
}
import ../member { Departure }

test "a lot that nobody is there to bid for stays with its seller at once" with scenarios {
  with_server(() => {
    [seller, second, third] = begin(["ann", "bob", "cy"]) else panic("three play")
    for player in [second, third] { _ = send(player, "quit") }
    expect send(seller, "tear A1").contains("No bids. {seller} keeps A1,")
  })
}

test "an auction doesn't wait for those who have quit" with scenarios {
  with_server(() => {
    [seller, second, third, fourth] = begin(["ann", "bob", "cy", "di"]) else panic("four play")
    _ = send(third, "quit")
    _ = send(seller, "tear A1")
    expect send(second, "bid 3") == "{second} bids $3.\n"
    _ = send(fourth, "quit")
    expect hear(second).contains("Sold! {second} pays {seller} $3 for A1.")

    // The game goes on by its timer, and those who are away lose their seats at the end.
    wait(50m, jumps: 50 * 60)
    expect hear(second).ends_with("At table main: {seller}, {second}. A game needs 3 to 6.\n")
  })
}

test "an auction waits for a bidder who's cut off" with scenarios {
  with_server(() => {
    keys = seat(["ann", "bob", "cy"])
    [first, second, third] = start("ann") else panic("three play")
    _ = send(first, "tear A1-J2")
    _ = send(second, "bid 1")
    close(third)
    wait(20s)
    expect hear(second) == "{third} is away, and may come back.\n"
    _ = send(third, keys[third])
    expect send(third, "bid 2") == "{third} bids $2.\n"
  })
}

test "an auction doesn't wait for a bidder who quits" with scenarios {
  with_server(() => {
    [first, second, third] = begin(["ann", "bob", "cy"]) else panic("three play")
    _ = send(first, "tear A1-J2")
    _ = send(second, "bid 1")
    expect send(third, "quit") == "Goodbye.\n"
    expect hear(second).contains("Sold! {second} pays {first} $1 for A1-J2.")
  })
}

test "a new auction waits until a minute after a bidder was cut off, and the next doesn't"
    with scenarios {
  with_server(() => {
    [first, second, third] = begin(["ann", "bob", "cy"]) else panic("three play")
    close(third)
    dropped = Clock.monotonic()
    wait(40s)
    _ = send(first, "tear A1-B2")
    expect send(second, "bid 1") == "{second} bids $1.\n"
    wait_until(dropped + 58s)
    expect hear(second) == ""
    wait_until(dropped + 61.5s)
    expect hear(second).starts_with("Sold! {second} pays {first} $1 for A1-B2.")

    _ = send(second, "tear A3")
    expect send(first, "bid 1").contains("Sold! {first} pays {second} $1 for A3.")
  })
}

test "after an outage, an auction waits for its bidders, but not past its deadline" with scenarios {
  with_server(() => {
    keys = seat(["ann", "bob", "cy"])
    [first, second, third] = start("ann") else panic("three play")
    _ = send(first, "tear A1-B2")
    torn = Clock.monotonic()
    _ = send(second, "bid 1")
    for player in [first, second, third] { close(player) }
    wait(10s)
    expect send(second, keys[second]).ends_with("{second} leads at $1. The others are bidding.\n")

    wait_until(torn + 50s)
    _ = send(third, keys[third])
    close(third)
    wait_until(torn + 59s)
    expect not hear(second).contains("Sold!")
    wait_until(torn + 61s)
    expect hear(second).starts_with("Sold! {second} pays {first} $1 for A1-B2.")
  })
}

// Everyone leaves an auction that the second seat leads, and the last to go could still bid.
// Returns the players, each with the line that takes their seat back.
fn desert_an_auction(departure: Departure) -> List<(Text, Text)> {
  keys = seat(["ann", "bob", "cy"])
  players = start("ann")
  _ = send(players[0], "tear A1")
  _ = send(players[1], "bid 3")
  for player in players {
    if departure is :quit { _ = send(player, "quit") }
    close(player)
    wait(1s)
  }

  players.map(player => (player, keys[player]))
}

test "an auction that everyone is cut off from stays open for a bidder who comes back"
    with scenarios {
  with_server(() => {
    (bidder, rejoin) = desert_an_auction(:cut_off)[2]
    wait(50s)  // This is past the warning.
    expect send(bidder, rejoin).ends_with("Bid $4 to $110, or pass.\n")

    // The leader whom this outbids is still waited for.
    expect send(bidder, "bid 4") == "{bidder} bids $4.\n"
  })
}

test "an auction that everyone has quit is dropped" with scenarios {
  with_server(() => {
    for (player, rejoin) in desert_an_auction(:quit) { expect send(player, rejoin) == no_seat }
  })
}

test "a game that everyone leaves again gets 3 more minutes, and then frees the table"
    with scenarios {
  with_server(() => {
    rejoin = seat(["ann", "bob", "cy"])["ann"]
    _ = start("ann")
    for name in ["ann", "bob", "cy"] { close(name) }
    for _ in 0..2 {
      wait(170s, jumps: 170)
      expect send("ann", rejoin).contains("Your clue: ")
      close("ann")
    }

    wait(181s, jumps: 181)
    expect send("ann", rejoin) == no_seat
    expect send("di", "join di").ends_with("At table main: di. A game needs 3 to 6.\n{lone_hint}")
  })
}

test "a game plays on through an outage, and is kept for 3 minutes" with scenarios {
  away = each(5s, 175s, 185s)
  with_server(() => {
    keys = seat(["ann", "bob", "cy"])
    [first, second, third] = start("ann") else panic("three play")
    _ = send(first, "tear A1-B2")
    torn = Clock.monotonic()
    _ = send(second, "bid 10")
    wait_until(torn + 57s)
    for player in [first, second, third] { close(player) }
    wait(away, jumps: 200)

    reply = send(first, keys[first])
    if away < 3m {
      expect reply.contains("Cash: {first} $120, {second} $70, {third} $110.\n")
      expect reply.ends_with("Round 1 of 4. {second} is choosing where to tear.\n")
    } else {
      expect reply == no_seat
    }
  })
}

test "a game that everyone has quit frees its table at once" with scenarios {
  with_server(() => {
    keys = seat(["ann", "bob", "cy"])
    players = start("ann")
    for player in players { _ = send(player, "quit") }
    expect send("di", "join di").ends_with("At table main: di. A game needs 3 to 6.\n{lone_hint}")
    expect send("again", keys["ann"]) == no_seat
  })
}

fn sold_while_away(seller: Str) -> Text {
  "{seller} is away, so {seller}'s smallest block is sold whole.\n\n{seller} puts up a lot"
}

test "a turn doesn't wait for a seller who has quit" with scenarios {
  with_server(() => {
    [first, second, third] = begin(["ann", "bob", "cy"]) else panic("three play")
    _ = send(second, "quit")
    _ = send(first, "tear A1")
    passed = send(third, "pass")
    wait(2500ms)
    for heard in [hear(first), passed + hear(third)] {
      expect heard.contains(sold_while_away(second))
      expect heard.contains("For sale by {second}: A3-J4 ")
    }

    wait(55s)
    expect not hear(first).contains("No bids.")
    wait(5s)
    expect hear(first).starts_with("No bids. {second} keeps A3-J4,")
  })
}

fn wait_for_lot(listener: Str, seller: Str, lot: Str) {
  offer = "For sale by {seller}: {lot} "
  heard = scenarios.write_bytes_until(listener, "", 3s, reply => reply.bytes().contains(offer))
  expect heard.bytes().contains(offer)
}

test "one who's left alone may buy the lots of those who quit, who are late if they come back"
    with scenarios {
  with_server(() => {
    keys = seat(["ann", "bob", "cy"])
    [first, second, third] = start("ann") else panic("three play")
    for player in [second, third] { _ = send(player, "quit") }
    torn = Clock.monotonic()
    expect send(first, "tear A1").contains("No bids. {first} keeps A1,")
    wait_for_lot(first, second, "A3-J4")
    expect send(first, "bid 1").contains("Sold! {first} pays {second} $1 for A3-J4.\n")
    wait_for_lot(first, third, "A5-J6")
    expect line_with("Cash: ", send(first, "look")) == "{first} $109, {second} $81, {third} $110."

    expect send("phone", "{keys[second]}\nbid 2").ends_with(too_late)
    expect Clock.monotonic() - torn < 5s
  })
}

test "a seller who quit and came back has the usual time, unless they quit again" with scenarios {
  quits_again = each(false, true)
  with_server(() => {
    keys = seat(["ann", "bob", "cy"])
    [first, second, third] = start("ann") else panic("three play")
    _ = send(second, "quit")
    _ = send(first, "tear A1")
    _ = send("phone", keys[second])
    _ = send("phone", "pass")
    _ = send(third, "pass")
    began = Clock.monotonic()
    _ = hear(third)
    wait_until(began + 100s)
    expect hear(third) == ""
    if quits_again {
      _ = send("phone", "quit")
      wait(2500ms)
      expect hear(third).contains(sold_while_away(second))
    } else {
      wait_until(began + 178s)
      expect hear(third) == "{second} has 15s to tear.\n"
      wait_until(began + 181s)
      expect hear(third).contains("Time is up, so {second}'s smallest block is sold whole.")
    }
  })
}

// The second seat is cut off as the game begins, and its turn comes 100 seconds later. Returns the
// players, the line that takes that seat back, and when it was cut off.
fn reach_turn_of_absentee() -> (List<Text>, Text, MonotonicTime) {
  keys = seat(["ann", "bob", "cy"])
  players = start("ann")
  close(players[1])
  dropped = Clock.monotonic()
  wait(100s)
  _ = send(players[0], "tear A1")
  expect send(players[2], "pass").contains("No bids.")
  (players, keys[players[1]], dropped)
}

test "a turn waits until 3 minutes after its seller was cut off, and the next ones don't"
    with scenarios {
  with_server(() => {
    ([first, second, third], _, dropped) = reach_turn_of_absentee() else panic("three play")
    wait_until(dropped + 179s)
    expect hear(third) == ""
    wait_until(dropped + 182500ms)
    heard = hear(third)
    expect heard.starts_with(sold_while_away(second))
    expect heard.contains("For sale by {second}: A3-J4 ")

    for column in ["B", "C", "D"] {
      _ = send(first, "pass")
      _ = send(third, "pass")
      _ = send(third, "tear {column}5")
      _ = send(first, "pass")
      _ = send(first, "tear {column}1")
      passed = send(third, "pass")
      wait(2500ms)
      expect (passed + hear(third)).contains(sold_while_away(second))
    }
  })
}

test "a seller who comes back in time has the rest of their turn, and no more" with scenarios {
  with_server(() => {
    ([_, second, third], rejoin, dropped) = reach_turn_of_absentee() else panic("three play")
    wait_until(dropped + 170s)
    _ = send(second, rejoin)
    wait_until(dropped + 279s)
    expect hear(third) == "{second} is back.\n{second} has 15s to tear.\n"
    wait_until(dropped + 282s)
    expect hear(third).starts_with("Time is up, so {second}'s smallest block is sold whole.\n")
  })
}
