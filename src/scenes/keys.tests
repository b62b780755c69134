// Taking a seat back, and seeing an ending that was missed.
import tasks
import server/scenarios { close, wait, write_bytes }
import ../main {
  hear, line_with, no_seat, play_without_bids, seat, send, start, wait_until, with_server,
}
import ../member { Departure }

test "a seat is kept for its key, and for nothing else" with scenarios {
  with_server(() => {
    rejoin = seat(["ann", "bob", "cy"])["ann"]
    _ = start("ann")
    briefing = send("ann", "look")
    _ = hear("bob")
    close("ann")
    expect hear("bob") == "ann is away, and may come back.\n"

    expect send("eve", "join ann") == "! That table is in a game. Name another.\n"
    for line in ["rejoin main {"0".repeat(32)}", rejoin.replace("main", "attic")] {
      expect send("eve", line) == no_seat
    }

    expect send("bob", rejoin) == "! You already have a seat.\n"
    expect send("ann", rejoin) == "ann is back.\n{briefing}"
  })
}

test "a key may be typed in capitals, and takes a seat between games too" with scenarios {
  with_server(() => {
    rejoin = line_with("type: ", send("ann", "join ann attic"))
    _ = send("bob", "join bob attic")
    expect send("phone", rejoin.upper_ascii())
      == "ann is back.\nAt table attic: ann, bob. A game needs 3 to 6.\n"
    expect hear("bob") == "ann is back.\n"
  })
}

test "of several connections that use one key at once, just one keeps the seat" with scenarios {
  with_server(() => {
    rejoin = seat(["ann", "bob", "cy"])["ann"]
    _ = start("ann")
    connections = ["phone", "laptop", "tablet"]
    replies = simulate(only: [], () => tasks.map(connections, each => send(each, rejoin)))
    expect replies.count(reply => reply.ends_with("taken over by another connection.\n")) == 2
    expect write_bytes("ann", "", 1s).is_closed()
    expect not hear("bob").contains("is away")
  })
}

test "of two connections that each send one key twice, one keeps the seat" with scenarios {
  with_server(() => {
    rejoin = seat(["ann"])["ann"]
    connections = ["phone", "laptop"]
    _ = simulate(only: [], () => tasks.map(connections, each => send(each, "{rejoin}\n{rejoin}")))
    expect connections.count(each => send(each, "look").contains("At table main: ann.")) == 1
  })
}

const game_over: Str = "That game is over. Type join and your name to sit down.\n"

// The part of what a player heard that runs from the turning over to the winners.
fn ending_in(heard: Str) -> Text {
  start = "Everything is turned over."
  rest = heard.cut_text(start).1 else panic("the game didn't end in {heard}")
  "{start}{rest.cut_text("At table").0}"
}

// The third seat puts up the last lot and goes, and the others pass. Returns the players, the lines
// that take their seats back, and the ending that the table saw.
fn miss_the_ending(departure: Departure = :cut_off) -> (List<Text>, Map<Text, Text>, Text) {
  keys = seat(["ann", "bob", "cy"])
  players = start("ann")
  _ = play_without_bids(players, 11)
  _ = send(players[2], "tear A5")
  if departure is :quit { _ = send(players[2], "quit") }
  close(players[2])
  _ = send(players[0], "pass")
  (players, keys, ending_in(send(players[1], "pass")))
}

test "someone who was cut off at the end is shown it, and gets no seat" with scenarios {
  with_server(() => {
    ([first, second, third], keys, ending) = miss_the_ending() else panic("three play")
    expect ending.ends_with(" wins!\n") or ending.ends_with(" share the win!\n")
    _ = hear(first)
    expect send(third, keys[third]) == ending + game_over
    expect send(third, "look") == "! Sit down first, with join and your name.\n"
    for line in ["rejoin main {"0".repeat(32)}", keys[third].replace("main", "attic")] {
      expect send(third, line) == no_seat
    }

    expect hear(first) == "" and hear(second) == ""
    expect send(third, "join {third}").contains("{third} sits down.")
  })
}

test "the key of someone who quit shows the ending each time, but not to anyone who's seated"
    with scenarios {
  with_server(() => {
    ([first, _, third], keys, ending) = miss_the_ending(:quit) else panic("three play")
    expect send(first, keys[third]) == "! You already have a seat.\n"
    for _ in 0..2 { expect send("phone", keys[third]) == ending + game_over }
  })
}

test "an ending stays with its key when a newcomer takes the name" with scenarios {
  with_server(() => {
    ([first, second, third], keys, ending) = miss_the_ending(:quit) else panic("three play")
    new_key = line_with("type: ", send("newcomer", "join {third}"))
    _ = hear(first)
    expect send("phone", keys[third]) == ending + game_over
    expect hear(first) == "" and hear("newcomer") == ""

    roll_call = "At table main: {first}, {second}, {third}. Type start when everyone is here.\n"
    expect send("laptop", new_key) == "{third} is back.\n{roll_call}"
  })
}

test "an ending is kept for 3 minutes, whatever becomes of its table" with scenarios {
  plays_again = each(false, true)
  with_server(() => {
    ([first, second, third], keys, ending) = miss_the_ending() else panic("three play")
    ended = Clock.monotonic()
    if plays_again {
      expect send(first, "computer\nstart").contains("A sheet is printed")
    } else {
      for player in [first, second] { _ = send(player, "quit") }
    }

    wait_until(ended + 175s)
    expect send(third, keys[third]) == ending + game_over
    wait_until(ended + 185s)
    expect send(third, keys[third]) == no_seat
  })
}

test "a key that still has a seat gets the ending, and then the seat" with scenarios {
  with_server(() => {
    ([first, second, _], keys, ending) = miss_the_ending() else panic("three play")
    wait(1m)
    _ = hear(first)
    expect send("laptop", keys[first])
      == "{ending}{first} is back.\nAt table main: {first}, {second}. A game needs 3 to 6.\n"
    expect hear(first) == "! Your seat was taken over by another connection.\n"
    expect hear(second) == "{first} is back.\n"
  })
}

test "a key that's been in a newer game shows only that game, even if it was dropped"
    with scenarios {
  with_server(() => {
    ([first, second, third], keys, ending) = miss_the_ending() else panic("three play")
    _ = send(first, "computer\nstart")
    expect send("laptop", keys[first]).starts_with("{first} is back.\n")
    for player in ["laptop", second] { _ = send(player, "quit") }
    expect send("phone", keys[first]) == no_seat
    expect send("phone", keys[third]) == ending + game_over
  })
}

test "a table keeps the endings of two games, each for its own keys" with scenarios {
  with_server(() => {
    ([first, _, third], keys, ending) = miss_the_ending() else panic("three play")
    _ = send("di", "join di")
    newer = ending_in(play_without_bids(start(first), 12))
    expect send(third, keys[third]) == ending + game_over
    expect send("laptop", keys[first]).starts_with("{newer}{first} is back.\n")
  })
}

test "a game that everyone quits during the last lot has no ending" with scenarios {
  with_server(() => {
    keys = seat(["ann", "bob", "cy"])
    players = start("ann")
    _ = play_without_bids(players, 11)
    _ = send(players[2], "tear A5")
    for player in players.reversed() { _ = send(player, "quit") }
    for player in players { expect send("phone", keys[player]) == no_seat }
  })
}
