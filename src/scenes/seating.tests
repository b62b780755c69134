// Sitting down and leaving, and what a table hears of it.
import tasks
import server/scenarios { close, wait }
import ../main { hear, lone_hint, seat, send, start, with_server, without_key }

test "players hear who comes to their own table, and who goes" with scenarios {
  with_server(() => {
    expect hear("ann").starts_with("THE UPSIDE-DOWN STAMP")
    expect without_key(send("ann", "join ann"))
      == "ann sits down. At table main: ann. A game needs 3 to 6.\n{lone_hint}"
    expect without_key(send("bob", "JOIN Bob\r"))
      == "bob sits down. At table main: ann, bob. A game needs 3 to 6.\n"
    expect without_key(send("cy", "join ann attic"))
      == "ann sits down. At table attic: ann. A game needs 3 to 6.\n{lone_hint}"
    expect send("bob", "quit") == "Goodbye.\n"
    expect hear("ann")
      == "bob sits down. At table main: ann, bob. A game needs 3 to 6.\nbob leaves.\n"
    expect hear("cy") == ""
  })
}

test "a name is free again once its connection drops" with scenarios {
  with_server(() => {
    _ = send("first", "join ann")
    expect send("first", "join bob attic") == "! You already have a seat.\n"
    expect send("second", "join ann") == "! Someone at that table already has that name.\n"
    close("first")
    expect without_key(send("second", "join ann"))
      == "ann sits down. At table main: ann. A game needs 3 to 6.\n{lone_hint}"
  })
}

test "of eight who join at once, six get a seat" with scenarios {
  with_server(() => {
    names = ["ann", "bob", "cy", "di", "ed", "flo", "gus", "hal"]
    replies = simulate(only: [], () => tasks.map(names, name => send(name, "join {name}")))
    expect replies.count(reply => reply == "! That table is full. Name another.\n") == 2
  })
}

test "a game needs three, and takes nobody else once it has begun" with scenarios {
  with_server(() => {
    expect send("ann", "start") == "! Sit down first, with join and your name.\n"
    _ = send("ann", "join ann")
    _ = send("bob", "join bob")
    expect send("ann", "start") == "! A game needs at least 3 collectors.\n"
    _ = send("cy", "join cy")
    for line in ["tear A1", "bid 1", "pass"] {
      expect send("cy", line) == "! The game hasn't begun. Type start when everyone is here.\n"
    }

    expect send("bob", "look") == "At table main: ann, bob, cy. Type start when everyone is here.\n"
    expect send("bob", "start").contains("A sheet is printed")
    expect send("ann", "start") == "! The game has already begun.\n"
    expect send("di", "join di") == "! That table is in a game. Name another.\n"
  })
}

test "a full table hears of everyone who sits down, and is cut off and comes back twice"
    with scenarios {
  with_server(() => {
    names = ["ann", "bob", "cy", "di", "ed", "flo"]
    keys = seat(names)
    _ = start("ann")
    for _ in 0..2 {
      for at, name in names {
        neighbor = names[(at + 1) % 6]
        _ = hear(neighbor)
        close(name)
        _ = send(name, keys[name])
        expect hear(neighbor) == "{name} is away, and may come back.\n{name} is back.\n"
      }
    }
  })
}

test "a table hears of thirty comings and goings a minute, and the rest still work" with scenarios {
  with_server(() => {
    rejoin = seat(["ann", "bob", "cy"])["ann"]
    _ = start("ann")
    _ = hear("bob")
    for at in 0..40 {
      expect send("phone {at}", rejoin).starts_with("ann is back.\n")
    }

    expect hear("bob")
      == "ann is back.\n".repeat(27)
        + "So many are coming and going that you won't be told for a while.\n"

    wait(1m)
    close("phone 39")
    expect hear("bob") == "ann is away, and may come back.\n"
  })
}
