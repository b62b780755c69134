// Reading lines, and how a connection ends.
import server/scenarios { checkpoint, send_sigterm, wait, write_bytes }
import ../main { begin, hear, line_with, send, with_server }

test "a slip of the keyboard doesn't end the connection" with scenarios {
  with_server(() => {
    expect send("ann", "jion ann") == "! I don't understand that. Type help for the commands.\n"
    expect send("ann", " ") == ""
    expect send("ann", "a".repeat(2000)) == "! That line is too long.\n"
    expect send("ann", "help".pad_end(513)) == "! That line is too long.\n"
    expect send("ann", "help".pad_end(512)).starts_with("Commands:")
    expect send("ann", "help").starts_with("Commands:")
  })
}

test "a player who's partway through a line that's too long still hears the auction"
    with scenarios {
  with_server(() => {
    [seller, second, _] = begin(["ann", "bob", "cy"]) else panic("three play")
    _ = write_bytes(second, "x".repeat(600), 200ms)
    _ = send(seller, "tear A1")
    expect hear(second).ends_with("Bid $1 to $80, or pass.\n")
  })
}

test "however much of a line has come, a client is told the news, and answered once at its end"
    with scenarios {
  size = each(1, 509, 510, 512, 513, 514, 1021, 1024, 1025, 20_000)
  ending = each("\n", "\r\n")
  with_server(() => {
    _ = send("ann", "join ann")
    expect write_bytes("ann", "l".pad_start(size), 200ms).bytes().is_empty()
    _ = send("bob", "join bob")
    expect hear("ann").starts_with("bob sits down.")

    // No part of a line that's too long may be taken for a command.
    roll_call = "At table main: ann, bob. A game needs 3 to 6.\n"
    answer: Text = if size + 3 <= 512 { roll_call } else { "! That line is too long.\n" }
    expect write_bytes("ann", "ook{ending}look\n", 200ms).bytes().utf8_lossy() == answer + roll_call
  })
}

test "however much of a line has come, a connection ends when its seat is taken" with scenarios {
  size = each(1, 512, 513, 514, 20_000)
  with_server(() => {
    rejoin = line_with("type: ", send("phone", "join ann"))
    _ = write_bytes("phone", "x".repeat(size), 200ms)
    _ = send("laptop", rejoin)
    expect hear("phone") == "! Your seat was taken over by another connection.\n"
  })
}

test "a web page can't post commands" with scenarios {
  with_server(() => {
    _ = send("ann", "join ann")
    expect write_bytes("page", "POST / HTTP/1.1\r\n\r\njoin eve\n", 1s).is_closed()
    expect hear("ann") == ""
  })
}

test "a web page can't hide its request behind a long URL" with scenarios {
  with_server(() => {
    _ = send("ann", "join ann")
    _ = write_bytes("page", "POST /{"a".repeat(2000)}", 1s)
    expect write_bytes("page", " HTTP/1.1\r\n\r\njoin eve\n", 1s).is_closed()
    expect hear("ann") == ""
  })
}

test "only a client without a seat is dropped for being silent" with scenarios {
  with_server(() => {
    _ = hear("lurker")
    _ = send("ann", "join ann")
    wait(9m + 50s)
    expect hear("lurker") == ""
    wait(20s)
    expect hear("lurker") == "! You didn't sit down, so goodbye.\n"
    expect send("ann", "join ann") == "! You already have a seat.\n"
  })
}

test "a shutdown tells the players, and doesn't wait for them" with scenarios {
  with_server(() => {
    _ = send("ann", "join ann")
    since = checkpoint()
    send_sigterm()
    expect hear("ann") == "! The server is shutting down.\n"
    expect since.exit_codes() == [0]
  })
}

test "a player who stops reading holds nobody up, and is dropped" with scenarios {
  with_server(() => {
    [seller, second, third] = begin(["ann", "bob", "cy"]) else panic("three play")
    _ = write_bytes(third, "rules\n".repeat(1000), 0s)
    _ = send(seller, "tear A1")
    expect send(second, "bid 1") == "{second} bids $1.\n"
    wait(70s)
    expect hear(second).contains("{third} is away")
  })
}
