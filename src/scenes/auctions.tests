// Tearing, bidding, the hammer, and bids that come too late.
import tasks
import server/scenarios { wait }
import ../main { begin, hear, line_with, play_without_bids, send, start, too_late, with_server }

test "a lot is torn, bid for and sold" with scenarios {
  with_server(() => {
    [seller, second, third] = begin(["ann", "bob", "cy"]) else panic("three play")
    expect send(second, "bid 5") == "! Nothing is for sale yet.\n"
    expect send(second, "tear A3") == "! It isn't your turn to tear.\n"
    expect send(seller, "tear A2-A3") == "! Some of those stamps aren't yours.\n"
    expect send(seller, "tear A1 B2") == "! Those stamps don't hold together in one piece.\n"
    expect send(seller, "tear A1-B2").ends_with("The others are bidding.\n")

    offer = hear(second)
    expect offer.contains("  1 |### ###|")
    expect offer.contains("For sale by {seller}: A1-B2 (square of 4).\n")
    expect line_with("Worth ", offer) == "$16 with no errors, $76 with 1, $156 with 2."
    expect offer.ends_with("Bid $1 to $80, or pass.\n")

    expect send(seller, "bid 5") == "! It's your own lot.\n"
    expect send(second, "bid 81") == "! You only have $80.\n"
    expect send(second, "bid -5") == "! Bid at least $1.\n"
    expect send(second, "bid 20") == "{second} bids $20.\n"
    expect send(third, "look").ends_with("{second} leads at $20. Bid $21 to $110, or pass.\n")
    expect send(third, "bid 30") == "{third} bids $30.\n"

    sold = send(second, "pass")
    expect sold.starts_with("{second} passes.\nSold! {third} pays {seller} $30 for A1-B2.\n")
    expect line_with("Cash: ", sold) == "{seller} $140, {second} $80, {third} $80."
    expect sold.ends_with("Your turn to tear. You hold A3-J4.\n")
  })
}

test "a bid may have capitals, a dollar sign and leading zeros" with scenarios {
  with_server(() => {
    [seller, second, third] = begin(["ann", "bob", "cy"]) else panic("three play")
    _ = send(seller, "tear A1-B2")
    _ = hear(seller)
    expect send(second, "BID $007") == "{second} bids $7.\n"
    expect hear(seller) == "{second} bids $7.\n"
    expect send(third, "bid 7") == "! Bid at least $8.\n"
  })
}

test "an auction doesn't wait for someone who passed before the bids" with scenarios {
  with_server(() => {
    [seller, second, third] = begin(["ann", "bob", "cy"]) else panic("three play")
    _ = send(seller, "tear A1")
    expect send(third, "pass") == "{third} passes.\n"
    expect send(third, "pass") == "! You've passed on this lot.\n"
    expect send(third, "bid 1") == "! You've passed on this lot.\n"
    expect send(second, "bid 1").starts_with("{second} bids $1.\nSold! {second} pays {seller} $1")
  })
}

test "when five bid all that they have at once, just one pays" with scenarios {
  with_server(() => {
    players = begin(["ann", "bob", "cy", "di", "ed", "flo"])
    _ = send(players[0], "tear A1-B2")
    cash = [104, 92, 92, 104, 104]
    _ = simulate(only: [], () => tasks.map_index(5, at => send(players[at + 1], "bid {cash[at]}")))
    expect hear(players[0]).count("Sold!") == 1

    purses = line_with("Cash: ", send(players[0], "look"))
    expect purses.starts_with("{players[0]} $208,")
    expect (purses.count("$0"), purses.count("$104"), purses.count("$92")) == (1, 2, 2)
  })
}

test "the hammer falls 30 seconds after a late bid" with scenarios {
  with_server(() => {
    [seller, second, third] = begin(["ann", "bob", "cy"]) else panic("three play")
    _ = send(seller, "tear A1-B2")
    _ = hear(third)
    wait(42s)
    expect hear(third) == ""
    wait(5s)
    expect hear(third) == "Going, going... 15s left to bid.\n"

    _ = send(second, "bid 7")
    wait(27s)
    expect hear(third) == "{second} bids $7.\nGoing, going... 15s left to bid.\n"
    wait(5s)
    expect hear(third).starts_with("Sold! {second} pays {seller} $7 for A1-B2.\n")
  })
}

test "an early bid doesn't shorten the auction" with scenarios {
  with_server(() => {
    [seller, second, _] = begin(["ann", "bob", "cy"]) else panic("three play")
    _ = send(seller, "tear A1-B2")
    _ = send(second, "bid 7")
    wait(55s)
    expect not hear(second).contains("Sold!")
    wait(6s)
    expect hear(second).starts_with("Sold!")
  })
}

test "a late pass doesn't lengthen the auction" with scenarios {
  with_server(() => {
    [seller, second, _] = begin(["ann", "bob", "cy"]) else panic("three play")
    _ = send(seller, "tear A1-B2")
    wait(55s)
    expect send(second, "pass") == "{second} passes.\n"
    wait(6s)
    expect hear(second).starts_with("No bids. {seller} keeps A1-B2, as a block by itself.\n")
  })
}

test "a bid that just misses the hammer doesn't land on the next lot" with scenarios {
  with_server(() => {
    [first, second, third] = begin(["ann", "bob", "cy"]) else panic("three play")
    _ = send(first, "tear A1-B2")
    _ = send(second, "bid 40")
    _ = scenarios.write_bytes_until(second, "", 62s, reply => reply.bytes().contains("Sold!"))

    _ = send(second, "tear A3")
    _ = hear(first)
    wait(300ms)  // That makes about a second since the sale.
    expect send(third, "bid 41") == too_late
    expect send(third, "pass") == too_late
    expect hear(first) == "" and hear(second) == ""

    expect send(first, "bid 2") == "{first} bids $2.\n"
    wait(4s)
    expect send(third, "bid 3") == "{third} bids $3.\n"
  })
}

test "someone who passed on a lot may bid for the next at once" with scenarios {
  with_server(() => {
    [first, second, third] = begin(["ann", "bob", "cy"]) else panic("three play")
    _ = send(first, "tear A1-B2")
    _ = send(second, "bid 40")
    expect send(third, "pass").contains("Sold!")
    _ = send(second, "tear A3")
    expect send(third, "bid 1") == "{third} bids $1.\n"
  })
}

test "someone who couldn't afford to raise is too late to bid, but may tear" with scenarios {
  with_server(() => {
    [first, second, third] = begin(["ann", "bob", "cy"]) else panic("three play")
    _ = send(first, "tear A1-B2")
    expect send(third, "bid 80").contains("Sold!")
    wait(1s)
    expect send(second, "bid 50") == too_late
    expect send(second, "bid lots") == "! Bid whole dollars, as in: bid 25\n"
    expect send(second, "tear A3").contains("For sale by {second}: A3")
  })
}

test "bids that race the hammer and the next tear never land on the next lot" with scenarios {
  with_server(() => {
    players = begin(["ann", "bob", "cy", "di"])
    _ = send(players[0], "tear A1-B2")
    lines = ["bid 100\ntear F1", "bid 41", "pass"]
    _ = simulate(only: [], () => tasks.map_index(3, at => send(players[at + 1], lines[at])))
    expect send(players[0], "look").ends_with(
      "F1 (single stamp).\nWorth $1 with no errors, $16 with 1.\nBid $1 to $200, or pass.\n"
    )
  })
}

test "nobody is too late once the game has ended" with scenarios {
  with_server(() => {
    players = begin(["ann", "bob", "cy"])
    _ = play_without_bids(players, 11)
    _ = send(players[2], "tear A5")
    expect send(players[0], "bid 80").contains("Everything is turned over.")
    expect send(players[1], "bid 1").starts_with("! The game hasn't begun.")

    // The seats are shuffled again, so all three are tried.
    [first, second, third] = start("ann") else panic("three play")
    _ = send(first, "tear A1")
    expect send(first, "bid 1") == "! It's your own lot.\n"
    expect send(second, "bid 1") == "{second} bids $1.\n"
    expect send(third, "bid 2") == "{third} bids $2.\n"
  })
}
