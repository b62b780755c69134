// These follow computers through games whose seats, sheet and clues are chosen.
import ./club { Club, Remark, any_phase, usual_sheet }
import ../command { Refusal }
import ../helpers { plate_of }
import ../market { Bid }

fn Club.expect_moves(self, lines: [Str]) {
  expect @moves.first_items(lines.size).map(move => move.line) == lines.map(line => copy line)
}

test "computers bid in turn, 1 to 3 seconds apart, whatever else ann types" {
  var club = Club(["ann"], 2, any_phase(), each(usual_sheet(), plate_of("A2 A3 A4", "J2 A5")))
  club.send("ann", "tear A1-B2")
  for _ in 0..30 {
    club.wait(500ms)
    club.send("ann", "look")
    club.send("ann", "bid 999") catch Refusal(_) {}
  }

  club.expect_moves([
    "For sale by ann: A1-B2 (square of 4).",
    "ada bids $10.",
    "bea bids $20.",
    "ada bids $30.",
    "bea bids $39.",
    "ada passes.",
    "Sold! bea pays ann $39 for A1-B2.",
    "For sale by ada: C3-D4 (square of 4).",
  ])
  moves = club.moves
  for at in [1, 2, 3, 4, 5, 7] { expect 1s <= moves[at].at - moves[at - 1].at <= 3s }
}

// Returns each move of ann's auction, and how long after her tear it came.
fn auction_after(line: Str, phase: Duration) -> List<(Text, Duration)> {
  var club = Club(["ann"], 2, phase)
  club.send("ann", "tear A1-B2")
  club.wait(1s)
  club.send("ann", line)
  club.wait(14s)
  club.moves.map(move => (move.line, move.at - club.moves[0].at))
}

test "computers bid just the same, and just as soon, if ann tells them her clue" {
  phase = any_phase()
  moves = auction_after("say There is exactly 1 error in A1-B2.", phase)
  expect moves == auction_after("look", phase)
  expect moves[1..6].map(((line, _)) => line)
    == ["ada bids $10.", "bea bids $20.", "ada bids $30.", "bea bids $39.", "ada passes."]
}

test "a computer answers a person's bid, and waits afresh after it" {
  var club = Club(["ann"], 2, any_phase(), each(usual_sheet(), plate_of("A2 A3 A4", "J2 A5")))
  (amount, answer) = each((26, "bea bids $27."), (27, "bea passes."))
  club.send("ann", "tear A1-B2")
  while club.moves.size < 8 { club.wait(100ms) }
  club.wait(1s)
  club.send("ann", "bid {amount}")
  club.wait(3s)

  moves = club.moves
  expect moves[8].line == "ann bids ${amount}." and moves[9].line == answer
  expect moves[9].at - moves[8].at >= 1s
}

test "a computer that can't afford to raise stays silent, and tears without sitting out" {
  var club = Club(["ann"], 2, any_phase())
  club.send("ann", "tear A1-J2")
  club.wait(30s)

  moves = club.moves
  bids = List.filled_by(8, at => "{["ada", "bea"][at % 2]} bids ${10 * (at + 1)}.")
  expect moves[1..9].map(move => move.line) == bids
  expect moves[9] == Remark { line: "Sold! bea pays ann $80 for A1-J2.", at: moves[8].at }
  expect moves[10].line.starts_with("For sale by ada") and 1s <= moves[10].at - moves[9].at <= 3s
}

test "a computer buys a single stamp for $1" {
  var club = Club(["ann"], 2, 1s)
  club.send("ann", "tear A1")
  club.wait(6s)
  club.expect_moves([
    "For sale by ann: A1 (single stamp).",
    "ada bids $1.",
    "bea passes.",
    "Sold! ada pays ann $1 for A1.",
  ])
}

test "a computer that missed a hammer sits out 5 seconds, and bids within 3 more" {
  var club = Club(["ann", "bob", "cy"], 1, any_phase())
  club.send("ann", "tear A1-B2")
  club.send("bob", "bid 100")
  club.send("bob", "tear F1-G2")
  club.wait(8s)

  [_, _, sale, _, bid] = club.moves else panic("ada moves once")
  expect sale.line == "Sold! bob pays ann $100 for A1-B2." and bid.line == "ada bids $10."
  expect 5s <= bid.at - sale.at <= 8s
}

test "computers play on while ann is cut off, and wait for her as usual" {
  var club = Club(["ann"], 2, any_phase())
  club.send("ann", "tear A1-B2")
  rejoin = club.lose("ann", :cut_off)
  club.wait(58s)
  market = try club.market()
  expect market.cash == [149, 80, 71] and market.lot()?.name() == "C3-D4"
  expect market.phase is :bidding(auction) and auction.high == Bid { bidder: 2, amount: 10 }

  club.wait(4s)
  expect club.market()?.cash == [149, 90, 61]

  club.wait(108s)
  club.send("ann", rejoin)
  market_now = try club.market()
  expect market_now.phase is :tearing and market_now.seller() == 0 and market_now.round() == 2
}
