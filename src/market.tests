import ./helpers { stamps }

fn Market.names_of(self, seat: Seat) -> List<Text> { @blocks_of(seat).map(each => each.name()) }

expect Market(3).cash == [110, 80, 110]
expect Market(4).cash == [100, 100, 100, 100]
expect Market(5).cash == [108, 98, 88, 98, 108]
expect Market(6).cash == [104, 104, 92, 92, 104, 104]

test "a tear puts up a lot, and the rest falls into pieces" {
  var market = Market(3)
  expect market.names_of(0) == ["A1-J2"]
  market.tear(0, stamps("C1-D2 C1"))
  expect market.names_of(0) == ["C1-D2", "A1-B2", "E1-J2"]
  expect market.phase == :bidding(Auction { lot: 0 })
}

test "a whole block can be put up" {
  var market = Market(4)
  market.tear(0, stamps("A1-E3"))
  expect market.holdings == Market(4).holdings
  expect market.phase is :bidding(_)
}

test "only the seller tears, once, and only one piece of their own" {
  var market = Market(3)
  expect market.tear(1, stamps("A3")) fails :not_your_turn
  expect market.tear(0, stamps("A2-A3")) fails :not_yours
  expect market.tear(0, stamps("A1 B2")) fails :not_in_one_piece
  expect market.tear(0, []) fails :not_in_one_piece
  expect market == Market(3)

  market.tear(0, stamps("A1"))
  expect market.tear(0, stamps("B1")) fails :not_your_turn
}

test "the highest bidder pays the seller, and gets the lot" {
  var market = Market(3)
  expect market.bid(1, 5) fails :no_auction
  market.tear(0, stamps("A1-B2"))
  expect market.undecided() == [1, 2]
  expect market.bid(0, 5) fails :own_lot
  expect market.bid(1, 0) fails :too_low(1)
  market.bid(1, 5)
  expect market.bid(1, 6) fails :already_leading
  expect market.pass(1) fails :already_leading
  expect market.bid(2, 5) fails :too_low(6)
  market.bid(2, 30)
  expect market.undecided() == [1]
  market.pass(1)
  expect market.bid(1, 40) fails :already_passed
  expect market.undecided() == []

  expect market.hammer().winner == Bid { bidder: 2, amount: 30 }
  expect market.cash == [140, 80, 80]
  expect market.names_of(2) == ["A1-B2", "A5-J6"]
  expect market.seller() == 1
}

test "a pass outlasts later bids, and ends with its auction" {
  var market = Market(4)
  market.tear(0, stamps("A1"))
  market.pass(3)
  market.bid(1, 5)
  market.bid(2, 6)
  expect market.bid(3, 7) fails :already_passed
  expect market.pass(3) fails :already_passed
  expect market.undecided() == [1]

  _ = market.hammer()
  market.tear(1, stamps("F1"))
  expect market.undecided() == [0, 2, 3]
}

test "a bid may be all of one's cash, and no more" {
  var market = Market(3)
  market.tear(0, stamps("A1-B2"))
  expect market.bid(2, 111) fails :too_high(110)
  market.bid(2, 110)
  expect market.undecided() == []
  _ = market.hammer()
  expect market.cash == [220, 80, 0]
}

test "neighboring blocks stay apart, even with one owner" {
  var market = Market(3)
  market.tear(0, stamps("A1-B2"))
  expect market.hammer().winner is none
  expect market.names_of(0) == ["A1-B2", "C1-J2"]

  market.tear(1, stamps("A3-J4"))
  market.bid(2, 1)
  _ = market.hammer()
  expect market.names_of(2) == ["A3-J4", "A5-J6"]
  expect market.tear(2, stamps("A4-A5")) fails :not_from_one_block
}

test "a collector with no stamps misses their turns, and the game ends after its rounds" {
  var market = Market(3), sellers = List<Int>()
  market.tear(0, stamps("A1-J2"))
  market.bid(1, 1)
  _ = market.hammer()
  while market.phase is :tearing {
    sellers.push(market.seller())
    market.tear(market.seller(), market.blocks_of(market.seller())[0].stamps)
    _ = market.hammer()
  }

  expect sellers == [1, 2, 1, 2, 1, 2, 1, 2]
  expect market.phase == :over
  expect market.tear(0, stamps("A1")) fails :not_your_turn
}
