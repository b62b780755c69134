import ./helpers { stamps }

fn Market.names_of(self, seat: Seat) -> List<Text> { @blocks_of(seat).map(each => each.name()) }

test "a tear puts up a lot, and the rest falls into pieces" {
  var market = Market(3)
  expect market.names_of(0) == ["A1-J2"]
  market.tear(0, stamps("C1-D2 C1"))
  expect market.names_of(0) == ["C1-D2", "A1-B2", "E1-J2"]
  expect market.phase == :bidding(Auction { lot: 0 })
}

test "a whole block can be put up" {
  var market = Market(4)
  market.tear(0, stamps("A1-E3"))
  expect market.holdings == Market(4).holdings
  expect market.phase is :bidding(_)
}

test "only the seller tears, once, and only one piece of their own" {
  var market = Market(3)
  expect market.tear(1, stamps("A3")) fails :not_your_turn
  expect market.tear(0, stamps("A2-A3")) fails :not_yours
  expect market.tear(0, stamps("A1 B2")) fails :not_in_one_piece
  expect market.tear(0, []) fails :not_in_one_piece
  expect market == Market(3)

  market.tear(0, stamps("A1"))
  expect market.tear(0, stamps("B1")) fails :not_your_turn
}
