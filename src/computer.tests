import ./clue { Clue }
import ./helpers { block_of, stamps }

fn errors_in(area: Str, count: Int) -> Clue {
  Clue { subject: :any_error, area: block_of(area).bounds(), count }
}

// ann, ada and bea sit in that order.
fn hunch_of(seat: Seat) -> Hunch {
  Hunch(3, [errors_in("A1-B2", 1), errors_in("B4-E6", 0), errors_in("D1-F6", 0)][seat])
}

expect worth(block_of("A1-B2"), hunch_of(1)) == 39
expect worth(block_of("A1-B2"), hunch_of(2)) == 44

// What this seat does when ann has put up the lot, and the other has bid `high`, if it isn't 0.
fn answer(lot: Str, seat: Seat, high: Int) -> Move {
  var market = Market(3)
  market.tear(0, stamps(lot))
  if high > 0 { market.bid(3 - seat, high) }
  :bidding(auction) = market.phase else panic("there's an auction")
  bid_or_pass(market, auction, seat, hunch_of(seat))
}

// For A1-B2, ada's limit is $35 and bea's is $39. A1-J2 is worth more than ada's $80.
test answer {
  "A1-B2", 1, 0  => :bid(10)
  "A1-B2", 2, 10 => :bid(20)
  "A1-B2", 2, 30 => :bid(39)
  "A1-B2", 2, 38 => :bid(39)
  "A1-B2", 2, 39 => :pass
  "A1-B2", 1, 34 => :bid(35)
  "A1-B2", 1, 35 => :pass
  "A1-J2", 1, 75 => :bid(80)
  "A1-J2", 2, 75 => :bid(85)
  "A1", 1, 0     => :bid(1)
  "A1", 2, 1     => :pass
}

// A plain stamp is worth $1, and 90% of that rounds down to nothing.
expect answer("D1", 2, 0) == :pass
