// How a computer plays. It's given what a person in its seat would have, the market and one clue,
// and it remembers nothing from one move to the next.
import ./block { Block }
import ./clue { Clue }
import ./hunch { Hunch }
import ./market { Auction, Market }
import ./sheet { Seat, Stamp }

const bid_step = 10
const limit_percent = 90
const hope_percent = 80

pub type Move = tear(List<Stamp>) | bid(Int) | pass

pub fn choose(market: Market, seat: Seat, told: Clue) -> Move uses nothing {
  proved require market.awaits(seat)
  claim match result {
    :tear(stamps) => market.may_tear(seat, stamps)
    :bid(amount) => market.may_bid(seat, amount)
    :pass => market.has_a_say(seat)
  }

  hunch = Hunch(market.players, told)
  if market.phase is :bidding(auction) { return bid_or_pass(market, auction, seat, hunch) }

  // Of several that gain as much, this is the first.
  best = offers(market, seat, hunch).max_by(offer => offer.gain) else panic("a seller has stamps")
  :tear(best.lot.stamps)
}

fn worth(block: Block, hunch: Hunch) -> Int { hunch.estimate(block).average_price }

fn bid_or_pass(market: Market, auction: Auction, seat: Seat, hunch: Hunch) -> Move {
  lot = market.holdings[auction.lot].block
  limit = min(worth(lot, hunch) * limit_percent / 100, market.cash[seat])
  high = auction.high?.amount else 0
  if limit > high { :bid(min(high + bid_step, limit)) } else { :pass }
}

data Offer { lot: Block, gain: Int }

spec fn is_held(lot: Block, market: Market, seat: Seat) -> Bool {
  any holding in market.holdings { holding.owner == seat and lot.is_within(holding.block) }
}

// Each of the seller's blocks whole, followed by every rectangle within it.
fn offers(market: Market, seat: Seat, hunch: Hunch) -> List<Offer> {
  claim every offer in result { is_held(offer.lot, market, seat) }

  clueless = Hunch.without_clue(market.players)
  most = richest_rivals_cash(market, seat)
  var found = List<Offer>()
  for block in market.blocks_of(seat) {
    invariant every offer in found { is_held(offer.lot, market, seat) }

    prove is_held(block, market, seat)
    before = worth(block, hunch)
    for stamps in [block.stamps] + block.rectangles().map(area => area.stamps()) {
      torn = block.tear(stamps) else panic("a block or a rectangle is in one piece")
      prove torn.lot.is_within(block)
      prove is_held(torn.lot, market, seat)
      left = torn.rest.sum(piece => worth(piece, hunch))
      hope = min(worth(torn.lot, clueless) * hope_percent / 100, most)
      found.push(Offer { lot: torn.lot, gain: left - before + hope })
    }
  }

  found
}

fn richest_rivals_cash(market: Market, seat: Seat) -> Int {
  var most = 0
  for rival, cash in market.cash {
    if rival != seat { most = max(most, cash) }
  }

  most
}
