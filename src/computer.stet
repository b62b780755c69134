// How a computer plays. It's given what a person in its seat would have, the market and one clue,
// and it remembers nothing from one move to the next.
import ./block { Block }
import ./hunch { Hunch }
import ./market { Auction, Market }
import ./sheet { Seat }

const bid_step = 10
const limit_percent = 90

pub type Move = bid(Int) | pass

fn worth(block: Block, hunch: Hunch) -> Int { hunch.estimate(block).average_price }

fn bid_or_pass(market: Market, auction: Auction, seat: Seat, hunch: Hunch) -> Move {
  lot = market.holdings[auction.lot].block
  limit = min(worth(lot, hunch) * limit_percent / 100, market.cash[seat])
  high = auction.high?.amount else 0
  if limit > high { :bid(min(high + bid_step, limit)) } else { :pass }
}
