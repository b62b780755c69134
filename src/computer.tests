import random
import ./catalog
import ./helpers { block_of, errors_in, stamps }
import ./plate { Plate }
import ./sheet { Area, PlayerCount }

// ann, ada and bea sit in that order.
fn clue_of(seat: Seat) -> Clue {
  [errors_in("A1-B2", 1), errors_in("B4-E6", 0), errors_in("D1-F6", 0)][seat]
}

fn hunch_of(seat: Seat) -> Hunch { Hunch(3, clue_of(seat)) }

expect worth(block_of("A1-B2"), hunch_of(1)) == 39
expect worth(block_of("A1-B2"), hunch_of(2)) == 44

// What this seat does when ann has put up the lot, and the other has bid `high`, if it isn't 0.
fn answer(lot: Str, seat: Seat, high: Int) -> Move {
  var market = Market(3)
  market.tear(0, stamps(lot))
  if high > 0 { market.bid(3 - seat, high) }
  choose(market, seat, clue_of(seat))
}

// For A1-B2, ada's limit is $35 and bea's is $39. A1-J2 is worth more than ada's $80.
test answer {
  "A1-B2", 1, 0  => :bid(10)
  "A1-B2", 2, 10 => :bid(20)
  "A1-B2", 2, 30 => :bid(39)
  "A1-B2", 2, 38 => :bid(39)
  "A1-B2", 2, 39 => :pass
  "A1-B2", 1, 34 => :bid(35)
  "A1-B2", 1, 35 => :pass
  "A1-J2", 1, 75 => :bid(80)
  "A1-J2", 2, 75 => :bid(85)
  "A1", 1, 0     => :bid(1)
  "A1", 2, 1     => :pass
}

// A plain stamp is worth $1, and 90% of that rounds down to nothing.
expect answer("D1", 2, 0) == :pass

test "ada tears C3-D4 for a gain of $33, where the next best is $28" {
  var market = Market(3)
  market.tear(0, stamps("A1-B2"))
  market.bid(2, 39)
  _ = market.hammer()
  expect choose(market, 1, clue_of(1)) == :tear(stamps("C3-D4"))
  gains = offers(market, 1, hunch_of(1)).map(offer => offer.gain)
  expect gains.sorted().last_items(2) == [28, 33]
}

test "a computer hopes for no more than its richest rival has, however much it has itself" {
  var market = Market(3)
  for (lot, buyer, price) in [
    ("A1", 1, 75),
    ("A3", 0, 0),
    ("A5", 0, 0),
    ("B1", 2, 100),
    ("B3", 0, 0),
    ("B5", 0, 0),
  ] {
    market.tear(market.seller(), stamps(lot))
    if price > 0 { market.bid(buyer, price) }
    _ = market.hammer()
  }

  expect market.cash == [285, 5, 10]
  whole = offers(market, 0, hunch_of(0)).first_where(offer => offer.lot.name() == "C1-J2 A2-B2")
  expect whole is some(offer) and offer.gain == 10 - worth(offer.lot, hunch_of(0))
}

// The rest is a slow model of tearing, written from the rules. It has the market make each tear.
fn average_price(block: Block, plates: [Plate]) -> Int {
  total = plates.sum(printing => catalog.price(block, printing.errors_in(block)))
  (2 * total + plates.size) / (2 * plates.size)
}

// Returns none if the market refuses the lot.
fn gain_from(lot: [Stamp], market: Market, plates: [Plate], fitting: [Plate]) -> Int? {
  seller = market.seller()
  var after = copy market
  after.tear(seller, lot) catch _ { return none }
  sold = try after.lot()
  parent = market.holdings[market.find_block(lot[0])].block
  left = after.blocks_of(seller).filter(piece => piece != sold and parent.has(piece.stamps[0]))

  var purses = copy market.cash
  _ = purses.remove(seller)
  hope = min(average_price(sold, plates) * 4 / 5, try purses.max())
  left.sum(piece => average_price(piece, fitting)) - average_price(parent, fitting) + hope
}

// A market after some ragged tears, and sales at any price.
fn worn_market(edit rng: random.Rng, players: PlayerCount) -> Market {
  var market = Market(players)
  turns = rng.below(8)
  while market.turn < turns {
    blocks = market.blocks_of(market.seller())
    chosen = blocks[rng.below(blocks.size)].stamps.filter(_ => rng.below(2) == 0)
    lot = block.pieces(chosen).first() else continue
    market.tear(market.seller(), lot.stamps)
    market.bid(rng.below(players), rng.below(120)) catch _ {}
    _ = market.hammer()
  }

  market
}

test "a computer considers each lot that the rules name, and puts up one that gains most" (
  players: PlayerCount,
  seed: u32,
) {
  var rng = random.new(seed)
  market = worn_market(edit rng, players)
  if market.phase is :over { return }

  (seller, plates) = (market.seller(), plate.all(players))
  told = clue.deal(edit rng, players, plates, plates[rng.below(plates.size)])[seller]
  fitting = told.narrow(plates)
  blocks = market.blocks_of(seller)
  held = blocks.flat_map(each => each.stamps)
  areas = Set.of(held.flat_map(one => held.map(other => Area.between(one, other)))).keys()
  lots = blocks.map(each => each.stamps) + areas.map(area => area.stamps())
  gains = lots.filter_map(lot => gain_from(lot, market, plates, fitting))

  offered = offers(market, seller, Hunch(players, told))
  expect offered.map(offer => offer.gain).sorted() == gains.sorted()
  expect choose(market, seller, told) is :tear(lot)
    and gain_from(lot, market, plates, fitting) == gains.max()
}
