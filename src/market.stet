// All that's public in a game: who holds which blocks and how much money, and whose turn it is.
// The market never sees the face of a stamp.
import ./block { Block }
import ./sheet { PlayerCount, Seat, Stamp, copies }

// In the order of the seats. The middle shares tend to hold more errors, which this makes up for.
fn starting_cash(players: PlayerCount) -> List<Int> {
  match players {
    3 => [110, 80, 110]
    4 => [100, 100, 100, 100]
    5 => [108, 98, 88, 98, 108]
    else => [104, 104, 92, 92, 104, 104]
  }
}

// Each game has ten or twelve turns.
table rounds_for(players: PlayerCount) -> Int {
  3    => 4
  4    => 3
  else => 2
}

pub data Holding { block: Block, owner: Seat }
pub data Bid { bidder: Seat, amount: Int }

// The lot is a position in the holdings, and stays the seller's until the hammer falls.
pub data Auction { lot: Int, high: Bid? = none, passed: List<Seat> = [] }

pub type Phase = tearing | bidding(Auction) | over

pub data Sale { seller: Seat, lot: Block, winner: Bid? }

pub type Foul =
  | not_your_turn
  | not_yours
  | not_in_one_piece
  | not_from_one_block
  | no_auction
  | own_lot
  | already_passed
  | already_leading
  | too_low(least: Int)
  | too_high(cash: Int)

pub type Market {
  pub readonly players: PlayerCount,
  pub readonly holdings: List<Holding>,
  pub readonly cash: List<Int>,
  pub readonly turn: Size = 0,
  pub readonly phase: Phase = :tearing,
}
  // Every stamp is in exactly one block, which is somebody's.
  claim every stamp: Stamp { times_held(@holdings, stamp) == 1 }
  claim every holding in @holdings { holding.owner < @players }

  // Torn blocks never rejoin: each block is all or part of one that was there before.
  claim every method {
    every holding in @holdings {
      any was in old @holdings { holding.block.is_within(was.block) }
    }
  }

  // Nobody is in debt, and no money appears or vanishes.
  claim @cash.size == @players and every dollars in @cash { dollars >= 0 }
  claim @cash.sum() == 100 * @players

  // The lot is the seller's, and the leader is someone else, who can pay and hasn't passed.
  claim if @phase is :bidding(auction) {
    0 <= auction.lot < @holdings.size
      and @holdings[auction.lot].owner == @turn % @players
      and if auction.high is some(high) {
        high.bidder < @players
          and high.bidder != @turn % @players
          and 1 <= high.amount <= @cash[high.bidder]
          and not auction.passed.has(high.bidder)
      }
  }

  // A pass is final: nothing but the next turn takes it back.
  claim every method {
    if (old @phase) is :bidding(was) and @turn == old @turn {
      @phase is :bidding(now) and every seat in was.passed { now.passed.has(seat) }
    }
  }

  // The table never waits for a seller who has nothing to sell.
  claim if @phase is :tearing { has_stamps(@holdings, @turn % @players) }

  // Each auction uses up a turn, so this limits how many there are.
  claim (@phase is :over) == (@turn >= turn_count(@players))
  claim every method { @progress() >= (old self).progress() }

spec fn times_held(holdings: [Holding], stamp: Stamp) -> Int {
  holdings.sum(holding => copies(holding.block.stamps, stamp))
}

spec fn has_stamps(holdings: [Holding], seat: Int) -> Bool {
  any holding in holdings { holding.owner == seat }
}

// Whether the neighbors in `was` still share a block, unless just one of them is in the lot.
spec fn stays_joined(was: Block, lot: [Stamp], holdings: [Holding]) -> Bool {
  every this in was.stamps {
    every that in was.stamps {
      if this.touches(that) and lot.has(this) == lot.has(that) {
        any holding in holdings {
          holding.block.stamps.has(this) and holding.block.stamps.has(that)
        }
      }
    }
  }
}

spec fn is_share(holding: Holding, players: PlayerCount, seat: Int) -> Bool {
  holding.owner == seat
    and every stamp in holding.block.stamps { sheet.dealt_to(players, stamp) == seat }
}

pub fn Market.new(players: PlayerCount) -> Market {
  // Each seat starts with one block, which is its share, and with $80 to $110.
  claim result.players == players and result.turn == 0 and result.phase is :tearing
  claim result.holdings.size == players and result.cash == starting_cash(players)
  claim every dollars in result.cash { 80 <= dollars <= 110 }
  claim every seat, holding in result.holdings { is_share(holding, players, seat) }

  var holdings = List<Holding>()
  for owner in 0..players {
    invariant every stamp: Stamp {
      times_held(holdings, stamp) == Int(sheet.dealt_to(players, stamp) < owner)
    }

    share = Block.of(sheet.share(players, owner).stamps()) else panic("a rectangle is in one piece")
    holdings.push(Holding { block: share, owner })
  }

  Market { players, holdings, cash: starting_cash(players) }
}

// Each turn has two steps, the tear and the hammer.
pub spec fn Market.progress(self) -> Int { 2 * @turn + Int(@phase is :bidding(_)) }

pub fn Market.seller(self) -> Seat { @turn % @players }

// Counts from 1.
pub fn Market.round(self) -> Int { @turn / @players + 1 }

pub fn Market.rounds(self) -> Int { rounds_for(@players) }

pub fn Market.blocks_of(self, seat: Seat) -> List<Block> {
  claim every each in result { block.has_no_repeats(each.stamps) }

  @holdings.filter(holding => holding.owner == seat).map(holding => holding.block)
}

pub fn Market.lot(self) -> read Block? {
  :bidding(auction) = @phase else return none
  @holdings[auction.lot].block
}

// The position in the holdings of the block that has this stamp.
pub fn Market.find_block(self, stamp: Stamp) -> Int {
  @holdings.find_where(holding => holding.block.has(stamp)) else panic("every stamp is in a block")
}

pub fn Market.is_in_one_block(self, piece: Block) -> Bool {
  claim result == any holding in @holdings { piece.is_within(holding.block) }

  @holdings.any(holding => piece.stamps.all(stamp => holding.block.has(stamp)))
}

pub spec fn Market.may_tear(self, seat: Int, stamps: [Stamp]) -> Bool {
  @phase is :tearing
    and seat == @turn % @players
    and block.hold_together(stamps)
    and any holding in @holdings {
      holding.owner == seat and every stamp in stamps { holding.block.stamps.has(stamp) }
    }
}

// Tears these stamps from one of the seller's blocks, and puts them up for auction. They may be
// the whole block. What's left of it may fall into several.
pub fn Market.tear(edit self, seat: Seat, stamps: [Stamp]) fails Foul {
  claim if fails { identical(self, old self) }
  claim @cash == old @cash and @turn == old @turn

  // The seller can put up any one piece of any one of their blocks, and nobody can put up more.
  claim succeeds == (old self).may_tear(seat, stamps)

  // The lot is just the stamps that they named.
  claim if succeeds {
    @phase is :bidding(auction)
      and auction.high is none
      and auction.passed.is_empty()
      and every stamp: Stamp {
        @holdings[auction.lot].block.stamps.has(stamp) == stamps.has(stamp)
      }
  }

  // The blocks that the lot doesn't come from are left whole.
  claim every at, was in old @holdings {
    if every stamp in stamps { not was.block.stamps.has(stamp) } { @holdings.get(at) == was }
  }

  // The sheet only tears along the lot's edge, so the rest is in as few pieces as it can be.
  claim every was in old @holdings { stays_joined(was.block, stamps, @holdings) }

  // No stamp changes hands.
  claim every holding in @holdings {
    any was in old @holdings {
      holding.block.is_within(was.block) and holding.owner == was.owner
    }
  }

  if @phase is not :tearing or seat != @seller() { fail Foul.not_your_turn }
  if stamps.any(stamp => @holdings[@find_block(stamp)].owner != seat) { fail Foul.not_yours }

  source = @find_block(stamps.first() else fail Foul.not_in_one_piece)
  parent = @holdings[source].block
  if not stamps.all(stamp => parent.has(stamp)) { fail Foul.not_from_one_block }
  torn = parent.tear(stamps) else fail Foul.not_in_one_piece

  spec lot = torn.lot
  @holdings[source].block = torn.lot
  @holdings.append(torn.rest.map(piece => Holding { block: piece, owner: seat }))
  @phase = :bidding(Auction { lot: source })

  // Only the parent has changed: its neighbors are now together in the lot, or in one of the rest.
  prove @holdings[source].block == lot
  prove stays_joined((old @holdings)[source].block, stamps, @holdings)
}

pub fn Auction.least_bid(self) -> Int {
  if @high is some(high) { high.amount + 1 } else { 1 }
}

// Says why this collector has no say in the auction as it stands.
fn Market.bar(self, auction: Auction, seat: Seat) -> Foul? {
  if seat == @seller() { return :own_lot }
  if auction.passed.has(seat) { return :already_passed }
  if auction.high is some(high) and high.bidder == seat { return :already_leading }
  none
}

// Whether this seat is still in the auction, and isn't winning it.
pub spec fn Market.has_a_say(self, seat: Int) -> Bool {
  @phase is :bidding(auction)
    and seat != @turn % @players
    and not auction.passed.any(each => each == seat)
    and if auction.high is some(high) { high.bidder != seat }
}

pub spec fn Market.may_bid(self, seat: Int, amount: Int) -> Bool {
  @has_a_say(seat)
    and 0 <= seat < @players
    and 1 <= amount <= @cash[seat]
    and if @phase is :bidding(auction) and auction.high is some(high) { amount > high.amount }
}

// Whether it's this seat's turn to tear, or they could raise the bid.
pub spec fn Market.awaits(self, seat: Seat) -> Bool {
  seat < @players
    and if @phase is :tearing { seat == @turn % @players } else { @may_bid(seat, @cash[seat]) }
}

// Those who aren't selling, aren't leading and haven't passed, whatever their cash.
pub fn Market.challengers(self) -> List<Seat> {
  claim every seat: Seat { result.has(seat) == (seat < @players and @has_a_say(seat)) }

  :bidding(auction) = @phase else return []
  var seats = List<Seat>()
  for seat in 0..@players {
    if @bar(auction, seat) is none { seats.push(seat) }
  }

  seats
}

// Those who could still raise the bid.
pub fn Market.undecided(self) -> List<Seat> {
  claim every seat: Seat {
    result.has(seat) == (seat < @players and @may_bid(seat, @cash[seat]))
  }

  :bidding(auction) = @phase else return []
  @challengers().filter(seat => @cash[seat] >= auction.least_bid())
}

pub fn Market.bid(edit self, seat: Seat, amount: Int) fails Foul {
  require seat < @players
  claim identical(self, Market { ..old self, phase: @phase })
  claim if fails { @phase == old @phase }
  claim succeeds == (old self).may_bid(seat, amount)
  claim if succeeds {
    (old @phase) is :bidding(was)
      and @phase is :bidding(now)
      and now.lot == was.lot
      and now.passed == was.passed
      and now.high is some(high)
      and high.bidder == seat
      and high.amount == amount
  }

  :bidding(auction) = @phase else fail Foul.no_auction
  if @bar(auction, seat) is some(foul) { fail foul }
  if amount > @cash[seat] { fail Foul.too_high(@cash[seat]) }
  if amount < auction.least_bid() { fail Foul.too_low(auction.least_bid()) }
  @phase = :bidding(Auction { ..auction, high: Bid { bidder: seat, amount } })
}

// A pass is final for this lot.
pub fn Market.pass(edit self, seat: Seat) fails Foul {
  require seat < @players
  claim identical(self, Market { ..old self, phase: @phase })
  claim if fails { @phase == old @phase }
  claim succeeds == (old self).has_a_say(seat)
  claim if succeeds {
    (old @phase) is :bidding(was)
      and @phase is :bidding(now)
      and now.lot == was.lot
      and now.high == was.high
      and now.passed == was.passed + [seat]
  }

  :bidding(auction) = @phase else fail Foul.no_auction
  if @bar(auction, seat) is some(foul) { fail foul }
  @phase = :bidding(Auction { ..auction, passed: auction.passed + [seat] })
}

// Ends the auction, and begins the next turn. A lot with no bids stays with the seller.
pub fn Market.hammer(edit self) -> Sale {
  claim (old @phase) is :bidding(auction) and result.winner == auction.high
  claim result.seller == old @turn % @players and @turn > old @turn

  // Nobody who has stamps misses a turn.
  claim every skipped in old @turn + 1..@turn { not has_stamps(@holdings, skipped % @players) }

  // The winner had the money. They pay just what they bid, to the seller, and get just the lot.
  claim if (old @phase) is :bidding(auction) and result.winner is some(bid) {
    bid.amount <= (old @cash)[bid.bidder]
      and @holdings == (old @holdings).with_item_at(auction.lot, Holding {
        block: result.lot,
        owner: bid.bidder,
      })
      and every seat in 0..@players {
        @cash[seat] - (old @cash)[seat]
          == if seat == bid.bidder {
            -bid.amount
          } else if seat == result.seller {
            bid.amount
          } else {
            0
          }
      }
  }

  claim if result.winner is none { @cash == old @cash and @holdings == old @holdings }

  :bidding(auction) = @phase else panic("there's an auction to end")
  sale = Sale { seller: @seller(), lot: @holdings[auction.lot].block, winner: auction.high }
  if sale.winner is some(bid) {
    @cash[bid.bidder] -= bid.amount
    @cash[sale.seller] += bid.amount
    @holdings[auction.lot].owner = bid.bidder
  }

  @turn = next_turn(@turn, @players, @holdings)
  @phase = if @turn < turn_count(@players) { :tearing } else { :over }
  sale
}

fn turn_count(players: PlayerCount) -> Int { players * rounds_for(players) }

// A collector with nothing to sell misses their turn.
fn next_turn(turn: Size, players: PlayerCount, holdings: [Holding]) -> Size {
  claim result == turn_count(players) or has_stamps(holdings, result % players)
  claim every skipped in turn + 1..result { not has_stamps(holdings, skipped % players) }

  for next in turn + 1..turn_count(players) {
    if holdings.any(holding => holding.owner == next % players) { return next }
  }

  turn_count(players)
}
