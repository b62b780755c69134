// All that's public in a game: who holds which blocks and how much money, and whose turn it is.
// The market never sees the face of a stamp.
import ./block { Block }
import ./sheet { PlayerCount, Seat, Stamp }

pub const starting_cash = 100

// Each game has ten or twelve turns.
pub table rounds_for(players: PlayerCount) -> Int {
  3    => 4
  4    => 3
  else => 2
}

pub data Holding { block: Block, owner: Seat }

// The lot is a position in the holdings, and stays the seller's until the hammer falls.
pub data Auction { lot: Int }

pub type Phase = tearing | bidding(Auction) | over

pub type Foul = not_your_turn | not_yours | not_in_one_piece | not_from_one_block

pub type Market {
  pub readonly players: PlayerCount,
  pub readonly holdings: List<Holding>,
  pub readonly cash: List<Int>,
  pub readonly turn: Size = 0,
  pub readonly phase: Phase = :tearing,
}

pub fn Market.new(players: PlayerCount) -> Market {
  holdings = List.filled_by(players, owner => {
    share = Block.of(sheet.share(players, owner).stamps()) else panic("a rectangle is in one piece")
    Holding { block: share, owner }
  })

  Market { players, holdings, cash: List.filled(players, starting_cash) }
}

pub fn Market.seller(self) -> Seat { @turn % @players }

// Counts from 1.
pub fn Market.round(self) -> Int { @turn / @players + 1 }

pub fn Market.blocks_of(self, seat: Seat) -> List<Block> {
  @holdings.filter(holding => holding.owner == seat).map(holding => holding.block)
}

// The position in the holdings of the block that has this stamp.
pub fn Market.find_block(self, stamp: Stamp) -> Int {
  @holdings.find_where(holding => holding.block.has(stamp)) else panic("every stamp is in a block")
}

// Tears these stamps from one of the seller's blocks, and puts them up for auction. They may be
// the whole block. What's left of it may fall into several.
pub fn Market.tear(edit self, seat: Seat, stamps: [Stamp]) fails Foul {
  if @phase is not :tearing or seat != @seller() { fail Foul.not_your_turn }
  if stamps.any(stamp => @holdings[@find_block(stamp)].owner != seat) { fail Foul.not_yours }

  source = @find_block(stamps.first() else fail Foul.not_in_one_piece)
  parent = @holdings[source].block
  if not stamps.all(stamp => parent.has(stamp)) { fail Foul.not_from_one_block }
  lot = Block.of(parent.stamps.filter(stamp => stamps.has(stamp))) else fail Foul.not_in_one_piece
  rest = block.pieces(parent.stamps.filter(stamp => not stamps.has(stamp)))

  @holdings[source].block = lot
  for piece in rest { @holdings.push(Holding { block: piece, owner: seat }) }
  @phase = :bidding(Auction { lot: source })
}
