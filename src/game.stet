// A game is a market and its secrets. It gives out nothing of the sheet's face but the clues until
// the last lot has gone.
import random { Rng }
import ./block { Block, has_no_repeats }
import ./catalog { ErrorCount }
import ./clue { Clue }
import ./market { Foul, Market, Sale }
import ./plate { Plate }
import ./secrets { Secrets }
import ./sheet { PlayerCount, Seat, Stamp }

pub type Game { pub readonly market: Market, secrets: Secrets }
  // There's one clue for each seat.
  claim @secrets.dealt().size == @market.players

  // No move changes the sheet, or anyone's clue.
  claim every method { @secrets == old @secrets }

pub spec fn Game.has_secrets_of(self, other: Game) -> Bool { @secrets == other.secrets }

pub fn Game.new(edit rng: Rng, players: PlayerCount) -> Game {
  claim result.market.players == players

  Game { market: Market(players), secrets: Secrets(edit rng, players) }
}

pub fn Game.clue(self, seat: Seat) -> Clue {
  require seat < @market.players
  claim never panics
  claim result.is_true_of(@secrets.face())

  @secrets.read_clue(seat)
}

pub proof fn each_seat_has_its_own_clue(game: Game, seat: Seat, other: Seat) {
  require seat < other < game.market.players
  claim game.clue(seat) != game.clue(other)
}

// Other modules can change a game's market only by these moves.
pub fn Game.tear(edit self, seat: Seat, stamps: [Stamp]) fails Foul { @market.tear(seat, stamps) }
pub fn Game.bid(edit self, seat: Seat, amount: Int) fails Foul { @market.bid(seat, amount) }
pub fn Game.pass(edit self, seat: Seat) fails Foul { @market.pass(seat) }
pub fn Game.hammer(edit self) -> Sale { @market.hammer() }

pub data PricedBlock { block: Block, errors: ErrorCount, price: Int }
pub data Score { seat: Seat, clue: Clue, cash: Int, blocks: List<PricedBlock> }

pub fn Score.total(self) -> Int {
  claim result == @worth()

  @cash + @blocks.sum(priced => priced.price)
}

pub spec fn Score.worth(self) -> Int { @cash + @blocks.sum(priced => priced.price) }

// The scores are in order, with the richest first.
pub data Reckoning { printing: Plate, scores: List<Score> }

spec fn richest_come_first(scores: [Score]) -> Bool {
  every at in 0..scores.size {
    every before in 0..at { scores[before].worth() >= scores[at].worth() }
  }
}

pub fn Reckoning.winners(self) -> List<Seat> {
  // A seat wins exactly when nobody is richer.
  claim if richest_come_first(@scores) {
    every seat: Seat {
      result.has(seat) == any score in @scores {
        score.seat == seat and every other in @scores { other.worth() <= score.worth() }
      }
    }
  }

  @scores.filter(score => score.total() == @scores[0].total()).map(score => score.seat)
}

spec fn is_rightly_priced(priced: PricedBlock, printing: Plate) -> Bool {
  in_crack = printing.crack.count(error => priced.block.stamps.has(error))
  in_twins = printing.twins.count(error => priced.block.stamps.has(error))
  priced.errors == in_crack + in_twins
    and priced.price == catalog.listed_price(priced.block, priced.errors)
}

// Whether a score has its seat's clue, cash and blocks, with each block once and at its price.
spec fn Game.is_fair(self, score: Score) -> Bool {
  owned = @market.holdings.filter(holding => holding.owner == score.seat)
  score.seat < @market.players
    and score.clue == @secrets.dealt()[score.seat]
    and score.cash == @market.cash[score.seat]
    and score.blocks.size == owned.size
    and every at, priced in score.blocks {
      priced.block == owned[at].block and is_rightly_priced(priced, @secrets.face())
    }
}

fn appraise(block: Block, printing: Plate) -> PricedBlock {
  claim result.block == block
  claim if has_no_repeats(block.stamps) { is_rightly_priced(result, printing) }

  errors = printing.errors_in(block)
  PricedBlock { block, errors, price: catalog.price(block, errors) }
}

fn Game.score(self, seat: Seat) -> Score {
  claim result.seat == seat and @is_fair(result)

  blocks = @market.blocks_of(seat).map(block => appraise(block, @secrets.read_face()))
  Score { seat, clue: @clue(seat), cash: @market.cash[seat], blocks }
}

// Returns none while the game goes on.
pub fn Game.turn_over(self) -> Reckoning? uses nothing {
  claim (result is not none) == (@market.phase is :over)

  // The sheet that's turned over is the one that the clues are about.
  claim if result is some(reckoning) {
    reckoning.printing == @secrets.face()
      and every told in @secrets.dealt() { told.is_true_of(reckoning.printing) }
  }

  // Each seat is scored once, and fairly.
  claim if result is some(reckoning) {
    every seat in 0..@market.players { reckoning.scores.count(score => score.seat == seat) == 1 }
  }

  claim if result is some(reckoning) {
    richest_come_first(reckoning.scores) and every score in reckoning.scores { @is_fair(score) }
  }

  if @market.phase is not :over { return none }
  scores = List.filled_by(@market.players, seat => @score(seat))
  Reckoning { printing: @secrets.read_face(), scores: scores.sorted_by(score => -score.total()) }
}
