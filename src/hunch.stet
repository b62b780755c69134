// The sums that a collector could do with their own clue and a lot of paper. They leave out what
// the others' tears and bids suggest, since reading those is the game.
import ./block { Block }
import ./catalog
import ./clue { Clue }
import ./plate { Odds, Plate }
import ./sheet { PlayerCount }

// The plates that fit a clue, each taken to be as likely as the next.
pub type Hunch { plates: List<Plate> } where plates.size >= 1

pub fn Hunch.new(players: PlayerCount, told: Clue) -> Hunch {
  Hunch { plates: told.narrow(plate.all(players)) }
}

pub fn Hunch.without_clue(players: PlayerCount) -> Hunch { Hunch { plates: plate.all(players) } }

pub fn Hunch.odds(self) -> Odds { plate.odds(@plates) }

pub data Estimate { percent_with_errors: Int, average_price: Int }

pub fn Hunch.estimate(self, block: Block) -> Estimate {
  errors = @plates.map(printing => printing.errors_in(block))
  total = errors.sum(count => catalog.price(block, count))
  Estimate {
    percent_with_errors: plate.percent(errors.count(count => count > 0), errors.size),
    average_price: (total + errors.size / 2) / errors.size,
  }
}
