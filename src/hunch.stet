// The sums that a collector could do with their own clue and a lot of paper. They leave out what
// the others' tears and bids suggest, since reading those is the game.
import ./block { Block }
import ./catalog
import ./clue { Clue }
import ./plate { Odds, Plate, max_errors_in_share }
import ./sheet { PlayerCount }

// The plates that fit a clue, each taken to be as likely as the next.
pub type Hunch { plates: List<Plate> } where plates.size >= 1

pub fn Hunch.new(players: PlayerCount, told: Clue) -> Hunch {
  Hunch { plates: told.narrow(plate.all(players)) }
}

pub fn Hunch.without_clue(players: PlayerCount) -> Hunch { Hunch { plates: plate.all(players) } }

pub fn Hunch.odds(self) -> Odds { plate.odds(@plates) }

pub data Estimate { percent_with_errors: Int, average_price: Int }

// How many of the plates put no errors in this block, how many put one, and so on. A computer asks
// this of hundreds of blocks before it tears, so each plate is given only five lookups.
fn Hunch.tally(self, block: Block) -> [Int; max_errors_in_share + 1] {
  var is_inside = [[false; sheet.column_count]; sheet.row_count]
  for stamp in block.stamps { is_inside[stamp.row][stamp.column] = true }

  var counts = [0; max_errors_in_share + 1]
  for printing in @plates {
    counts[printing.errors().count(error => is_inside[error.row][error.column])] += 1
  }

  counts
}

pub fn Hunch.estimate(self, block: Block) -> Estimate {
  counts = @tally(block)
  var total = 0
  for errors, count in counts { total += count * catalog.price(block, errors) }
  Estimate {
    percent_with_errors: plate.percent(@plates.size - counts[0], @plates.size),
    average_price: (total + @plates.size / 2) / @plates.size,
  }
}
