// The hidden pattern. The printing plate has two faults, which turn five centers upside down:
// - a crack, through three stamps in a straight line: across, down or diagonal;
// - the twins, two stamps that would change places if the sheet were turned half around.
import ./block { Block }
import ./sheet { Area, PlayerCount, Stamp }

// So that the deal doesn't decide the game.
pub const max_errors_in_share = 2

pub data Plate { crack: [Stamp; 3], twins: [Stamp; 2] }

pub fn Plate.errors(self) -> [Stamp; 5] { [@crack[0], @crack[1], @crack[2], @twins[0], @twins[1]] }

pub fn Plate.errors_in(self, block: Block) -> Int { @errors().count(error => block.has(error)) }

fn twin_of(stamp: Stamp) -> Stamp {
  Stamp { row: sheet.row_count - 1 - stamp.row, column: sheet.column_count - 1 - stamp.column }
}

fn crack_from(first: Stamp, down: Int, across: Int) -> [Stamp; 3]? {
  middle = try sheet.stamp_at(first.row + down, first.column + across)
  [first, middle, try sheet.stamp_at(middle.row + down, middle.column + across)]
}

fn all_cracks() -> List<[Stamp; 3]> {
  directions = [(0, 1), (1, 0), (1, 1), (1, -1)]
  sheet.whole.stamps().flat_map(first => {
    directions.filter_map(((down, across)) => crack_from(first, down, across))
  })
}

fn Plate.is_fair(self, shares: [Area]) -> Bool {
  shares.all(share => @errors().count(error => share.has(error)) <= max_errors_in_share)
}

// Every plate that a game for this many might use. There are a thousand or two.
pub fn all(players: PlayerCount) -> List<Plate> {
  shares = List.filled_by(players, seat => sheet.share(players, seat))
  top_half = sheet.whole.stamps().filter(stamp => stamp.row < sheet.row_count / 2)
  var plates = List<Plate>()
  for crack in all_cracks() {
    for twin in top_half {
      plate = Plate { crack, twins: [twin, twin_of(twin)] }
      overlaps = plate.twins.any(stamp => crack.has(stamp))
      if not overlaps and plate.is_fair(shares) { plates.push(plate) }
    }
  }

  plates
}

// How likely each stamp is to be an error, if the plate could equally be any of several.
pub type Odds { error_counts: [[Int; sheet.column_count]; sheet.row_count], plate_count: Int }

pub fn odds(plates: [Plate]) -> Odds {
  require plates.size >= 1

  var error_counts = [[0; sheet.column_count]; sheet.row_count]
  for plate in plates {
    for error in plate.errors() { error_counts[error.row][error.column] += 1 }
  }

  Odds { error_counts, plate_count: plates.size }
}

pub fn Odds.percent(self, stamp: Stamp) -> Int {
  percent(@error_counts[stamp.row][stamp.column], @plate_count)
}

// It's 0 or 100 only when that's certain.
pub fn percent(count: Int, total: Int) -> Int {
  if count == 0 { return 0 }
  if count == total { return 100 }
  ((100 * count + total / 2) / total).clamp(1, 99)
}
