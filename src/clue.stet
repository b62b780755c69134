// A clue says how many errors of some kind are in an area.
import random { Rng }
import ./plate { Odds, Plate }
import ./sheet { Area, PlayerCount, Stamp }

// A collector gets whichever of this many clues is nearest to the ideal strength, so that nobody
// knows much more than the others. The ideal is about that of "one of these six is a twin".
const clues_considered = 40
const ideal_strength = 2500

pub type Subject = any_error | crack | twin

pub data Clue { subject: Subject, area: Area, count: Int }

spec fn is_in(stamp: Stamp, area: Area) -> Int {
  Int(area.top <= stamp.row <= area.bottom and area.left <= stamp.column <= area.right)
}

pub spec fn Clue.is_true_of(self, printing: Plate) -> Bool {
  crack = is_in(printing.crack[0], @area)
    + is_in(printing.crack[1], @area)
    + is_in(printing.crack[2], @area)
  twins = is_in(printing.twins[0], @area) + is_in(printing.twins[1], @area)
  match @subject {
    :any_error => @count == crack + twins
    :crack => @count == crack
    :twin => @count == twins
  }
}

pub spec fn are_different(clues: [Clue]) -> Bool {
  every at in 0..clues.size {
    every before in 0..at { clues[before] != clues[at] }
  }
}

fn count_in(printing: Plate, subject: Subject, area: Area) -> Int {
  in_crack = printing.crack.count(stamp => area.has(stamp))
  in_twins = printing.twins.count(stamp => area.has(stamp))
  match subject {
    :any_error => in_crack + in_twins
    :crack => in_crack
    :twin => in_twins
  }
}

// The plates that someone who has this clue can't rule out.
pub fn Clue.narrow(self, plates: [Plate]) -> List<Plate> {
  plates.filter(printing => count_in(printing, @subject, @area) == @count)
}

pub fn Clue.words(self) -> Text {
  place = @area.name()
  match (@subject, @count) {
    (:any_error, 0) => "There are no errors in {place}."
    (:any_error, 1) => "There is exactly 1 error in {place}."
    (:any_error, _) => "There are exactly {@count} errors in {place}."
    (:crack, 0) => "The crack misses {place}."
    (:crack, 3) => "The whole crack is in {place}."
    (:crack, _) => "The crack crosses exactly {@count.with_noun("stamp", "stamps")} in {place}."
    (:twin, 0) => "Neither twin is in {place}."
    (:twin, 1) => "Exactly 1 twin is in {place}."
    (:twin, _) => "Both twins are in {place}."
  }
}

// An area that cuts through the share, so that a clue about it suggests where to tear.
fn draw_area(edit rng: Rng, share: Area) -> Area {
  loop {
    area = Area.between(draw_stamp(edit rng), draw_stamp(edit rng))
    covered = share.stamps().count(stamp => area.has(stamp))
    if 2 <= covered <= share.size() - 2 and 4 <= area.size() <= 24 { return area }
  }
}

fn draw_stamp(edit rng: Rng) -> Stamp {
  Stamp { row: rng.below(sheet.row_count), column: rng.below(sheet.column_count) }
}

fn draw_clue(edit rng: Rng, printing: Plate, share: Area) -> Clue {
  claim result.is_true_of(printing)

  subject = Subject.all[rng.below(Subject.all.size)]
  area = draw_area(edit rng, share)
  Clue { subject, area, count: count_in(printing, subject, area) }
}

// How far a clue moves the odds: the sum of the squares of the changes, in percentage points.
fn strength(before: Odds, after: Odds) -> Int {
  sheet.whole.stamps().sum(stamp => (after.percent(stamp) - before.percent(stamp)).pow(2))
}

// Returns a clue for each seat. `printing` has to be one of `plates`.
pub fn deal(edit rng: Rng, players: PlayerCount, plates: [Plate], printing: Plate) -> List<Clue> {
  claim result.size == players and are_different(result)
  claim every clue in result { clue.is_true_of(printing) }

  var clues = List<Clue>()
  for seat in 0..players {
    clues.push(choose(edit rng, plates, printing, sheet.share(players, seat), clues))
  }

  clues
}

data Candidate { clue: Clue, strength: Int }

fn choose(edit rng: Rng, plates: [Plate], printing: Plate, share: Area, dealt: [Clue]) -> Clue {
  claim result.is_true_of(printing) and not dealt.has(result)

  before = plate.odds(plates)

  // Two wordings can mean the same, as with the twins in an area and in its mirror image. So clues
  // are compared by the odds that they give, and one that changes nothing counts as taken too.
  taken = dealt.map(clue => plate.odds(clue.narrow(plates))) + [before]

  var candidates = List<Candidate>()
  while candidates.size < clues_considered {
    invariant every each in candidates {
      each.clue.is_true_of(printing) and not dealt.has(each.clue)
    }

    clue = draw_clue(edit rng, printing, share)
    after = plate.odds(clue.narrow(plates))
    if dealt.has(clue) or taken.has(after) { continue }
    candidates.push(Candidate { clue, strength: strength(before, after) })
  }

  best = candidates.min_by(candidate => (candidate.strength - ideal_strength).abs())
    else panic("there are candidates")
  best.clue
}
