import ./game { PricedBlock }
import ./helpers { block_of, plate_of }

test "names that begin alike get different tags" {
  names: List<Text> = ["anna", "bo", "annette"]
  expect List.filled_by(3, seat => tag(names, seat)) == ["an1", "bo", "an3"]
  expect purses(Market(3), names) == "Cash: anna (an1) $100, bo $100, annette (an3) $100."
}

test "the ending shows the errors, each block's price and the winners" {
  told = Clue { subject: :crack, area: block_of("A1-B2").bounds(), count: 0 }
  blocks: List<PricedBlock> = [
    PricedBlock { block: block_of("A1-B2"), errors: 1, price: 76 },
    PricedBlock { block: block_of("J2"), errors: 0, price: 1 },
  ]
  scores: List<Score> = [
    Score { seat: 2, clue: told, cash: 23, blocks },
    Score { seat: 0, clue: told, cash: 100, blocks: [] },
    Score { seat: 1, clue: told, cash: 99, blocks: [] },
  ]
  reckoning = Reckoning { printing: plate_of("C2 C3 C4", "A1 J6"), scores }
  lines = ending(Market(3), reckoning, ["ann", "bob", "cy"]).lines().map(line => copy line)
  expect lines[3] == "  1 |(!) ann ann ann ann ann ann ann ann ann|"
  expect lines[5] == "  2 |ann ann (!) ann ann ann ann ann ann ann|"
  expect lines[15..21] == [
    "Crack: C2 C3 C4. Twins: A1 J6.",
    "",
    "cy has $100, and knew: The crack misses A1-B2.",
    "    $23  cash",
    "    $76  A1-B2 (square of 4) with 1 error",
    "     $1  J2 (single stamp)",
  ]
  expect lines.last() == "cy and ann share the win!"
}
