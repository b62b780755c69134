import ./game { PricedBlock }
import ./helpers { block_of, plate_of, stamps }

test "names that begin alike get different tags" {
  names: List<Text> = ["anna", "bo", "annette"]
  expect List.filled_by(3, seat => tag(names, seat)) == ["an1", "bo", "an3"]
  expect purses(Market(3), names) == "Cash: anna (an1) $110, bo $80, annette (an3) $110."
}

test "the ending shows the errors, each block's price and the winners" {
  told = Clue { subject: :crack, area: block_of("A1-B2").bounds(), count: 0 }
  blocks: List<PricedBlock> = [
    PricedBlock { block: block_of("A1-B2"), errors: 1, price: 76 },
    PricedBlock { block: block_of("J2"), errors: 0, price: 1 },
  ]
  scores: List<Score> = [
    Score { seat: 2, clue: told, cash: 23, blocks },
    Score { seat: 0, clue: told, cash: 100, blocks: [] },
    Score { seat: 1, clue: told, cash: 99, blocks: [] },
  ]
  reckoning = Reckoning { printing: plate_of("C2 C3 C4", "A1 J6"), scores }
  lines = ending(Market(3), reckoning, ["ann", "bob", "cy"]).lines().map(line => copy line)
  expect lines[3] == "  1 |(!) ann ann ann ann ann ann ann ann ann|"
  expect lines[5] == "  2 |ann ann (!) ann ann ann ann ann ann ann|"
  expect lines[15..21] == [
    "Crack: C2 C3 C4. Twins: A1 J6.",
    "",
    "cy has $100, and knew: The crack misses A1-B2.",
    "    $23  cash",
    "    $76  A1-B2 (square of 4) with 1 error",
    "     $1  J2 (single stamp)",
  ]
  expect lines.last() == "cy and ann share the win!"
}

const four: List<Text> = ["ann", "bob", "cy", "di"]

// In round 2, ann has bought a lot from bob for $30.
fn second_round() -> Market {
  var market = Market(4)
  for lot in ["A1-E3", "F1-G1", "A4-E6", "F4-J6"] {
    market.tear(market.seller(), stamps(lot))
    if market.seller() == 1 { market.bid(0, 30) }
    _ = market.hammer()
  }

  market
}

test "the sheet shows who owns each stamp now" {
  lines = overview(second_round(), four).lines().map(line => copy line)
  expect lines[2] == "  1 |ann ann ann ann ann|ann ann|bob bob bob|"
  expect lines[8] == "  4 |cy  cy  cy  cy  cy |di  di  di  di  di |"
  expect lines.last() == "Cash: ann $70, bob $130, cy $100, di $100."
}

test "a prompt says what the table is waiting for, and what this seat can do" {
  var market = second_round()
  expect prompt(market, four, 0) == "Round 2 of 3. Your turn to tear. You hold A1-E3, F1-G1."
  expect prompt(market, four, 1) == "Round 2 of 3. ann is choosing where to tear."

  market.tear(0, stamps("G1"))
  market.pass(3)
  market.bid(2, 9)
  offer = "For sale by ann: G1 (single stamp).\nWorth $1 with no errors, $16 with 1.\n"
  expect prompt(market, four, 1) == "{offer}cy leads at $9. Passed: di. Bid $10 to $130, or pass."
  expect prompt(market, four, each(0, 2, 3))
    == "{offer}cy leads at $9. Passed: di. The others are bidding."
}

expect sale(Sale { seller: 2, lot: block_of("A4-B4"), winner: none }, four)
  == "No bids. cy keeps A4-B4, as a block by itself."

test "a sole winner is named alone" {
  told = Clue { subject: :crack, area: block_of("A1-B2").bounds(), count: 0 }
  scores = [(1, 101), (0, 100), (2, 99)].map(((seat, cash)) => Score {
    seat,
    clue: told,
    cash,
    blocks: [],
  })

  reckoning = Reckoning { printing: plate_of("C2 C3 C4", "A1 J6"), scores }
  expect ending(Market(3), reckoning, four[..3]).ends_with("\n\nbob wins!")
}

test "an auction is shown as in README.md" {
  var market = Market(4)
  market.tear(0, stamps("C1-E3"))
  told = Clue { subject: :crack, area: block_of("E1-H4").bounds(), count: 0 }
  expect briefing(market, ["ann", "di", "bob", "cy"], 2, told) == """
          A   B   C   D   E   F   G   H   I   J
        +-------+-----------+-------------------+
      1 |ann ann|### ### ###|di  di  di  di  di |
        |       |           |                   |
      2 |ann ann|### ### ###|di  di  di  di  di |
        |       |           |                   |
      3 |ann ann|### ### ###|di  di  di  di  di |
        +-------+-----------+-------------------+
      4 |bob bob bob bob bob|cy  cy  cy  cy  cy |
        |                   |                   |
      5 |bob bob bob bob bob|cy  cy  cy  cy  cy |
        |                   |                   |
      6 |bob bob bob bob bob|cy  cy  cy  cy  cy |
        +-------------------+-------------------+
    Cash: ann $100, di $100, bob $100, cy $100.
    Your clue: The crack misses E1-H4.
    For sale by ann: C1-E3 (square of 9).
    Worth $36 with no errors, $96 with 1, $176 with 2.
    Bid $1 to $100, or pass.
    """
}
