import ./helpers { block_of, stamp }

// With three players, the twins are then either E2 and F5, or F2 and E5.
fn hunch_about_twins() -> Hunch {
  Hunch(3, Clue { subject: :twin, area: block_of("E2-F5").bounds(), count: 2 })
}

test "the odds follow the clue" {
  odds = hunch_about_twins().odds()
  expect odds.percent(stamp("A1")) == 0
  expect odds.percent(stamp("E2")) >= 50
  expect odds.percent(stamp("E2")) == odds.percent(stamp("F5"))
}

test "an estimate averages over the plates that fit" {
  hunch = hunch_about_twins()
  expect hunch.estimate(block_of("A1-J1")) == Estimate { percent_with_errors: 0, average_price: 20 }
  expect hunch.estimate(block_of("E2-F2")).percent_with_errors == 100
  expect hunch.estimate(block_of("A3-J4")).average_price == (20 + 35) * 3

  either = Hunch {
    plates: [helpers.plate_of("C2 C3 C4", "A1 J6"), helpers.plate_of("C2 C3 C4", "J1 A6")],
  }

  expect either.estimate(block_of("A1-B2"))
    == Estimate { percent_with_errors: 50, average_price: 46 }
}
