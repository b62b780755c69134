import ./helpers { stamp }

// There are 48 across, 40 down and 32 on each diagonal.
expect all_cracks().size == 152
expect twin_of(stamp("B2")) == stamp("I5")

// With three shares of two rows each, a crack's middle has to be in row 3 or 4, which leaves 52.
// The twins then have to be in the outer shares, at one of 19 places that the crack doesn't cross.
expect all(3).size == 52 * 19

test "every plate has five errors in the pattern, and at most two in one share" {
  players = each(3..=6)
  plates = all(players)
  expect plates.size >= 52 * 19
  expect Set.of(plates).size == plates.size
  for plate in plates {
    [first, middle, last] = plate.crack
    [top, bottom] = plate.twins
    expect Set.of(plate.errors()).size == 5
    expect first.row + last.row == 2 * middle.row
    expect first.column + last.column == 2 * middle.column
    expect (first.row - middle.row).abs() <= 1 and (first.column - middle.column).abs() <= 1
    expect top.row + bottom.row == 5 and top.column + bottom.column == 9
    for seat in 0..players {
      expect plate.errors().count(error => sheet.share(players, seat).has(error)) <= 2
    }
  }
}

test "odds are rounded, but never to a certainty" {
  usual = helpers.plate_of("A1 B2 C3", "J1 A6")
  rare = helpers.plate_of("A1 B1 C1", "J1 A6")
  few = odds([usual, usual, rare])
  expect helpers.stamps("A1 B2 B1 D4").map(each => few.percent(each)) == [100, 67, 33, 0]

  many = odds(List.filled(999, usual) + [rare])
  expect helpers.stamps("B2 B1").map(each => many.percent(each)) == [99, 1]
}
