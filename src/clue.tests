import ./helpers { plate_of }

fn words_for(subject: Subject, place: Str) -> Text {
  area = sheet.parse_area(place) else panic("bad area")
  Clue { subject, area, count: count_in(plate_of("D2 E3 F4", "E2 F5"), subject, area) }.words()
}

expect words_for(:any_error, "A1-C6") == "There are no errors in A1-C6."
expect words_for(:any_error, "A1-D2") == "There is exactly 1 error in A1-D2."
expect words_for(:any_error, "D2-E3") == "There are exactly 3 errors in D2-E3."
expect words_for(:crack, "E1-H2") == "The crack misses E1-H2."
expect words_for(:crack, "D1-E2") == "The crack crosses exactly 1 stamp in D1-E2."
expect words_for(:crack, "D2-E3") == "The crack crosses exactly 2 stamps in D2-E3."
expect words_for(:crack, "D2-F5") == "The whole crack is in D2-F5."
expect words_for(:twin, "A3-J4") == "Neither twin is in A3-J4."
expect words_for(:twin, "D2-E3") == "Exactly 1 twin is in D2-E3."
expect words_for(:twin, "D2-F5") == "Both twins are in D2-F5."

test "each clue says something new about its own share" (players: PlayerCount, seed: u32) {
  var rng = random.new(seed)
  plates = plate.all(players)
  printing = plates[rng.below(plates.size)]
  clues = deal(edit rng, players, plates, printing)
  possible = clues.map(clue => clue.narrow(plates))
  expect clues.size == players
  for seat, clue in clues {
    expect possible[seat].has(printing)
    expect possible[seat].size < plates.size
    expect possible.count(other => other == possible[seat]) == 1

    own = sheet.share(players, seat).stamps()
    expect own.any(stamp => clue.area.has(stamp)) and not own.all(stamp => clue.area.has(stamp))
  }
}

test "clues are of every kind, and about equally strong" {
  players = each(3..=6)
  var rng = random.new(players)
  plates = plate.all(players)
  before = plate.odds(plates)
  clues = List
    .filled_by(8, _ => deal(edit rng, players, plates, plates[rng.below(plates.size)]))
    .flat_map(dealt => dealt)
  expect Subject.all.all(subject => clues.any(clue => clue.subject == subject))

  // All are within a factor of two of the ideal, and most are within a fifth.
  strengths = clues.map(clue => strength(before, plate.odds(clue.narrow(plates))))
  expect strengths.all(each => 1250 <= each <= 5000)
  expect strengths.count(each => 2000 <= each <= 3000) >= strengths.size * 3 / 4
}

// Any clue that tells two plates apart is far too strong, so one that doesn't is nearer the ideal.
test "a clue that says nothing is never dealt, even if it's the nearest to the ideal" {
  var rng = random.new(1)
  plates = [plate_of("D2 E3 F4", "E2 F5"), plate_of("A2 A3 A4", "B1 I6")]
  clue = choose(edit rng, plates, plates[0], sheet.share(3, 0), [])
  expect clue.narrow(plates) == [plates[0]]
}
