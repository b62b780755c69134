test "nobody is dealt more than two errors, at a table of any size" (
  players: PlayerCount,
  seed: u32,
) {
  var rng = random.new(seed)
  errors = Secrets(edit rng, players).printing.errors()
  for seat in 0..players {
    expect errors.count(error => sheet.share(players, seat).has(error)) <= 2
  }
}
