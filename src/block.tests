import ./helpers { block_of }

fn piece_names(names: Str) -> List<Text> {
  pieces(helpers.stamps(names)).map(piece => piece.name())
}

expect piece_names("") == []
expect piece_names("A1-J6") == ["A1-J6"]
expect piece_names("A1 B2") == ["A1", "B2"]
expect piece_names("J1 A2") == ["J1", "A2"]
expect piece_names("A1-A2 C1-C2") == ["A1-A2", "C1-C2"]
expect piece_names("A1-A2 C1-C2 B2") == ["A1-A2 C1-C2 B2"]

expect Block.of([]) is none
expect Block.of(helpers.stamps("A1 C1")) is none
expect block_of("C3 B3 B2 D3").bounds().name() == "B2-D3"

test "a piece's name has just its stamps" (chosen: [Bool; 60]) {
  stamps = sheet.whole.stamps().filter(stamp => chosen[stamp.row * 10 + stamp.column])
  for piece in pieces(stamps) {
    named = helpers.stamps(piece.name())
    expect named.size == piece.size()
    expect named.all(stamp => piece.has(stamp))
  }
}
