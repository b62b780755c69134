import ./helpers

test "tears are drawn around each block" {
  var market = Market(4)
  market.tear(0, helpers.stamps("B1-C2 D2"))
  drawn = draw(market, stamp => if stamp.column == 0 { "abc" } else { "." })
  expect drawn.lines() == [
    "      A   B   C   D   E   F   G   H   I   J",
    "    +---+-------+-------+-------------------+",
    "  1 |abc| .   . | .   . | .   .   .   .   . |",
    "    |   |       +---+   |                   |",
    "  2 |abc| .   .   . | . | .   .   .   .   . |",
    "    |   +-----------+   |                   |",
    "  3 |abc  .   .   .   . | .   .   .   .   . |",
    "    +-------------------+-------------------+",
    "  4 |abc  .   .   .   . | .   .   .   .   . |",
    "    |                   |                   |",
    "  5 |abc  .   .   .   . | .   .   .   .   . |",
    "    |                   |                   |",
    "  6 |abc  .   .   .   . | .   .   .   .   . |",
    "    +-------------------+-------------------+",
  ]
}
