test "an area's name reads back" (a: Stamp, b: Stamp) {
  area = Area.between(a, b)
  expect parse_area(area.name()) == area
  expect parse_area("{a.name()}-{b.name()}".lower_ascii()) == area
}

test "an area lists just the stamps that it has" (a: Stamp, b: Stamp) {
  area = Area.between(a, b)
  expect area.stamps() == whole.stamps().filter(stamp => area.has(stamp))
  expect area.stamps().size == area.size()
}

test "a place that's off the sheet isn't read" {
  expect parse_area(each("", "A", "A0", "A7", "K1", "A11", "1A", "A1-", "A1-B2-C3", "é")) is none
}

expect whole.name() == "A1-J6"
expect parse_area("c2") == Area { top: 1, left: 2, bottom: 1, right: 2 }

test "the shares are equal, and cover the sheet once" (players: PlayerCount) {
  shares = List.filled_by(players, seat => share(players, seat))
  expect shares.all(area => area.size() * players == 60)
  expect whole.stamps().all(stamp => shares.count(area => area.has(stamp)) == 1)
}
