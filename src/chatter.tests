// Returns how many times they could say this many lines before they were refused.
fn Chatter.exhaust(edit self, now: MonotonicTime, name: Name, lines: Size = 1) -> Int {
  var count = 0
  while @spend(now, name, lines) { count += 1 }
  count
}

test "an allowance is 20 lines, and one comes back every 3 seconds" {
  (lines, count) = each((1, 20), (2, 10), (5, 4), (20, 1))
  var chatter = Chatter()
  now = Clock.monotonic()
  chatter.admit(now, "ann", [])
  expect chatter.exhaust(now, "ann", lines) == count
  expect chatter.exhaust(now + 2999ms, "ann") == 0
  expect chatter.exhaust(now + 3s, "ann") == 1
  expect chatter.exhaust(now + 1h, "ann") == 20
}

test "a line that's refused costs nothing" {
  var chatter = Chatter()
  now = Clock.monotonic()
  chatter.admit(now, "ann", [])
  expect chatter.exhaust(now, "ann", 7) == 2
  expect chatter.exhaust(now, "ann") == 6
}

test "a flooder who keeps changing names gets five allowances, and never a seated player's" {
  var chatter = Chatter(), said = 0
  now = Clock.monotonic()
  chatter.admit(now, "ann", [])
  for size in 1..=16 {
    name: Name = "x".repeat(size)
    for _ in 0..2 {
      chatter.admit(now, name, ["ann"])
      said += chatter.exhaust(now, name)
    }
  }

  expect said == 5 * 20 and chatter.full_at.size == 6
  expect chatter.exhaust(now, "ann") == 20
}

test "a newcomer doesn't take over a flooder's allowance while there's a better one" {
  names: List<Name> = ["a", "b", "c", "d", "e", "f"]
  var chatter = Chatter()
  now = Clock.monotonic()
  for name in names { chatter.admit(now, name, []) }
  _ = chatter.exhaust(now, names[each(0..6)])
  chatter.admit(now, "ann", [])
  expect chatter.exhaust(now, "ann") == 20
}
