test "an ending is freed once it can't be shown, and no sooner" {
  var endings = Endings()
  now = Clock.monotonic()
  endings.add(now, "main", Ending { text: "first", keys: ["ann's", "bob's"] })
  endings.add(now + 1m, "main", Ending { text: "second", keys: ["bob's"] })
  endings.forget_expired(now + 3m - 1ms)
  expect endings.find(now + 3m - 1ms, "main", "ann's") == "first"

  endings.forget_expired(now + 3m)
  expect endings.by_key.size() == 1 and endings.find(now + 3m, "main", "bob's") == "second"
  endings.forget_expired(now + 4m)
  expect endings.by_key.is_empty()
}
