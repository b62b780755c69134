import ./helpers { stamps }

expect parse("  JOIN Ann ") == :join("ann", "main")
expect parse("join ann attic") == :join("ann", "attic")
expect parse("join") fails Refusal { .. }
expect parse("join ann: attic") fails Refusal { .. }
expect parse("join {"a".repeat(16)}") == :join("a".repeat(16), "main")
expect parse("join {"a".repeat(17)}") fails Refusal { .. }

expect parse("Computer") == :act(:seat_computer)
expect parse("dismiss ADA") == :act(:dismiss("ada"))
expect parse("dismiss") fails Refusal { .. }

expect parse("tear b2-A1 C1 a1") == :act(:tear(stamps("A1-B2 C1")))
expect parse("tear") fails Refusal { .. }
expect parse("tear A1 K1") fails Refusal { .. }
expect parse("bid $25") == :act(:bid(25))
expect parse("bid 2.50") fails Refusal { .. }
expect parse("bid 99999999999999999999") fails Refusal { .. }

expect parse(" \tSaY  Bid  50 ") == :say("Bid  50")
expect parse("say say") == :say("say")
expect parse("say \u{a0}") fails Refusal { reason: "Say something, as in: say hello" }

expect parse("say \u{1b}\u{7}") fails Refusal { reason: "Say something, as in: say hello" }
expect parse(concat(["say caf", [0xe9, 0x9b]])) == :say("caf\u{fffd}")

test "any language is passed on whole" {
  speech = each("Ça va?", "e\u{301}", "שלום", "切手\u{3000}です", "👩\u{200d}🎨", "می\u{200c}روم")
  expect parse("say {speech}") == :say(speech)
}

test "whatever bytes are said, none that a terminal obeys is passed on" (said: [u8]) {
  parsed = parse(concat(["say a", said]))
  :say(speech) = parsed else panic("it's talk")
  expect speech.chars.all(char => Int(char) is not (0..=0x1f | 0x7f..=0x9f))
}

test "any bytes are either a command or refused" (line: [u8]) {
  _ = parse(line) catch Refusal(_) { return }
}

test "every stamp that's named is torn or valued, however many there are" {
  named = stamps("A1-J6")[..each(1..=60)]
  words = named.map(stamp => stamp.name()).join(" ")
  expect parse("tear {words}") == :act(:tear(named))
  expect parse("value {words}") == :act(:value(named))
}
