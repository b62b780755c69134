expect parse("  JOIN Ann ") == :join("ann", "main")
expect parse("join ann attic") == :join("ann", "attic")
expect parse("join") fails Refusal { .. }
expect parse("join ann: attic") fails Refusal { .. }
expect parse("join {"a".repeat(17)}") fails Refusal { .. }

test "any bytes are either a command or refused" (line: [u8]) {
  _ = parse(line) catch Refusal(_) { return }
}
