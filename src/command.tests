expect parse("  JOIN Tor\tAnn2 ") == :join("tor", "ann2")
expect parse("join tor") fails :unknown_command

test "a name can't be long, or hold punctuation or control characters" {
  expect parse("join tor " + each("a".repeat(17), "wild-1", "a\u{1b}[2J", "é")) fails :bad_name
}

test "no line makes the parser panic" (line: List<u8>) {
  _ = parse(line) catch _ { return }
}

test "an order is a stretch, with or without an amount" {
  expect parse("grow 1 3=14")
    == :move(:grow([Order { stretch: 1 }, Order { stretch: 3, growth: 14 }]))
  expect parse(
    "grow " + each("", "h8", "1=", "=6", "1=-6", "1=6=6", "1=9223372036854775807")
  ) fails :unreadable_order
}
