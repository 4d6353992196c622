import ./manual

expect parse("  JOIN Tor\tAnn2 ") == :join("tor", "ann2")
expect parse("join tor") fails :unreadable_join

test "a name can't be long, or hold punctuation or control characters" {
  expect parse("join tor " + each("a".repeat(17), "wild-1", "a\u{1b}[2J", "é")) fails :bad_name
}

test "no line makes the parser panic" (line: List<u8>) {
  _ = parse(line) catch _ { return }
}

test "an order is a stretch, with or without an amount" {
  expect parse("grow 1 3=14")
    == :move(:grow([Order { stretch: 1 }, Order { stretch: 3, growth: 14 }]))
  expect parse(
    "grow " + each("", "h8", "1=", "=6", "1=-6", "1=6=6", "1=9223372036854775807")
  ) fails :unreadable_order
}

test "a remark keeps its capitals and punctuation, and loses its spare spaces" {
  expect parse(" \tSAY   Take   h8, NOT i8!  ") == :say("Take h8, NOT i8!")
  expect parse("say say") == :say("say")
  expect parse("say" + "   a".repeat(100) + "b   ") == :say("a ".repeat(99) + "ab")
  expect parse("say" + " a".repeat(101)) fails :bad_remark
  expect parse("sayhello") fails :unknown_command
}

test "a remark may hold any printable ASCII, and no other byte" {
  for number in 0..256 {
    byte = [u8(number)]
    if 32 <= number <= 126 {
      expect parse(concat(["say a", byte, "b"])) == :say("a{Char(byte[0])}b")
    } else {
      expect parse(concat(["say a", byte, "b"])) fails :bad_remark
      expect parse(concat(["say ", byte, "b"])) fails :bad_remark
      expect parse(concat(["say a", byte])) fails :bad_remark
    }
  }
}

test "a command that `help` lists is known, however many words follow it" {
  usages =
    manual.help.lines().filter(line => not line.is_blank()).map(line => line.cut_text("  ").0)
  expect usages.size == 18
  for usage in usages {
    name = usage.cut(' ').0
    takes_words = usages.any(other => other.starts_with("{name} "))
    for count in 0..5 {
      line = name.upper_ascii() + " 1".repeat(count)
      if count > 0 and not takes_words {
        expect parse(line) fails refusal
          and refusal.explanation() == "`{name}` takes no other words."
      } else {
        _ = parse(line) catch refusal { expect refusal != :unknown_command }
      }
    }
  }
}
