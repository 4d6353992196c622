import random

test "a line is the same however it arrives, and is cut short only if it stays too long" (
  seed: u32,
) {
  var rng = random.new(seed), sent = ""
  for _ in 0..6 {
    sent.add("a".repeat([0, 1020, 3000][rng.below(3)]))
    for _ in 0..rng.below(8) { sent.add(["b", "\r"][rng.below(2)]) }
    sent.add("\n")
  }

  var lines = Lines(), found = List<List<u8>>(), at = 0
  while at < sent.size {
    piece = sent.bytes[at..].first_items([1, 2, 511, 4096][rng.below(4)])
    found.append(lines.add(piece))
    at += piece.size
  }

  expect found.size == 6 and lines.add("unfinished").is_empty()
  for index, line in sent.lines() {
    expect line.bytes.starts_with(found[index])
    expect found[index].size == line.size or found[index].size > 1024
  }
}
