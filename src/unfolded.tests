test "every cell is drawn once, under its letter and beside its number" {
  lines = draw(name).lines().map(line => "{line}")
  expect Set.of(boulder.cells.map(name)).size == 216
  for cell in boulder.cells {
    label = name(cell)
    line = lines.first_where(each => each[..2].trim() == label[1..]) else panic("no such row")
    at = lines[0].find(label[0]) else panic("no such column")
    expect line[at - 1..at + 2].trim() == label
  }
}

test "the map fits a terminal of 80 columns" {
  expect draw(name).lines().all(line => line.size < 80)
}
