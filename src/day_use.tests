type Width = Int where 0 <= it <= 40

// Some names begin or end with others, and the widths are on both sides of the limit on packing.
test "a row gives back each field's count, and 0 for any other name" (width: Width) {
  names = List.filled_by(42, i => "{i % 21}{"é 1".repeat(i / 21)}")
  row = DayUse(7, Map.of_pairs(List.filled_by(width, i => (names[i], i + 1))))
  expect row.count == 7 and row.count_of(none) == 7
  for at, name in names {
    expect row.count_of(name) == if at < width { at + 1 } else { 0 }
  }
}
