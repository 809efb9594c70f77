test "every date fits in the chart, and a later one is never lower" (first: u16, rest: List<u16>) {
  finishes: List<Workday> = ([first] + rest).map(finish => Int(finish))
  scale = Scale(finishes, 140)
  heights = finishes.sorted().map(finish => 140 - scale.y(finish))
  expect heights.all(height => margin <= height <= 140 - margin)
  expect heights == heights.sorted()
}

test "a label that would overlap a more important one is left out" {
  expect Scale([0, 100], 140).labels([99, 100, 0, 50, 1]) == [0, 50, 99]
}
