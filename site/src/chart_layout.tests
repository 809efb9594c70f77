import ../../share/workdays { march }

test "every date fits in the chart, and a later one is never lower" (first: u16, rest: List<u16>) {
  finishes: List<Workday> = ([first] + rest).map(finish => Int(finish))
  scale = Scale(finishes, 140)
  heights = finishes.sorted().map(finish => 140 - scale.y(finish))
  expect heights.all(height => margin <= height <= 140 - margin)
  expect heights == heights.sorted()
}

test "a label that would overlap a more important one is left out" {
  expect Scale([0, 100], 140).labels([99, 100, 0, 50, 1]) == [0, 50, 99]
}

fn months_named(first_day: Workday, days: Int) -> List<Text> {
  frame = Frame { first_day, last_day: first_day + days - 1, height: 140 }
  frame.month_marks().map(day => "{workdays.date_of(day)}")
}

test "a month is named where the chart or the month begins, and each week of a long chart" {
  expect months_named(march(1) - 3, 10) == ["2027-02-24", "2027-03-01"]
  expect months_named(march(2), 10) == ["2027-03-02"]
  expect months_named(march(23), 11) == ["2027-03-23", "2027-03-29", "2027-04-01", "2027-04-05"]
}
