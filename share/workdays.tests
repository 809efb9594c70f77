// Scenes start on Monday, March 1, 2027, so tests give their dates as days of that month.
pub fn march(day: Int) -> Workday {
  on_or_after(time.Date.of(2027, 3, day) else panic("March has no such day"))
}

expect "{date_of(march(1) + 2)}" == "2027-03-03"
expect "{date_of(march(4) + 2)}" == "2027-03-08"
expect "{date_of(march(1) - 1)}" == "2027-02-26"
expect march(6) == march(8) and march(7) == march(8)
expect march(15) - march(1) == 10

test "a subtraction counts the weekdays that a walk through the calendar does" (
  start: u16,
  length: u8,
) {
  dates = List.filled_by(Int(length) + 1, i => time.Date.from_day_number(Int(start) + i))
  weekdays = dates[..Int(length)].count(date => date.weekday() <= 5)
  expect on_or_after(dates[Int(length)]) - on_or_after(dates[0]) == weekdays
}

test "Mondays are known" (day: Workday) { expect is_monday(day) == (date_of(day).weekday() == 1) }

test "a weekend's last weekday is the Friday before it" {
  last_days =
    [5, 6, 7, 8].map(day => on_or_before(time.Date.of(2027, 3, day) else panic("no such day")))
  expect last_days == [5, 5, 5, 8].map(day => Int(march(day)))
}

test "an estimate finishes on the working day after those that it uses up" (
  days_left: u8,
  off: List<u8>,
) {
  is_off = List.filled_by(600, day => off.any(it => Int(it) % 40 == day))
  working = List.filled_by(600, day => day).filter(day => not is_off[day])
  skipped = days_off_skipped(0, days_left, day => is_off[day])
  expect finish(0, days_left, skipped) == if days_left == 0 { 0 } else { working[days_left] }
}
