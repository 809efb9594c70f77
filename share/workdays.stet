// A calendar without weekends. Weekdays are numbered in a row, so a Monday is one more than the
// Friday before it, and counting weekdays is a subtraction.
import time

// Workday 0 is Monday, December 29, 1969. The limits are those of `time.Date`.
pub type Workday = Int where -513_945 <= it <= 2_094_929

// `time` numbers its days from the Thursday of that week.
const thursday = 3

// Saturday and Sunday belong to the Monday that follows them.
pub fn on_or_after(date: time.Date) -> Workday { from_day_number(date.day_number()) }

// This is an Int, since the calendar's first two dates have no weekday before them.
pub fn on_or_before(date: time.Date) -> Int {
  on_or_after(date) - if date.weekday() <= 5 { 0 } else { 1 }
}

pub fn date_of(day: Workday) -> time.Date { time.Date.from_day_number(to_day_number(day)) }

// The finish date that an estimate implies. Two days left on Monday means Wednesday, or later by
// the days off that it skips.
pub fn finish(posted: Workday, days_left: Int, days_off: Int) -> Workday {
  posted + days_left + days_off
}

// An estimate uses up working days from the day that it's posted, and finishes on the next one
// after those. A 0 keeps its own day.
pub fn days_off_skipped(
  posted: Workday,
  days_left: Size,
  is_off: pure fn(Workday) -> Bool,
) -> Size {
  claim if days_left == 0 {
    result == 0
  } else {
    Workday.of(posted + days_left + result) is some(end)
      and not is_off(end)
      and range_list(posted, end).count(it => is_working(it, is_off)) == days_left
  }

  if days_left == 0 { return 0 }
  var day = posted, to_work = days_left
  while to_work > 0 or is_off(day) {
    invariant day >= posted
      and range_list(posted, day).count(it => is_working(it, is_off)) == days_left - to_work

    if not is_off(day) { to_work -= 1 }
    day += 1
  }

  day - posted - days_left
}

pub spec fn is_working(number: Int, is_off: pure fn(Workday) -> Bool) -> Bool {
  Workday.of(number) is some(day) and not is_off(day)
}

pub fn is_monday(day: Workday) -> Bool { day.floor_mod(5) == 0 }

fn from_day_number(number: time.DayNumber) -> Workday {
  since_monday = number + thursday
  5 * since_monday.floor_div(7) + min(since_monday.floor_mod(7), 5)
}

fn to_day_number(day: Workday) -> time.DayNumber {
  7 * day.floor_div(5) + day.floor_mod(5) - thursday
}

// January 3 and 4, 1970, which are days 2 and 3, were a Saturday and a Sunday.
spec fn is_weekend(number: Int) -> Bool { number.floor_mod(7) is 2 | 3 }

pub proof fn counts_only_weekdays(number: time.DayNumber, next: time.DayNumber) {
  require next == number + 1
  claim from_day_number(next) - from_day_number(number) == if is_weekend(number) { 0 } else { 1 }
}

pub proof fn is_a_weekday(day: Workday) {
  claim not is_weekend(to_day_number(day))
  claim from_day_number(to_day_number(day)) == day
}
