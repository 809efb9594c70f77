// How the screens put days and estimates into words.
import locale
import ../../share/task_card { DatedPost }
import ../../share/workdays { Workday }

// As in "Wed, Mar 3", or "Mon, Feb 14, 2028" in another year than today's.
pub fn short_date(day: Workday, today: Workday) -> Text {
  date = workdays.date_of(day)
  rest = locale.date(date, if is_this_year(day, today) { :month_and_day } else { :medium })
  "{locale.date(date, :short_weekday)}, {rest}"
}

pub fn is_this_year(day: Workday, today: Workday) -> Bool {
  workdays.date_of(day).year == workdays.date_of(today).year
}

pub fn long_date(day: Workday) -> Text { locale.date(workdays.date_of(day), :full) }

pub fn days(count: Int) -> Text { count.with_noun("day", "days") }

pub fn estimate(post: DatedPost) -> Text {
  if post.is_dropped { return "Dropped" }
  if post.days_left == 0 { "Done" } else { "{days(post.days_left)} left" }
}

// As in "Mon, Mar 15, allowing for 5 days off".
pub fn finish_date(post: DatedPost, today: Workday) -> Text {
  date = short_date(post.finish(), today)
  if post.days_off == 0 { date } else { "{date}, allowing for {days(post.days_off)} off" }
}

// How far a finish date has moved, as in "2 days later".
pub fn shift(weekdays: Int) -> Text {
  "{days(weekdays.abs())} {if weekdays > 0 { "later" } else { "earlier" }}"
}
