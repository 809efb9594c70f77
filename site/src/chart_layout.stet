// Where the parts of a task's chart go. Weekdays run across it and finish dates run up it, so a
// task that slips climbs. An `x` is a percentage of the width, and a `y` is in pixels from the top.
import ../../share/task_card { DatedPost }
import ../../share/workdays { Workday }

pub data Frame { first_day: Workday, last_day: Workday, height: Int }

pub type Trend = level | later | earlier | done | dropped

pub data Dot { post: DatedPost, finish: Workday, trend: Trend }

// The finish dates at the bottom and the top of a chart.
pub data Scale { low: Int, high: Int, height: Int }

// Most charts span exactly this many days, so the same slip has the same slope on all of them.
const least_span = 6
const margin = 18
const label_height = 20

pub fn Frame.day_count(self) -> Int { @last_day - @first_day + 1 }
pub fn Frame.has(self, day: Workday) -> Bool { @first_day <= day <= @last_day }
pub fn Frame.column_width(self) -> F64 { 100.0 / F64(@day_count()) }
pub fn Frame.left(self, day: Workday) -> F64 { F64(day - @first_day) * @column_width() }
pub fn Frame.x(self, day: Workday) -> F64 { @left(day) + @column_width() / 2.0 }

// The days to name a month under. A chart of over two weeks may scroll, so it names one each week.
pub fn Frame.month_marks(self) -> List<Workday> {
  List.filled_by(@day_count(), i => Workday(@first_day + i)).filter(day => {
    day == @first_day
      or workdays.date_of(day).month != workdays.date_of(day - 1).month
      or (@day_count() > 10 and workdays.is_monday(day))
  })
}

pub fn dots_of(posts: [DatedPost], first_estimate: DatedPost) -> List<Dot> {
  var dots = List<Dot>()
  for post in posts {
    previous = dots.last()?.finish else first_estimate.finish()

    // Dropping a task implies no finish date, so its mark stays level with its neighbor.
    finish = if post.is_dropped { previous } else { post.finish() }
    dots.push(Dot { post, finish, trend: trend_of(post, finish - previous) })
  }

  dots
}

fn trend_of(post: DatedPost, moved: Int) -> Trend {
  if post.is_dropped { return :dropped }
  if post.days_left == 0 { return :done }
  if moved > 0 { :later } else if moved < 0 { :earlier } else { :level }
}

pub fn Scale.new(finishes: [Workday], height: Int) -> Scale {
  require finishes.size > 0

  (earliest, latest) = (finishes.min() else never, finishes.max() else never)
  low = earliest - max(0, least_span - (latest - earliest)) / 2
  Scale { low, high: max(latest, low + least_span), height }
}

pub fn Scale.y(self, finish: Workday) -> Int {
  margin + (@high - finish) * (@height - 2 * margin) / (@high - @low)
}

// Returns the dates that there's room to label, preferring those that come first in `wanted`.
pub fn Scale.labels(self, wanted: [Workday]) -> List<Workday> {
  var labels = List<Workday>()
  for finish in wanted {
    if labels.all(other => (@y(other) - @y(finish)).abs() >= label_height) { labels.push(finish) }
  }

  labels.sorted()
}
