import ../share/entries { DaysLeft }
import ../share/workdays { march }

// Each post is a day of March and the days left. Each discussion is a day and the finish date.
fn after(
  posts: [(Int, DaysLeft)],
  today: Int,
  discussions: [(Int, Int)] = [],
  off: [Int] = [],
) -> Progress {
  measure(
    posts.map(((date, days_left)) => DatedPost { day: march(date), days_left }),
    discussions.map(((date, finish)) => Discussion {
      day: march(date),
      finish: march(finish),
      lead_id: "lea",
    }),
    march(today),
    off.map(march),
  )
}

test "two days left all week is a slip of four" {
  stuck = after([(1, 2), (2, 2), (3, 2), (4, 2), (5, 2)], today: 5)
  expect stuck.finish == march(9) and stuck.slip == 4 and stuck.almost_done_days == 5
}

test "a countdown over a weekend stays level, and misses nothing" {
  healthy = after([(4, 3), (5, 2), (8, 1)], today: 9)
  expect healthy.finish == march(9) and healthy.slip == 0
  expect healthy.missing.is_empty() and healthy.quiet_days == 0 and healthy.almost_done_days == 0
}

test "a finish date that comes closer is a negative slip" {
  expect after([(1, 5), (2, 1)], today: 2).slip == -3
}

test "slip is counted from the last of several discussions" {
  discussed = after([(1, 2), (2, 3), (3, 4), (4, 4)], today: 4, discussions: [(2, 5), (3, 9)])
  expect discussed.slip == 1 and discussed.total_slip == 5
  expect discussed.baseline == Baseline { day: march(3), finish: march(9), was_discussed: true }
}

test "skipped days are missing, and don't move the finish date" {
  skipped = after([(1, 5), (3, 3)], today: 9)
  expect skipped.missing == [2, 4, 5, 8].map(march)
  expect skipped.quiet_days == 3 and skipped.slip == 0
}

test "today isn't missing, even if a fast clock has left a later post" {
  expect after([(1, 5), (22, 3)], today: 3).missing == [march(2)]
}

test "no day is missing while a task is closed" {
  done = after([(1, 1), (2, 0)], today: 9)
  expect done.status is :done and done.missing.is_empty() and done.quiet_days == 0
  expect after([(1, 1), (2, 0), (5, 3)], today: 9).missing == [march(8)]
}

test "being almost done is counted through skipped days, and ends with any other estimate" {
  expect after([(1, 3), (2, 2), (4, 1)], today: 4).almost_done_days == 3
  expect after([(1, 2), (2, 2), (3, 2), (4, each(0, 3))], today: 4).almost_done_days == 0
}

test "a day that shows as off isn't missing, quiet or almost done" {
  away = after([(1, 2), (4, 1)], today: 10, off: [2, 3, 8])
  expect away.missing == [5, 9].map(march) and away.quiet_days == 2 and away.almost_done_days == 0
  expect after([(1, 2), (4, 1)], today: 10, off: [3, 8]).almost_done_days == 3
}

// Each item is one weekday's post, or none if it was skipped.
test "the missing days are those that a day-by-day diary finds" (diary: List<DaysLeft?>) {
  var posts: List<DatedPost> = [DatedPost { day: 0, days_left: 1 }]
  var is_open = true, missing = List<Workday>()
  for i, said in diary {
    if said is some(days_left) {
      posts.push(DatedPost { day: i + 1, days_left })
      is_open = days_left > 0
    } else if is_open {
      missing.push(i + 1)
    }
  }

  expect measure(posts, [], diary.size + 1, []).missing == missing
}
