// How a task is going, worked out from its posts and discussions. Those have to be oldest
// first, and the claims on `cards.card_of` show that they are.
import ../share/task_card { Baseline, DatedPost, Progress, Status }
import ../share/workdays { Workday }
import ./rows { Discussion }

// A task with no more than this many days left sounds almost done.
const almost_done = 2

// `off` has those of the `skipped_days` that were days off.
pub fn measure(
  posts: [DatedPost],
  discussions: [Discussion],
  today: Workday,
  off: [Workday],
) -> Progress {
  require posts.size > 0
  proved require are_in_order(posts)
  claim result.finish == implied_by(posts[posts.size - 1])
  claim posts.has(result.first)
  claim every post in posts {
    post.is_dropped or (not result.first.is_dropped and result.first.day <= post.day)
  }

  claim result.total_slip == result.finish - implied_by(result.first)
  claim if discussions.is_empty() {
    result.slip == result.total_slip
  } else {
    result.slip == result.finish - discussions[discussions.size - 1].finish
  }

  claim result.slip == result.finish - result.baseline.finish
  claim result.baseline.was_discussed == (discussions.size > 0)
  claim if discussions.last() is some(last) {
    result.baseline.day == last.day and result.baseline.finish == last.finish
  } else {
    result.baseline.day == result.first.day and result.baseline.finish == implied_by(result.first)
  }

  // Nobody who counts down as fast as the days go by is told that their task is late, however many
  // posts they skip, unless a post allows for more days off than the first did.
  claim if (every post in posts {
    result.first.days_left - post.days_left >= post.day - result.first.day
      and post.days_off <= result.first.days_off
  }) {
    result.total_slip <= 0
  }

  // Each skipped day that isn't off is missing, and is counted once.
  claim every day: Workday {
    if day < today {
      result.missing.has(day) == (was_skipped(posts, day) and not off.has(day))
    }
  }

  claim every i in 1..result.missing.size { result.missing[i - 1] < result.missing[i] }

  claim result.off == off and is_longest_almost_done(posts, off, result.almost_done_days)

  // Nobody is blamed for a day on which they posted, or for one that hasn't ended.
  claim every post in posts { not result.missing.has(post.day) }
  claim every day in result.missing { posts[0].day < day < today }

  // A task that's dropped on its first day loses that day's estimate.
  first = posts[posts.find_where(post => not post.is_dropped) else 0]
  latest = posts[posts.size - 1]
  finish = latest.finish()
  baseline = baseline_of(first, discussions)
  missing = skipped_days(posts, today).filter(day => not off.has(day))
  Progress {
    status: status_after(latest),
    finish,
    first,
    baseline,
    slip: finish - baseline.finish,
    total_slip: finish - first.finish(),
    quiet_days: missing.count(day => day > latest.day),
    missing,
    off,
    almost_done_days: almost_done_days(posts, off),
  }
}

spec fn implied_by(post: DatedPost) -> Int { post.day + post.days_left + post.days_off }

// The oldest is first, and no two are from one day.
spec fn are_in_order(posts: [DatedPost]) -> Bool {
  every later in 0..posts.size {
    every earlier in 0..later { posts[earlier].day < posts[later].day }
  }
}

// An earlier post left the task open, and there's been none since, up to the end of `day`.
spec fn was_skipped(posts: [DatedPost], day: Int) -> Bool {
  any last in posts {
    last.day < day
      and last.days_left > 0
      and not last.is_dropped
      and every other in posts { not last.day < other.day <= day }
  }
}

fn status_after(post: DatedPost) -> Status {
  if post.is_dropped { :dropped } else if post.days_left == 0 { :done } else { :open }
}

fn baseline_of(first: DatedPost, discussions: [Discussion]) -> Baseline {
  match discussions.last() {
    some(last) => Baseline { day: last.day, finish: last.finish, was_discussed: true }
    none => Baseline { day: first.day, finish: first.finish(), was_discussed: false }
  }
}

// ## Skipped days

// The closed days on which the task was open and got no post.
pub fn skipped_days(posts: [DatedPost], today: Workday) -> List<Workday> {
  proved require are_in_order(posts)
  claim every day: Workday { result.has(day) == (day < today and was_skipped(posts, day)) }
  claim every i in 1..result.size { result[i - 1] < result[i] }

  var skipped = List<Workday>()
  for i, post in posts {
    invariant every day: Workday {
      skipped.has(day)
        == (day < today and (i == posts.size or day < posts[i].day) and was_skipped(posts, day))
    }

    skipped.append(days_skipped_after(post, min(posts.get(i + 1)?.day else today, today)))
  }

  skipped
}

// No post is due while a task is closed.
fn days_skipped_after(post: DatedPost, until: Workday) -> List<Workday> {
  claim every day: Workday {
    result.has(day) == (post.days_left > 0 and not post.is_dropped and post.day < day < until)
  }

  var skipped = List<Workday>()
  if status_after(post) is not :open { return skipped }
  for day in post.day + 1..until { skipped.push(day) }
  skipped
}

// ## The closed list's "Took"

// Counts the days from `first`, and before `until`, that ended with the task open and don't show as
// off. Each of those either has a post with days left, or is missing.
pub fn count_took(posts: [DatedPost], missing: [Workday], first: Workday, until: Workday) -> Int {
  claim result == days_toward_took(posts, missing, first, until)

  counting = Set.of(posts.filter(post => post.days_left > 0).map(post => post.day) + missing)
  prove every day: Workday { counting.has(day) == counts_toward_took(posts, missing, day) }
  var count = 0
  for day in first..until {
    invariant count == days_toward_took(posts, missing, first, day)

    if counting.has(day) { count += 1 }
  }

  count
}

pub spec fn days_toward_took(
  posts: [DatedPost],
  missing: [Workday],
  first: Int,
  until: Int,
) -> Int {
  range_list(first, until)
    .count(it => Workday.of(it) is some(day) and counts_toward_took(posts, missing, day))
}

// A day that shows as off has no post and isn't missing, so it doesn't count.
pub spec fn counts_toward_took(posts: [DatedPost], missing: [Workday], day: Workday) -> Bool {
  missing.has(day) or any post in posts { post.day == day and post.days_left > 0 }
}

// ## Almost done

// Counts the days from `first`, and before `until`, that don't show as off.
fn count_toward_almost_done(first: Workday, until: Workday, off: [Workday]) -> Int {
  claim result == days_toward_almost_done(first, until, off)

  var count = 0
  for day in first..until {
    invariant count == days_toward_almost_done(first, day, off)

    if not off.has(day) { count += 1 }
  }

  count
}

pub spec fn days_toward_almost_done(first: Int, until: Int, off: [Workday]) -> Int {
  range_list(first, until).count(it => workdays.is_working(it, day => off.has(day)))
}

pub proof fn later_start_counts_less(first: Int, later: Int, until: Int, off: [Workday]) {
  require first <= later <= until
  claim days_toward_almost_done(later, until, off) <= days_toward_almost_done(first, until, off)

  range_list_join(first, later, until)
}

// Returns how many weekdays the latest posts have been saying "almost done" over, apart from those
// that show as off. It's 0 until that's longer than an honest countdown could take.
fn almost_done_days(posts: [DatedPost], off: [Workday]) -> Int {
  proved require are_in_order(posts)
  claim is_longest_almost_done(posts, off, result)

  last_other = posts.find_last_where(post => not 1 <= post.days_left <= almost_done)
  run_start = posts.get(last_other.map(at => at + 1) else 0) else return 0
  days = count_toward_almost_done(run_start.day, posts[posts.size - 1].day, off) + 1
  prove every post in posts {
    if post.day >= run_start.day {
      days_toward_almost_done(post.day, posts[posts.size - 1].day, off) < days
    }
  } by {
    later_start_counts_less(run_start.day, post.day, posts[posts.size - 1].day, off)
  }

  if days > almost_done { days } else { 0 }
}

spec fn is_longest_almost_done(posts: [DatedPost], off: [Workday], days: Int) -> Bool {
  (days == 0
      or days >= 3 and any start in posts {
        starts_stretch(posts, start)
          and days == days_toward_almost_done(start.day, posts[posts.size - 1].day, off) + 1
      })
    and every start in posts {
      length = days_toward_almost_done(start.day, posts[posts.size - 1].day, off) + 1
      if starts_stretch(posts, start) and length >= 3 { length <= days }
    }
}

pub spec fn starts_stretch(posts: [DatedPost], start: DatedPost) -> Bool {
  every post in posts {
    if post.day >= start.day { post.days_left is 1 | 2 }
  }
}
