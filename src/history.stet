// What the saved rows say about a task, for claims. These look rows up by their keys, and share no
// code with the queries that they check.
import server/private_rows
import ../share/workdays { Workday }
import ./progress { Baseline, Progress }
import ./rows { Entry, Note, Post }
import ./state { Bookings, State }

pub spec fn post_on(db: State, id: Str, day: Workday) -> Post? {
  stored = try db.posts.row((id, day))
  stored.read(private_rows.read_as(stored.owner))
}

pub spec fn has_entry(db: State, id: Str, day: Workday, entry: Entry) -> Bool {
  post_on(db, id, day) is some(post) and post.entry == entry and not post.is_dropped
}

pub spec fn note_at(db: State, key: (Text, Text)) -> Note? {
  stored = try db.notes.row(key)
  stored.read(private_rows.read_as(stored.owner))
}

pub spec fn has_post(db: State, id: Str, day: Workday) -> Bool {
  db.posts.row((id, day)) is not none
}

// A drop implies no finish date, and every other post does.
spec fn has_estimate(db: State, id: Str, day: Workday) -> Bool {
  post_on(db, id, day) is some(post) and not post.is_dropped
}

spec fn is_latest_post(db: State, id: Str, day: Workday) -> Bool {
  has_post(db, id, day) and every other: Workday {
    if other > day { not has_post(db, id, other) }
  }
}

// The task's latest post has no days left, and `name` is its author's.
pub spec fn was_closed_by(db: State, id: Str, name: Str) -> Bool {
  any day: Workday {
    is_latest_post(db, id, day)
      and post_on(db, id, day)?.entry.days_left == 0
      and db.posts.row((id, day)) is some(stored)
      and name == (db.names.row(stored.owner) else "")
  }
}

spec fn finish_posted_on(db: State, id: Str, day: Workday) -> Int? {
  post = try post_on(db, id, day)
  day + post.entry.days_left + post.days_off
}

// Each post has a task, and each task's row says what its latest post does.
pub spec fn tasks_match_posts(db: State) -> Bool {
  (every id: Text {
    if db.tasks.row(id) is some(task) {
      post_on(db, id, task.last_posted) is some(post) and task.is_open == (post.entry.days_left > 0)
    }
  })
    and every id: Text {
      every day: Workday {
        if has_post(db, id, day) { db.tasks.row(id) is some(task) and day <= task.last_posted }
      }
    }
}

// No post or tick is dated after the calendar's earliest day.
pub spec fn has_closed_earlier_days(db: State) -> Bool {
  every day: Workday {
    if has_reached(db, day) { day <= db.calendar.earliest }
  }
}

// Once any task has a post or a tick, nothing from an earlier day is added, changed or removed.
// This asks neither the clock nor the calendar.
pub spec fn keeps_the_past(before: State, after: State) -> Bool {
  every day: Workday {
    if has_reached(before, day) {
      (every key: (Text, Workday) {
        if key.1 < day { identical(after.posts.row(key), before.posts.row(key)) }
      })
        and every key: (Text, Text) {
          (was, now) = (before.discussions.row(key), after.discussions.row(key))
          if (was?.day else day) < day or (now?.day else day) < day { was == now }
        }
    }
  }
}

spec fn has_reached(db: State, day: Workday) -> Bool {
  (any id: Text { has_post(db, id, day) })
    or any key: (Text, Text) { db.discussions.row(key)?.day == day }
}

// `State.rules` only lets a tick be saved if its id is the task's greatest.
spec fn is_last_discussion(db: State, id: Str, talk_id: Text) -> Bool {
  db.discussions.row((id, talk_id)) is not none and every other: Text {
    if other > talk_id { db.discussions.row((id, other)) is none }
  }
}

pub spec fn has_right_missing_days(db: State, id: Str, today: Workday, shown: Progress) -> Bool {
  every day: Workday {
    shown.missing.has(day) == (day < today and was_skipped(db, id, day))
  }
}

// An earlier post had days left, and there's been none since, up to the end of `day`.
spec fn was_skipped(db: State, id: Str, day: Workday) -> Bool {
  any last: Workday {
    last < day
      and post_on(db, id, last) is some(post)
      and post.entry.days_left > 0
      and every other: Workday {
        if last < other <= day { not has_post(db, id, other) }
      }
  }
}

// The task's latest posts have all said one or two days left, over three or more weekdays.
pub spec fn is_almost_done(db: State, id: Str) -> Bool {
  any days: Int { is_almost_done_for(db, id, days) }
}

// It's the longest such stretch, or 0 if there's none.
pub spec fn has_right_almost_done_days(db: State, id: Str, shown: Progress) -> Bool {
  (shown.almost_done_days == 0 or is_almost_done_for(db, id, shown.almost_done_days))
    and every days: Int {
      if is_almost_done_for(db, id, days) { days <= shown.almost_done_days }
    }
}

spec fn is_almost_done_for(db: State, id: Str, days: Int) -> Bool {
  days >= 3 and any first: Workday {
    has_post(db, id, first)
      and (any last: Workday { is_latest_post(db, id, last) and days == last - first + 1 })
      and every day: Workday {
        if day >= first and post_on(db, id, day) is some(post) { post.entry.days_left is 1 | 2 }
      }
  }
}

pub spec fn has_right_slip(db: State, id: Str, shown: Progress) -> Bool {
  follows_latest_post(db, id, shown)
    and is_baseline(db, id, shown.baseline)
    and shown.slip == shown.finish - shown.baseline.finish
}

// The finish date and the status are those of the task's latest saved post.
spec fn follows_latest_post(db: State, id: Str, shown: Progress) -> Bool {
  any day: Workday {
    is_latest_post(db, id, day)
      and post_on(db, id, day) is some(post)
      and shown.finish == day + post.entry.days_left + post.days_off
      and (shown.status is :open) == (post.entry.days_left > 0)
      and (shown.status is :dropped) == post.is_dropped
  }
}

// Slip is counted from the task's last saved discussion, or else from its first estimate.
spec fn is_baseline(db: State, id: Str, shown: Baseline) -> Bool {
  if shown.was_discussed {
    any talk_id: Text {
      is_last_discussion(db, id, talk_id)
        and db.discussions.row((id, talk_id)) is some(last)
        and shown.day == last.day
        and shown.finish == last.finish
    }
  } else {
    (every talk_id: Text { db.discussions.row((id, talk_id)) is none })
      and finish_posted_on(db, id, shown.day) == shown.finish
      and every day: Workday {
        if has_estimate(db, id, day) { has_estimate(db, id, shown.day) and shown.day <= day }
      }
  }
}

// ## Time off

pub spec fn is_on_leave(bookings: Bookings, person_id: Str, day: Int) -> Bool {
  any id: Text {
    bookings.row(id) is some(booking)
      and booking.kind is :leave(whose)
      and whose == person_id
      and booking.first <= day <= booking.last
  }
}

pub spec fn is_holiday(bookings: Bookings, day: Int) -> Bool {
  any id: Text {
    bookings.row(id) is some(booking)
      and booking.kind is :holiday(_)
      and booking.first <= day <= booking.last
  }
}
