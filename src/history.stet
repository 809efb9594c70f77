// What the saved rows say about a task, for claims. These look rows up by their keys, and share no
// code with the queries that they check.
import server/private_rows
import ../share/entries { Entry, Note }
import ../share/task_card { Baseline, Progress }
import ../share/workdays { Workday }
import ./rows { Booking, Post, TimeOff }
import ./state { Bookings, PastOwners, State }

pub spec fn post_on(db: State, id: Str, day: Workday) -> Post? {
  stored = try db.posts.row((id, day))
  stored.read(private_rows.read_as(stored.owner))
}

pub spec fn has_entry(db: State, id: Str, day: Workday, entry: Entry) -> Bool {
  post_on(db, id, day) is some(post) and post.entry == entry and not post.is_dropped
}

pub spec fn note_at(db: State, key: (Text, Text)) -> Note? {
  stored = try db.notes.row(key)
  stored.read(private_rows.read_as(stored.owner))
}

pub spec fn has_post(db: State, id: Str, day: Workday) -> Bool {
  db.posts.row((id, day)) is not none
}

// A drop implies no finish date, and every other post does.
spec fn has_estimate(db: State, id: Str, day: Workday) -> Bool {
  post_on(db, id, day) is some(post) and not post.is_dropped
}

pub spec fn is_latest_post(db: State, id: Str, day: Workday) -> Bool {
  has_post(db, id, day) and every other: Workday {
    if other > day { not has_post(db, id, other) }
  }
}

// The task's latest post has no days left, and `name` is its author's.
pub spec fn was_closed_by(db: State, id: Str, name: Str) -> Bool {
  any day: Workday {
    is_latest_post(db, id, day)
      and post_on(db, id, day)?.entry.days_left == 0
      and db.posts.row((id, day)) is some(stored)
      and name == (db.names.row(stored.owner) else "")
  }
}

pub spec fn posted_last(db: State, id: Str, name: Str) -> Bool {
  any day: Workday {
    is_latest_post(db, id, day)
      and db.posts.row((id, day)) is some(stored)
      and name == (db.names.row(stored.owner) else "")
  }
}

pub spec fn finish_posted_on(db: State, id: Str, day: Workday) -> Int? {
  post = try post_on(db, id, day)
  day + post.entry.days_left + post.days_off
}

// Each post has a task, and each task's row says what its latest post does.
pub spec fn tasks_match_posts(db: State) -> Bool {
  (every id: Text {
    if db.tasks.row(id) is some(task) {
      post_on(db, id, task.last_posted) is some(post) and task.is_open == (post.entry.days_left > 0)
    }
  })
    and every id: Text {
      every day: Workday {
        if has_post(db, id, day) { db.tasks.row(id) is some(task) and day <= task.last_posted }
      }
    }
}

// No post or tick is dated after the calendar's earliest day.
pub spec fn has_closed_earlier_days(db: State) -> Bool {
  every day: Workday {
    if has_reached(db, day) { day <= db.calendar.earliest }
  }
}

// Once any task has a post or a tick, nothing from an earlier day is added, changed or removed.
// This asks neither the clock nor the calendar.
pub spec fn keeps_the_past(before: State, after: State) -> Bool {
  every day: Workday {
    if has_reached(before, day) {
      (every key: (Text, Workday) {
        if key.1 < day { identical(after.posts.row(key), before.posts.row(key)) }
      })
        and every key: (Text, Text) {
          (was, now) = (before.discussions.row(key), after.discussions.row(key))
          if (was?.day else day) < day or (now?.day else day) < day { was == now }
        }
    }
  }
}

spec fn has_reached(db: State, day: Workday) -> Bool {
  (any id: Text { has_post(db, id, day) })
    or any key: (Text, Text) { db.discussions.row(key)?.day == day }
}

// ## Skipped days

pub spec fn has_right_missing_days(db: State, id: Str, today: Workday, shown: Progress) -> Bool {
  every day: Workday {
    shown.missing.has(day) == shows_as_missing(db, id, today, day)
      and shown.off.has(day) == shows_as_off(db, id, today, day)
  }
}

spec fn shows_as_missing(db: State, id: Str, today: Workday, day: Workday) -> Bool {
  day < today and was_skipped(db, id, day) and not was_day_off(db, id, day)
}

pub spec fn shows_as_off(db: State, id: Str, today: Workday, day: Workday) -> Bool {
  day < today and was_skipped(db, id, day) and was_day_off(db, id, day)
}

// An earlier post had days left, and there's been none since, up to the end of `day`.
pub spec fn was_skipped(db: State, id: Str, day: Workday) -> Bool {
  any last: Workday {
    last < day
      and post_on(db, id, last) is some(post)
      and post.entry.days_left > 0
      and every other: Workday {
        if last < other <= day { not has_post(db, id, other) }
      }
  }
}

// ## Almost done

// The task's latest posts have all said one or two days left, over three or more weekdays that
// don't show as off.
pub spec fn is_almost_done(db: State, id: Str, today: Workday) -> Bool {
  any days: Int { is_almost_done_for(db, id, today, days) }
}

// It's the longest such stretch, or 0 if there's none.
pub spec fn has_right_almost_done_days(
  db: State,
  id: Str,
  today: Workday,
  shown: Progress,
) -> Bool {
  (shown.almost_done_days == 0 or is_almost_done_for(db, id, today, shown.almost_done_days))
    and every days: Int {
      if is_almost_done_for(db, id, today, days) { days <= shown.almost_done_days }
    }
}

spec fn is_almost_done_for(db: State, id: Str, today: Workday, days: Int) -> Bool {
  days >= 3 and any first: Workday {
    is_almost_done_from(db, id, first)
      and (any last: Workday {
        is_latest_post(db, id, last)
          and days == days_toward_almost_done(db, id, today, first, last) + 1
      })
  }
}

pub spec fn is_almost_done_from(db: State, id: Str, first: Workday) -> Bool {
  has_post(db, id, first) and every day: Workday {
    if day >= first and post_on(db, id, day) is some(post) { post.entry.days_left is 1 | 2 }
  }
}

// Counts from `first` until just before `last`, leaving out the days that show as off.
pub spec fn days_toward_almost_done(
  db: State,
  id: Str,
  today: Workday,
  first: Workday,
  last: Workday,
) -> Int {
  range_list(first, last)
    .count(it => workdays.is_working(it, day => shows_as_off(db, id, today, day)))
}

// ## The closed list's "Took"

// Counts from `first` until just before `last`.
pub spec fn days_toward_took(db: State, id: Str, first: Workday, last: Workday) -> Int {
  range_list(first, last)
    .count(it => Workday.of(it) is some(day) and counts_toward_took(db, id, last, day))
}

pub spec fn counts_toward_took(db: State, id: Str, today: Workday, day: Workday) -> Bool {
  was_open_as_day_ended(db, id, day) and not shows_as_off(db, id, today, day)
}

// By the end of `day`, the task's latest post had days left.
spec fn was_open_as_day_ended(db: State, id: Str, day: Workday) -> Bool {
  any last: Workday {
    last <= day
      and post_on(db, id, last) is some(post)
      and post.entry.days_left > 0
      and every other: Workday {
        if last < other <= day { not has_post(db, id, other) }
      }
  }
}

// ## Slip

pub spec fn has_right_slip(db: State, id: Str, shown: Progress) -> Bool {
  follows_latest_post(db, id, shown)
    and is_baseline(db, id, shown.baseline)
    and shown.slip == shown.finish - shown.baseline.finish
}

// `first` is the task's first estimate, if it has one, and the total slip is counted from that.
pub spec fn has_right_start(db: State, id: Str, shown: Progress) -> Bool {
  post_on(db, id, shown.first.day) is some(post)
    and shown.first.days_left == post.entry.days_left
    and shown.first.is_dropped == post.is_dropped
    and finish_posted_on(db, id, shown.first.day) == shown.finish - shown.total_slip
    and every day: Workday {
      if has_estimate(db, id, day) { not post.is_dropped and shown.first.day <= day }
    }
}

// The finish date and the status are those of the task's latest saved post.
pub spec fn follows_latest_post(db: State, id: Str, shown: Progress) -> Bool {
  any day: Workday {
    is_latest_post(db, id, day)
      and post_on(db, id, day) is some(post)
      and shown.finish == day + post.entry.days_left + post.days_off
      and (shown.status is :open) == (post.entry.days_left > 0)
      and (shown.status is :dropped) == post.is_dropped
  }
}

// Slip is counted from the task's last saved discussion, or else from its first estimate.
spec fn is_baseline(db: State, id: Str, shown: Baseline) -> Bool {
  if shown.was_discussed {
    any discussion_id: Text {
      is_last_discussion(db, id, discussion_id)
        and db.discussions.row((id, discussion_id)) is some(last)
        and shown.day == last.day
        and shown.finish == last.finish
    }
  } else {
    (every discussion_id: Text { db.discussions.row((id, discussion_id)) is none })
      and finish_posted_on(db, id, shown.day) == shown.finish
      and every day: Workday {
        if has_estimate(db, id, day) { has_estimate(db, id, shown.day) and shown.day <= day }
      }
  }
}

// `State.rules` only lets a tick be saved if its id is the task's greatest.
spec fn is_last_discussion(db: State, id: Str, discussion_id: Text) -> Bool {
  db.discussions.row((id, discussion_id)) is not none and every other: Text {
    if other > discussion_id { db.discussions.row((id, other)) is none }
  }
}

// ## Time off

pub spec fn is_on_leave(bookings: Bookings, person_id: Str, day: Int) -> Bool {
  any id: Text {
    bookings.row(id) is some(booking)
      and booking.kind is :leave(whose)
      and whose == person_id
      and booking.first <= day <= booking.last
  }
}

pub spec fn is_holiday(bookings: Bookings, day: Int) -> Bool {
  any id: Text {
    bookings.row(id) is some(booking)
      and booking.kind is :holiday(_)
      and booking.first <= day <= booking.last
  }
}

pub spec fn is_day_off(bookings: Bookings, person_id: Str, day: Int) -> Bool {
  is_holiday(bookings, day) or is_on_leave(bookings, person_id, day)
}

// No weekday is in two of one person's leave bookings, or in two holidays.
pub spec fn has_no_day_booked_twice(bookings: Bookings) -> Bool {
  every id: Text {
    if bookings.row(id) is some(booking) { overlaps_no_other(bookings, id, booking) }
  }
}

pub spec fn overlaps_no_other(bookings: Bookings, id: Str, booking: Booking) -> Bool {
  every other_id: Text {
    if other_id != id
        and bookings.row(other_id) is some(other)
        and are_alike(booking.kind, other.kind) {
      booking.last < other.first or other.last < booking.first
    }
  }
}

// They're one person's leave, or both are holidays.
pub spec fn are_alike(kind: TimeOff, other: TimeOff) -> Bool {
  kind == other or (kind is :holiday(_) and other is :holiday(_))
}

// Counts from `first` until just before `until`.
pub spec fn working_days(bookings: Bookings, person_id: Str, first: Int, until: Int) -> Int {
  range_list(first, until).count(day => not is_day_off(bookings, person_id, day))
}

// It's a working day, and the estimate has used up all those before it. A 0 keeps its own day.
pub spec fn is_finish(
  bookings: Bookings,
  person_id: Str,
  day: Int,
  days_left: Int,
  finish: Int,
) -> Bool {
  if days_left == 0 { return finish == day }
  not is_day_off(bookings, person_id, finish)
    and working_days(bookings, person_id, day, finish) == days_left
}

// The post's finish date is right for its author's days off, as they are now.
pub spec fn allows_for_days_off(db: State, id: Str, day: Workday) -> Bool {
  db.posts.row((id, day)) is some(stored)
    and post_on(db, id, day) is some(post)
    and is_finish(
      db.bookings,
      stored.owner,
      day,
      post.entry.days_left,
      day + post.entry.days_left + post.days_off,
    )
}

// A day goes with the next saved row, or with the present owner if there's none.
pub spec fn is_owner_on(
  past: PastOwners,
  id: Str,
  present_id: Str,
  day: Workday,
  person_id: Str,
) -> Bool {
  (any next: Workday {
    next >= day and past.row((id, next)) == person_id and every other: Workday {
      if day <= other < next { past.row((id, other)) is none }
    }
  })
    or (person_id == present_id and every other: Workday {
      if other >= day { past.row((id, other)) is none }
    })
}

pub proof fn saved_owner_stays(
  was: PastOwners,
  now: PastOwners,
  id: Text,
  old_id: Str,
  new_id: Str,
  saved_day: Workday,
) {
  require now.differs_only_at(was, (id, saved_day))
  require now.row((id, saved_day)) is some(saved) and is_owner_on(was, id, old_id, saved_day, saved)
  claim every day: Workday {
    every person_id: Text {
      if day <= saved_day {
        is_owner_on(now, id, new_id, day, person_id) == is_owner_on(was, id, old_id, day, person_id)
      }
    }
  }
}

pub spec fn was_off_for_owner(
  bookings: Bookings,
  past: PastOwners,
  id: Str,
  present_id: Str,
  day: Workday,
) -> Bool {
  any person_id: Text {
    is_owner_on(past, id, present_id, day, person_id) and is_day_off(bookings, person_id, day)
  }
}

spec fn was_day_off(db: State, id: Str, day: Workday) -> Bool {
  db.tasks.row(id) is some(task)
    and was_off_for_owner(db.bookings, db.past_owners, id, task.owner_id, day)
}

// Each post that was added or changed allows for the days off that its author has.
pub spec fn dates_new_posts(before: State, after: State) -> Bool {
  every id: Text {
    every day: Workday {
      identical(after.posts.row((id, day)), before.posts.row((id, day)))
        or allows_for_days_off(after, id, day)
    }
  }
}

// No closed day of any task starts or stops showing as missing, or as off.
pub spec fn keeps_closed_days(before: State, after: State, today: Workday) -> Bool {
  every id: Text {
    every day: Workday {
      if before.tasks.row(id) is not none {
        shows_as_missing(after, id, today, day) == shows_as_missing(before, id, today, day)
          and shows_as_off(after, id, today, day) == shows_as_off(before, id, today, day)
      }
    }
  }
}

// What decides that is the posts, the bookings and the owners, as they were on the closed days.
pub spec fn keeps_closed_rows(before: State, after: State, today: Workday) -> Bool {
  (every id: Text {
    every day: Workday {
      if day < today {
        identical(after.posts.row((id, day)), before.posts.row((id, day)))
      }
    }
  })
    and (every id: Text {
      every day: Workday {
        if day < today {
          booked_on(after.bookings, id, day) == booked_on(before.bookings, id, day)
        }
      }
    })
    and every id: Text {
      if before.tasks.row(id) is some(was) {
        after.tasks.row(id) is some(task) and every day: Workday {
          every person_id: Text {
            if day < today {
              is_owner_on(after.past_owners, id, task.owner_id, day, person_id)
                == is_owner_on(before.past_owners, id, was.owner_id, day, person_id)
            }
          }
        }
      }
    }
}

spec fn booked_on(bookings: Bookings, id: Str, day: Workday) -> TimeOff? {
  booking = try bookings.row(id)
  if booking.first <= day <= booking.last { booking.kind } else { none }
}

pub proof fn closed_days_follow_rows(before: State, after: State, today: Workday) {
  claim if keeps_closed_rows(before, after, today) { keeps_closed_days(before, after, today) }

  if not keeps_closed_rows(before, after, today) { return }
  prove every id: Text {
    every day: Workday {
      if day < today { was_skipped(after, id, day) == was_skipped(before, id, day) }
    }
  }

  prove every day: Workday {
    if day < today {
      is_holiday(after.bookings, day) == is_holiday(before.bookings, day)
    }
  }

  prove every person_id: Text {
    every day: Workday {
      if day < today {
        is_on_leave(after.bookings, person_id, day) == is_on_leave(before.bookings, person_id, day)
      }
    }
  }

  prove every id: Text {
    every day: Workday {
      if day < today and before.tasks.row(id) is not none {
        was_day_off(after, id, day) == was_day_off(before, id, day)
      }
    }
  }
}

// Someone who has counted down by one each working day since an earlier post, and made neither on a
// day off, has the same finish date, so long as their days off are the same.
pub proof fn countdown_stays_level(
  then: State,
  now: State,
  id: Str,
  person_id: Str,
  first_day: Workday,
  day: Workday,
) {
  require then.posts.row((id, first_day))?.owner == person_id
    and now.posts.row((id, day))?.owner == person_id
  require allows_for_days_off(then, id, first_day) and allows_for_days_off(now, id, day)
  require every any_day: Int {
    is_day_off(then.bookings, person_id, any_day) == is_day_off(now.bookings, person_id, any_day)
  }

  require first_day < day
    and not is_day_off(now.bookings, person_id, first_day)
    and not is_day_off(now.bookings, person_id, day)
  require post_on(then, id, first_day) is some(first)
    and post_on(now, id, day) is some(later)
    and later.entry.days_left
      == first.entry.days_left - working_days(now.bookings, person_id, first_day, day)
  claim finish_posted_on(now, id, day) == finish_posted_on(then, id, first_day)

  (old_finish, new_finish) =
    (finish_posted_on(then, id, first_day) else never, finish_posted_on(now, id, day) else never)
  prove working_days(then.bookings, person_id, first_day, old_finish)
    == working_days(now.bookings, person_id, first_day, old_finish)
  range_list_join(first_day, day, new_finish)
  if old_finish < new_finish {
    passes_a_working_day(now.bookings, person_id, first_day, old_finish, new_finish)
  }

  if new_finish < old_finish {
    passes_a_working_day(now.bookings, person_id, first_day, new_finish, old_finish)
  }
}

proof fn passes_a_working_day(
  bookings: Bookings,
  person_id: Str,
  first: Int,
  day: Int,
  later: Int,
) {
  require first <= day < later and not is_day_off(bookings, person_id, day)
  claim working_days(bookings, person_id, first, day)
    < working_days(bookings, person_id, first, later)

  range_list_join(first, day, later)
}
