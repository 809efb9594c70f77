// What a member posts each morning. Each mutation takes the day that its form was for, so that a
// screen left open overnight can't post yesterday's estimate as today's.
import calls { Edit }
import server/backend { Now, Tx, User }
import server/private_rows { Private }
import ../share/entries { Entry, Sentence, Title }
import ../share/task_card { Card }
import ../share/workdays { Workday }
import ./access
import ./cards { cards_of }
import ./days_off
import ./history
import ./rows { Post, Task }
import ./state { State }

pub data OwnStandup { today: Workday, zone: Text, cards: List<Card>, is_alone: Bool }

export query mine(user: User, db: State, now: Now) -> OwnStandup {
  today = db.calendar.today(now)
  tasks = access.own_tasks(db, user, today)
  OwnStandup {
    today,
    zone: db.calendar.zone,
    cards: cards_of(db, user, today, tasks),
    is_alone: db.names.size() == 1,
  }
}

// Tasks are never deleted, so one account could otherwise make the board too large to send.
const daily_limit = 200

export mutation add_task(
  user: User,
  edit db: State,
  edit tx: Tx,
  day: Workday,
  title: Title,
  entry: Entry,
) -> Text {
  claim if succeeds {
    db.tasks.row(result)?.title == title and history.has_entry(db, result, day, entry)
  }

  if db.posts.count_by(it => it.author_and_day, (user.id, day)) >= daily_limit {
    fail calls.invalid(
      "You've posted on {daily_limit} tasks today, so start this one at the next stand-up."
    )
  }

  id = tx.new_id()
  db.tasks.insert(id, Task { title, owner_id: user.id, is_open: true, last_posted: day })
  post_first_today(user, edit db, tx.now, id, day, entry)
  id
}

export mutation post(
  user: User,
  edit db: State,
  edit tx: Tx,
  id: Text,
  day: Workday,
  entry: Entry,
) {
  // The rules only say what's refused. This says that the owner's first post of the day never is.
  claim succeeds
    == ((old db).tasks.row(id)?.owner_id == user.id
      and day == (old db).calendar.today(tx.now)
      and (old db).tasks.row(id) is some(task)
      and task.last_posted <= day
      and not history.has_post(old db, id, day))
  claim if succeeds { history.has_entry(db, id, day, entry) }

  post_first_today(user, edit db, tx.now, id, day, entry)
}

export mutation correct(
  user: User,
  edit db: State,
  edit tx: Tx,
  id: Text,
  day: Workday,
  change: Edit<Entry>,
) -> Entry {
  claim if succeeds { history.post_on(db, id, day)?.entry == result }
  claim if succeeds { history.allows_for_days_off(db, id, day) }

  task = task_to_post_on(user, db, tx.now, id, day)
  posted = access.post_to_replace(db, user, id, day)
    else fail calls.not_found("You haven't posted on this task today.")
  entry = change.over(posted.entry)
  is_dropped = posted.is_dropped and entry.days_left == 0
  save(edit db, id, task, day, entry, is_dropped)
  entry
}

// Closes a task that won't be finished. The reason takes the place of today's post.
export mutation drop_task(
  user: User,
  edit db: State,
  edit tx: Tx,
  id: Text,
  day: Workday,
  reason: Sentence,
) {
  claim if succeeds {
    history.post_on(db, id, day) is some(saved)
      and saved.is_dropped
      and saved.entry.sentence == reason
  }

  task = task_to_post_on(user, db, tx.now, id, day)
  if not task.is_open { fail calls.invalid("That task is already closed.") }
  _ = access.post_to_replace(db, user, id, day)  // This refuses if that's someone else's.
  entry = Entry { sentence: reason, days_left: 0 }
  save(edit db, id, task, day, entry, is_dropped: true)
}

fn post_first_today(user: User, edit db: State, now: Moment, id: Str, day: Workday, entry: Entry) {
  task = task_to_post_on(user, db, now, id, day)
  if access.post_to_replace(db, user, id, day) is not none {
    fail calls.invalid("You've already posted on this task today. You can correct that post.")
  }

  save(edit db, id, task, day, entry, is_dropped: false)
}

fn task_to_post_on(user: User, db: State, now: Moment, id: Str, day: Workday) -> Task {
  task = access.task_to(db, user, :post, id)
  today = db.calendar.today(now)

  // The first release saved posts without closing the days before them. So if the clock has been
  // set back, one of those can be later than today.
  if day < max(today, task.last_posted) {
    fail calls.invalid("That day's stand-up has closed, so its posts can't be changed.")
  }

  if day > today { fail calls.invalid("That day's stand-up hasn't opened yet.") }
  task
}

fn save(edit db: State, id: Str, task: Task, day: Workday, entry: Entry, is_dropped: Bool) {
  require entry.days_left == 0 or not is_dropped
  claim history.post_on(db, id, day) is some(saved)
    and saved.entry == entry
    and saved.is_dropped == is_dropped
  claim history.allows_for_days_off(db, id, day)
  claim if history.tasks_match_posts(old db)
      and (old db).tasks.row(id) == task
      and task.last_posted <= day {
    history.tasks_match_posts(db)
  }

  skipped = days_off.skipped_by(db.bookings, task.owner_id, day, entry.days_left)
  db.tasks.put(id, Task { ..task, is_open: entry.days_left > 0, last_posted: day })
  db.posts.put((id, day), Private(task.owner_id, Post { entry, is_dropped, days_off: skipped }))
  db.calendar.close_days_before(day)
}
