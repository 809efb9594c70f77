// Fills in a task's card from the saved rows.
import server/backend { User }
import ../share/task_card { Card, DatedPost, ShownDiscussion }
import ../share/workdays { Workday }
import ./access
import ./account
import ./days_off
import ./history
import ./progress
import ./rows { Task }
import ./state { State }

pub fn card_of(db: State, user: User, today: Workday, id: Str, task: Task) -> Card {
  proved require db.tasks.row(id) == task
  claim result.id == id and result.owner_id == task.owner_id
  claim history.has_right_slip(db, id, result.progress)
  claim history.has_right_missing_days(db, id, today, result.progress)
  claim history.has_right_almost_done_days(db, id, today, result.progress)

  with_notes(db, user, card_without_notes(db, user, today, id, task))
}

// The notes are added last, so that the proofs in privacy.stet needn't look at the rest.
fn with_notes(db: State, user: User, take card: Card) -> Card {
  card.discussions = card.discussions.map(it => ShownDiscussion {
    ..it,
    note: access.note(db, user, card.id, it.id),
  })

  card
}

pub fn card_without_notes(db: State, user: User, today: Workday, id: Str, task: Task) -> Card {
  proved require db.tasks.row(id) == task
  claim result.title == task.title
    and history.posted_last(db, id, result.posts[result.posts.size - 1].author)
  claim history.has_right_start(db, id, result.progress)
  claim result.id == id and result.owner_id == task.owner_id
  claim history.has_right_slip(db, id, result.progress)
  claim history.has_right_missing_days(db, id, today, result.progress)
  claim history.has_right_almost_done_days(db, id, today, result.progress)

  saved = access.posts(db, user, id)
  posts = saved.map(((day, author_id, post)) => DatedPost {
    day,
    days_left: post.entry.days_left,
    days_off: post.days_off,
    is_dropped: post.is_dropped,
    sentence: post.entry.sentence,
    author: account.name_of(db, author_id),
  })

  discussion_rows = access.discussions(db, user, id)
  discussions = discussion_rows.map(((discussion_id, discussion)) => ShownDiscussion {
    id: discussion_id,
    day: discussion.day,
    finish: discussion.finish,
    lead: account.name_of(db, discussion.lead_id),
    note: none,
  })

  skipped = progress.skipped_days(posts, today)
  off = days_off.of_task(db.bookings, db.past_owners, id, task.owner_id, skipped)
  prove every day: Workday {
    skipped.has(day) == (day < today and history.was_skipped(db, id, day))
  }

  prove every day: Workday { off.has(day) == history.shows_as_off(db, id, today, day) }
  prove every first: Workday {
    every last: Workday {
      history.days_toward_almost_done(db, id, today, first, last)
        == progress.days_toward_almost_done(first, last, off)
    }
  }

  prove every last: Workday {
    if history.is_latest_post(db, id, last) { last == posts[posts.size - 1].day }
  }

  prove every first: Workday {
    if history.is_almost_done_from(db, id, first) {
      any start in posts { start.day == first and progress.starts_stretch(posts, start) }
    }
  }

  Card {
    id,
    title: task.title,
    owner_id: task.owner_id,
    owner: account.name_of(db, task.owner_id),
    progress: progress.measure(posts, discussion_rows.map(row => copy row.1), today, off),
    holidays: days_off.holiday_names(db.bookings, off),
    posts,
    discussions,
    back_on: if task.is_open { days_off.back_on(db.bookings, task.owner_id, today) } else { none },
    todays_entry: saved
      .last_where(((day, _, _)) => day == today)
      .map(((_, _, post)) => copy post.entry),
    may_post: access.may_post(db, user, id, task, today),
  }
}

pub fn cards_of(db: State, user: User, today: Workday, tasks: [(Text, Task)]) -> List<Card> {
  proved require every row in tasks { db.tasks.row(row.0) == row.1 }

  cards_without_notes(db, user, today, tasks).map(card => with_notes(db, user, card))
}

fn cards_without_notes(db: State, user: User, today: Workday, tasks: [(Text, Task)]) -> List<Card> {
  proved require every row in tasks { db.tasks.row(row.0) == row.1 }

  tasks.map(((id, task)) => card_without_notes(db, user, today, id, task))
}

// Nothing calls this. As a claim on `cards_of`, it would get in the way of privacy.stet's proofs.
pub fn listed_cards_are_right(
  db: State,
  user: User,
  today: Workday,
  tasks: [(Text, Task)],
) -> ProofOnly<Bool> {
  proved require every row in tasks { db.tasks.row(row.0) == row.1 }
  claim result

  cards = cards_of(db, user, today, tasks)
  spec plain = cards_without_notes(db, user, today, tasks)
  prove every card in plain { history.has_right_slip(db, card.id, card.progress) }
  proof_only(
    every card in cards {
      history.has_right_slip(db, card.id, card.progress)
        and history.has_right_missing_days(db, card.id, today, card.progress)
        and history.has_right_almost_done_days(db, card.id, today, card.progress)
    }
  )
}
