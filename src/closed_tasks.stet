// How closed tasks turned out, beside their first estimates.
import calls { Edit }
import fields
import time
import server/backend { Tx, User }
import ../share/task_card { Progress, Status }
import ../share/workdays { Workday }
import ./access
import ./cards { card_without_notes }
import ./history
import ./progress
import ./rows { Task }
import ./state { State }
import ./task_details

// The numbers are in weekdays. `took` has those that ended with the task open, and don't show as
// off. A dropped task has no finish date, so it has no `took` or `slip`.
pub data ClosedTask {
  id: Text,
  title: Text,
  closed_by: Text,
  status: Status,
  closed_on: time.Date,
  first_estimate: Int?,  // none if a drop took its place
  took: Int?,
  slip: Int?,
}

pub ClosedTask is fields.Fields

// This keeps the query's work from growing with the team's history.
const max_listed = 500

export query latest(user: User, db: State) -> List<ClosedTask> {
  claim if succeeds {
    every row in result { is_outcome(db, row.id, row) }
  }

  claim if succeeds and history.tasks_match_posts(db) {
    every row in result { history.was_closed_by(db, row.id, row.closed_by) }
  }

  access.latest_closed(db, user, max_listed).map(((id, task)) => outcome_of(db, user, id, task))
}

fn outcome_of(db: State, user: User, id: Str, task: Task) -> ClosedTask {
  proved require db.tasks.row(id) == task
  claim is_outcome(db, id, result)

  card = card_without_notes(db, user, task.last_posted, id, task)
  (first, is_done) = (card.progress.first, card.progress.status is :done)
  prove every day: Workday {
    if day < task.last_posted {
      history.counts_toward_took(db, id, task.last_posted, day)
        == progress.counts_toward_took(card.posts, card.progress.missing, day)
    }
  }

  prove history.days_toward_took(db, id, first.day, task.last_posted)
    == progress.days_toward_took(card.posts, card.progress.missing, first.day, task.last_posted)
  ClosedTask {
    id,
    title: card.title,
    closed_by: card.posts[card.posts.size - 1].author,
    status: card.progress.status,
    closed_on: workdays.date_of(task.last_posted),
    first_estimate: if first.is_dropped { none } else { first.days_left },
    took: if is_done {
      progress.count_took(card.posts, card.progress.missing, first.day, task.last_posted)
    } else {
      none
    },
    slip: if is_done { card.progress.total_slip } else { none },
  }
}

spec fn is_outcome(db: State, id: Str, row: ClosedTask) -> Bool {
  db.tasks.row(id) is some(task)
    and row.id == id
    and row.title == task.title
    and row.closed_on == workdays.date_of(task.last_posted)
    and history.posted_last(db, id, row.closed_by)
    and any actual: Progress {
      (first, last) = (actual.first, task.last_posted)
      history.follows_latest_post(db, id, actual)
        and history.has_right_start(db, id, actual)
        and row.status == actual.status
        and (if first.is_dropped {
          row.first_estimate is none
        } else {
          row.first_estimate == first.days_left
        })
        and if actual.status is :done {
          row.slip == actual.total_slip
            and row.took == history.days_toward_took(db, id, first.day, last)
        } else {
          row.slip is none and row.took is none
        }
    }
}

// Nothing calls this. It proves that a hand-over makes no difference to the task's row in the list.
pub fn ignores_hand_over(
  user: User,
  edit db: State,
  edit tx: Tx,
  id: Text,
  owner: Edit<Text>,
) -> ProofOnly<Bool> {
  claim if succeeds { result }

  spec was = db
  before = outcome_of(db, user, id, access.task_to(db, user, :read, id))
  _ = task_details.hand_over(user, edit db, edit tx, id, owner)
  after = outcome_of(db, user, id, access.task_to(db, user, :read, id))
  spec last = (was.tasks.row(id) else never).last_posted
  proof history.closed_days_follow_rows(was, db, last)
  prove every day: Workday {
    history.counts_toward_took(db, id, last, day) == history.counts_toward_took(was, id, last, day)
  }

  prove every first: Workday {
    history.days_toward_took(db, id, first, last) == history.days_toward_took(was, id, first, last)
  }

  prove before.closed_by == after.closed_by and before.status == after.status
  prove before.first_estimate == after.first_estimate and before.slip == after.slip
  prove before.took == after.took
  proof_only(identical(before, after))
}
