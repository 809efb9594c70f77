// How closed tasks turned out, beside their first estimates.
import calls { Edit }
import fields
import time
import server/backend { Tx, User }
import ../share/workdays
import ./access
import ./cards { card_of }
import ./history
import ./progress { Status }
import ./rows { Task }
import ./state { State }
import ./task_details

// The numbers are in weekdays, and `took` leaves out those that show as off. A dropped task has no
// finish date, so it has no `took` or `slip`.
pub data ClosedTask {
  id: Text,
  title: Text,
  closed_by: Text,
  status: Status,
  closed_on: time.Date,
  first_estimate: Int?,  // none if a drop took its place
  took: Int?,
  slip: Int?,
}

pub ClosedTask is fields.Fields

// This keeps the query's work from growing with the team's history.
const max_listed = 500

export query latest(user: User, db: State) -> List<ClosedTask> {
  claim if succeeds and history.tasks_match_posts(db) {
    every row in result { history.was_closed_by(db, row.id, row.closed_by) }
  }

  access.latest_closed(db, user, max_listed).map(((id, task)) => outcome_of(db, user, id, task))
}

fn outcome_of(db: State, user: User, id: Str, task: Task) -> ClosedTask {
  card = card_of(db, user, task.last_posted, id, task)
  (first, is_done) = (card.progress.first, card.progress.status is :done)
  ClosedTask {
    id,
    title: card.title,
    closed_by: card.posts[card.posts.size - 1].author,
    status: card.progress.status,
    closed_on: workdays.date_of(task.last_posted),
    first_estimate: if first.is_dropped { none } else { first.days_left },
    took: if is_done {
      progress.days_not_off(first.day, task.last_posted, card.progress.off)
    } else {
      none
    },
    slip: if is_done { card.progress.total_slip } else { none },
  }
}

// Nothing calls this. It proves that a hand-over makes no difference to the task's row in the list.
pub fn ignores_hand_over(
  user: User,
  edit db: State,
  edit tx: Tx,
  id: Text,
  owner: Edit<Text>,
) -> ProofOnly<Bool> {
  claim if succeeds { result }

  before = outcome_of(db, user, id, access.task_to(db, user, :read, id))
  _ = task_details.hand_over(user, edit db, edit tx, id, owner)
  after = outcome_of(db, user, id, access.task_to(db, user, :read, id))
  proof_only(identical(before, after))
}
