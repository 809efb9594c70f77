// One task, and the changes to it that aren't posts.
import calls { Edit }
import server/backend { Now, Tx, User }
import ../share/entries { Title }
import ../share/task_card { Card }
import ../share/workdays { Workday }
import ./access
import ./cards { card_of }
import ./days_off
import ./history
import ./rows { Task }
import ./state { State }
import ./team

pub data Details { today: Workday, card: Card, may_rename: Bool, may_hand_over: Bool }

export query get(user: User, db: State, now: Now, id: Text) -> Details {
  (today, task) = (db.calendar.today(now), access.task_to(db, user, :read, id))
  Details {
    today,
    card: card_of(db, user, today, id, task),
    may_rename: access.refusal(user, task, :rename) is none,
    may_hand_over: access.refusal(user, task, :hand_over) is none,
  }
}

export mutation rename(user: User, edit db: State, id: Text, change: Edit<Title>) -> Title {
  task = access.task_to(db, user, :rename, id)
  title = change.over(task.title)
  db.tasks.put(id, Task { ..task, title })
  title
}

export mutation hand_over(
  user: User,
  edit db: State,
  edit tx: Tx,
  id: Text,
  owner: Edit<Text>,
) -> Text {
  claim if succeeds and (old db).tasks.row(id) is some(was) {
    history.keeps_closed_rows(old db, db, was.last_posted)
      and db.tasks.row(id) == Task { ..was, owner_id: result }
      and identical(db.posts, old db.posts)
      and identical(db.names, old db.names)
  }

  task = access.task_to(db, user, :hand_over, id)
  owner_id = owner.over(task.owner_id)
  team.check_is_active(tx.members.get(owner_id))

  // The days so far stay with whoever had them. As in standup.stet, a post may be later than today.
  today = db.calendar.today(tx.now)
  yesterday = max(today, task.last_posted) - 1
  db.past_owners.put(
    (id, yesterday),
    days_off.owner_on(db.past_owners, id, task.owner_id, yesterday),
  )
  proof history.saved_owner_stays(
    old db.past_owners,
    db.past_owners,
    id,
    task.owner_id,
    owner_id,
    yesterday,
  )
  db.tasks.put(id, Task { ..task, owner_id })
  db.calendar.close_days_before(today)
  owner_id
}
