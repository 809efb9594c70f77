// One task, and the changes to it that aren't posts.
import server/backend { Now, User }
import ../share/workdays { Workday }
import ./access
import ./cards { Card, card_of }
import ./state { State }

pub data Details { today: Workday, card: Card }

export query get(user: User, db: State, now: Now, id: Text) -> Details {
  (today, task) = (db.calendar.today(now), access.task_to(db, user, :read, id))
  Details { today, card: card_of(db, user, today, id, task) }
}
