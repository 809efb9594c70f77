// The whole team's work.
import unicode
import server/backend { Now, User }
import ../share/workdays { Workday }
import ./access
import ./cards { Card, cards_of }
import ./state { State }

pub data Board { today: Workday, cards: List<Card> }

// Has every open task, and those that were closed today. Each person's are together.
export query board(user: User, db: State, now: Now) -> Board {
  today = db.calendar.today(now)
  tasks = access.open_tasks(db, user) + access.closed_on(db, user, today)
  var cards = cards_of(db, user, today, tasks)
  cards.sort_by(card => (unicode.lower(card.owner), copy card.owner_id, copy card.id))
  Board { today, cards }
}
