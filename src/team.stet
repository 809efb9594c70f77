// The whole team's work.
import calls
import unicode
import server/backend { Now, User }
import server/members { Member }
import ../share/task_card { Card }
import ../share/workdays { Workday }
import ./access
import ./account
import ./cards { cards_of }
import ./rows { Task }
import ./state { database, State }

pub data Board { today: Workday, cards: List<Card> }

// Has every open task, and those that were closed today. Each person's are together.
export query board(user: User, db: State, now: Now) -> Board {
  today = db.calendar.today(now)
  tasks = tasks_on_board(db, user, today)
  Board { today, cards: sorted_by_owner(cards_of(db, user, today, tasks)) }
}

fn tasks_on_board(db: State, user: User, today: Workday) -> List<(Text, Task)> {
  access.open_tasks(db, user) + access.closed_on(db, user, today)
}

fn sorted_by_owner(take cards: List<Card>) -> List<Card> {
  cards.sort_by(card => (unicode.lower(card.owner), copy card.owner_id, copy card.id))
  cards
}

pub data Teammate { key id: Text, name: Text }

// The people who can take over a task.
export query teammates(_user: User) -> List<Teammate> {
  active = database.members().list().items.filter(is_active)
  everyone =
    active.map(it => Teammate { id: it.id, name: account.name_of(database.state(), it.id) })
  everyone.sorted_by(teammate => unicode.lower(teammate.name))
}

pub fn check_is_active(member: Member?) {
  if not (member is some(it) and is_active(it)) {
    fail calls.invalid("That person isn't on the team.")
  }
}

fn is_active(member: Member) -> Bool { not member.disabled and not member.invited }
