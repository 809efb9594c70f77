// The lead's agenda, and ticking tasks off it.
import calls { Seen }
import server/backend { Now, Staff, Tx, User }
import server/private_rows { Private }
import ../share/workdays { Workday }
import ./access
import ./cards { Card, card_of, cards_of }
import ./ranking
import ./rows { Discussion, Note }
import ./state { State }

pub data Agenda {
  today: Workday,
  to_discuss: List<Card>,
  left_off: Int,  // how many more have slipped
  discussed: List<Card>,
  quiet: List<Card>,
}

// What a lead was shown of a task when they ticked it off.
pub data Topic { id: Text, owner_id: Text, finish: Workday, slip: Int }

export query current(lead: Staff, db: State, now: Now) -> Agenda {
  (user, today) = (User.of_staff(lead), db.calendar.today(now))
  open = cards_of(db, user, today, access.open_tasks(db, user))
  to_discuss = ranking.most_slipped(open)
  quiet = open.filter(card => card.progress.quiet_days > 0)
  Agenda {
    today,
    left_off: open.count(ranking.has_slipped) - to_discuss.size,
    to_discuss,
    discussed: cards_of(db, user, today, access.discussed_on(db, user, today)),
    quiet: quiet.sorted_by(card => -card.progress.quiet_days),
  }
}

// If the estimate has changed since the lead saw it, a tick would forgive a slip that nobody has
// talked about. If the owner has, a note would go to someone that it wasn't written for.
export mutation tick_off(lead: Staff, edit db: State, edit tx: Tx, seen: Seen<Topic>, note: Note?) {
  (user, today, id) = (User.of_staff(lead), db.calendar.today(tx.now), seen.value.id)
  card = card_of(db, user, today, id, access.task_to(db, user, :read, id))
  if not ranking.has_slipped(card) {
    fail calls.invalid(
      "That task is off the agenda now. It's been ticked off, closed or caught up."
    )
  }

  topic = Topic {
    id,
    owner_id: card.owner_id,
    finish: card.progress.finish,
    slip: card.progress.slip,
  }

  is_same_owner = topic.owner_id == seen.value.owner_id
  news = if is_same_owner { "Its estimate has changed" } else { "It's been handed over" }
  seen.check_unchanged(topic, message: "{news} since you saw it. Look again.")

  key = (copy card.id, tx.new_id())
  db.discussions.insert(key, Discussion { day: today, finish: topic.finish, lead_id: tx.user_id })
  db.calendar.close_days_before(today)
  if note is some(text) and not text.is_blank() { db.notes.put(key, Private(card.owner_id, text)) }
}

export mutation undo(_lead: Staff, edit db: State, edit tx: Tx, id: Text, discussion_id: Text) {
  key = (id, discussion_id)
  discussion =
    db.discussions.get(key) else fail calls.not_found("That tick has already been undone.")
  if discussion.day != db.calendar.today(tx.now) {
    fail calls.invalid("A tick can only be undone on the day that it was made.")
  }

  db.discussions.remove(key)
  db.notes.remove(key)
}
