// The team's time zone, which says when a day ends.
import calls { Edit }
import tzdata
import server/backend { Staff, Tx, User }
import ./state { State }

export query current(_user: User, db: State) -> Text { db.calendar.zone }

export query choices(_lead: Staff, _db: State) -> List<Text> { tzdata.names() }

export mutation change(_lead: Staff, edit db: State, edit tx: Tx, zone: Edit<Text>) -> Text {
  new_zone = zone.over(db.calendar.zone)
  if tzdata.load(new_zone) is none {
    fail calls.invalid("Pick a time zone from the list, such as Europe/Berlin.")
  }

  moved = db.calendar.moved_to(new_zone, tx.now)
  if moved.today(tx.now) > db.calendar.today(tx.now) and db.tasks.size() > 0 {
    fail calls.invalid(
      "It's already tomorrow there, so that would close today's stand-up early. Change it when it's the same day in both places, or on a weekend."
    )
  }

  db.calendar = moved
  new_zone
}
