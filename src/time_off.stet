// Booking leave and the team's holidays, and cancelling them.
import calls
import fields
import time
import server/backend { Now, Staff, Tx, User }
import ../share/workdays { Workday }
import ./access
import ./account
import ./days_off
import ./history
import ./rows { Booking, HolidayName, TimeOff }
import ./state { State }
import ./team

// `name` is the holiday's, or that of the person who's on leave.
pub data ListedBooking {
  id: Text,
  name: Text,
  is_holiday: Bool,
  first: Workday,
  last: Workday,
  may_cancel: Bool,
}

pub ListedBooking is fields.Fields

pub data Upcoming { today: Workday, own_id: Text, bookings: List<ListedBooking> }

// Has every booking that hasn't ended, soonest first.
export query upcoming(user: User, db: State, now: Now) -> Upcoming {
  today = db.calendar.today(now)
  bookings = access.unended_bookings(db, user, today).map(((id, booking)) => ListedBooking {
    id,
    name: match booking.kind {
      :leave(person_id) => account.name_of(db, person_id)
      :holiday(name) => name
    },
    is_holiday: booking.kind is :holiday(_),
    first: booking.first,
    last: booking.last,
    may_cancel: access.may_book(user, booking.kind),
  })

  Upcoming { today, own_id: user.id, bookings: bookings.sorted_by(it => (it.first, it.last)) }
}

// What a form's preview has to allow for.
export query own_days_off(user: User, db: State, now: Now) -> Set<Workday> {
  days_off.ahead(db.bookings, user.id, db.calendar.today(now))
}

export mutation book_leave(
  user: User,
  edit db: State,
  edit tx: Tx,
  person_id: Text,
  first: time.Date,
  last: time.Date,
) -> Text {
  kind = TimeOff.leave(person_id)
  access.check_may_book(user, kind)
  team.check_is_active(tx.members.get(person_id))
  book(edit db, edit tx, kind, first, last)
}

export mutation book_holiday(
  _lead: Staff,
  edit db: State,
  edit tx: Tx,
  name: HolidayName,
  first: time.Date,
  last: time.Date,
) -> Text {
  book(edit db, edit tx, :holiday(name), first, last)
}

const max_days_ahead = 365

fn book(edit db: State, edit tx: Tx, kind: TimeOff, from: time.Date, to: time.Date) -> Text {
  claim succeeds == is_bookable(old db, (old db).calendar.today(tx.now), kind, from, to)
  claim if succeeds {
    db.bookings.differs_only_at(old db.bookings, result)
      and db.bookings.row(result) is some(saved)
      and saved.kind == kind
      and saved.first == workdays.on_or_after(from)
      and saved.last == workdays.on_or_before(to)
  }

  today = db.calendar.today(tx.now)
  if to < from { fail calls.invalid("The last day is before the first.") }
  first = workdays.on_or_after(from)
  last = workdays.on_or_before(to)
  if last < first { fail calls.invalid("There's no weekday in those dates.") }
  if first < today {
    fail calls.invalid("That includes a day whose stand-up has closed.")
  }

  if to.day_number() - workdays.date_of(today).day_number() > max_days_ahead {
    fail calls.invalid("That ends more than {max_days_ahead} days after today's stand-up.")
  }

  check_is_free(db, kind, first, last)
  id = tx.new_id()
  db.bookings.insert(id, Booking { kind, first, last })
  db.calendar.close_days_before(today)
  id
}

spec fn is_bookable(
  db: State,
  today: Workday,
  kind: TimeOff,
  from: time.Date,
  to: time.Date,
) -> Bool {
  (first, last) = (workdays.on_or_after(from), workdays.on_or_before(to))
  from <= to
    and today <= first <= last
    and to.day_number() <= workdays.date_of(today).day_number() + 365
    and every day in first..=last { not is_taken(db, kind, day) }
}

spec fn is_taken(db: State, kind: TimeOff, day: Int) -> Bool {
  match kind {
    :leave(person_id) => history.is_on_leave(db.bookings, person_id, day)
    :holiday(_) => history.is_holiday(db.bookings, day)
  }
}

// Leave may fall on a holiday, and on someone else's leave.
fn check_is_free(db: State, kind: TimeOff, first: Workday, last: Workday) {
  claim fails == any day in first..=last { is_taken(db, kind, day) }

  (booked, clash) = match kind {
    :leave(person_id) =>
      (days_off.leave_from(db.bookings, person_id, first), "leave that's already booked")
    :holiday(_) => (days_off.holidays_from(db.bookings, first), "another holiday")
  }

  for day in first..=last {
    if days_off.covers(booked, day) { fail calls.invalid("That overlaps {clash}.") }
  }
}

// Frees the booking's days from today on.
export mutation cancel(user: User, edit db: State, edit tx: Tx, id: Text) {
  claim if succeeds {
    db.bookings.differs_only_at(old db.bookings, id)
      and not (db.bookings.row(id) is some(left) and left.last >= db.calendar.today(tx.now))
  }

  today = db.calendar.today(tx.now)
  booking = access.booking_to_cancel(db, user, id)
  if booking.last < today {
    fail calls.invalid("That booking has ended, so its days stay.")
  }

  if booking.first < today {
    db.bookings.put(id, Booking { ..booking, last: today - 1 })
  } else {
    db.bookings.remove(id)
  }

  db.calendar.close_days_before(today)
}
