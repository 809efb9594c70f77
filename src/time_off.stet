// Booking leave and the team's holidays, and changing or cancelling them.
import calls { Seen }
import fields
import time
import server/backend { Now, Staff, Tx, User }
import server/http
import server/members { Members }
import ../share/workdays { Workday }
import ./access
import ./account
import ./days_off
import ./history
import ./rows { Booking, HolidayName, TimeOff }
import ./state { database, State }
import ./team

// `name` is the holiday's, or that of the person who's on leave.
pub data ListedBooking {
  id: Text,
  name: Text,
  is_holiday: Bool,
  first: Workday,
  last: Workday,
  may_change: Bool,
  may_cancel: Bool,
}

pub ListedBooking is fields.Fields

pub data Upcoming { today: Workday, own_id: Text, bookings: List<ListedBooking> }

// Has every booking that hasn't ended, soonest first.
export query upcoming(request: http.Request, user: User, now: Now) -> Upcoming {
  members = database.members()
  database.read(request, db => upcoming_in(db, members, user, now))
}

fn upcoming_in(db: State, members: Members, user: User, now: Now) -> Upcoming {
  today = db.calendar.today(now)
  bookings = access.unended_bookings(db, user, today).map(((id, booking)) => ListedBooking {
    id,
    name: match booking.kind {
      :leave(person_id) => account.name_of(db, person_id)
      :holiday(name) => name
    },
    is_holiday: booking.kind is :holiday(_),
    first: booking.first,
    last: booking.last,
    may_change: access.may_book(user, booking.kind) and not is_leavers(members, booking.kind),
    may_cancel: access.may_book(user, booking.kind),
  })

  Upcoming { today, own_id: user.id, bookings: bookings.sorted_by(it => (it.first, it.last)) }
}

// What a form's preview has to allow for.
export query own_days_off(user: User, db: State, now: Now) -> Set<Workday> {
  days_off.ahead(db.bookings, user.id, db.calendar.today(now))
}

export mutation book_leave(
  user: User,
  edit db: State,
  edit tx: Tx,
  person_id: Text,
  first: time.Date,
  last: time.Date,
) -> Text {
  kind = TimeOff.leave(person_id)
  access.check_may_book(user, kind)
  team.check_is_active(tx.members.get(person_id))
  book(edit db, edit tx, kind, first, last)
}

export mutation book_holiday(
  _lead: Staff,
  edit db: State,
  edit tx: Tx,
  name: HolidayName,
  first: time.Date,
  last: time.Date,
) -> Text {
  book(edit db, edit tx, :holiday(name), first, last)
}

const max_days_ahead = 365

fn book(edit db: State, edit tx: Tx, kind: TimeOff, from: time.Date, to: time.Date) -> Text {
  claim succeeds == is_bookable(old db, (old db).calendar.today(tx.now), kind, from, to)
  claim if succeeds {
    db.bookings.differs_only_at(old db.bookings, result)
      and db.bookings.row(result) is some(saved)
      and saved.kind == kind
      and saved.first == workdays.on_or_after(from)
      and saved.last == workdays.on_or_before(to)
  }

  today = db.calendar.today(tx.now)
  booking = checked_booking(db, today, kind, from, to, replaced: none)
  id = tx.new_id()
  db.bookings.insert(id, booking)
  db.calendar.close_days_before(today)
  id
}

// In a change of dates, `replaced` is the booking as it was. Its days aren't checked again.
fn checked_booking(
  db: State,
  today: Workday,
  kind: TimeOff,
  from: time.Date,
  to: time.Date,
  replaced: Booking?,
) -> Booking {
  if to < from { fail calls.invalid("The last day is before the first.") }
  first = workdays.on_or_after(from)
  last = workdays.on_or_before(to)
  if last < first { fail calls.invalid("There's no weekday in those dates.") }
  if first < today and not has_day(replaced, first) {
    fail calls.invalid("That includes a day whose stand-up has closed.")
  }

  if to.day_number() - workdays.date_of(today).day_number() > max_days_ahead {
    fail calls.invalid("That ends more than {max_days_ahead} days after today's stand-up.")
  }

  check_is_free(db, kind, first, last, replaced)
  Booking { kind, first, last }
}

fn has_day(booking: Booking?, day: Workday) -> Bool {
  booking is some(it) and it.first <= day <= it.last
}

spec fn is_bookable(
  db: State,
  today: Workday,
  kind: TimeOff,
  from: time.Date,
  to: time.Date,
) -> Bool {
  (first, last) = (workdays.on_or_after(from), workdays.on_or_before(to))
  from <= to
    and today <= first <= last
    and to.day_number() <= workdays.date_of(today).day_number() + 365
    and every day in first..=last { not is_taken(db, kind, day) }
}

spec fn is_taken(db: State, kind: TimeOff, day: Int) -> Bool {
  match kind {
    :leave(person_id) => history.is_on_leave(db.bookings, person_id, day)
    :holiday(_) => history.is_holiday(db.bookings, day)
  }
}

// Leave may fall on a holiday, and on someone else's leave.
fn check_is_free(db: State, kind: TimeOff, first: Workday, last: Workday, replaced: Booking?) {
  claim fails == any day in first..=last { is_taken(db, kind, day) and not has_day(replaced, day) }
  claim if succeeds {
    every id: Text {
      if db.bookings.row(id) is some(other) and history.are_alike(kind, other.kind) {
        shared = max(first, other.first)
        shared > min(last, other.last) or has_day(replaced, shared)
      }
    }
  }

  (booked, clash) = match kind {
    :leave(person_id) =>
      (days_off.leave_from(db.bookings, person_id, first), "leave that's already booked")
    :holiday(_) => (days_off.holidays_from(db.bookings, first), "another holiday")
  }

  for day in first..=last {
    if days_off.covers(booked, day) and not has_day(replaced, day) {
      fail calls.invalid("That overlaps {clash}.")
    }
  }
}

// A booking's dates, as someone was shown them when they pressed Change or Cancel.
pub data BookedDates { id: Text, first: Workday, last: Workday }

// Puts new dates in the place of a booking's own.
export mutation change(
  user: User,
  edit db: State,
  edit tx: Tx,
  seen: Seen<BookedDates>,
  first: time.Date,
  last: time.Date,
) {
  claim if fails { identical(db, old db) }
  claim if succeeds {
    db.bookings.differs_only_at(old db.bookings, seen.value.id)
      and (old db).bookings.row(seen.value.id) is some(was)
      and db.bookings.row(seen.value.id) is some(now)
      and now.kind == was.kind
      and now.first == workdays.on_or_after(first)
      and now.last == workdays.on_or_before(last)
      and is_changeable(old db, (old db).calendar.today(tx.now), was, first, last)
      // Nobody overwrites dates that they haven't seen.
      and (now == was or (was.first == seen.value.first and was.last == seen.value.last))
  }

  (id, today) = (copy seen.value.id, db.calendar.today(tx.now))
  saved = access.booking_to_edit(db, user, id)
  if is_leavers(tx.members, saved.kind) {
    fail calls.invalid("That person has been disabled, so their leave can only be cancelled.")
  }

  // Saving the dates that it already has can't undo anyone's change.
  if (workdays.on_or_after(first), workdays.on_or_before(last)) != (saved.first, saved.last) {
    seen.check_unchanged(
      BookedDates { id, first: saved.first, last: saved.last },
      message: "That booking has been changed or cancelled since you opened this form. Close it and look again.",
    )
  }

  db.bookings.put(id, with_dates(db, today, saved, first, last))
  db.calendar.close_days_before(today)
}

fn with_dates(
  db: State,
  today: Workday,
  saved: Booking,
  from: time.Date,
  to: time.Date,
) -> Booking {
  claim succeeds == is_changeable(db, today, saved, from, to)

  check_has_not_ended(saved, today)
  booking = checked_booking(db, today, saved.kind, from, to, replaced: saved)

  // Freeing a closed day would turn it from off to missing.
  if saved.first < today and (booking.first > saved.first or booking.last < today - 1) {
    fail calls.invalid("That leaves out a day whose stand-up has closed. Those have to stay.")
  }

  booking
}

// Only days from today on are added or taken out, and those that are added are free.
spec fn is_changeable(
  db: State,
  today: Workday,
  was: Booking,
  from: time.Date,
  to: time.Date,
) -> Bool {
  (first, last) = (workdays.on_or_after(from), workdays.on_or_before(to))
  was.last >= today
    and from <= to
    and first <= last
    and to.day_number() <= workdays.date_of(today).day_number() + 365
    and (every day: Int {
      if day < today { (first <= day <= last) == (was.first <= day <= was.last) }
    })
    and every day in first..=last {
      was.first <= day <= was.last or not is_taken(db, was.kind, day)
    }
}

fn check_has_not_ended(booking: Booking, today: Workday) {
  if booking.last < today {
    fail calls.invalid("That booking has ended, so its days stay.")
  }
}

// A disabled person's leave can only be cancelled.
fn is_leavers(members: Members, kind: TimeOff) -> Bool {
  kind is :leave(person_id) and members.get(person_id)?.disabled == true
}

// Frees the booking's days from today on.
export mutation cancel(user: User, edit db: State, edit tx: Tx, seen: Seen<BookedDates>) {
  claim if fails { identical(db, old db) }
  claim if succeeds {
    db.bookings.differs_only_at(old db.bookings, seen.value.id)
      and not (db.bookings.row(seen.value.id) is some(left)
        and left.last >= db.calendar.today(tx.now))
  }

  // Nobody cancels dates that they haven't seen, and nobody is refused those that they have.
  claim succeeds
    == ((old db).bookings.row(seen.value.id) is some(was)
      and was.first == seen.value.first
      and was.last == seen.value.last
      and was.last >= (old db).calendar.today(tx.now)
      and access.may_book(user, was.kind))

  (id, today) = (copy seen.value.id, db.calendar.today(tx.now))
  booking = access.booking_to_edit(db, user, id)
  seen.check_unchanged(
    BookedDates { id, first: booking.first, last: booking.last },
    message: "That booking has changed since you saw it. Look again.",
  )

  check_has_not_ended(booking, today)
  if booking.first < today {
    db.bookings.put(id, Booking { ..booking, last: today - 1 })
  } else {
    db.bookings.remove(id)
  }

  db.calendar.close_days_before(today)
}
