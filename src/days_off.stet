// Finds out who is off on a day. These take just the tables that they read, so that the proofs in
// privacy.stet can see that notes don't matter to them.
import ../share/workdays { Workday }
import ./history
import ./rows { Booking }
import ./state { Bookings }

pub fn leave_on(bookings: Bookings, person_id: Str, day: Workday) -> Booking? {
  claim (result is not none) == history.is_on_leave(bookings, person_id, day)

  (try bookings.find(it => it.leave, (person_id, day))).1
}

pub fn holiday_on(bookings: Bookings, day: Workday) -> Booking? {
  claim (result is not none) == history.is_holiday(bookings, day)

  (try bookings.find(it => it.holiday, day)).1
}

pub fn is_off(bookings: Bookings, person_id: Str, day: Workday) -> Bool {
  holiday_on(bookings, day) is not none or leave_on(bookings, person_id, day) is not none
}

// The person's days off from today on, for a form's preview.
pub fn ahead(bookings: Bookings, person_id: Str, today: Workday) -> Set<Workday> {
  leave = bookings.all_by(it => it.leave).under(person_id).from((person_id, today))
  holidays = bookings.all_by(it => it.holiday).from(today)
  Set.of(leave.map(row => row.walk_key().1) + holidays.map(row => row.walk_key()))
}
