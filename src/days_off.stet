// Finds out who is off on a day. These take just the tables that they read, so that the proofs in
// privacy.stet can see that notes don't matter to them.
import ../share/workdays { Workday }
import ./history
import ./rows { Booking, DaysLeft }
import ./state { Bookings, PastOwners }

pub fn leave_on(bookings: Bookings, person_id: Str, day: Workday) -> Booking? {
  claim (result is not none) == history.is_on_leave(bookings, person_id, day)

  (try bookings.find(it => it.leave, (person_id, day))).1
}

pub fn holiday_on(bookings: Bookings, day: Workday) -> Booking? {
  claim (result is not none) == history.is_holiday(bookings, day)

  (try bookings.find(it => it.holiday, day)).1
}

pub fn is_off(bookings: Bookings, person_id: Str, day: Workday) -> Bool {
  claim result == history.is_day_off(bookings, person_id, day)

  holiday_on(bookings, day) is not none or leave_on(bookings, person_id, day) is not none
}

// How many days off the person's estimate skips.
pub fn skipped_by(bookings: Bookings, person_id: Str, day: Workday, days_left: DaysLeft) -> Size {
  claim history.is_finish(bookings, person_id, day, days_left, day + days_left + result)

  workdays.days_off_skipped(day, days_left, it => is_off(bookings, person_id, it))
}

// Returns the person's next working day, or none if today is one.
pub fn back_on(bookings: Bookings, person_id: Str, today: Workday) -> Workday? {
  claim (result is none) == not history.is_day_off(bookings, person_id, today)
  claim if result is some(back) {
    back > today
      and not history.is_day_off(bookings, person_id, back)
      and every day in today..back { history.is_day_off(bookings, person_id, day) }
  }

  var day = today
  while (leave_on(bookings, person_id, day) else holiday_on(bookings, day)) is some(booking) {
    invariant day >= today
      and every earlier in today..day { history.is_day_off(bookings, person_id, earlier) }

    day = booking.last + 1
  }

  if day > today { day } else { none }
}

// Returns whoever owned the task when the day ended. `owner_id` is its present owner's.
pub fn owner_on(past_owners: PastOwners, id: Str, owner_id: Str, day: Workday) -> Text {
  claim history.is_owner_on(past_owners, id, owner_id, day, result)

  rows = past_owners.all().under(id).from((id, day)).to_list()
  prove every ((task_id, later), person_id) in rows {
    task_id == id and later >= day and past_owners.row((id, later)) == person_id
  }

  prove every later: Workday {
    if later >= day and past_owners.row((id, later)) is not none {
      any row in rows { row.0.1 == later }
    }
  }

  prove every i in 1..rows.size { rows[0].0.1 < rows[i].0.1 }
  rows.first()?.1 else owner_id
}

// Returns those of the days that were days off for whoever owned the task when they ended.
pub fn of_task(
  bookings: Bookings,
  past_owners: PastOwners,
  id: Str,
  owner_id: Str,
  days: [Workday],
) -> List<Workday> {
  claim every day: Workday {
    result.has(day)
      == (days.has(day) and history.was_off_for_owner(bookings, past_owners, id, owner_id, day))
  }

  days.filter(day => is_off(bookings, owner_on(past_owners, id, owner_id, day), day))
}

pub fn holiday_names(bookings: Bookings, days: [Workday]) -> Map<Workday, Text> {
  var names = Map<Workday, Text>()
  for day in days {
    if holiday_on(bookings, day)?.kind is some(:holiday(name)) { names[day] = name }
  }

  names
}

// The person's days off from today on, for a form's preview.
pub fn ahead(bookings: Bookings, person_id: Str, today: Workday) -> Set<Workday> {
  leave = bookings.all_by(it => it.leave).under(person_id).from((person_id, today))
  holidays = bookings.all_by(it => it.holiday).from(today)
  Set.of(leave.map(row => row.walk_key().1) + holidays.map(row => row.walk_key()))
}
