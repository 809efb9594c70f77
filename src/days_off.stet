// Finds out who is off, and when. These take just the tables that they read, so that the proofs in
// privacy.stet can see that notes don't matter to them.
import ../share/entries { DaysLeft }
import ../share/workdays { Workday }
import ./history
import ./rows { Booking }
import ./state { Bookings, PastOwners }

// These three return the bookings that end on `first` or later.
pub fn leave_from(bookings: Bookings, person_id: Str, first: Workday) -> List<Booking> {
  claim every day: Workday {
    if day >= first {
      covers(result, day) == history.is_on_leave(bookings, person_id, day)
    }
  }

  found = bookings.all_by(it => it.leave).under(person_id).from((person_id, first)).values()
  prove every id: Text {
    if bookings.row(id) is some(booking)
        and booking.kind == :leave(person_id)
        and booking.last >= first {
      found.has(booking)
    }
  }

  found
}

pub fn holidays_from(bookings: Bookings, first: Workday) -> List<Booking> {
  claim every day: Workday {
    if day >= first { covers(result, day) == history.is_holiday(bookings, day) }
  }

  bookings.all_by(it => it.holiday).from(first).values()
}

fn time_off_from(bookings: Bookings, person_id: Str, first: Workday) -> List<Booking> {
  claim every day: Workday {
    if day >= first {
      covers(result, day) == history.is_day_off(bookings, person_id, day)
    }
  }

  leave_from(bookings, person_id, first) + holidays_from(bookings, first)
}

pub fn covers(booked: [Booking], day: Workday) -> Bool {
  booked.any(it => it.first <= day <= it.last)
}

// The person's days off from today on.
pub fn ahead(bookings: Bookings, person_id: Str, today: Workday) -> Set<Workday> {
  var days = Set<Workday>()
  for booking in time_off_from(bookings, person_id, today) {
    for day in max(booking.first, today)..=booking.last { days.add(day) }
  }

  days
}

// How many days off the person's estimate skips.
pub fn skipped_by(bookings: Bookings, person_id: Str, day: Workday, days_left: DaysLeft) -> Size {
  claim history.is_finish(bookings, person_id, day, days_left, day + days_left + result)

  booked = time_off_from(bookings, person_id, day)
  workdays.days_off_skipped(day, days_left, it => covers(booked, it))
}

// Returns the person's next working day, or none if today is one.
pub fn back_on(bookings: Bookings, person_id: Str, today: Workday) -> Workday? {
  claim (result is none) == not history.is_day_off(bookings, person_id, today)
  claim if result is some(back) {
    back > today
      and not history.is_day_off(bookings, person_id, back)
      and every day in today..back { history.is_day_off(bookings, person_id, day) }
  }

  booked = time_off_from(bookings, person_id, today)
  var day = today
  while covers(booked, day) {
    invariant day >= today
      and every earlier in today..day { history.is_day_off(bookings, person_id, earlier) }

    day += 1
  }

  if day > today { day } else { none }
}

// Returns whoever owned the task when the day ended. `owner_id` is its present owner's.
pub fn owner_on(past_owners: PastOwners, id: Str, owner_id: Str, day: Workday) -> Text {
  claim history.is_owner_on(past_owners, id, owner_id, day, result)

  rows = past_owners.all().under(id).from((id, day)).to_list()
  prove every ((task_id, later), person_id) in rows {
    task_id == id and later >= day and past_owners.row((id, later)) == person_id
  }

  prove every later: Workday {
    if later >= day and past_owners.row((id, later)) is not none {
      any row in rows { row.0.1 == later }
    }
  }

  prove every i in 1..rows.size { rows[0].0.1 < rows[i].0.1 }
  rows.first()?.1 else owner_id
}

// Returns those of the days that were days off for whoever owned the task when they ended.
pub fn of_task(
  bookings: Bookings,
  past_owners: PastOwners,
  id: Str,
  owner_id: Str,
  days: [Workday],
) -> List<Workday> {
  claim every day: Workday {
    result.has(day)
      == (days.has(day) and history.was_off_for_owner(bookings, past_owners, id, owner_id, day))
  }

  first = days.min() else return []
  var owner_ids = Set.of(past_owners.all().under(id).values())
  owner_ids.add(owner_id)
  var off = List<Workday>()
  for person_id in owner_ids {
    invariant every day: Workday {
      off.has(day)
        == (days.has(day) and any done_id: Text {
          owner_ids.has(done_id)
            and not _rest.has(done_id)
            and history.is_owner_on(past_owners, id, owner_id, day, done_id)
            and history.is_day_off(bookings, done_id, day)
        })
    }

    booked = time_off_from(bookings, person_id, first)
    off.append(
      days.filter(
        day => covers(booked, day) and owner_on(past_owners, id, owner_id, day) == person_id
      )
    )
  }

  days.filter(day => off.has(day))
}

pub fn holiday_names(bookings: Bookings, days: [Workday]) -> Map<Workday, Text> {
  var names = Map<Workday, Text>()
  for booking in holidays_from(bookings, days.min() else return names) {
    :holiday(name) = booking.kind else continue
    for day in days {
      if booking.first <= day <= booking.last { names[day] = name }
    }
  }

  names
}
