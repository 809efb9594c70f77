// The rows that the server saves. A form shows the message that follows a `where`.
import ../share/entries { Entry, Title }
import ../share/workdays { Workday }

// `is_open` and `last_posted` repeat what the latest post says, so that tasks can be indexed by
// them.
pub data Task { title: Title, owner_id: Text, is_open: Bool, last_posted: Workday }

// A post with no days left closes its task, which is then either done or dropped. `days_off` is how
// many of those its finish date skips. It's saved so that a later booking can't move that date.
pub data Post { entry: Entry, is_dropped: Bool = false, days_off: Size = 0 }
  where entry.days_left == 0 or not is_dropped

// A lead saves one of these by ticking a task off, so screens and messages also call it a tick.
// `finish` is the date that the lead was shown. It's saved because the post that implied it may
// still be corrected that day.
pub data Discussion { day: Workday, finish: Workday, lead_id: Text }

// Whoever last sent an account's invitation, and the rank that they had then.
pub data Sender { id: Text, rank: Int }

pub type HolidayName = Text
  where not it.is_blank() and it.char_count() <= 80, "Name the holiday, in up to 80 characters."

pub type TimeOff = leave(person_id: Text) | holiday(name: HolidayName)

// Both days are included. Cancelling one that has begun cuts it down to its closed days.
pub data Booking { kind: TimeOff, first: Workday, last: Workday } where first <= last
