// Which day's stand-up is open. That's the same for the whole team, wherever each person is.
import tzdata
import ../share/workdays { Workday }

// `earliest` is the day of the latest post, tick, hand-over, or change to the bookings or the zone.
// Without it, setting the clock back or moving the team west would bring back yesterday, whose
// posts could then be rewritten. Other changes leave it alone, so that a sign-in under a fast clock
// can't strand the team there.
pub data Calendar { zone: Text = "UTC", earliest: Workday = 0 }

pub fn Calendar.today(self, now: Moment) -> Workday {
  claim result >= @earliest

  max(@earliest, local_day(@zone, now))
}

pub fn Calendar.close_days_before(edit self, day: Workday) { @earliest = max(@earliest, day) }

pub fn Calendar.moved_to(self, zone: Str, now: Moment) -> Calendar {
  Calendar { zone, earliest: @today(now) }
}

fn local_day(zone_name: Str, now: Moment) -> Workday {
  zone = tzdata.load(zone_name) else panic("only a known zone is saved")
  workdays.on_or_after(zone.to_local(now).date)
}
