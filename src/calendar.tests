import time
import ../share/workdays { march }

fn at(moment: Str) -> Moment { time.parse(moment) else panic("that isn't a time") }

test "a day ends at the team's midnight" {
  tokyo = Calendar { zone: "Asia/Tokyo" }
  expect tokyo.today(at("2027-03-01T14:59:59Z")) == march(1)
  expect tokyo.today(at("2027-03-01T15:00:00Z")) == march(2)
}

test "Monday's stand-up opens as Friday's closes" {
  expect Calendar {}.today(at("2027-03-05T23:59:59Z")) == march(5)
  expect Calendar {}.today(at("2027-03-06T00:00:00Z")) == march(8)
}

test "moving west doesn't bring back yesterday" {
  now = at("2027-03-02T01:00:00Z")
  moved = Calendar {}.moved_to("America/Los_Angeles", now)
  expect moved.today(now) == march(2)
  expect moved.today(at("2027-03-03T07:59:00Z")) == march(2)
  expect moved.today(at("2027-03-03T08:00:00Z")) == march(3)
}
