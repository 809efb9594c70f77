// These tests break each rule in `State.rules` on purpose. The mutations never do, so nothing else
// would notice if a rule were weakened or removed.
import ../share/workdays { march }

const today = march(3)

// Returns whether the rules let `user_id` make this edit, starting from a State in which Ann has
// one task.
fn is_allowed(user_id: Str, role: Int = 0, make_edit: fn(edit State)) -> Bool {
  var before = State {}
  before.tasks.insert("1", Task { title: "Search", owner_id: "ann" })
  now = workdays.date_of(today).start_of_day()
  var after = copy before, tx = saved_state.fake_tx(user_id, now, role)
  make_edit(edit after)
  saved_state.run_rules(before, after, edit tx)
  tx.broken_rule is none  // It's an Error, whose text() is the rule's message, or else its name.
}

test "only a lead can set someone else's name" {
  expect is_allowed("ann", current => current.names.put("ann", "Ann"))
  expect not is_allowed("bo", current => current.names.put("ann", "Ann"))
  expect is_allowed("bo", Role.lead.rank(), current => current.names.put("ann", "Ann"))
}

test "a task is never deleted" {
  expect not is_allowed("ann", Role.admin.rank(), current => current.tasks.remove("1"))
}

test "only a lead can change the time zone" {
  expect is_allowed("lea", Role.lead.rank(), current => { current.calendar.zone = "Asia/Tokyo" })
  expect not is_allowed("ann", current => { current.calendar.zone = "Asia/Tokyo" })
}

test "a day that has closed is never reopened" {
  expect not is_allowed("lea", Role.lead.rank(), current => {
    current.calendar.zone = "America/Lima"
  })
}
