// These tests break each rule in `State.rules` on purpose. The mutations never do, so nothing else
// would notice if a rule were weakened or removed.
import ../share/workdays { march }

const today = march(3)

const search = Task { title: "Search", owner_id: "ann", is_open: true, last_posted: march(1) }

fn post_by(author_id: Str, sentence: rows.Sentence = "Nearly there.") -> Private<Post> {
  Private(author_id, Post { entry: rows.Entry { sentence, days_left: 2 } })
}

fn post_on(edit db: State, id: Str, day: Workday, author_id: Str) {
  db.posts.put((id, day), post_by(author_id))
  _ = db.tasks.update(id, task => { task.last_posted = day })
}

fn discussion_on(day: Workday) -> Discussion {
  Discussion { day, finish: march(3), lead_id: "lea" }
}

// Returns whether the rules let `user_id` make this edit on Wednesday. Ann posted on task 1 on
// Monday, Lea discussed it on Tuesday, and Bo handed Ann task 2 after posting on it today.
fn is_allowed(user_id: Str, role: Int = 0, make_edit: fn(edit State)) -> Bool {
  var before = State {}
  before.tasks.insert("1", search)
  before.tasks.insert("2", Task { ..search, last_posted: today })
  before.posts.insert(("1", march(1)), post_by("ann", "Just begun."))
  before.posts.insert(("2", today), post_by("bo", "Just begun."))
  before.discussions.insert(("1", "old"), discussion_on(march(2)))
  now = workdays.date_of(today).start_of_day()
  var after = copy before, tx = saved_state.fake_tx(user_id, now, role)
  make_edit(edit after)
  saved_state.run_rules(before, after, edit tx)
  tx.broken_rule is none  // It's an Error, whose text() is the rule's message, or else its name.
}

test "only a lead can set someone else's name" {
  expect is_allowed("ann", current => current.names.put("ann", "Ann"))
  expect not is_allowed("bo", current => current.names.put("ann", "Ann"))
  expect is_allowed("bo", Role.lead.rank(), current => current.names.put("ann", "Ann"))
}

test "a task is never deleted" {
  expect not is_allowed("ann", Role.admin.rank(), current => current.tasks.remove("1"))
}

test "only a lead can change the time zone" {
  expect is_allowed("lea", Role.lead.rank(), current => { current.calendar.zone = "Asia/Tokyo" })
  expect not is_allowed("ann", current => { current.calendar.zone = "Asia/Tokyo" })
}

test "a day that has closed is never reopened" {
  expect not is_allowed("lea", Role.lead.rank(), current => {
    current.calendar.zone = "America/Lima"
  })
}

test "only its owner can add or change a task" {
  renamed = Task { ..search, title: "Filters" }
  expect is_allowed("ann", current => current.tasks.put("1", renamed))
  expect not is_allowed("bo", each(0, Role.admin.rank()), it => it.tasks.put("1", renamed))

  user_id = each("ann", "bo")
  may_add = is_allowed(user_id, each(0, Role.admin.rank()), current => {
    current.tasks.put("new", search)
    post_on(edit current, "new", today, user_id)
  })

  expect may_add == (user_id == "ann")
}

test "a lead can hand over someone else's task, but can't post on it in the same change" {
  taken = Task { ..search, owner_id: "bo" }
  expect not is_allowed("bo", current => current.tasks.put("1", taken))
  expect is_allowed("bo", Role.lead.rank(), current => current.tasks.put("1", taken))
  expect not is_allowed("bo", Role.lead.rank(), current => {
    current.tasks.put("1", taken)
    post_on(edit current, "1", today, "bo")
  })
}

test "only a task's owner can post, in their own name" {
  expect is_allowed("ann", current => post_on(edit current, "1", today, "ann"))
  (caller, author) = each(("bo", "bo"), ("bo", "ann"), ("ann", "bo"))
  expect not is_allowed(
    caller,
    Role.admin.rank(),
    current => post_on(edit current, "1", today, author),
  )
}

test "only today's posts can be written" {
  day = march(each(1, 2, 4))
  expect not is_allowed("ann", current => post_on(edit current, "1", day, "ann"))
  expect not is_allowed("ann", current => current.posts.remove(("1", march(1))))
}

test "nobody can replace someone else's post" {
  expect not is_allowed("ann", current => post_on(edit current, "2", today, "ann"))
}

test "only a lead can tick a task off, in their own name" {
  (user_id, role) = (each("lea", "bo"), each(Role.member, Role.lead))
  expect is_allowed(
    user_id,
    role.rank(),
    it => it.discussions.put(("1", "new"), discussion_on(today)),
  ) == (user_id == "lea" and role is :lead)
}

test "only today's discussions can be written" {
  lead = Role.lead.rank()
  expect not is_allowed("lea", lead, it => it.discussions.remove(("1", "old")))
  expect not is_allowed("lea", lead, it => it.discussions.put(("1", "old"), discussion_on(today)))
  expect not is_allowed(
    "lea",
    lead,
    it => it.discussions.put(("1", "new"), discussion_on(march(2))),
  )
  expect not is_allowed(
    "lea",
    lead,
    it => it.notes.put(("1", "old"), Private("ann", Note("Told you so."))),
  )
}

test "a tick records the finish date that was last posted" {
  generous = Discussion { ..discussion_on(today), finish: march(9) }
  expect not is_allowed("lea", Role.lead.rank(), it => it.discussions.put(("1", "new"), generous))
}

test "a task is open just while its latest post has days left" {
  expect not is_allowed("ann", it => it.tasks.put("1", Task { ..search, is_open: false }))
  expect not is_allowed("ann", it => it.tasks.put("new", search))
  expect not is_allowed("ann", it => it.posts.put(("1", today), post_by("ann")))
}
