// These tests break each rule in `State.rules` on purpose. The mutations never do, so nothing else
// would notice if a rule were weakened or removed.
import ../share/entries { Entry, Sentence }
import ../share/workdays { march }

const today = march(3)

const search = Task { title: "Search", owner_id: "ann", is_open: true, last_posted: march(1) }

fn post_by(author_id: Str, sentence: Sentence = "Nearly there.") -> Private<Post> {
  Private(author_id, Post { entry: Entry { sentence, days_left: 2 } })
}

fn post_on(edit db: State, id: Str, day: Workday, author_id: Str) {
  db.posts.put((id, day), post_by(author_id))
  _ = db.tasks.update(id, task => { task.last_posted = day })
  db.calendar.earliest = today
}

fn discussion_on(day: Workday) -> Discussion {
  Discussion { day, finish: march(3), lead_id: "lea" }
}

fn tick(edit db: State, discussion: Discussion) {
  db.discussions.put(("1", "recent"), discussion)
  db.calendar.earliest = today
}

fn note_for(owner_id: Str) -> Private<Note> { Private(owner_id, Note("Told you so.")) }

fn leave_for(person_id: Str, first: Int, last: Int) -> Booking {
  Booking { kind: :leave(person_id), first: march(first), last: march(last) }
}

fn book(edit db: State, id: Str, booking: Booking) {
  db.bookings.put(id, booking)
  db.calendar.earliest = today
}

// Returns the first rule that `user_id` would break by making this edit on Wednesday. Tests name
// that rule, since a bad edit often breaks several. Ann posted on task 1 on Monday, and Lea
// discussed it on Tuesday. Today Bo posted on task 2, got a note from Lea, and handed it to Ann.
// She has leave from Tuesday to Friday.
fn broken_by(user_id: Str, role: Role = :member, make_edit: fn(edit State)) -> Text? {
  var before = State { calendar: Calendar { earliest: march(2) } }
  before.tasks.insert("1", search)
  before.tasks.insert("2", Task { ..search, last_posted: today })
  before.posts.insert(("1", march(1)), post_by("ann", "Just begun."))
  before.posts.insert(("2", today), post_by("bo", "Just begun."))
  before.discussions.insert(("1", "old"), discussion_on(march(2)))
  before.discussions.insert(("2", "bos"), Discussion { ..discussion_on(today), finish: march(5) })
  before.notes.insert(("2", "bos"), note_for("bo"))
  before.bookings.insert("anns", leave_for("ann", 2, 5))
  var after = copy before
  make_edit(edit after)
  first_broken(before, after, user_id, role)
}

fn first_broken(before: State, after: State, user_id: Str, role: Role) -> Text? {
  first_broken_in(before, after, change_by(user_id, role))
}

fn change_by(user_id: Str, role: Role) -> saved_state.Tx {
  saved_state.fake_tx(user_id, workdays.date_of(today).start_of_day(), role.rank())
}

fn first_broken_in(before: State, after: State, take tx: saved_state.Tx) -> Text? {
  saved_state.run_rules(before, after, edit tx)
  tx.broken_rule.map(rule => Text(rule.text()))
}

// ## Names

test "only a lead can set someone else's name" {
  expect broken_by("ann", it => it.names.put("ann", "Ann")) is none
  expect broken_by("bo", :lead, it => it.names.put("ann", "Ann")) is none
  expect broken_by("bo", it => it.names.put("ann", "Ann"))
    == "only a lead can set someone else's name"
}

// Ann and Amy are both called Ann already.
fn broken_by_naming(user_id: Str, role: Role, id: Str, name: UserName) -> Text? {
  var before = State {}
  before.names.insert("ann", "Ann")
  before.names.insert("amy", "Ann")
  before.names.insert("bo", "Bo")
  var after = copy before
  after.names.put(id, name)
  first_broken(before, after, user_id, role)
}

test "two accounts don't come to share a name" {
  rule = "two accounts don't come to share a name"
  expect broken_by_naming("bo", each(Role.member, Role.admin), "bo", " ANN") == rule
  expect broken_by_naming("amy", :member, "amy", "bo") == rule
  expect broken_by_naming("bo", :admin, "new", "Ann") == rule
  expect broken_by_naming("new", :lead, "new", "Ann") == rule

  expect broken_by_naming("bo", :member, "bo", "BO") is none
  expect broken_by_naming("amy", :member, "amy", "ANN") is none
  expect broken_by_naming("new", :admin, "new", "Ann") is none
}

// ## Invitations

// Zed is an admin, and has invited Zoe. Returns the first rule that he'd break by then making this
// edit.
fn broken_by_inviting(make_edit: fn(edit State, edit saved_state.Tx, Text, Text)) -> Text? {
  var tx = change_by("zed", :admin)
  zed = members.add_account(edit tx, "zed@example.com", members.no_password(), database)
  zoe = members.add_account(edit tx, "zoe@example.com", members.no_password(), database)
  members.set_role(edit tx, zed.id, Role.admin.rank(), members.allowed_by_app(), database)
  var before = State {}
  before.senders.put(zoe.id, Sender { id: zed.id, rank: Role.admin.rank() })
  var after = copy before
  make_edit(edit after, edit tx, zed.id, zoe.id)
  first_broken_in(before, after, tx)
}

test "a new invitation records who sent it" {
  expect broken_by_inviting((db, _, _, zoe_id) => {
    db.names.put(zoe_id, "Zoe")
    if each(false, true) { db.senders.remove(zoe_id) }
  }) == "a new invitation records who sent it"
}

test "no invitation outlasts its sender's account or role" {
  (is_demotion, is_withdrawn) = (each(false, true), each(false, true))
  broken = broken_by_inviting((db, tx, zed_id, zoe_id) => {
    if is_demotion {
      members.set_role(edit tx, zed_id, Role.lead.rank(), members.allowed_by_app(), database)
    } else {
      members.disable(edit tx, zed_id, members.allowed_by_app(), database)
    }

    if is_withdrawn { db.senders.remove(zoe_id) }
  })

  expect if is_withdrawn {
    broken is none
  } else {
    broken == "no invitation outlasts its sender's account or role"
  }
}

// ## Tasks

test "a task is never deleted" {
  expect broken_by("ann", :admin, it => it.tasks.remove("1")) == "a task is never deleted"
}

test "nobody starts a task after posting on 200 that day" {
  count = each(200, 201)
  adding = broken_by("ann", it => {
    for i in 0..count {
      it.tasks.put("new {i}", search)
      post_on(edit it, "new {i}", today, "ann")
    }
  })

  expect if count == 200 {
    adding is none
  } else {
    adding == "nobody starts a task after posting on 200 that day"
  }
}

const owners_rule = "only its owner can add or change a task, but a lead can hand it over"

test "only its owner can add or change a task" {
  (renamed, role) = (Task { ..search, title: "Filters" }, each(Role.member, Role.admin))
  expect broken_by("ann", role, it => it.tasks.put("1", renamed)) is none
  expect broken_by("bo", role, it => it.tasks.put("1", renamed)) == owners_rule

  user_id = each("ann", "bo")
  adding = broken_by(user_id, role, it => {
    it.tasks.put("new", search)
    post_on(edit it, "new", today, user_id)
  })

  expect if user_id == "ann" { adding is none } else { adding == owners_rule }
}

fn hand_to_bo(edit db: State, past_owner: Str) {
  db.tasks.put("1", Task { ..search, owner_id: "bo" })
  db.past_owners.put(("1", march(2)), past_owner)
  db.calendar.earliest = today
}

test "a lead can hand over someone else's task, but can't post on it in the same change" {
  taken = Task { ..search, owner_id: "bo" }
  expect broken_by("bo", it => it.tasks.put("1", taken)) == owners_rule
  expect broken_by("bo", :lead, it => hand_to_bo(edit it, past_owner: "ann")) is none
  expect broken_by("bo", :lead, it => {
    it.tasks.put("1", taken)
    post_on(edit it, "1", today, "bo")
  }) == owners_rule
}

// ## Posts

const authors_rule = "only a task's owner can post, in their own name"

test "only a task's owner can post, in their own name" {
  expect broken_by("ann", it => post_on(edit it, "1", today, "ann")) is none
  (caller, author) = each(("bo", "bo"), ("bo", "ann"), ("ann", "bo"))
  expect broken_by(caller, :admin, it => it.posts.put(("1", today), post_by(author)))
    == authors_rule
}

// A post that has gone isn't in anyone's name.
test "a post is never removed" {
  expect broken_by("ann", it => it.posts.remove(("1", march(1)))) == authors_rule
}

test "only today's posts can be written" {
  day = march(each(1, 2, 4))
  expect broken_by("ann", it => post_on(edit it, "1", day, "ann"))
    == "only today's posts can be written"
}

test "nobody can replace someone else's post" {
  expect broken_by("ann", it => post_on(edit it, "2", today, "ann"))
    == "nobody can replace someone else's post"
}

test "rewording a post doesn't change what became of its task" {
  (was_dropped, is_dropped) = (each(false, true), each(false, true))
  var before = State { calendar: Calendar { earliest: today } }
  before.tasks.insert("1", Task { ..search, is_open: false, last_posted: today })
  before.posts.insert(("1", today), closing_post("Nobdy needs it.", was_dropped))
  var after = copy before
  after.posts.put(("1", today), closing_post("Nobody needs it.", is_dropped))
  broken = first_broken(before, after, "ann", :member)
  expect if was_dropped == is_dropped {
    broken is none
  } else {
    broken == "rewording a post doesn't change what became of its task"
  }
}

fn closing_post(sentence: Sentence, is_dropped: Bool) -> Private<Post> {
  Private("ann", Post { entry: Entry { sentence, days_left: 0 }, is_dropped })
}

test "a task is open just while its latest post has days left" {
  rule = "a task is open just while its latest post has days left"
  expect broken_by("ann", it => it.tasks.put("1", Task { ..search, is_open: false })) == rule
  expect broken_by("ann", it => it.tasks.put("new", search)) == rule
  expect broken_by("ann", it => {
    post_on(edit it, "1", today, "ann")
    it.tasks.put("1", search)
  }) == rule
}

test "a task's row can't go back to an earlier post" {
  var before = State {}
  before.tasks.insert("1", search)
  for day in [march(1), today] { post_on(edit before, "1", day, "ann") }
  var after = copy before
  after.tasks.put("1", search)
  expect not rules.tasks_match_posts(before, after)
}

test "a release doesn't start on tasks that disagree with their posts" {
  var saved = State {}
  saved.tasks.insert("1", search)
  post_on(edit saved, "1", march(1), "ann")
  expect rules.all_tasks_match_posts(saved)

  match each("closed", "no post", "later post", "no task") {
    "closed" => saved.tasks.put("1", Task { ..search, is_open: false })
    "no post" => saved.tasks.put("2", search)
    "later post" => saved.posts.put(("1", today), post_by("ann"))
    else => saved.posts.put(("2", today), post_by("ann"))
  }

  expect not rules.all_tasks_match_posts(saved)
}

// ## Discussions and their notes

test "only a lead can tick a task off, in their own name" {
  expect broken_by("lea", :lead, it => tick(edit it, discussion_on(today))) is none
  (user_id, role) = each(("lea", Role.member), ("bo", Role.member), ("bo", Role.lead))
  expect broken_by(user_id, role, it => tick(edit it, discussion_on(today)))
    == "only a lead can tick a task off, in their own name"
}

test "a member can't delete a note, even one that's for them" {
  expect broken_by("bo", it => it.notes.remove(("2", "bos")))
    == "only a lead can tick a task off, in their own name"
}

test "only today's discussions can be written" {
  rule = "only today's discussions can be written"
  expect broken_by("lea", :lead, it => it.discussions.remove(("1", "old"))) == rule
  expect broken_by("lea", :lead, it => it.discussions.put(("1", "old"), discussion_on(today)))
    == rule
  expect broken_by("lea", :lead, it => tick(edit it, discussion_on(march(2)))) == rule
  expect broken_by("lea", :lead, it => it.notes.put(("1", "old"), note_for("ann"))) == rule
}

test "a note is saved with its tick, for the task's owner" {
  rule = "a note is saved with its tick, for the task's owner"
  reader = each("ann", "bo", "lea")
  ticking = broken_by("lea", :lead, it => {
    tick(edit it, discussion_on(today))
    it.notes.put(("1", "recent"), note_for(reader))
  })

  expect if reader == "ann" { ticking is none } else { ticking == rule }
  expect broken_by("lea", :lead, it => it.notes.put(("2", "bos"), note_for("ann"))) == rule
}

test "undoing a tick deletes its note" {
  expect broken_by("lea", :lead, it => it.discussions.remove(("2", "bos")))
    == "undoing a tick deletes its note"
  expect broken_by("lea", :lead, it => {
    it.discussions.remove(("2", "bos"))
    it.notes.remove(("2", "bos"))
  }) is none
}

test "a tick records the finish date that was last posted" {
  generous = Discussion { ..discussion_on(today), finish: march(9) }
  expect broken_by("lea", :lead, it => tick(edit it, generous))
    == "a tick records the finish date that was last posted"
}

test "a new tick comes after the task's others" {
  discussion_id = each("early", "recent")  // These sort on either side of "old".
  ticking = broken_by("lea", :lead, it => {
    it.discussions.put(("1", discussion_id), discussion_on(today))
    it.calendar.earliest = today
  })

  expect if discussion_id == "recent" {
    ticking is none
  } else {
    ticking == "a new tick comes after the task's others"
  }
}

// ## Time off

test "only a lead can book, change or cancel a holiday, or someone else's leave" {
  (id, booking, is_anns) = each(
    ("new", leave_for("ann", 8, 9), true),
    ("anns", leave_for("ann", 2, 2), true),
    ("new", Booking { kind: :holiday("Fair"), first: today, last: today }, false),
  )
  rule = "only a lead can book, change or cancel a holiday, or someone else's leave"
  expect broken_by("lea", :lead, it => book(edit it, id, booking)) is none
  expect broken_by("bo", it => book(edit it, id, booking)) == rule
  expect (broken_by("ann", it => book(edit it, id, booking)) is none) == is_anns
  expect broken_by("bo", it => it.bookings.remove("anns")) == rule
}

test "a closed day can't be booked or freed" {
  rule = "a closed day can't be booked or freed"
  expect broken_by("lea", :lead, it => book(edit it, "new", leave_for("bo", 2, 4))) == rule
  expect broken_by("lea", :lead, it => book(edit it, "anns", leave_for("bo", 2, 5))) == rule
  expect broken_by("ann", it => book(edit it, "anns", leave_for("ann", 3, 5))) == rule
  expect broken_by("ann", it => it.bookings.remove("anns")) == rule
}

test "a hand-over doesn't change who owned a task on a closed day" {
  rule = "a hand-over doesn't change who owned a task on a closed day"
  expect broken_by("ann", it => it.tasks.put("1", Task { ..search, owner_id: "bo" })) == rule
  expect broken_by("ann", it => hand_to_bo(edit it, past_owner: "bo")) == rule
  expect broken_by("bo", it => it.past_owners.put(("1", march(1)), "bo")) == rule
}

test "a change to who's off closes the days before it" {
  rule = "a change to who's off closes the days before it"
  expect broken_by("ann", it => it.bookings.put("new", leave_for("ann", 8, 9))) == rule
  expect broken_by("ann", it => {
    hand_to_bo(edit it, past_owner: "ann")
    it.calendar.earliest = march(2)
  }) == rule
}

test "a change to who's off changes no post" {
  expect broken_by("ann", it => {
    book(edit it, "new", leave_for("ann", 8, 9))
    post_on(edit it, "1", today, "ann")
  }) == "a change to who's off changes no post"
}

test "no weekday is in two of one person's leave bookings, or in two holidays" {
  rule = "no weekday is in two of one person's leave bookings, or in two holidays"
  expect broken_by("ann", it => book(edit it, "new", leave_for("ann", 5, 8))) == rule
  expect broken_by("bo", it => book(edit it, "new", leave_for("bo", 5, 8))) is none
  expect broken_by("ann", it => book(edit it, "anns", leave_for("ann", 2, 8))) is none

  (first, is_apart) = each((3, false), (5, false), (8, true))
  booking_both = broken_by("lea", :lead, it => {
    book(edit it, "fair", Booking { kind: :holiday("Fair"), first: march(4), last: march(5) })
    book(edit it, "feast", Booking { kind: :holiday("Feast"), first: march(first), last: march(9) })
  })

  expect if is_apart { booking_both is none } else { booking_both == rule }
}

// ## Days

test "only a lead can change the time zone" {
  expect broken_by("lea", :lead, it => { it.calendar.zone = "Asia/Tokyo" }) is none
  expect broken_by("ann", it => { it.calendar.zone = "Asia/Tokyo" })
    == "only a lead can change the time zone"
}

test "a day that has closed is never reopened" {
  rule = "a day that has closed is never reopened"
  expect broken_by("lea", :lead, it => { it.calendar.zone = "America/Lima" }) == rule
  expect broken_by("lea", :lead, it => { it.calendar.earliest = march(1) }) == rule
}

test "a day isn't closed while it's still today" {
  rule = "a day isn't closed while it's still today"
  expect broken_by("lea", :admin, it => { it.calendar.earliest = today + 1 }) == rule

  var before = State { calendar: Calendar { zone: "America/Lima" } }  // It's still Tuesday there.
  before.tasks.insert("1", search)
  before.posts.insert(("1", march(1)), post_by("ann"))
  var after = copy before
  after.calendar.zone = "UTC"
  expect first_broken(before, after, "lea", :admin) == rule
}

test "a post or a tick closes the days before it" {
  rule = "a post or a tick closes the days before it"
  expect broken_by("ann", it => it.posts.put(("1", today), post_by("ann"))) == rule
  expect broken_by("lea", :lead, it => it.discussions.put(("1", "recent"), discussion_on(today)))
    == rule
}
