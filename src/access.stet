// Who may see and do what. Queries and mutations get their rows from these functions, and don't
// test the user themselves. Everyone who has an account was invited, so any `User` is on the team.
//
// Stet does two tests of its own: an export that takes `Staff` refuses anyone below a lead, and a
// change to an account is refused unless the caller's rank allows it. `State.rules` and
// privacy.stet also look at the user, and don't ask this file, since they're there to check it.
import calls
import server/backend { Staff, User }
import server/members { Member }
import server/private_rows { Private }
import ../share/entries { Note }
import ../share/workdays { Workday }
import ./history
import ./roles { Role }
import ./rows { Booking, Discussion, Post, Task, TimeOff }
import ./state { State }

// An admin counts as a lead.
pub fn is_lead(user: User) -> Bool { user.role >= Role.lead.rank() }
pub fn is_admin(user: User) -> Bool { user.role >= Role.admin.rank() }

// ## People

// This only decides which buttons People offers. It follows Stet's test, which does the refusing.
pub fn may_change_account(staff: Staff, member: Member) -> Bool {
  member.role < staff.role
    or (member.role == staff.role and staff.role >= Role.admin.rank() and member.id != staff.id)
}

pub fn check_may_give_roles(staff: Staff) {
  if staff.role < Role.admin.rank() { fail calls.forbidden("You aren't allowed to do that.") }
}

// ## Tasks

pub type TaskAction = read | post | rename | hand_over

// Returns why `user` may not do this, or none if they may. Screens ask too, so that they offer only
// what the server would allow.
pub fn refusal(user: User, task: Task, action: TaskAction) -> Str? {
  claim if action is :post { (result is none) == (task.owner_id == user.id) }

  task_rules(action, is_owner: task.owner_id == user.id, leads: is_lead(user))
}

table task_rules(action: TaskAction, is_owner: Bool, leads: Bool) -> Str? {
  :read      | _     | _     => none
  _          | true  | _     => none
  :post      | false | _     => "Only this task's owner can post on it."
  :rename    | false | _     => "Only this task's owner can rename it."
  :hand_over | false | true  => none
  :hand_over | false | false => "Only this task's owner or a lead can hand it over."
}

pub fn task_to(db: State, user: User, action: TaskAction, id: Str) -> Task {
  saved = db.tasks.get(id) else fail calls.not_found("There's no such task.")
  if refusal(user, saved, action) is some(reason) { fail calls.forbidden(reason) }
  saved
}

pub fn open_tasks(db: State, _user: User) -> List<(Text, Task)> {
  // The prover doesn't find that a walk of this index gives each row once.
  tested claim result.all_distinct(row => row.0)
  claim every id: Text {
    if db.tasks.row(id)?.is_open == true {
      any row in result { row.0 == id }
    }
  }

  db.tasks.all_by(it => it.open).to_list()
}

// The user's open tasks and those that they closed today, oldest first.
pub fn own_tasks(db: State, user: User, today: Workday) -> List<(Text, Task)> {
  open = db.tasks.all_with_key(it => it.open, user.id).to_list()
  closed = closed_on(db, user, today).filter(((_, task)) => task.owner_id == user.id)
  (open + closed).sorted_by(((id, _)) => copy id)
}

pub fn closed_on(db: State, _user: User, day: Workday) -> List<(Text, Task)> {
  db.tasks.all_with_key(it => it.closed, day).to_list()
}

pub fn latest_closed(db: State, _user: User, limit: Int) -> List<(Text, Task)> {
  db.tasks.all_by(it => it.closed).reversed().limit(limit).to_list()
}

// ## Posts

// Each has its day and its author's id, and the oldest is first.
pub fn posts(db: State, user: User, task_id: Str) -> List<(Workday, Text, Post)> {
  claim every (day, _, post) in result { history.post_on(db, task_id, day) == post }
  claim every (day, author_id, _) in result { db.posts.row((task_id, day))?.owner == author_id }
  claim every day: Workday {
    if history.has_post(db, task_id, day) {
      any row in result { row.0 == day }
    }
  }

  claim every later in 0..result.size {
    every earlier in 0..later { result[earlier].0 < result[later].0 }
  }

  rows = db.posts.all().under(task_id).to_list()
  rows.map((((_, day), stored)) => (day, copy stored.owner, read_post(user, stored)))
}

pub fn may_post(db: State, user: User, id: Str, task: Task, today: Workday) -> Bool {
  refusal(user, task, :post) is none and not has_anothers_post(db, user, id, today)
}

// Returns the post that the user's next one would replace, if there is one.
pub fn post_to_replace(db: State, user: User, task_id: Str, day: Workday) -> Post? {
  claim if succeeds { result == history.post_on(db, task_id, day) }

  if has_anothers_post(db, user, task_id, day) {
    fail calls.forbidden("The previous owner has posted today, so you start at the next stand-up.")
  }

  read_post(user, try db.posts.get((task_id, day)))
}

fn has_anothers_post(db: State, user: User, task_id: Str, day: Workday) -> Bool {
  db.posts.get((task_id, day)) is some(stored) and stored.owner != user.id
}

// The whole team may read every post. This takes a User so that a visitor's query can't call it.
pub fn read_post(_user: User, stored: Private<Post>) -> Post {
  stored.read(private_rows.read_as(stored.owner)) else never
}

// ## Discussions

// Each has its id, and they're in that order. `State.rules` makes sure that it's oldest first.
pub fn discussions(db: State, _user: User, task_id: Str) -> List<(Text, Discussion)> {
  claim every (id, discussion) in result { db.discussions.row((task_id, id)) == discussion }
  claim every id: Text {
    if db.discussions.row((task_id, id)) is not none {
      any row in result { row.0 == id }
    }
  }

  claim every later in 0..result.size {
    every earlier in 0..later { result[earlier].0 < result[later].0 }
  }

  rows = db.discussions.all().under(task_id).to_list()
  rows.map((((_, id), discussion)) => (copy id, copy discussion))
}

pub fn discussed_on(db: State, _user: User, day: Workday) -> List<(Text, Task)> {
  var ids = List<Text>()
  for (id, _) in db.discussions.all_with_key(it => it.day, day).keys() {
    if not ids.has(id) { ids.push(id) }
  }

  db.tasks.get_all(ids)
}

// Someone who may not read a note can't tell that there is one.
pub fn note(db: State, user: User, task_id: Str, discussion_id: Str) -> Note? {
  read_note(user, try db.notes.get((task_id, discussion_id)))
}

pub fn read_note(user: User, stored: Private<Note>) -> Note? {
  claim (result is not none) == (user.id == stored.owner or user.role >= Role.lead.rank())

  stored.read(private_rows.read_as(if is_lead(user) { stored.owner } else { user.id }))
}

// ## Time off

// Whoever may book something may also change or cancel it.
pub fn may_book(user: User, kind: TimeOff) -> Bool { is_lead(user) or kind == :leave(user.id) }

pub fn check_may_book(user: User, kind: TimeOff) {
  if not may_book(user, kind) {
    fail calls.forbidden(
      "Only a lead can book, change or cancel a holiday, or someone else's leave."
    )
  }
}

pub fn booking_to_edit(db: State, user: User, id: Str) -> Booking {
  saved = db.bookings.get(id) else fail calls.not_found("That booking has already been cancelled.")
  check_may_book(user, saved.kind)
  saved
}

pub fn unended_bookings(db: State, _user: User, today: Workday) -> List<(Text, Booking)> {
  db.bookings.all_by(it => it.last).from(today).to_list()
}
