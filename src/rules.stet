// What each rule in `State.rules` and `State.invariants` asks of a change, in their order.
import server/members { Members }
import server/private_rows { Private }
import ../share/entries { DaysLeft }
import ../share/workdays { Workday }
import ./rows { Booking, Post, Task }
import ./state { State }
import ./days_off
import ./history
import ./names

// ## Names

pub fn names_are_own(before: State, after: State, user_id: Str) -> Bool {
  after.names.all_changes(before.names, (id, _, _) => id == user_id)
}

// Only an admin who's added from the settings gets their first name in a change of their own. A
// name mustn't stop that, since it's the way back in when no admin can sign in.
pub fn no_name_is_newly_shared(before: State, after: State, user_id: Str, is_admin: Bool) -> Bool {
  after.names.all_changes(before.names, (id, old_name, _) => {
    if is_admin and id == user_id and old_name is none { return true }
    after.names.all().keys().all(other_id => {
      other_id == id or not share_a_name(after, id, other_id) or share_a_name(before, id, other_id)
    })
  })
}

fn share_a_name(db: State, id: Str, other_id: Str) -> Bool {
  name = db.names.get(id) else return false
  db.names.get(other_id) is some(other) and names.key_of(name) == names.key_of(other)
}

// ## Invitations

pub fn new_invitations_have_senders(
  before: State,
  after: State,
  members: Members,
  user_id: Str,
) -> Bool {
  after.names.all_changes(before.names, (id, old_name, _) => {
    old_name is not none or members.get(id)?.invited != true or after.senders.get(id)?.id == user_id
  })
}

// This reads every row, since disabling or demoting someone needn't change any.
pub fn senders_keep_their_standing(db: State, members: Members) -> Bool {
  db.senders.all().values().all(sender => {
    members.get(sender.id) is some(member) and not member.disabled and member.role >= sender.rank
  })
}

// ## Tasks

pub fn tasks_stay(before: State, after: State) -> Bool {
  after.tasks.all_changes(before.tasks, (_, _, new_task) => new_task is not none)
}

// This counts posts, since closing a task or handing it over doesn't take one of those away.
pub fn new_tasks_are_within_limit(
  before: State,
  after: State,
  user_id: Str,
  today: Workday,
) -> Bool {
  after.tasks.all_changes(before.tasks, (_, old_task, _) => old_task is not none)
    or after.posts.count_by(it => it.author_and_day, (user_id, today)) <= 200
}

pub fn tasks_are_own(before: State, after: State, user_id: Str, is_lead: Bool) -> Bool {
  after.tasks.all_changes(before.tasks, (_, old_task, new_task) => {
    previous = old_task else return new_task?.owner_id == user_id
    is_handed_over = new_task is some(task) and task == Task { ..previous, owner_id: task.owner_id }
    previous.owner_id == user_id or (is_lead and is_handed_over)
  })
}

// ## Posts

// A task's first post is saved along with the task, so that one has no owner before the change.
pub fn posts_are_by_owner(before: State, after: State, user_id: Str) -> Bool {
  after.posts.all_changes(before.posts, ((id, _), _, post) => {
    task = if before.tasks.has(id) { before.tasks.get(id) } else { after.tasks.get(id) }
    task?.owner_id == user_id and post?.owner == user_id
  })
}

pub fn posts_are_todays(before: State, after: State, today: Workday) -> Bool {
  after.posts.all_changes(before.posts, ((_, day), _, _) => day == today)
}

pub fn replaced_posts_are_own(before: State, after: State, user_id: Str) -> Bool {
  after.posts.all_old_rows(before.posts, post => post.owner == user_id)
}

pub fn rewording_keeps_outcomes(before: State, after: State) -> Bool {
  after.posts.all_changes(before.posts, (_, old_row, new_row) => {
    was = post_in(old_row else return true)
    now = post_in(new_row else return true)
    was.entry.days_left != now.entry.days_left or was.is_dropped == now.is_dropped
  })
}

pub fn tasks_match_posts(before: State, after: State) -> Bool {
  tasks_match = after.tasks.all_changes(before.tasks, (id, old_task, new_task) => {
    task = new_task else return false
    if old_task is some(previous) and task.last_posted < previous.last_posted { return false }
    matches_its_post(after, id, task)
  })

  tasks_match
    and after.posts.all_changes(before.posts, ((id, day), _, _) => matches_its_task(after, id, day))
}

// The same for a start, where every row is new. It walks the tables so that a proof can follow it.
pub fn all_tasks_match_posts(db: State) -> Bool {
  claim if result { history.tasks_match_posts(db) }

  db.tasks.all().to_list().all(((id, task)) => matches_its_post(db, id, task))
    and db.posts.all().keys().all(((id, day)) => matches_its_task(db, id, day))
}

fn matches_its_task(db: State, id: Str, day: Workday) -> Bool {
  db.tasks.get(id) is some(task) and day <= task.last_posted and matches_its_post(db, id, task)
}

fn matches_its_post(db: State, id: Str, task: Task) -> Bool {
  days_left_on(db, id, task.last_posted) is some(days_left) and task.is_open == (days_left > 0)
}

fn days_left_on(db: State, id: Str, day: Workday) -> DaysLeft? {
  post_in(try db.posts.get((id, day))).entry.days_left
}

fn post_in(stored: Private<Post>) -> Post {
  stored.read(private_rows.read_as(stored.owner)) else never
}

// ## Discussions and their notes

pub fn discussions_are_by_lead(before: State, after: State, user_id: Str, is_lead: Bool) -> Bool {
  after.notes.all_changes(before.notes, (_, _, _) => is_lead)
    and after.discussions.all_changes(before.discussions, (_, _, discussion) => {
      is_lead and (discussion is none or discussion?.lead_id == user_id)
    })
}

pub fn discussions_are_todays(before: State, after: State, today: Workday) -> Bool {
  after.discussions.all_old_rows(before.discussions, discussion => discussion.day == today)
    and after.discussions.all_new_values(before.discussions, it => it.day, day => day == today)
    and after.notes.all_changes(before.notes, (key, _, _) => {
      before.discussions.get(key)?.day == today or after.discussions.get(key)?.day == today
    })
}

// A note's owner can read it. It's only saved along with its tick, so handing the task
// over later can't pass the note on.
pub fn notes_are_for_owner(before: State, after: State) -> Bool {
  after.notes.all_changes(before.notes, (key, _, saved) => {
    note = saved else return true
    before.tasks.get(key.0)?.owner_id == note.owner and not before.discussions.has(key)
  })
}

pub fn notes_go_with_discussions(before: State, after: State) -> Bool {
  after.discussions.all_changes(before.discussions, (key, _, discussion) => {
    discussion is not none or not after.notes.has(key)
  })
}

pub fn discussions_match_posts(before: State, after: State) -> Bool {
  after.discussions.all_changes(before.discussions, ((id, _), _, saved) => {
    discussion = saved else return true
    task = after.tasks.get(id) else return false
    post = post_in(after.posts.get((id, task.last_posted)) else return false)
    discussion.finish == task.last_posted + post.entry.days_left + post.days_off
  })
}

// Slip is counted from the discussion that has the task's greatest id.
pub fn new_discussions_are_last(before: State, after: State) -> Bool {
  after.discussions.all_changes(before.discussions, (key, _, discussion) => {
    discussion is none or after.discussions.all().under(key.0).after(key).count() == 0
  })
}

// ## Time off

pub fn bookings_are_own(before: State, after: State, user_id: Str) -> Bool {
  after.bookings.all_old_rows(before.bookings, booking => booking.kind == :leave(user_id))
    and after.bookings.all_new_values(
      before.bookings,
      it => copy it.kind,
      kind => kind == :leave(user_id),
    )
}

pub fn closed_days_stay_booked(before: State, after: State, today: Workday) -> Bool {
  after.bookings.all_changes(before.bookings, (_, old_booking, new_booking) => {
    closed_part(old_booking, today) == closed_part(new_booking, today)
  })
}

fn closed_part(saved: Booking?, today: Workday) -> Booking? {
  booking = try saved
  if booking.first >= today { return none }
  Booking { ..booking, last: min(booking.last, today - 1) }
}

// A hand-over saves a row that covers the closed days, and says of them what was already so.
pub fn past_owners_stay(before: State, after: State, today: Workday) -> Bool {
  are_saved = after.tasks.all_changes(before.tasks, (id, old_task, new_task) => {
    task = old_task else return true
    new_task?.owner_id == task.owner_id
      or after.past_owners.has((id, Workday(max(today, task.last_posted) - 1)))
  })

  are_saved and after.past_owners.all_changes(before.past_owners, ((id, day), _, owner_id) => {
    before.tasks.get(id) is some(task)
      and owner_id == days_off.owner_on(before.past_owners, id, task.owner_id, day)
  })
}

// A hand-over counts, since it changes whose leave applies to the task.
pub fn changes_who_is_off(before: State, after: State) -> Bool {
  not after.bookings.all_changes(before.bookings, (_, _, _) => false)
    or not after.tasks.all_changes(
      before.tasks,
      (_, old_task, new_task) => old_task is none or old_task?.owner_id == new_task?.owner_id,
    )
}

pub fn bookings_are_apart(before: State, after: State) -> Bool {
  after.bookings.all_changes(before.bookings, (id, _, saved) => {
    overlaps_no_other(after, id, saved else return true)
  })
}

// The same for a start, where every row is new. It walks the table so that a proof can follow it.
pub fn all_bookings_are_apart(db: State) -> Bool {
  claim if result { history.has_no_day_booked_twice(db.bookings) }

  db.bookings.all().to_list().all(((id, booking)) => overlaps_no_other(db, id, booking))
}

fn overlaps_no_other(db: State, id: Str, booking: Booking) -> Bool {
  claim result == history.overlaps_no_other(db.bookings, id, booking)

  others = match booking.kind {
    :leave(person_id) => leave_ending_from(db, person_id, booking.first)
    :holiday(_) => db.bookings.all_by(it => it.holiday).from(booking.first).to_list()
  }

  others.all(((other_id, other)) => {
    other_id == id or booking.last < other.first or other.last < booking.first
  })
}

fn leave_ending_from(db: State, person_id: Str, first: Workday) -> List<(Text, Booking)> {
  claim every (id, booking) in result {
    db.bookings.row(id) == booking and booking.kind == :leave(person_id)
  }

  claim every id: Text {
    if db.bookings.row(id) is some(booking)
        and booking.kind == :leave(person_id)
        and booking.last >= first {
      any row in result { row.0 == id }
    }
  }

  db.bookings.all_by(it => it.leave).under(person_id).from((person_id, first)).to_list()
}

// ## Days

pub fn earlier_days_are_closed(before: State, after: State) -> Bool {
  earliest = after.calendar.earliest
  after.posts.all_changes(before.posts, ((_, day), _, _) => day <= earliest)
    and after.discussions.all_new_values(before.discussions, it => it.day, day => day <= earliest)
}
