// What the server saves, and the rules that it follows. Rows are held in memory, and each change is
// synced to a log on disk before the reply is sent.
import server/members
import server/private_rows { Private }
import server/saved_state
import server/store
import ../share/entries { Note }
import ../share/workdays { Workday }
import ./calendar { Calendar }
import ./history
import ./roles { Role }
import ./rows { Booking, Discussion, Post, Sender, Task }
import ./rules

// A form shows the message that follows each `where`.
pub type UserName = Text
  where not it.is_blank() and it.char_count() <= 100, "Enter a name of up to 100 characters."

// Open tasks are found by their owner, and closed ones by the day that they were closed.
pub data TaskIndexes { open: store.Index<Text>, closed: store.Index<Workday> }

pub TaskIndexes is store.Indexes<Text, Task> {
  fn add_keys(edit self, _id: Text, task: Task) {
    if task.is_open { @open.add(task.owner_id) } else { @closed.add(task.last_posted) }
  }
}

pub data PostIndexes { author_and_day: store.Index<(Text, Workday)> }

pub PostIndexes is store.Indexes<(Text, Workday), Private<Post>> {
  fn add_keys(edit self, key: (Text, Workday), post: Private<Post>) {
    @author_and_day.add((copy post.owner, key.1))
  }
}

pub data DiscussionIndexes { day: store.Index<Workday> }

pub DiscussionIndexes is store.Indexes<(Text, Text), Discussion> {
  fn add_keys(edit self, _key: (Text, Text), discussion: Discussion) { @day.add(discussion.day) }
}

// Bookings are found by their last days: one person's leave, the holidays, or all of them.
pub data BookingIndexes {
  leave: store.Index<(Text, Workday)>,
  holiday: store.Index<Workday>,
  last: store.Index<Workday>,
}

pub BookingIndexes is store.Indexes<Text, Booking> {
  fn add_keys(edit self, _id: Text, booking: Booking) {
    @last.add(booking.last)
    match booking.kind {
      :leave(person_id) => @leave.add((copy person_id, booking.last))
      :holiday(_) => @holiday.add(booking.last)
    }
  }
}

pub type Bookings = store.Table<Text, Booking, store.InMemory, BookingIndexes>

// By task and day, whoever still owned the task when that day ended, before a hand-over. They also
// owned it on the days back to its previous row.
pub type PastOwners = store.Table<(Text, Workday), Text>

pub type State {
  // By user id. Show these to others, and not email addresses.
  pub names: store.Table<Text, UserName> = store.Table(),

  // By the id of the account that they invited. Invitations from before this was saved have no row.
  pub senders: store.Table<Text, Sender> = store.Table(),
  pub tasks: store.Table<Text, Task, store.InMemory, TaskIndexes> = store.Table(),

  // By task and day. A post's owner is whoever wrote it.
  pub posts: store.Table<(Text, Workday), Private<Post>, store.InMemory, PostIndexes> =
    store.Table(),

  // These two are by task and discussion id. A note's owner is whoever owned the task then.
  pub discussions: store.Table<(Text, Text), Discussion, store.InMemory, DiscussionIndexes> =
    store.Table(),
  pub notes: store.Table<(Text, Text), Private<Note>> = store.Table(),
  pub bookings: Bookings = store.Table(),
  pub past_owners: PastOwners = store.Table(),
  pub calendar: Calendar = Calendar {},
}

pub State is store.Tables

pub const database = saved_state.Database<State>.new()

// Users sign in with an email address that they've shown is theirs. Their session is in a cookie.
pub const store_options: saved_state.Options = saved_state.Options {
  members: members.Options {
    token_transport: :cookie,
    names: :confirmed_emails,
    // So that an admin who leaves can be removed by another. Any admin can then demote or disable
    // the rest.
    top_role: Role.admin.rank(),
  },
}

pub State is saved_state.Stored {
  keeps_members = true
  keeps_jobs = true
  staff_role = Role.lead.rank()  // The lowest rank for an export that takes `Staff`.

  // This runs after every change, whichever mutation, job or sign-up made it. If a rule is broken,
  // nothing is saved. Each subject's rules are under its heading below, and in the same order in
  // rules.stet and state.tests.
  fn rules(before: State, after: State, edit tx: saved_state.Tx) {
    // A new table won't compile until it's listed here, which is the time to give it a rule.
    State {
      names: _,
      senders: _,
      tasks: _,
      posts: _,
      discussions: _,
      notes: _,
      bookings: _,
      past_owners: _,
      calendar: _,
    } = after

    today = before.calendar.today(tx.now)
    name_rules(before, after, edit tx)
    invitation_rules(before, after, edit tx)
    task_rules(before, after, edit tx, today)
    post_rules(before, after, edit tx, today)
    discussion_rules(before, after, edit tx, today)
    time_off_rules(before, after, edit tx, today)
    day_rules(before, after, edit tx, today)

    // This is only proved. It's what the rules about posts, discussions and days are for, whatever
    // the clock does. Keep it here, since Stet only passes those functions' `proved require`s on to
    // each change if this function has one too.
    if not tx.skips_proof {
      proved require if history.has_closed_earlier_days(before) {
        history.keeps_the_past(before, after) and history.has_closed_earlier_days(after)
      }
    }
  }

  // This also runs on all the rows when a new release starts, so that proofs can rest on it.
  fn invariants(before: State, after: State, edit checks: saved_state.Checks) {
    do_match = if before.tasks.size() == 0 {
      rules.all_tasks_match_posts(after)
    } else {
      rules.tasks_match_posts(before, after)
    }

    checks.guard_rule("a task is open just while its latest post has days left", do_match)
    proved require if history.tasks_match_posts(before) and do_match and checks.have_passed() {
      history.tasks_match_posts(after)
    }

    are_apart = if before.bookings.size() == 0 {
      rules.all_bookings_are_apart(after)
    } else {
      rules.bookings_are_apart(before, after)
    }

    checks.guard_rule(
      "no weekday is in two of one person's leave bookings, or in two holidays",
      are_apart,
    )
    proved require if history.has_no_day_booked_twice(before.bookings)
        and are_apart
        and checks.have_passed() {
      history.has_no_day_booked_twice(after.bookings)
    }
  }
}

pub proof fn new_state_is_valid() {
  claim history.tasks_match_posts(State {}) and history.has_closed_earlier_days(State {})
  claim history.has_no_day_booked_twice(State {}.bookings)
}

// Each rule below is of one of three kinds, which its comment gives:
// - Proved and checked. `keeps_rule` checks each change as it's saved, and the `proved require`
//   after it has `stet prove` show that no change can break the rule.
// - Only proved. It's a `proved require` that never runs.
// - Only checked. It's a `guard_rule`, with no `proved require`.

fn is_by_lead(tx: saved_state.Tx) -> Bool { tx.role >= Role.lead.rank() }

// ## Names

fn name_rules(before: State, after: State, edit tx: saved_state.Tx) {
  // These are proved and checked.
  only_leads_name_others = tx.keeps_rule(
    "only a lead can set someone else's name",
    rules.names_are_own(before, after, tx.user_id) or is_by_lead(tx),
  )
  proved require only_leads_name_others

  names_stay_apart = tx.keeps_rule(
    "two accounts don't come to share a name",
    rules.no_name_is_newly_shared(before, after, tx.user_id, tx.role >= Role.admin.rank()),
  )
  proved require names_stay_apart
}

// ## Invitations

fn invitation_rules(before: State, after: State, edit tx: saved_state.Tx) {
  // These are only checked, since they compare the rows with Stet's accounts.
  tx.guard_rule(
    "a new invitation records who sent it",
    rules.new_invitations_have_senders(before, after, tx.members, tx.user_id),
  )

  tx.guard_rule(
    "no invitation outlasts its sender's account or role",
    rules.senders_keep_their_standing(after, tx.members),
  )
}

// ## Tasks

fn task_rules(before: State, after: State, edit tx: saved_state.Tx, today: Workday) {
  // These are proved and checked.
  no_task_is_deleted = tx.keeps_rule("a task is never deleted", rules.tasks_stay(before, after))
  proved require no_task_is_deleted

  new_tasks_are_within_limit = tx.keeps_rule(
    "nobody starts a task after posting on 200 that day",
    rules.new_tasks_are_within_limit(before, after, tx.user_id, today),
  )
  proved require new_tasks_are_within_limit

  only_owners_change_tasks = tx.keeps_rule(
    "only its owner can add or change a task, but a lead can hand it over",
    rules.tasks_are_own(before, after, tx.user_id, is_by_lead(tx)),
  )
  proved require only_owners_change_tasks
}

// ## Posts

fn post_rules(before: State, after: State, edit tx: saved_state.Tx, today: Workday) {
  // These are proved and checked.
  only_owners_post = tx.keeps_rule(
    "only a task's owner can post, in their own name",
    rules.posts_are_by_owner(before, after, tx.user_id),
  )
  proved require only_owners_post

  posts_are_todays =
    tx.keeps_rule("only today's posts can be written", rules.posts_are_todays(before, after, today))
  proved require posts_are_todays

  replaced_posts_are_own = tx.keeps_rule(
    "nobody can replace someone else's post",
    rules.replaced_posts_are_own(before, after, tx.user_id),
  )
  proved require replaced_posts_are_own

  // These two are proved of tasks that agree with their posts, and that they do is an invariant.
  // Both are checked too, the second in `State.invariants`.
  rewording_keeps_outcomes = rules.rewording_keeps_outcomes(before, after)
  tx.guard_rule("rewording a post doesn't change what became of its task", rewording_keeps_outcomes)
  if not tx.skips_proof {
    proved require if history.tasks_match_posts(before) { rewording_keeps_outcomes }
    proved require if history.tasks_match_posts(before) { history.tasks_match_posts(after) }
  }
}

// ## Discussions and their notes

fn discussion_rules(before: State, after: State, edit tx: saved_state.Tx, today: Workday) {
  // These are proved and checked.
  only_leads_tick_off = tx.keeps_rule(
    "only a lead can tick a task off, in their own name",
    rules.discussions_are_by_lead(before, after, tx.user_id, is_by_lead(tx)),
  )
  proved require only_leads_tick_off

  discussions_are_todays = tx.keeps_rule(
    "only today's discussions can be written",
    rules.discussions_are_todays(before, after, today),
  )
  proved require discussions_are_todays

  notes_are_for_owner = tx.keeps_rule(
    "a note is saved with its tick, for the task's owner",
    rules.notes_are_for_owner(before, after),
  )
  proved require notes_are_for_owner

  undoing_deletes_note =
    tx.keeps_rule("undoing a tick deletes its note", rules.notes_go_with_discussions(before, after))
  proved require undoing_deletes_note

  // This is checked, and proved of tasks that agree with their posts.
  finish_is_as_posted = rules.discussions_match_posts(before, after)
  tx.guard_rule("a tick records the finish date that was last posted", finish_is_as_posted)
  if not tx.skips_proof {
    proved require if history.tasks_match_posts(before) { finish_is_as_posted }
  }

  // This is only checked, since a proof doesn't know that `new_id` goes up.
  tx.guard_rule(
    "a new tick comes after the task's others",
    rules.new_discussions_are_last(before, after),
  )
}

// ## Time off

fn time_off_rules(before: State, after: State, edit tx: saved_state.Tx, today: Workday) {
  // These are proved and checked.
  only_leads_book_for_others = tx.keeps_rule(
    "only a lead can book, change or cancel a holiday, or someone else's leave",
    is_by_lead(tx) or rules.bookings_are_own(before, after, tx.user_id),
  )
  proved require only_leads_book_for_others

  closed_days_stay_booked = tx.keeps_rule(
    "a closed day can't be booked or freed",
    rules.closed_days_stay_booked(before, after, today),
  )
  proved require closed_days_stay_booked

  past_owners_stay = tx.keeps_rule(
    "a hand-over doesn't change who owned a task on a closed day",
    rules.past_owners_stay(before, after, today),
  )
  proved require past_owners_stay

  time_off_closes_earlier_days = tx.keeps_rule(
    "a change to who's off closes the days before it",
    after.calendar.earliest >= today or not rules.changes_who_is_off(before, after),
  )
  proved require time_off_closes_earlier_days

  time_off_changes_no_post = tx.keeps_rule(
    "a change to who's off changes no post",
    after.posts.all_changes(before.posts, (_, _, _) => false)
      or not rules.changes_who_is_off(before, after),
  )
  proved require time_off_changes_no_post

  if not tx.skips_proof {
    // These two are only proved. They're what those rules are for, by
    // `history.closed_days_follow_rows`.
    proved require history.keeps_closed_rows(before, after, today)
    proved require history.dates_new_posts(before, after)

    // This is proved here, and checked in `State.invariants`.
    proved require if history.has_no_day_booked_twice(before.bookings) {
      history.has_no_day_booked_twice(after.bookings)
    }
  }
}

// ## Days

fn day_rules(before: State, after: State, edit tx: saved_state.Tx, today: Workday) {
  calendar = after.calendar

  // These are proved and checked.
  only_leads_change_zone = tx.keeps_rule(
    "only a lead can change the time zone",
    is_by_lead(tx) or calendar.zone == before.calendar.zone,
  )
  proved require only_leads_change_zone

  no_day_reopens = tx.keeps_rule(
    "a day that has closed is never reopened",
    calendar.today(tx.now) >= today and calendar.earliest >= before.calendar.earliest,
  )
  proved require no_day_reopens

  // A new team has no stand-up to miss, so it may pick a zone where it's already tomorrow.
  today_stays_open = tx.keeps_rule(
    "a day isn't closed while it's still today",
    calendar.earliest <= today and (calendar.today(tx.now) <= today or after.tasks.size() == 0),
  )
  proved require today_stays_open

  earlier_days_are_closed = tx.keeps_rule(
    "a post or a tick closes the days before it",
    rules.earlier_days_are_closed(before, after),
  )
  proved require earlier_days_are_closed
}
