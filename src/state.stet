// What the server saves, and the rules that it follows. Rows are held in memory, and each change is
// synced to a log on disk before the reply is sent.
import server/members
import server/private_rows { Private }
import server/saved_state
import server/store
import ../share/entries { Note }
import ../share/workdays { Workday }
import ./calendar { Calendar }
import ./history
import ./roles { Role }
import ./rows { Booking, Discussion, Post, Sender, Task }
import ./rules

// A form shows the message that follows each `where`.
pub type UserName = Text
  where not it.is_blank() and it.char_count() <= 100, "Enter a name of up to 100 characters."

// Open tasks are found by their owner, and closed ones by the day that they were closed.
pub data TaskIndexes { open: store.Index<Text>, closed: store.Index<Workday> }

pub TaskIndexes is store.Indexes<Text, Task> {
  fn add_keys(edit self, _id: Text, task: Task) {
    if task.is_open { @open.add(task.owner_id) } else { @closed.add(task.last_posted) }
  }
}

pub data PostIndexes { author_and_day: store.Index<(Text, Workday)> }

pub PostIndexes is store.Indexes<(Text, Workday), Private<Post>> {
  fn add_keys(edit self, key: (Text, Workday), post: Private<Post>) {
    @author_and_day.add((copy post.owner, key.1))
  }
}

pub data DiscussionIndexes { day: store.Index<Workday> }

pub DiscussionIndexes is store.Indexes<(Text, Text), Discussion> {
  fn add_keys(edit self, _key: (Text, Text), discussion: Discussion) { @day.add(discussion.day) }
}

// Bookings are found by their last days: one person's leave, the holidays, or all of them.
pub data BookingIndexes {
  leave: store.Index<(Text, Workday)>,
  holiday: store.Index<Workday>,
  last: store.Index<Workday>,
}

pub BookingIndexes is store.Indexes<Text, Booking> {
  fn add_keys(edit self, _id: Text, booking: Booking) {
    @last.add(booking.last)
    match booking.kind {
      :leave(person_id) => @leave.add((copy person_id, booking.last))
      :holiday(_) => @holiday.add(booking.last)
    }
  }
}

pub type Bookings = store.Table<Text, Booking, store.InMemory, BookingIndexes>

// By task and day, whoever still owned the task when that day ended, before a hand-over. They also
// owned it on the days back to its previous row.
pub type PastOwners = store.Table<(Text, Workday), Text>

pub type State {
  // By user id. Show these to others, and not email addresses.
  pub names: store.Table<Text, UserName> = store.Table(),

  // By the id of the account that they invited. Invitations from before this was saved have no row.
  pub senders: store.Table<Text, Sender> = store.Table(),
  pub tasks: store.Table<Text, Task, store.InMemory, TaskIndexes> = store.Table(),

  // By task and day. A post's owner is whoever wrote it.
  pub posts: store.Table<(Text, Workday), Private<Post>, store.InMemory, PostIndexes> =
    store.Table(),

  // These two are by task and discussion id. A note's owner is whoever owned the task then.
  pub discussions: store.Table<(Text, Text), Discussion, store.InMemory, DiscussionIndexes> =
    store.Table(),
  pub notes: store.Table<(Text, Text), Private<Note>> = store.Table(),
  pub bookings: Bookings = store.Table(),
  pub past_owners: PastOwners = store.Table(),
  pub calendar: Calendar = Calendar {},
}

pub State is store.Tables

pub const database = saved_state.Database<State>.new()

// Users sign in with an email address that they've shown is theirs. Their session is in a cookie.
pub const store_options: saved_state.Options = saved_state.Options {
  members: members.Options {
    token_transport: :cookie,
    names: :confirmed_emails,
    // So that an admin who leaves can be removed by another. Any admin can then demote or disable
    // the rest.
    top_role: Role.admin.rank(),
  },
}

pub State is saved_state.Stored {
  keeps_members = true
  keeps_jobs = true
  staff_role = Role.lead.rank()  // The lowest rank for an export that takes `Staff`.

  // This runs after every change, whichever mutation, job or sign-up made it. If a rule is broken,
  // nothing is saved. Each `proved require` has `stet prove` show that no change breaks that rule.
  fn rules(before: State, after: State, edit tx: saved_state.Tx) {
    // A new table won't compile until it's listed here, which is the time to give it a rule.
    State {
      names,
      senders: _,
      tasks: _,
      posts: _,
      discussions: _,
      notes: _,
      bookings: _,
      past_owners: _,
      calendar,
    } = after

    (user_id, is_lead) = (copy tx.user_id, tx.role >= Role.lead.rank())
    today = before.calendar.today(tx.now)

    only_own_name = names.all_changes(before.names, (member_id, _, _) => member_id == user_id)
    kept_names = tx.keeps_rule("only a lead can set someone else's name", only_own_name or is_lead)
    proved require kept_names

    kept_apart = tx.keeps_rule(
      "two accounts don't come to share a name",
      rules.no_name_is_newly_shared(before, after, user_id, tx.role >= Role.admin.rank()),
    )
    proved require kept_apart

    kept_zone = tx.keeps_rule(
      "only a lead can change the time zone",
      is_lead or calendar.zone == before.calendar.zone,
    )
    proved require kept_zone

    kept_today = tx.keeps_rule(
      "a day that has closed is never reopened",
      calendar.today(tx.now) >= today and calendar.earliest >= before.calendar.earliest,
    )
    proved require kept_today

    // A new team has no stand-up to miss, so it may pick a zone where it's already tomorrow.
    kept_open = tx.keeps_rule(
      "a day isn't closed while it's still today",
      calendar.earliest <= today and (calendar.today(tx.now) <= today or after.tasks.size() == 0),
    )
    proved require kept_open

    kept_tasks = tx.keeps_rule("a task is never deleted", rules.tasks_stay(before, after))
    proved require kept_tasks

    kept_limit = tx.keeps_rule(
      "nobody starts a task after posting on 200 that day",
      rules.new_tasks_are_within_limit(before, after, user_id, today),
    )
    proved require kept_limit

    kept_owners = tx.keeps_rule(
      "only its owner can add or change a task, but a lead can hand it over",
      rules.tasks_are_own(before, after, user_id, is_lead),
    )
    proved require kept_owners

    kept_authors = tx.keeps_rule(
      "only a task's owner can post, in their own name",
      rules.posts_are_by_owner(before, after, user_id),
    )
    proved require kept_authors

    kept_history = tx.keeps_rule(
      "only today's posts can be written",
      rules.posts_are_todays(before, after, today),
    )
    proved require kept_history

    kept_words = tx.keeps_rule(
      "nobody can replace someone else's post",
      rules.replaced_posts_are_own(before, after, user_id),
    )
    proved require kept_words

    kept_ticks = tx.keeps_rule(
      "only a lead can tick a task off, in their own name",
      rules.discussions_are_by_lead(before, after, user_id, is_lead),
    )
    proved require kept_ticks

    kept_discussions = tx.keeps_rule(
      "only today's discussions can be written",
      rules.discussions_are_todays(before, after, today),
    )
    proved require kept_discussions

    kept_readers = tx.keeps_rule(
      "a note is saved with its tick, for the task's owner",
      rules.notes_are_for_owner(before, after),
    )
    proved require kept_readers

    kept_undoing =
      tx.keeps_rule("undoing a tick deletes its note", rules.notes_go_with_ticks(before, after))
    proved require kept_undoing

    kept_closing = tx.keeps_rule(
      "a post or a tick closes the days before it",
      rules.earlier_days_are_closed(before, after),
    )
    proved require kept_closing

    kept_bookers = tx.keeps_rule(
      "only a lead can book, change or cancel a holiday, or someone else's leave",
      is_lead or rules.bookings_are_own(before, after, user_id),
    )
    proved require kept_bookers

    kept_days_off = tx.keeps_rule(
      "a closed day can't be booked or freed",
      rules.closed_days_stay_booked(before, after, today),
    )
    proved require kept_days_off

    kept_past_owners = tx.keeps_rule(
      "a hand-over doesn't change who owned a task on a closed day",
      rules.past_owners_stay(before, after, today),
    )
    proved require kept_past_owners

    kept_booking_day = tx.keeps_rule(
      "a change to who's off closes the days before it",
      calendar.earliest >= today or not rules.changes_who_is_off(before, after),
    )
    proved require kept_booking_day

    kept_finishes = tx.keeps_rule(
      "a change to who's off changes no post",
      after.posts.all_changes(before.posts, (_, _, _) => false)
        or not rules.changes_who_is_off(before, after),
    )
    proved require kept_finishes

    // This is what those rules about days are for, whatever the clock does.
    if not tx.skips_proof {
      proved require if history.has_closed_earlier_days(before) {
        history.keeps_the_past(before, after) and history.has_closed_earlier_days(after)
      }
    }

    // And this is what the rules about time off are for, by `history.closed_days_follow_rows`.
    if not tx.skips_proof {
      proved require history.keeps_closed_rows(before, after, today)
      proved require history.dates_new_posts(before, after)
    }

    // `invariants` checks this of the rows that a release starts with, and again at each change.
    if not tx.skips_proof {
      proved require if history.has_no_day_booked_twice(before.bookings) {
        history.has_no_day_booked_twice(after.bookings)
      }
    }

    is_as_posted = rules.ticks_match_posts(before, after)
    tx.guard_rule("a tick records the finish date that was last posted", is_as_posted)

    keeps_outcomes = rules.rewording_keeps_outcomes(before, after)
    tx.guard_rule("rewording a post doesn't change what became of its task", keeps_outcomes)

    // Proving those two needs each task to agree with its posts, which every change keeps true.
    if not tx.skips_proof {
      proved require if history.tasks_match_posts(before) { is_as_posted }
      proved require if history.tasks_match_posts(before) { keeps_outcomes }
      proved require if history.tasks_match_posts(before) { history.tasks_match_posts(after) }
    }

    // This is only checked, since a proof doesn't know that `new_id` goes up.
    tx.guard_rule(
      "a new tick comes after the task's others",
      rules.new_ticks_are_last(before, after),
    )

    // These two compare the rows with Stet's accounts, and are only checked.
    has_senders = rules.new_invitations_have_senders(before, after, tx.members, user_id)
    tx.guard_rule("a new invitation records who sent it", has_senders)

    are_standing = rules.senders_keep_their_standing(after, tx.members)
    tx.guard_rule("no invitation outlasts its sender's account or role", are_standing)
  }

  // This also runs on all the rows when a new release starts, so that proofs can rest on it.
  fn invariants(before: State, after: State, edit checks: saved_state.Checks) {
    do_match = if before.tasks.size() == 0 {
      rules.all_tasks_match_posts(after)
    } else {
      rules.tasks_match_posts(before, after)
    }

    checks.guard_rule("a task is open just while its latest post has days left", do_match)
    proved require if history.tasks_match_posts(before) and do_match and checks.have_passed() {
      history.tasks_match_posts(after)
    }

    are_apart = if before.bookings.size() == 0 {
      rules.all_bookings_are_apart(after)
    } else {
      rules.bookings_are_apart(before, after)
    }

    checks.guard_rule(
      "no weekday is in two of one person's leave bookings, or in two holidays",
      are_apart,
    )
    proved require if history.has_no_day_booked_twice(before.bookings)
        and are_apart
        and checks.have_passed() {
      history.has_no_day_booked_twice(after.bookings)
    }
  }
}

pub proof fn new_state_is_valid() {
  claim history.tasks_match_posts(State {}) and history.has_closed_earlier_days(State {})
  claim history.has_no_day_booked_twice(State {}.bookings)
}
