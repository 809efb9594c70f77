// What the server saves, and the rules that it follows. Rows are held in memory, and each change is
// synced to a log on disk before the reply is sent.
import server/members
import server/saved_state
import server/store
import ./calendar { Calendar }
import ./roles { Role }

// A form shows the message that follows each `where`.
pub type UserName = Text
  where not it.is_blank() and it.char_count() <= 100, "Enter a name of up to 100 characters."

pub type Title = Text
  where not it.is_blank() and it.char_count() <= 80, "Name the task, in up to 80 characters."

pub data Task { title: Title, owner_id: Text }

pub type State {
  // By user id. Show these to others, and not email addresses.
  pub names: store.Table<Text, UserName> = store.Table(),
  pub tasks: store.Table<Text, Task> = store.Table(),  // by id
  pub calendar: Calendar = Calendar {},
}

pub State is store.Tables

pub const database = saved_state.Database<State>.new()

// Users sign in with an email address that they've shown is theirs. Their session is in a cookie.
pub const store_options: saved_state.Options = saved_state.Options {
  members: members.Options {
    token_transport: :cookie,
    names: :confirmed_emails,
    // So that an admin who leaves can be removed by another. Any admin can then demote or disable
    // the rest, so say that in your README.
    top_role: Role.admin.rank(),
  },
}

pub State is saved_state.Stored {
  keeps_members = true
  keeps_jobs = true
  staff_role = Role.lead.rank()  // The lowest rank for an export that takes `Staff`.

  // This runs after every change, whichever mutation, job or sign-up made it. If a rule is broken,
  // nothing is saved. To add a rule, copy one of these, and test it in state.tests.
  fn rules(before: State, after: State, edit tx: saved_state.Tx) {
    // A new table won't compile until it's listed here. Give it a rule, or write `name: _`.
    State { names, tasks, calendar: _ } = after
    is_lead = tx.role >= Role.lead.rank()
    today = before.calendar.today(tx.now)

    only_own_name = names.all_changes(before.names, (member_id, _, _) => member_id == tx.user_id)
    tx.guard_rule("only a lead can set someone else's name", only_own_name or is_lead)

    kept_zone = tx.keeps_rule(
      "only a lead can change the time zone",
      is_lead or after.calendar == before.calendar,
    )
    proved require kept_zone

    kept_today = tx.keeps_rule(
      "a day that has closed is never reopened",
      after.calendar.today(tx.now) >= today,
    )
    proved require kept_today

    tasks_stay = tasks.all_changes(before.tasks, (_, _, new_task) => new_task is not none)
    kept_tasks_stay = tx.keeps_rule("a task is never deleted", tasks_stay)
    proved require kept_tasks_stay
  }
}
