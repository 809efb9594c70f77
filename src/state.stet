// What the server saves, and the rules that it follows. Rows are held in memory, and each change is
// synced to a log on disk before the reply is sent.
import server/members
import server/private_rows { Private }
import server/saved_state
import server/store
import ../share/workdays { Workday }
import ./calendar { Calendar }
import ./roles { Role }
import ./rows { Post, Task }

// A form shows the message that follows each `where`.
pub type UserName = Text
  where not it.is_blank() and it.char_count() <= 100, "Enter a name of up to 100 characters."

// Open tasks are found by their owner, and closed ones by the day that they were closed.
pub data TaskIndexes { open: store.Index<Text>, closed: store.Index<Workday> }

pub TaskIndexes is store.Indexes<Text, Task> {
  fn add_keys(edit self, _id: Text, task: Task) {
    if task.is_open { @open.add(task.owner_id) } else { @closed.add(task.last_posted) }
  }
}

pub type State {
  // By user id. Show these to others, and not email addresses.
  pub names: store.Table<Text, UserName> = store.Table(),
  pub tasks: store.Table<Text, Task, store.InMemory, TaskIndexes> = store.Table(),

  // By task and day. A post's owner is whoever wrote it.
  pub posts: store.Table<(Text, Workday), Private<Post>> = store.Table(),
  pub calendar: Calendar = Calendar {},
}

pub State is store.Tables

pub const database = saved_state.Database<State>.new()

// Users sign in with an email address that they've shown is theirs. Their session is in a cookie.
pub const store_options: saved_state.Options = saved_state.Options {
  members: members.Options {
    token_transport: :cookie,
    names: :confirmed_emails,
    // So that an admin who leaves can be removed by another. Any admin can then demote or disable
    // the rest, so say that in your README.
    top_role: Role.admin.rank(),
  },
}

pub State is saved_state.Stored {
  keeps_members = true
  keeps_jobs = true
  staff_role = Role.lead.rank()  // The lowest rank for an export that takes `Staff`.

  // This runs after every change, whichever mutation, job or sign-up made it. If a rule is broken,
  // nothing is saved. To add a rule, copy one of these, and test it in state.tests.
  fn rules(before: State, after: State, edit tx: saved_state.Tx) {
    // A new table won't compile until it's listed here. Give it a rule, or write `name: _`.
    State { names, tasks, posts, calendar: _ } = after
    is_lead = tx.role >= Role.lead.rank()
    today = before.calendar.today(tx.now)

    only_own_name = names.all_changes(before.names, (member_id, _, _) => member_id == tx.user_id)
    tx.guard_rule("only a lead can set someone else's name", only_own_name or is_lead)

    kept_zone = tx.keeps_rule(
      "only a lead can change the time zone",
      is_lead or after.calendar == before.calendar,
    )
    proved require kept_zone

    kept_today = tx.keeps_rule(
      "a day that has closed is never reopened",
      after.calendar.today(tx.now) >= today,
    )
    proved require kept_today

    tasks_stay = tasks.all_changes(before.tasks, (_, _, new_task) => new_task is not none)
    kept_tasks_stay = tx.keeps_rule("a task is never deleted", tasks_stay)
    proved require kept_tasks_stay

    own_tasks = tasks.all_changes(before.tasks, (_, old_task, new_task) => {
      previous = old_task else return new_task?.owner_id == tx.user_id
      previous.owner_id == tx.user_id
    })

    kept_own_tasks = tx.keeps_rule("only its owner can add or change a task", own_tasks)
    proved require kept_own_tasks

    by_owner = posts.all_changes(before.posts, ((id, _), _, post) => {
      owner_id = if before.tasks.has(id) {
        before.tasks.get(id)?.owner_id
      } else {
        tasks.get(id)?.owner_id
      }

      owner_id == tx.user_id and post?.owner == tx.user_id
    })

    kept_by_owner = tx.keeps_rule("only a task's owner can post, in their own name", by_owner)
    proved require kept_by_owner

    only_today = posts.all_changes(before.posts, ((_, day), _, _) => day == today)
    kept_only_today = tx.keeps_rule("only today's posts can be written", only_today)
    proved require kept_only_today

    own_posts = posts.all_old_rows(before.posts, post => post.owner == tx.user_id)
    kept_own_posts = tx.keeps_rule("nobody can replace someone else's post", own_posts)
    proved require kept_own_posts
  }
}
