// Who may see and do what. Queries and mutations get their rows from these functions, and don't
// test the user themselves. Everyone who has an account was invited, so any `User` is on the team.
import calls
import server/backend { User }
import server/private_rows { Private }
import ../share/workdays { Workday }
import ./rows { Post, Task }
import ./state { State }

// ## Tasks

pub type TaskAction = read | post

// Returns why `user` may not do this, or none if they may. Screens ask too, so that they offer only
// what the server would allow.
pub fn refusal(user: User, task: Task, action: TaskAction) -> Str? {
  claim if action is :post { (result is none) == (task.owner_id == user.id) }

  task_rules(action, is_owner: task.owner_id == user.id)
}

table task_rules(action: TaskAction, is_owner: Bool) -> Str? {
  :read | _     => none
  _     | true  => none
  :post | false => "Only this task's owner can post on it."
}

pub fn task_to(db: State, user: User, action: TaskAction, id: Str) -> Task {
  saved = db.tasks.get(id) else fail calls.not_found("There's no such task.")
  if refusal(user, saved, action) is some(reason) { fail calls.forbidden(reason) }
  saved
}

pub fn open_tasks(db: State, _user: User) -> List<(Text, Task)> {
  db.tasks.all_by(it => it.open).to_list()
}

// ## Posts

// Returns the post that the user's next one would replace, if there is one. It can only be someone
// else's if the task has been handed over since.
pub fn post_to_replace(db: State, user: User, task_id: Str, day: Workday) -> Post? {
  stored = try db.posts.get((task_id, day))
  if stored.owner != user.id {
    fail calls.forbidden(
      "The previous owner has posted today. Your turn starts at the next stand-up."
    )
  }

  read_post(user, stored)
}

// The whole team may read every post. This takes a User so that a visitor's query can't call it.
pub fn read_post(_user: User, stored: Private<Post>) -> Post {
  stored.read(private_rows.read_as(stored.owner)) else never
}
