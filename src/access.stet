// Who may see and do what. Queries and mutations get their rows from these functions, and don't
// test the user themselves. Everyone who has an account was invited, so any `User` is on the team.
import server/backend { User }
import ./state { State, Task }

pub fn open_tasks(db: State, _user: User) -> List<(Text, Task)> { db.tasks.all().to_list() }
