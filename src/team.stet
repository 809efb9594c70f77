// The whole team's work.
import server/backend { User }
import ./access
import ./state { State }

export query board(user: User, db: State) -> List<Text> {
  access.open_tasks(db, user).map(((_, task)) => Text(task.title))
}
