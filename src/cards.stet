// A task as every screen shows it.
import server/backend { User }
import ../share/workdays { Workday }
import ./access
import ./account
import ./progress { DatedPost, Progress }
import ./rows { Entry, Task, Title }
import ./state { State }

pub data Card {
  key id: Text,
  title: Title,
  owner_id: Text,
  owner: Text,
  posts: List<DatedPost>,  // oldest first
  progress: Progress,
  todays_entry: Entry?,
  may_post: Bool,
} where posts.size > 0

pub fn card_of(db: State, user: User, today: Workday, id: Str, task: Task) -> Card {
  saved = access.posts(db, user, id)
  posts = saved.map(((day, author_id, post)) => DatedPost {
    day,
    days_left: post.entry.days_left,
    is_dropped: post.is_dropped,
    sentence: post.entry.sentence,
    author: account.name_of(db, author_id),
  })

  Card {
    id,
    title: task.title,
    owner_id: task.owner_id,
    owner: account.name_of(db, task.owner_id),
    progress: progress.measure(posts, [], today),
    posts,
    todays_entry: saved
      .last_where(((day, _, _)) => day == today)
      .map(((_, _, post)) => copy post.entry),
    may_post: access.may_post(db, user, id, task, today),
  }
}

pub fn cards_of(db: State, user: User, today: Workday, tasks: [(Text, Task)]) -> List<Card> {
  tasks.map(((id, task)) => card_of(db, user, today, id, task))
}
