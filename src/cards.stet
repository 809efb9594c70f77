// A task as every screen shows it.
import server/backend { User }
import ../share/workdays { Workday }
import ./access
import ./account
import ./history
import ./progress { DatedPost, Progress }
import ./rows { Entry, Note, Task, Title }
import ./state { State }

// A discussion. It has no note for someone who may not read that.
pub data Talk { key id: Text, day: Workday, finish: Workday, lead: Text, note: Note? }

pub data Card {
  key id: Text,
  title: Title,
  owner_id: Text,
  owner: Text,
  posts: List<DatedPost>,  // oldest first
  talks: List<Talk>,       // oldest first
  progress: Progress,
  todays_entry: Entry?,
  may_post: Bool,
} where posts.size > 0

pub fn card_of(db: State, user: User, today: Workday, id: Str, task: Task) -> Card {
  claim result.id == id and result.owner_id == task.owner_id
  claim history.has_right_slip(db, id, result.progress)
  claim every day: Workday {
    result.progress.missing.has(day) == (day < today and history.was_skipped(db, id, day))
  }

  saved = access.posts(db, user, id)
  posts = saved.map(((day, author_id, post)) => DatedPost {
    day,
    days_left: post.entry.days_left,
    is_dropped: post.is_dropped,
    sentence: post.entry.sentence,
    author: account.name_of(db, author_id),
  })

  discussions = access.discussions(db, user, id)
  talks = discussions.map(((talk_id, discussion)) => Talk {
    id: talk_id,
    day: discussion.day,
    finish: discussion.finish,
    lead: account.name_of(db, discussion.lead_id),
    note: access.note(db, user, id, talk_id),
  })

  Card {
    id,
    title: task.title,
    owner_id: task.owner_id,
    owner: account.name_of(db, task.owner_id),
    progress: progress.measure(posts, discussions.map(row => copy row.1), today),
    posts,
    talks,
    todays_entry: saved
      .last_where(((day, _, _)) => day == today)
      .map(((_, _, post)) => copy post.entry),
    may_post: access.may_post(db, user, id, task, today),
  }
}

pub fn cards_of(db: State, user: User, today: Workday, tasks: [(Text, Task)]) -> List<Card> {
  tasks.map(((id, task)) => card_of(db, user, today, id, task))
}
