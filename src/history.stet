// What the saved rows say about a task, for claims. These look rows up by their keys, and share no
// code with the queries that they check.
import server/private_rows
import ../share/workdays { Workday }
import ./rows { Post }
import ./state { State }

pub spec fn post_on(db: State, id: Str, day: Workday) -> Post? {
  stored = try db.posts.row((id, day))
  stored.read(private_rows.read_as(stored.owner))
}

pub spec fn has_post(db: State, id: Str, day: Workday) -> Bool {
  db.posts.row((id, day)) is not none
}

pub spec fn is_first_post(db: State, id: Str, day: Workday) -> Bool {
  has_post(db, id, day) and every other: Workday {
    if other < day { not has_post(db, id, other) }
  }
}

pub spec fn is_latest_post(db: State, id: Str, day: Workday) -> Bool {
  has_post(db, id, day) and every other: Workday {
    if other > day { not has_post(db, id, other) }
  }
}

pub spec fn finish_posted_on(db: State, id: Str, day: Workday) -> Int? {
  post = try post_on(db, id, day)
  day + post.entry.days_left
}

// Each post has a task, and each task's row says what its latest post does.
pub spec fn tasks_match_posts(db: State) -> Bool {
  (every id: Text {
    if db.tasks.row(id) is some(task) {
      post_on(db, id, task.last_posted) is some(post) and task.is_open == (post.entry.days_left > 0)
    }
  })
    and every id: Text {
      every day: Workday {
        if has_post(db, id, day) { db.tasks.row(id) is some(task) and day <= task.last_posted }
      }
    }
}

// `State.rules` only lets a tick be saved if its id is the task's greatest.
pub spec fn is_last_discussion(db: State, id: Str, talk_id: Text) -> Bool {
  db.discussions.row((id, talk_id)) is not none and every other: Text {
    if other > talk_id { db.discussions.row((id, other)) is none }
  }
}

// An earlier post had days left, and there's been none since, up to the end of `day`.
pub spec fn was_skipped(db: State, id: Str, day: Workday) -> Bool {
  any last: Workday {
    last < day
      and post_on(db, id, last) is some(post)
      and post.entry.days_left > 0
      and every other: Workday {
        if last < other <= day { not has_post(db, id, other) }
      }
  }
}
