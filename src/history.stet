// What the saved rows say about a task, for claims. These look rows up by their keys, and share no
// code with the queries that they check.
import server/private_rows
import ../share/workdays { Workday }
import ./rows { Post }
import ./state { State }

pub spec fn post_on(db: State, id: Str, day: Workday) -> Post? {
  stored = try db.posts.row((id, day))
  stored.read(private_rows.read_as(stored.owner))
}

pub spec fn has_post(db: State, id: Str, day: Workday) -> Bool {
  db.posts.row((id, day)) is not none
}

// An earlier post had days left, and there's been none since, up to the end of `day`.
pub spec fn was_skipped(db: State, id: Str, day: Workday) -> Bool {
  any last: Workday {
    last < day
      and post_on(db, id, last) is some(post)
      and post.entry.days_left > 0
      and every other: Workday {
        if last < other <= day { not has_post(db, id, other) }
      }
  }
}
