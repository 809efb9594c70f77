// Proves that adding, changing or removing a note makes no difference to what another member is
// shown. Nothing calls this code. Add a function for each new query that shows members a task.
import server/backend { Now, User }
import server/private_rows { Private }
import ../share/entries { Note }
import ./closed_tasks
import ./standup
import ./state { State }
import ./task_details
import ./team

pub data NoteChange { saved_at: (Text, Text), note: Private<Note>? }

// Returns false, and changes nothing, if the user may read the note before or after. This doesn't
// ask access.stet, or a mistake there would change the rule along with the code.
fn change_secretly(edit db: State, user: User, change: NoteChange) -> Bool {
  NoteChange { saved_at, note } = change
  if user.role > 0 or db.notes.get(saved_at)?.owner == user.id or note?.owner == user.id {
    return false
  }

  if note is some(row) { db.notes.put(saved_at, row) } else { db.notes.remove(saved_at) }
  true
}

// A refusal could give a note away too.
type Outcome<T, E> = replied(T) | refused(E)

fn outcome<T, E>(ask: fn() -> T fails E) -> Outcome<T, E> {
  :replied(ask() catch refusal { return :refused(refusal) })
}

pub fn standup_hides_note(
  edit db: State,
  user: User,
  change: NoteChange,
  now: Now,
) -> ProofOnly<Bool> fails nothing {
  claim result

  before = outcome(() => standup.mine(user, db, now))
  if not change_secretly(edit db, user, change) { return proof_only(true) }
  after = outcome(() => standup.mine(user, db, now))
  proof_only(identical(before, after))
}

pub fn board_hides_note(edit db: State, user: User, change: NoteChange, now: Now) -> ProofOnly<Bool>
    fails nothing {
  claim result

  before = outcome(() => team.board(user, db, now))
  if not change_secretly(edit db, user, change) { return proof_only(true) }
  after = outcome(() => team.board(user, db, now))
  proof_only(identical(before, after))
}

pub fn task_page_hides_note(
  edit db: State,
  user: User,
  change: NoteChange,
  now: Now,
  id: Text,
) -> ProofOnly<Bool> fails nothing {
  claim result

  before = outcome(() => task_details.get(user, db, now, id))
  if not change_secretly(edit db, user, change) { return proof_only(true) }
  after = outcome(() => task_details.get(user, db, now, id))
  proof_only(identical(before, after))
}

pub fn closed_list_hides_note(edit db: State, user: User, change: NoteChange) -> ProofOnly<Bool>
    fails nothing {
  claim result

  before = outcome(() => closed_tasks.latest(user, db))
  if not change_secretly(edit db, user, change) { return proof_only(true) }
  after = outcome(() => closed_tasks.latest(user, db))
  proof_only(identical(before, after))
}
