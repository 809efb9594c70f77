// The lead's agenda, and ticking tasks off it.
import calls { Seen }
import server/backend { Now, Staff, Tx, User }
import server/private_rows { Private }
import ../share/entries { Note }
import ../share/task_card { Card, Progress }
import ../share/topics { Topic }
import ../share/workdays { Workday }
import ./access
import ./cards { card_of, cards_of }
import ./history
import ./ranking
import ./rows { Discussion }
import ./state { State }

pub data Agenda {
  today: Workday,
  to_discuss: List<Card>,
  left_off: Int,  // how many more have slipped
  stuck: List<Card>,
  well_ahead: List<Card>,
  discussed: List<Card>,
  quiet: List<Card>,
}

export query current(lead: Staff, db: State, now: Now) -> Agenda {
  claim succeeds and result.today == db.calendar.today(now)

  // Each list has two claims: that what's on it belongs there, in order, and that nothing is left
  // off. Both are defined and proved under that list's heading below.
  claim succeeds and are_slipping_worst_first(db, result.to_discuss)
  claim if succeeds and history.tasks_match_posts(db) {
    leaves_off_none_worse(db, result.to_discuss)
  }

  claim succeeds and are_stuck_longest_first(db, result.today, result.stuck)
  claim if succeeds and history.tasks_match_posts(db) {
    hides_none_almost_done(db, result.today, result.stuck)
  }

  claim succeeds and are_well_ahead_furthest_first(db, result.today, result.well_ahead)
  claim if succeeds and history.tasks_match_posts(db) { hides_no_five_day_gain(db, result) }

  // No list has a task twice.
  claim if succeeds and access.open_tasks(db, User.of_staff(lead)).all_distinct(row => row.0) {
    result.to_discuss.all_distinct(card => card.id)
      and result.stuck.all_distinct(card => card.id)
      and result.well_ahead.all_distinct(card => card.id)
  }

  (user, today) = (User.of_staff(lead), db.calendar.today(now))
  open = open_cards(db, user, today)
  to_discuss = list_slipped(db, today, open)
  quiet = open.filter(card => card.progress.quiet_days > 0)
  Agenda {
    today,
    left_off: open.count(Card.has_slipped) - to_discuss.size,
    to_discuss,
    stuck: list_stuck(db, today, open),
    well_ahead: list_well_ahead(db, today, open),
    discussed: cards_of(db, user, today, access.discussed_on(db, user, today)),
    quiet: quiet.sorted_by(card => -card.progress.quiet_days),
  }
}

fn open_cards(db: State, user: User, today: Workday) -> List<Card> {
  claim are_the_open_cards(db, today, result)
  claim if access.open_tasks(db, user).all_distinct(row => row.0) {
    result.all_distinct(card => card.id)
  }

  cards_of(db, user, today, access.open_tasks(db, user))
}

// Each list's proof starts from this: the cards have the right figures, and every open task has
// one.
spec fn are_the_open_cards(db: State, today: Workday, open: [Card]) -> Bool {
  (every card in open {
    history.has_right_slip(db, card.id, card.progress)
      and history.has_right_almost_done_days(db, card.id, today, card.progress)
  })
    and if history.tasks_match_posts(db) {
      every id: Text {
        every actual: Progress {
          if history.has_right_slip(db, id, actual) and actual.status is :open {
            any card in open { card.id == id }
          }
        }
      }
    }
}

// ## Slipped

fn list_slipped(db: State, today: Workday, open: [Card]) -> List<Card> {
  proved require are_the_open_cards(db, today, open)
  claim are_slipping_worst_first(db, result)
  claim if history.tasks_match_posts(db) { leaves_off_none_worse(db, result) }

  ranking.most_slipped(open)
}

spec fn is_slipping(db: State, id: Str, actual: Progress) -> Bool {
  history.has_right_slip(db, id, actual) and actual.status is :open and actual.slip > 0
}

spec fn are_slipping_worst_first(db: State, chosen: [Card]) -> Bool {
  chosen.size <= 5
    and (every card in chosen { is_slipping(db, card.id, card.progress) })
    and every i in 1..chosen.size { chosen[i - 1].progress.slip >= chosen[i].progress.slip }
}

// A saved task that's slipping is only left off for five that have slipped at least as much.
spec fn leaves_off_none_worse(db: State, chosen: [Card]) -> Bool {
  every id: Text {
    every actual: Progress {
      if is_slipping(db, id, actual) and (every card in chosen { card.id != id }) {
        chosen.size == 5 and every card in chosen { card.progress.slip >= actual.slip }
      }
    }
  }
}

// ## Stuck at almost done

fn list_stuck(db: State, today: Workday, open: [Card]) -> List<Card> {
  proved require are_the_open_cards(db, today, open)
  claim are_stuck_longest_first(db, today, result)
  claim if history.tasks_match_posts(db) { hides_none_almost_done(db, today, result) }

  ranking.longest_stuck(open)
}

spec fn is_stuck(db: State, id: Str, today: Workday, actual: Progress) -> Bool {
  history.has_right_slip(db, id, actual)
    and history.is_almost_done(db, id, today)
    and (actual.slip < 0 or (actual.slip == 0 and not actual.baseline.was_discussed))
}

spec fn are_stuck_longest_first(db: State, today: Workday, listed: [Card]) -> Bool {
  (every card in listed {
    is_stuck(db, card.id, today, card.progress)
      and history.has_right_almost_done_days(db, card.id, today, card.progress)
  })
    and every i in 1..listed.size {
      (above, below) =
        (listed[i - 1].progress.almost_done_days, listed[i].progress.almost_done_days)
      above > below or (above == below and listed[i - 1].id <= listed[i].id)
    }
}

// Whatever was posted or ticked before, a task that stays almost done comes to a lead's attention,
// unless it still has the very finish date that they last talked over.
spec fn hides_none_almost_done(db: State, today: Workday, listed: [Card]) -> Bool {
  every id: Text {
    every actual: Progress {
      if history.is_almost_done(db, id, today) and history.has_right_slip(db, id, actual) {
        actual.slip > 0
          or (any card in listed { card.id == id })
          or (actual.baseline.was_discussed and actual.finish == actual.baseline.finish)
      }
    }
  }
}

// ## Well ahead

fn list_well_ahead(db: State, today: Workday, open: [Card]) -> List<Card> {
  proved require are_the_open_cards(db, today, open)
  claim are_well_ahead_furthest_first(db, today, result)

  // With the stuck list's second claim, this gives `hides_no_five_day_gain`.
  claim if history.tasks_match_posts(db) {
    every id: Text {
      every actual: Progress {
        if is_well_ahead(db, id, today, actual) {
          any card in result { card.id == id }
        }
      }
    }
  }

  ranking.furthest_ahead(open)
}

// This is true of any open task with such a gain, whichever list it's on.
spec fn has_gained_five_days(db: State, id: Str, actual: Progress) -> Bool {
  history.has_right_slip(db, id, actual)
    and actual.status is :open
    and actual.finish + 5 <= actual.baseline.finish
}

// The list leaves out those that are stuck. `ranking.is_well_ahead` is the code that this checks.
spec fn is_well_ahead(db: State, id: Str, today: Workday, actual: Progress) -> Bool {
  has_gained_five_days(db, id, actual) and not is_stuck(db, id, today, actual)
}

spec fn are_well_ahead_furthest_first(db: State, today: Workday, listed: [Card]) -> Bool {
  (every card in listed { is_well_ahead(db, card.id, today, card.progress) })
    and every i in 1..listed.size {
      (above, below) = (listed[i - 1].progress.slip, listed[i].progress.slip)
      above < below or (above == below and listed[i - 1].id <= listed[i].id)
    }
}

// However a task came by its gain, it can't stall for a week unseen.
spec fn hides_no_five_day_gain(db: State, shown: Agenda) -> Bool {
  every id: Text {
    every actual: Progress {
      if has_gained_five_days(db, id, actual) {
        (any card in shown.stuck { card.id == id })
          or any card in shown.well_ahead { card.id == id }
      }
    }
  }
}

// ## Ticking off

spec fn needs_discussing(db: State, id: Str, today: Workday, actual: Progress) -> Bool {
  is_slipping(db, id, actual)
    or is_stuck(db, id, today, actual)
    or is_well_ahead(db, id, today, actual)
}

// If the estimate has changed since the lead saw it, a tick would forgive a slip that nobody has
// talked about. If the owner has, a note would go to someone that it wasn't written for.
export mutation tick_off(lead: Staff, edit db: State, edit tx: Tx, seen: Seen<Topic>, note: Note?) {
  // What's saved is the finish date that the lead saw, and a note for the owner that they saw.
  claim if succeeds {
    any discussion_id: Text {
      saved_at = (seen.value.id, discussion_id)
      (old db).discussions.row(saved_at) is none
        and db.discussions.row(saved_at)?.finish == seen.value.finish
        and db.discussions.differs_only_at(old db.discussions, saved_at)
        and if note is some(text) and not text.is_blank() { history.note_at(db, saved_at) == text }
    }
  }

  claim if succeeds { db.tasks.row(seen.value.id)?.owner_id == seen.value.owner_id }
  claim if succeeds {
    any actual: Progress {
      needs_discussing(old db, seen.value.id, (old db).calendar.today(tx.now), actual)
    }
  }

  // A lead whose screen is up to date is never refused.
  claim every actual: Progress {
    if needs_discussing(old db, seen.value.id, (old db).calendar.today(tx.now), actual)
        and seen.value.finish == actual.finish
        and seen.value.slip == actual.slip
        and (old db).tasks.row(seen.value.id)?.owner_id == seen.value.owner_id {
      succeeds
    }
  }

  (user, today, id) = (User.of_staff(lead), db.calendar.today(tx.now), seen.value.id)
  card = card_of(db, user, today, id, access.task_to(db, user, :read, id))
  if not (card.has_slipped() or ranking.is_stuck(card) or ranking.is_well_ahead(card)) {
    fail calls.invalid(
      "That task is off the agenda now. It's been ticked off, closed or caught up."
    )
  }

  // The page relies on this to refuse `Topic.with_no_owner`, with the code "changed_elsewhere".
  topic = Topic.on(card)
  is_same_owner = topic.owner_id == seen.value.owner_id
  news = if is_same_owner { "Its estimate has changed" } else { "It's been handed over" }
  seen.check_unchanged(topic, message: "{news} since you saw it. Look again.")

  key = (copy card.id, tx.new_id())
  db.discussions.insert(key, Discussion { day: today, finish: topic.finish, lead_id: tx.user_id })
  db.calendar.close_days_before(today)
  if note is some(text) and not text.is_blank() { db.notes.put(key, Private(card.owner_id, text)) }
}

export mutation undo(_lead: Staff, edit db: State, edit tx: Tx, id: Text, discussion_id: Text) {
  claim succeeds
    == ((old db).discussions.row((id, discussion_id))?.day == (old db).calendar.today(tx.now))
  claim if succeeds { db.discussions.row((id, discussion_id)) is none }

  key = (id, discussion_id)
  discussion =
    db.discussions.get(key) else fail calls.not_found("That tick has already been undone.")
  if discussion.day != db.calendar.today(tx.now) {
    fail calls.invalid("A tick can only be undone on the day that it was made.")
  }

  db.discussions.remove(key)
  db.notes.remove(key)
}
