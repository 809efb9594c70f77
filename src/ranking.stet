// Chooses the tasks for the lead's agenda.
import ../share/task_card { Card }

pub const agenda_size = 5

// Of two tasks that have slipped equally, the one that has waited longer to be discussed is
// first.
pub fn most_slipped(cards: [Card]) -> List<Card> {
  claim result.size == min(5, cards.count(Card.has_slipped))
  claim every chosen in result { cards.has(chosen) and chosen.has_slipped() }
  claim if cards.all_distinct(card => card.id) { result.all_distinct(card => card.id) }
  claim every i in 1..result.size { result[i - 1].progress.slip >= result[i].progress.slip }
  claim every i in 1..result.size {
    (above, below) = (result[i - 1].progress, result[i].progress)
    above.slip > below.slip or above.baseline.day <= below.baseline.day
  }

  // No task is left off for one that has slipped less.
  claim every card in cards {
    if card.has_slipped() and not result.has(card) {
      result.size == 5 and every chosen in result { chosen.progress.slip >= card.progress.slip }
    }
  }

  var ranked = cards.filter(Card.has_slipped)
  ranked.sort_by(card => (-i128(card.progress.slip), card.progress.baseline.day))
  ranked.truncate(agenda_size)
  ranked
}

// A padded estimate, or a typo that was ticked off, leaves a task weeks in hand before it slips.
pub fn is_stuck(card: Card) -> Bool {
  (progress, baseline) = (card.progress, card.progress.baseline)
  is_as_discussed = baseline.was_discussed and progress.finish == baseline.finish
  progress.status is :open
    and progress.almost_done_days > 0
    and not card.has_slipped()
    and not is_as_discussed
}

// Of two tasks that have been almost done equally long, the older is first. It has the lesser id.
pub fn longest_stuck(cards: [Card]) -> List<Card> {
  claim every card in cards { result.has(card) == is_stuck(card) }
  claim if cards.all_distinct(card => card.id) { result.all_distinct(card => card.id) }

  cards.filter(is_stuck).sorted_by(card => (-i128(card.progress.almost_done_days), copy card.id))
}

const least_gain_listed = 5

// A task that has gained days can stall for as many before it slips. One that's also stuck is only
// listed as that. The claims in agenda.stet state this rule again, without using this code.
pub fn is_well_ahead(card: Card) -> Bool {
  card.progress.status is :open and card.progress.slip <= -least_gain_listed and not is_stuck(card)
}

// Of two tasks that have gained equally, the older is first.
pub fn furthest_ahead(cards: [Card]) -> List<Card> {
  claim every card in cards { result.has(card) == is_well_ahead(card) }
  claim if cards.all_distinct(card => card.id) { result.all_distinct(card => card.id) }

  cards.filter(is_well_ahead).sorted_by(card => (card.progress.slip, copy card.id))
}
