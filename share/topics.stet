// What a tick is checked against. `agenda.tick_off` refuses one whose topic isn't the task's own.
import ./task_card { Card }
import ./workdays { Workday }

// What a lead was shown of a task when they ticked it off.
pub data Topic { id: Text, owner_id: Text, finish: Workday, slip: Int }

pub fn Topic.on(card: Card) -> Topic {
  Topic {
    id: card.id,
    owner_id: card.owner_id,
    finish: card.progress.finish,
    slip: card.progress.slip,
  }
}

// No account has an empty id, so a tick with this topic is always refused. The page sends it to
// have the server stop a note that was typed for another owner (site/src/tick_form.stet).
pub fn Topic.with_no_owner(self) -> Topic { Topic { ..self, owner_id: "" } }
