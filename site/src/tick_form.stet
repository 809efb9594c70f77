// The form that ticks a task off, and keeps its note from reaching the wrong person.
//
// The server saves a note for whoever owns the task at the tick. If the task is handed over while
// the form is open, the page follows, and would send Ann's note in a tick that rightly names Bo. So
// the form remembers whom it was typed for. If that isn't just the present owner, the next tick is
// stopped, and the lead can check the note. One stop covers all that has changed by then, even a
// new estimate, so the tick after it goes through.
import calls { Seen }
import icons { Icon }
import ../../share/entries { Note }
import ../../share/task_card { Card }
import ../../share/topics { Topic }
import ../../src/agenda
import ./layout { Field }

pub view TickForm(card: Card) {
  live guard = tick_guard(Topic.on(card))

  // After a reload or Back, Stet only puts text back in a form that has the same key. So this keeps
  // it from a new owner, even one who has the same name.
  var first_owner_id = card.owner_id

  <form class="one-line" key="{card.id} {@first_owner_id}" on.submit={await @guard.tick_off(form)}>
    <Field
      label="Note for {card.owner} and the leads"
      name="note"
      placeholder="What did you agree? (optional)"
      autocomplete="off"
      on.input={@guard.record_typing()}
    />
    <button class="primary" aria-label="Tick off {card.title}">
      <Icon name={icons.check}/>"Tick off"
    </button>
  </form>
}

// Sends the ticks for a task, whose `topic` is as the page now shows it.
helper tick_guard(topic: Topic) {
  // This stops a tick after any change to the topic, but it can forget one, as after a long wait.
  live decision = calls.deciding_on(topic)

  // These are the owner at the start or at the last stop, and each that the lead has since typed
  // for. Once the list has grown, Stet no longer puts the text back after a reload or Back.
  var typed_for: List<Text> = [topic.owner_id]

  var stop_count = 0
  var topic_at_last_stop: Topic? = none

  // This is a task because a refusal can bring a newer topic, which the handler doesn't see.
  task start_afresh_after_a_stop {
    run while @stop_count > 0
    restart on @stop_count

    @typed_for = [topic.owner_id]
    @topic_at_last_stop = topic
  }

  pub fn record_typing() {
    if not @typed_for.has(topic.owner_id) { @typed_for.push(topic.owner_id) }
  }

  pub fn tick_off(note: Note?) {
    is_for_another = @typed_for != [topic.owner_id]

    // allow(unchecked-edit): the lead is about to be stopped, or has been, and once is enough.
    seen = if is_for_another {
      // The server has to refuse this, since Stet only drops the second half of a double press if
      // the first was sent.
      Seen.of(topic.with_no_owner())
    } else if @topic_at_last_stop == topic {
      Seen.of(topic)
    } else {
      @decision.seen
    }

    await Server.agenda.tick_off(seen, note) catch refusal {
      if refusal.code != "changed_elsewhere" { fail refusal }
      @stop_count += 1
      if not is_for_another { fail refusal }
      fail calls.invalid("Its owner has changed since you saw it. Look again, and check your note.")
    }
  }
}
