// The forms that post an estimate: for a new task, for an open one, and to correct today's.
import editing { Draft }
import ../../share/entries { DaysLeft, Entry }
import ../../share/task_card { Card, DatedPost }
import ../../share/workdays { Workday }
import ../../src/standup
import ./layout { Field }
import ./wording

pub view NewTaskForm(today: Workday, days_off: Set<Workday>) {
  var draft = Draft<Entry>.blank()

  <form
    class="new-task"
    edits={edit @draft}
    key={today}
    on.submit={
      _ = await Server.standup.add_task(today, form)
      form.reset()
    }
  >
    <Field
      label="Task"
      name="title"
      placeholder="What are you starting?"
      required
      autocomplete="off"
    />
    <EntryFields entry={edit @draft} today={today} days_off={days_off} last_finish={none}>
      <button>"Add task"</button>
    </EntryFields>
  </form>
}

// Draws whichever form the task needs today, if the user may post on it.
pub view TodaysForm(card: Card, today: Workday, days_off: Set<Workday>) {
  var is_correcting = false

  if not card.may_post { return }
  match card.todays_entry {
    none => <PostForm card={card} today={today} days_off={days_off}/>
    some(posted) if @is_correcting => <CorrectionForm
      card={card}
      today={today}
      days_off={days_off}
      posted={posted}
      on.close={@is_correcting = false}
    />
    some(_) => <p>
      <button class="small" on.click={@is_correcting = true}>"Correct today's post"</button>
    </p>
  }
}

view PostForm(card: Card, today: Workday, days_off: Set<Workday>) {
  var draft = Draft<Entry>.blank()

  <form edits={edit @draft} key={today} on.submit={await Server.standup.post(card.id, today, form)}>
    <EntryFields
      entry={edit @draft}
      today={today}
      days_off={days_off}
      last_finish={finish_before(card, today)}
    >
      <button class="primary">"Post"</button>
    </EntryFields>
  </form>
}

view CorrectionForm(card: Card, today: Workday, days_off: Set<Workday>, posted: Entry, on.close) {
  var draft = Draft.of(posted)

  <form
    edits={edit @draft}
    key={today}
    on.submit={
      await Server.standup.correct(card.id, today, form)
      on.close()
    }
  >
    <EntryFields
      entry={edit @draft}
      today={today}
      days_off={days_off}
      last_finish={finish_before(card, today)}
      corrects_drop={card.progress.status is :dropped}
    >
      <button type="button" class="ghost" on.click={on.close()}>"Cancel"</button>
      <button class="primary">"Save"</button>
    </EntryFields>
  </form>
}

// The number starts blank on purpose, so that nobody repeats yesterday's without thinking.
view EntryFields(
  edit entry: Draft<Entry>,
  today: Workday,
  days_off: Set<Workday>,
  last_finish: Workday?,
  corrects_drop: Bool = false,
  children: view(),
) {
  <div class="entry-fields">
    <Field label="Where does it stand?" value={edit @entry.sentence} required autocomplete="off"/>
    <Field label="Days left" type="number" value={edit @entry.days_left} required/>
  </div>
  <div class="entry-footer">
    <output>
      {preview(today, days_off, @entry.days_left.value(), last_finish, corrects_drop)}
    </output>
    children()
  </div>
}

fn preview(
  today: Workday,
  days_off: Set<Workday>,
  typed: DaysLeft?,
  last_finish: Workday?,
  corrects_drop: Bool,
) -> Text {
  days_left = typed else return "Count working days, including today. 0 means done."
  if days_left == 0 and corrects_drop { return "It stays dropped. An estimate would reopen it." }
  if days_left == 0 { return "That marks it done." }

  skipped = workdays.days_off_skipped(today, days_left, day => days_off.has(day))
  post = DatedPost { day: today, days_left, days_off: skipped }
  finishes = "Finishes {wording.finish_date(post, today)}"
  moved = post.finish() - (last_finish else return "{finishes}.")
  if moved == 0 {
    "{finishes}, as last posted."
  } else {
    "{finishes}, {wording.shift(moved)} than last posted."
  }
}

fn finish_before(card: Card, today: Workday) -> Workday? {
  post = try card.posts.last_where(it => it.day < today and it.days_left > 0)
  post.finish()
}
