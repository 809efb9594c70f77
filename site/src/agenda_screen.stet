// The lead's agenda. For anyone else the query is refused, and they get the error page.
import widgets/dialog
import ../../share/task_card { Card, ShownDiscussion }
import ../../share/workdays { Workday }
import ../../src/agenda
import ./chart { ChartKey, RecentChart }
import ./layout { Shell }
import ./task_parts { GainBadge, LatestNote, LatestPost, Owner, TaskTitle, Warnings }
import ./tick_form { TickForm }
import ./wording { days, short_date }

view AgendaScreen() at "/agenda" in Shell {
  live current = await Server.agenda.current()

  <title>"Agenda"</title>
  <header>
    <hgroup>
      <h1>"What needs a talk?"</h1>
      <p>"The tasks that have slipped most since they were last discussed"</p>
    </hgroup>
  </header>
  if @current.to_discuss.is_empty()
      and @current.stuck.is_empty()
      and @current.well_ahead.is_empty() {
    <p class="empty">
      "Nothing to talk over. No open task has slipped since it was last discussed."
    </p>
  } else if @current.to_discuss.is_empty() {
    <p class="muted">"No open task has slipped since it was last discussed."</p>
  } else {
    <ChartKey/>
    <div class="stack">
      for card in @current.to_discuss { <AgendaItem card={card} today={@current.today}/> }
    </div>
  }
  if @current.left_off > 0 {
    <p class="muted">
      "{@current.left_off.with_noun("more task has", "more tasks have")} slipped, and will move up as you tick these off."
    </p>
  }
  <UnslippedTasks
    class="stuck"
    title="Stuck at almost done"
    reason="These haven't slipped, but they keep saying one or two days left."
    cards={@current.stuck}
    today={@current.today}
  />
  <UnslippedTasks
    class="ahead"
    title="Well ahead"
    reason="These could stall for a week or more without slipping. Tick one off to count from its new date."
    cards={@current.well_ahead}
    today={@current.today}
    shows_gain={true}
  />
  <div class="columns">
    <DiscussedToday cards={@current.discussed} today={@current.today}/>
    <GoneQuiet cards={@current.quiet} today={@current.today}/>
  </div>
}

view AgendaItem(card: Card, today: Workday) {
  <article class="card task with-chart" aria-label={card.title}>
    <div class="stack">
      <div class="topic">
        <p class="slip">
          <strong>"+{card.progress.slip}"</strong>
          if card.progress.slip == 1 { "day" } else { "days" }
        </p>
        <Heading card={card} today={today}/>
      </div>
      <p class="movement">{movement(card, today)}</p>
      <LatestPost card={card} today={today}/>
      <LatestNote card={card} today={today}/>
      <TickForm card={card}/>
    </div>
    <RecentChart card={card} today={today}/>
  </article>
}

fn movement(card: Card, today: Workday) -> Text {
  baseline = card.progress.baseline
  occasion = if baseline.was_discussed { "last discussed" } else { "first posted" }
  "Moved from {short_date(baseline.finish, today)} to {short_date(card.progress.finish, today)} since it was {occasion}, on {short_date(baseline.day, today)}."
}

// A list of tasks that need discussing though they haven't slipped. It's hidden while it's empty.
view UnslippedTasks(
  title: Str,
  reason: Str,
  cards: List<Card>,
  today: Workday,
  shows_gain: Bool = false,
  ...section,
) {
  if cards.is_empty() { return }
  <section ...>
    <h2>{title}</h2>
    <p class="muted">{reason}</p>
    <div class="columns">
      for card in cards {
        <article class="card task stack" aria-label={card.title}>
          <Heading card={card} today={today}/>
          if shows_gain {
            <div class="row">
              <GainBadge slip={card.progress.slip}/>
              <span class="movement">{movement(card, today)}</span>
            </div>
          }
          <LatestPost card={card} today={today}/>
          <LatestNote card={card} today={today}/>
          <TickForm card={card}/>
        </article>
      }
    </div>
  </section>
}

view Heading(card: Card, today: Workday) {
  <div>
    <TaskTitle card={card}/>
    <div class="row"><Owner name={card.owner}/><Warnings card={card} today={today}/></div>
  </div>
}

view DiscussedToday(cards: List<Card>, today: Workday) {
  <section class="discussed">
    <h2>"Talked over today"</h2>
    if cards.is_empty() {
      <p class="muted">"The tasks that you tick off are listed here."</p>
    }
    <ul class="list">
      for card in cards {
        discussion = card.discussions.last() else continue
        <li>
          <div>
            <a href="/tasks/{card.id}">{card.title}</a>
            <small>
              "{card.owner} with {discussion.lead} · slip now counts from {short_date(discussion.finish, today)}"
            </small>
            if discussion.note is some(note) { <small>"“{note}”"</small> }
          </div>
          <button
            class="ghost small"
            aria-label="Undo {card.title}"
            on.click={await undo(card.id, discussion)}
          >
            "Undo"
          </button>
        </li>
      }
    </ul>
  </section>
}

fn undo(task_id: Text, discussion: ShownDiscussion) {
  if discussion.note is not none {
    is_sure = await dialog.confirm(
      "Undo this tick?",
      detail: "Its note will be deleted.",
      accept: "Undo it",
    )
    if not is_sure { return }
  }

  await Server.agenda.undo(task_id, discussion.id)
}

view GoneQuiet(cards: List<Card>, today: Workday) {
  <section class="quiet">
    <h2>"Gone quiet"</h2>
    <p class="muted">
      if cards.is_empty() {
        "Every open task has a recent post."
      } else {
        "Without a post, a task can't show that it's slipping."
      }
    </p>
    <ul class="list">
      for card in cards {
        <li>
          <div>
            <a href="/tasks/{card.id}">{card.title}</a>
            <small>
              "{card.owner} · last expected {short_date(card.progress.finish, today)}"
              if card.back_on is some(day) { " · back {short_date(day, today)}" }
            </small>
          </div>
          <span class="badge">"No post for {days(card.progress.quiet_days)}"</span>
        </li>
      }
    </ul>
  </section>
}
