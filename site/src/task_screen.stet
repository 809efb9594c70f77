// One task's whole story.
import ../../share/task_card { Card }
import ../../share/workdays { Workday }
import ../../src/task_details
import ../../src/time_off
import ./chart { ChartKey, WholeChart }
import ./layout { Shell }
import ./post_forms { TodaysForm }
import ./task_actions { TaskActions }
import ./task_parts { Badges, LatestPost, Owner }
import ./timeline { Timeline }
import ./wording { days, short_date }

view TaskScreen(id: Text) at "/tasks/{id}" in Shell {
  live details = await Server.task_details.get(id)
  live own_days_off = await Server.time_off.own_days_off()
  live card = @details.card
  live today = @details.today

  <title>{@card.title}</title>
  <header class="task">
    <div>
      <h1>{@card.title}</h1>
      <div class="row"><Owner name={@card.owner}/><Badges card={@card} today={@today}/></div>
    </div>
    <TaskActions details={@details}/>
  </header>
  <Figures card={@card} today={@today}/>
  <div class="card stack"><WholeChart card={@card} today={@today}/><ChartKey/></div>
  <div class="columns">
    if @card.may_post {
      <TodaysPost card={@card} today={@today} days_off={@own_days_off}/>
    }
    <section><h2>"Day by day"</h2><Timeline card={@card} today={@today}/></section>
  </div>
}

view Figures(card: Card, today: Workday) {
  (progress, first) = (card.progress, card.progress.first)

  <dl class="stats">
    if not first.is_dropped {
      <div>
        <dt>"First expected"</dt>
        <dd>{short_date(first.finish(), today)}</dd>
        <dd>"{days(first.days_left)}, from {short_date(first.day, today)}"</dd>
      </div>
    }
    if progress.status is not :dropped {
      <div>
        <dt>
          if progress.status is :done { "Finished" } else { "Now expected" }
        </dt>
        <dd>{short_date(progress.finish, today)}</dd>
        <dd class.danger={progress.total_slip > 0}>
          if progress.total_slip == 0 {
            "As first expected"
          } else {
            {wording.shift(progress.total_slip)}
          }
        </dd>
      </div>
    }
    <div><dt>"Days missing"</dt><dd>{progress.missing.size}</dd></div>
    if not progress.off.is_empty() { <div><dt>"Days off"</dt><dd>{progress.off.size}</dd></div> }
    <div><dt>"Discussions"</dt><dd>{card.discussions.size}</dd></div>
  </dl>
}

view TodaysPost(card: Card, today: Workday, days_off: Set<Workday>) {
  is_reopening = card.progress.status is not :open and card.todays_entry is none

  <section class="task">
    <h2>
      if is_reopening { "Reopen it with a new estimate" } else { "Today's post" }
    </h2>
    if card.todays_entry is not none { <LatestPost card={card} today={today}/> }
    <TodaysForm card={card} today={today} days_off={days_off} key={today}/>
  </section>
}
