// The first screen, where each person posts on their own tasks.
import ../../share/task_card { Card }
import ../../share/workdays { Workday }
import ../../src/standup
import ../../src/time_off
import ./chart { RecentChart }
import ./layout { Shell }
import ./post_forms { NewTaskForm, TodaysForm }
import ./task_parts { Badges, LatestNote, LatestPost, TaskTitle }
import ./wording

view StandupScreen() at "/" in Shell {
  live mine = await Server.standup.mine()
  live own_days_off = await Server.time_off.own_days_off()

  <title>"My stand-up"</title>
  <header>
    <hgroup>
      <h1>"How many days are left?"</h1>
      <p>"Stand-up for {wording.long_date(@mine.today)} ({@mine.zone})"</p>
    </hgroup>
    if not @mine.cards.is_empty() { <Tally cards={@mine.cards}/> }
  </header>
  if @mine.is_alone {
    <p class="alert primary">
      <span>
        "You're the only one here so far. "
        <a href="/people">"Invite your team and set its time zone."</a>
      </span>
    </p>
  }
  if @mine.cards.is_empty() {
    <p class="empty">
      "You have no open tasks. Add what you're working on, with your first estimate."
    </p>
  }
  <div class="stack">
    for card in @mine.cards {
      <OwnTask card={card} today={@mine.today} days_off={@own_days_off}/>
    }
    <article class="card stack adding">
      <h2>"Start a task"</h2>
      <NewTaskForm today={@mine.today} days_off={@own_days_off}/>
    </article>
  </div>
}

view Tally(cards: List<Card>) {
  unposted = cards.filter(card => card.todays_entry is none)
  due = unposted.count(card => card.back_on is none)

  <p class="status" class.success={due == 0} class.warning={due > 0} role="status">
    if unposted.is_empty() {
      "All posted"
    } else if due == 0 {
      "You're off today"
    } else {
      "{due} of {cards.size} still to post"
    }
  </p>
}

view OwnTask(card: Card, today: Workday, days_off: Set<Workday>) {
  <article class="card task with-chart" aria-label={card.title}>
    <div class="stack">
      <div><TaskTitle card={card}/><Badges card={card} today={today}/></div>
      <LatestPost card={card} today={today}/>
      <LatestNote card={card} today={today}/>
      <TodaysForm card={card} today={today} days_off={days_off} key={today}/>
    </div>
    <RecentChart card={card} today={today}/>
  </article>
}
