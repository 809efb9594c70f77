// Everyone's tasks side by side, so that the ones that climb stand out.
import ../../share/task_card { Card }
import ../../share/workdays { Workday }
import ../../src/team
import ./chart { ChartKey, RecentChart }
import ./layout { Shell }
import ./task_parts { Badges, LatestPost, Owner, TaskTitle }
import ./wording

table Filter  | label: Str             | if_none: Str {
  everything  | "All tasks"            | "Nobody has an open task."
  slipping    | "Slipping"             | "Nothing has slipped since it was last discussed."
  almost_done | "Stuck at almost done" | "Nothing is stuck at almost done."
  not_posted  | "No post yet today"    | "Everyone has posted."
}

fn Filter.shows(self, card: Card) -> Bool {
  match self {
    :everything => true
    :slipping => card.has_slipped()
    :almost_done => card.progress.almost_done_days > 0
    :not_posted => card.todays_entry is none and card.back_on is none
  }
}

view TeamScreen(edit show: Filter = :everything) at "/team" in Shell {
  live board = await Server.team.board()
  live shown = @board.cards.filter(card => @show.shows(card))

  <title>"Team"</title>
  <header>
    <hgroup>
      <h1>"What's climbing?"</h1>
      <p>"The team's stand-up for {wording.long_date(@board.today)}"</p>
    </hgroup>
  </header>
  <div class="filters">
    for filter in Filter.all {
      <button
        class="plain"
        aria-label={filter.label}
        aria-describedby="count-{filter.name}"
        aria-pressed={filter == @show}
        on.click={@show = filter}
      >
        <strong id="count-{filter.name}">{@board.cards.count(card => filter.shows(card))}</strong>
        {filter.label}
      </button>
    }
  </div>
  if not @shown.is_empty() {
    <ChartKey/>
  } else if @show is :not_posted and @board.cards.any(card => card.todays_entry is none) {
    <p class="empty">"Everyone has posted, or is off today."</p>
  } else {
    <p class="empty">{@show.if_none}</p>
  }
  <div class="board">
    for card in @shown { <TeamTask card={card} today={@board.today}/> }
  </div>
}

view TeamTask(card: Card, today: Workday) {
  <article class="card task" aria-label={card.title}>
    <div><TaskTitle card={card}/><Owner name={card.owner}/><Badges card={card} today={today}/></div>
    <RecentChart card={card} today={today}/>
    <LatestPost card={card} today={today}/>
  </article>
}
