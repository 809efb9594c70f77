// Draws the finish date that each of a task's posts implies.
import locale
import ../../share/task_card { Card, Progress, ShownDiscussion }
import ../../share/workdays { Workday }
import ./chart_layout { Dot, Frame, Scale }
import ./wording { short_date }

const recent_days = 10
const day_labels_height = 46
const year_label_height = 12

// The last two weeks, which line up from one task to the next.
pub view RecentChart(card: Card, today: Workday) {
  <Chart
    card={card}
    today={today}
    frame={Frame { first_day: today - recent_days + 1, last_day: today, height: 136 }}
  />
}

// Every day of a task's life. It scrolls sideways if that's long.
pub view WholeChart(card: Card, today: Workday) {
  last_day = if card.progress.status is :open { today } else { card.posts[card.posts.size - 1].day }
  first_day = min(card.posts[0].day, last_day - recent_days + 1)

  <Chart card={card} today={today} frame={Frame { first_day, last_day, height: 220 }}/>
}

view Chart(card: Card, today: Workday, frame: Frame) {
  live baseline = card.progress.baseline
  live dots =
    chart_layout.dots_of(card.posts, card.progress.first).filter(dot => frame.has(dot.post.day))
  live finishes = dates_to_show(@dots, card.progress)
  live scale = Scale(@finishes, frame.height)

  is_this_year = [frame.first_day, frame.last_day].all(day => wording.is_this_year(day, today))
  height = frame.height + day_labels_height + if is_this_year { 0 } else { year_label_height }
  has_years = @scale.labels(@finishes).any(finish => not wording.is_this_year(finish, today))
  least_column_width = if has_years { 20 } else { 23 }  // so that two weeks still fit on a card

  <div class="chart">
    <svg class="finish-dates" class.with-years={has_years} height={height} aria-hidden="true">
      for finish in @scale.labels(@finishes) {
        <text x="100%" y={@scale.y(finish)}>{short_date(finish, today)}</text>
      }
    </svg>
    <div class="plot">
      <svg
        height={height}
        style.min-width="{frame.day_count() * least_column_width}px"
        role="img"
        aria-label={summary(card, today)}
      >
        for day in frame.first_day..=frame.last_day {
          <DayColumn frame={frame} day={day} today={today}/>
        }
        for day in frame.month_marks() { <MonthName frame={frame} day={day} today={today}/> }
        for finish in @scale.labels(@finishes) {
          <line class="grid-line" x1="0" x2="100%" y1={@scale.y(finish)} y2={@scale.y(finish)}/>
        }
        for day in card.progress.missing if frame.has(day) {
          <SkippedDay
            frame={frame}
            day={day}
            class="missing"
            data-tip="{short_date(day, today)}: missing"
          />
        }
        for day in card.progress.off if frame.has(day) {
          <SkippedDay
            frame={frame}
            day={day}
            class="off"
            data-tip="{short_date(day, today)}: {card.holidays.get(day) else "away"}"
          />
        }
        for discussion in card.discussions if frame.has(discussion.day) {
          <DiscussionMark frame={frame} discussion={discussion} today={today}/>
        }
        <line
          class="baseline"
          x1="{frame.left(max(@baseline.day, frame.first_day))}%"
          x2="100%"
          y1={@scale.y(@baseline.finish)}
          y2={@scale.y(@baseline.finish)}
        />
        for i in 1..@dots.size {
          <Step frame={frame} scale={@scale} start={@dots[i - 1]} end={@dots[i]}/>
        }
        for day in card.progress.missing if frame.has(day) {
          <ColumnWord frame={frame} day={day} word="missing"/>
        }
        for day in card.progress.off if frame.has(day) {
          <ColumnWord frame={frame} day={day} word="off" class="on-off"/>
        }
        for dot in @dots key dot.post.day {
          <PostDot frame={frame} scale={@scale} dot={dot} today={today}/>
        }
      </svg>
    </div>
  </div>
}

// The most important are first: the latest post's, and then the one that slip is counted from.
fn dates_to_show(dots: [Dot], progress: Progress) -> List<Workday> {
  latest = dots.last()?.finish else progress.finish
  [latest, progress.baseline.finish] + dots.reversed().map(dot => dot.finish)
}

fn summary(card: Card, today: Workday) -> Text {
  if card.progress.status is :dropped { return "Finish dates, until the task was dropped." }
  moved = card.progress.total_slip
  change = if moved == 0 { "as" } else { "{wording.shift(moved)} than" }
  "The finish date is {short_date(card.progress.finish, today)}, {change} first posted."
}

view DayColumn(frame: Frame, day: Workday, today: Workday) {
  date = workdays.date_of(day)

  <g class="day" class.today={day == today}>
    if workdays.is_monday(day) {
      <line x1="{frame.left(day)}%" x2="{frame.left(day)}%" y1="0" y2={frame.height + 30}/>
    }
    <text x="{frame.x(day)}%" y={frame.height + 10}>
      {initial(locale.date(date, :short_weekday))}
    </text>
    <text x="{frame.x(day)}%" y={frame.height + 24}>{date.day}</text>
  </g>
}

view MonthName(frame: Frame, day: Workday, today: Workday) {
  (date, x) = (workdays.date_of(day), frame.x(day))

  <g class="month">
    <text x="{x}%" y={frame.height + 38}>{locale.date(date, :short_month)}</text>
    if not wording.is_this_year(day, today) {
      <text class="year" x="{x}%" y={frame.height + 50}>"{date.year}"</text>
    }
  </g>
}

fn initial(word: Str) -> Text {
  for letter in word.chars { return "{letter}" }
  ""
}

view SkippedDay(frame: Frame, day: Workday, ...g) {
  <g ...>
    <rect x="{frame.left(day)}%" width="{frame.column_width()}%" height={frame.height} rx="5"/>
  </g>
}

// This is drawn after the lines, on a patch of its column's color, so that they pass behind it.
view ColumnWord(frame: Frame, day: Workday, word: Str, ...g) {
  x = frame.x(day)

  <g class="word" ...>
    <line x1="{x}%" x2="{x}%" y1="7" y2={14 + 6 * word.size}/>
    <text x="{x}%" y="10">{word}</text>
  </g>
}

view DiscussionMark(frame: Frame, discussion: ShownDiscussion, today: Workday) {
  x = frame.x(discussion.day)

  <g class="talk" data-tip="{short_date(discussion.day, today)}: discussed with {discussion.lead}">
    <line x1="{x}%" x2="{x}%" y1="3" y2={frame.height}/>
    <circle cx="{x}%" cy="3" r="3"/>
  </g>
}

view Step(frame: Frame, scale: Scale, start: Dot, end: Dot) {
  <line
    class="step"
    class.later={end.finish > start.finish}
    class.across-gap={end.post.day > start.post.day + 1}
    x1="{frame.x(start.post.day)}%"
    y1={scale.y(start.finish)}
    x2="{frame.x(end.post.day)}%"
    y2={scale.y(end.finish)}
  />
}

view PostDot(frame: Frame, scale: Scale, dot: Dot, today: Workday) {
  (x, y) = (frame.x(dot.post.day), scale.y(dot.finish))

  <g class="dot {dot.trend.name}" data-tip={tip(dot, today)}>
    <circle cx="{x}%" cy={y} r="10"/>
    <text x="{x}%" y={y} class.long={dot.post.days_left > 99}>
      match dot.trend {
        :done => "✓"
        :dropped => "×"
        else => "{dot.post.days_left}"
      }
    </text>
  </g>
}

fn tip(dot: Dot, today: Workday) -> Text {
  finishes = if dot.post.days_left > 0 {
    ", finishes {wording.finish_date(dot.post, today)}"
  } else {
    ""
  }

  "{short_date(dot.post.day, today)}: {wording.estimate(dot.post)}{finishes}. “{dot.post.sentence}”"
}

pub view ChartKey() {
  <p class="chart-key">
    <span>"Each dot is a post, with its days left. The higher it is, the later the finish."</span>
    <span><i class="swatch"></i>"Held or gained"</span>
    <span><i class="swatch later"></i>"Slipped"</span>
    <span><i class="column"></i>"Missing day"</span>
    <span><i class="column on-off"></i>"Day off"</span>
    <span><i class="pin"></i>"Discussed"</span>
    <span><i class="dashes"></i>"Slip counts from here"</span>
  </p>
}
