// The pieces that each screen builds a task's card from.
import avatar { Avatar }
import icons { Icon }
import ../../share/task_card { Card, Progress }
import ../../share/workdays { Workday }
import ./wording { days, short_date }

pub view TaskTitle(card: Card) {
  <h3 class="task-title"><a href="/tasks/{card.id}">{card.title}</a></h3>
}

pub view Owner(name: Str) {
  <p class="owner"><Avatar name={name} aria-hidden="true"/>{name}</p>
}

pub view Badges(card: Card, today: Workday) {
  progress = card.progress

  <p class="badges">
    match progress.status {
      :open => <SlipBadge progress={progress}/>
      :done => <span class="badge success"><Icon name={icons.check}/>"Done"</span>
      :dropped => <span class="badge">"Dropped"</span>
    }
    <Warnings card={card} today={today}/>
  </p>
}

pub view Warnings(card: Card, today: Workday) {
  progress = card.progress

  if progress.almost_done_days > 0 {
    <span class="badge warning">
      <Icon name={icons.repeat}/>
      "Almost done for {days(progress.almost_done_days)}"
    </span>
  }
  if progress.quiet_days > 0 {
    <span class="badge">"No post for {days(progress.quiet_days)}"</span>
  }
  if card.back_on is some(day) {
    <span class="badge primary">
      <Icon name={icons.calendar_off}/>"Back {short_date(day, today)}"
    </span>
  }
}

view SlipBadge(progress: Progress) {
  since = if progress.baseline.was_discussed { " since discussed" } else { "" }

  if progress.slip > 0 {
    <span class="badge danger">
      <Icon name={icons.trending_up}/>"Slipped {days(progress.slip)}{since}"
    </span>
  } else if progress.quiet_days > 0 {
    return  // An old estimate is no reason to call a task healthy.
  } else if progress.slip < 0 {
    <GainBadge slip={progress.slip} suffix={since}/>
  } else {
    <span class="badge success"><Icon name={icons.move_right}/>"Level{since}"</span>
  }
}

pub view GainBadge(slip: Int, suffix: Str = "") {
  <span class="badge success">
    <Icon name={icons.trending_down}/>"Gained {days(-slip)}{suffix}"
  </span>
}

pub view LatestPost(card: Card, today: Workday) {
  post = card.posts.last() else return

  <blockquote class="post">
    <p>{post.sentence}</p>
    <small>
      "{if post.day == today { "Today" } else { short_date(post.day, today) }} · {wording.estimate(post)}"
      if post.days_left > 0 {
        " · {if card.progress.finish < today { "was due" } else { "finishes" }} {wording.finish_date(post, today)}"
      }
      if post.author != card.owner { " · by {post.author}" }
    </small>
  </blockquote>
}

pub view LatestNote(card: Card, today: Workday) {
  discussion = card.discussions.last() else return
  note = discussion.note else return

  <blockquote class="post note">
    <p>{note}</p>
    <small>"{discussion.lead}'s note from {short_date(discussion.day, today)}"</small>
  </blockquote>
}
