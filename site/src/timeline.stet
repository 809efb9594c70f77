// A task's posts, skipped days and discussions, newest first.
import icons { Icon }
import ../../share/task_card { Card, DatedPost, ShownDiscussion }
import ../../share/workdays { Workday }
import ./wording { short_date }

type Happening = posted(DatedPost) | missed | off(holiday: Text?) | discussed(ShownDiscussion)

pub view Timeline(card: Card, today: Workday) {
  <ol class="list timeline">
    for i, (day, happening) in happenings(card) key i {
      <li>
        <span class="when">{short_date(day, today)}</span>
        match happening {
          :posted(post) => <PostLine post={post} today={today}/>
          :missed => <div class="muted"><p>"Missing"</p></div>
          :off(holiday) => <div class="muted"><p>"{holiday else "Away"}"</p></div>
          :discussed(discussion) => <DiscussionLine discussion={discussion} today={today}/>
        }
      </li>
    }
  </ol>
}

fn happenings(card: Card) -> List<(Workday, Happening)> {
  var all = List<(Workday, Happening)>()
  for post in card.posts { all.push((post.day, :posted(post))) }
  for day in card.progress.missing { all.push((day, :missed)) }
  for day in card.progress.off { all.push((day, :off(card.holidays.get(day)))) }
  for discussion in card.discussions { all.push((discussion.day, :discussed(discussion))) }
  all.sorted_by(((day, _)) => day).reversed()
}

view PostLine(post: DatedPost, today: Workday) {
  <div>
    <p>{post.sentence}</p>
    <small>
      "{post.author} · {wording.estimate(post)}"
      if post.days_left > 0 { " · implied {wording.finish_date(post, today)}" }
    </small>
  </div>
}

view DiscussionLine(discussion: ShownDiscussion, today: Workday) {
  <div>
    <p class="primary"><Icon name={icons.messages_square}/>" Discussed with {discussion.lead}"</p>
    if discussion.note is some(note) { <p>{note}</p> }
    <small>"The finish date then was {short_date(discussion.finish, today)}"</small>
  </div>
}
