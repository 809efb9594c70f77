import tasks
import server/scenarios { TestClient, anonymous, kill, start, stored_rows, wait }
import ./account { joined, signed_in }
import ./main { play }
import ./people { invited }
import ./standup { added, amend, say }

with scenarios

fn on_agenda(lead: TestClient) -> List<Text> {
  lead.send(Server.agenda.current()).to_discuss.map(card => "{card.title} +{card.progress.slip}")
}

pub fn first_topic(lead: TestClient) -> Seen<Topic> {
  card = copy lead.send(Server.agenda.current()).to_discuss[0]
  Seen.of(Topic { id: card.id, finish: card.progress.finish, slip: card.progress.slip })
}

// Ends on Tuesday, when the task's finish date has moved from Wednesday to Friday.
pub fn slipped_task(owner: TestClient) -> Text {
  id = added(owner, "Search", 1, 2)
  wait(24h)
  say(owner, id, 2, 3)
  id
}

test "a tick takes a task off the agenda until it slips again, and lasts through a restart" {
  play(() => {
    (ann, lead) = (joined("ann"), signed_in("admin"))
    id = slipped_task(ann)
    expect on_agenda(lead) == ["Search +2"]
    lead.send(Server.agenda.tick_off(first_topic(lead), none))
    kill()
    start([])
    wait(24h)
    say(ann, id, 3, 2)
    expect on_agenda(lead).is_empty()
    wait(24h)
    say(ann, id, 4, 2)
    expect on_agenda(lead) == ["Search +1"]
    lead.send(Server.agenda.tick_off(first_topic(lead), none))
    expect on_agenda(lead).is_empty()
  })
}

test "a correction can't hide behind a tick, whether it comes before or after" {
  play(() => {
    (ann, lead) = (joined("ann"), signed_in("admin"))
    id = slipped_task(ann)
    stale = first_topic(lead)
    amend(ann, id, 2, 3, 9)
    expect lead.send(Server.agenda.tick_off(stale, none)) fails e
      and e.message == "Its estimate has changed since you saw it. Look again."

    lead.send(Server.agenda.tick_off(first_topic(lead), none))
    amend(ann, id, 2, 9, 12)
    expect on_agenda(lead) == ["Search +3"]
    amend(ann, id, 2, 12, 0)
    expect on_agenda(lead).is_empty()
  })
}

test "of two leads who tick a task off at once, one is told that it's off the agenda" {
  play(() => {
    simulate(only: [], () => {
      leads = [signed_in("admin"), invited("lea", :lead).0]
      _ = slipped_task(joined("ann"))
      tick = Server.agenda.tick_off(first_topic(leads[0]), none)
      replies = tasks.map_index(2, i => leads[i].post_call(tick))
      expect replies.count(reply => reply.contains("off the agenda now")) == 1
      expect stored_rows("discussions").size == 1
    })
  })
}

test "only a lead can see the agenda, tick a task off or undo that, and only on the day" {
  play(() => {
    (ann, lead) = (joined("ann"), signed_in("admin"))
    id = slipped_task(ann)
    tick = Server.agenda.tick_off(first_topic(lead), none)
    expect ann.send(Server.agenda.current()) fails e and e.kind is :forbidden
    expect ann.send(tick) fails e and e.kind is :forbidden
    expect anonymous().send(tick) fails e and e.kind is :signed_out

    lead.send(tick)
    talk = copy lead.send(Server.agenda.current()).discussed[0].talks[0]
    undoing = Server.agenda.undo(id, talk.id)
    expect ann.send(undoing) fails e and e.kind is :forbidden
    wait(24h)
    expect lead.send(undoing) fails e and e.message.contains("only be undone on the day")
  })
}

test "of two equal slips, the one that has waited longer comes first" {
  play(() => {
    (ann, lead) = (joined("ann"), signed_in("admin"))
    (older, newer) = (added(ann, "Discussed", 1, 2), added(ann, "Waiting", 1, 3))
    wait(24h)
    say(ann, older, 2, 2)
    lead.send(Server.agenda.tick_off(first_topic(lead), none))
    wait(24h)
    say(ann, older, 3, 2)
    say(ann, newer, 3, 2)
    expect on_agenda(lead) == ["Waiting +1", "Discussed +1"]
  })
}
