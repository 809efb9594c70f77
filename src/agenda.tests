import tasks
import test_tabs { css }
import server/scenarios { anonymous, becomes_true, kill, move_clock, start, stored_rows, wait }
import ./main { play }
import ./sample_team { busy_team }
import ./scenes {
  correct_estimate, dot_on, drawn_number, fill_in, first_topic, in_card, joined, on_agenda,
  post_estimate, signed_in, slipped_task, start_task,
}

with scenarios

test "a tick takes a task off the agenda until it slips again, and lasts through a restart" {
  play(() => {
    (ann, lead) = (joined("ann"), signed_in("admin"))
    id = slipped_task(ann)
    expect on_agenda(lead) == ["Search +2"]
    lead.send(Server.agenda.tick_off(first_topic(lead), none))
    kill()
    start([])
    wait(24h)
    post_estimate(ann, id, 3, 2)
    expect on_agenda(lead).is_empty()
    wait(24h)
    post_estimate(ann, id, 4, 2)
    expect on_agenda(lead) == ["Search +1"]
    lead.send(Server.agenda.tick_off(first_topic(lead), none))
    expect on_agenda(lead).is_empty()
  })
}

test "a correction can't hide behind a tick, whether it comes before or after" {
  play(() => {
    (ann, lead) = (joined("ann"), signed_in("admin"))
    id = slipped_task(ann)
    stale = first_topic(lead)
    correct_estimate(ann, id, 2, 3, 9)
    expect lead.send(Server.agenda.tick_off(stale, none)) fails e
      and e.message == "Its estimate has changed since you saw it. Look again."

    lead.send(Server.agenda.tick_off(first_topic(lead), none))
    correct_estimate(ann, id, 2, 9, 12)
    expect on_agenda(lead) == ["Search +3"]
    correct_estimate(ann, id, 2, 12, 0)
    expect on_agenda(lead).is_empty()
  })
}

test "of two leads who tick a task off at once, one is told that it's off the agenda" {
  play(() => {
    simulate(only: [], () => {
      leads = [signed_in("admin"), joined("lea", :lead)]
      _ = slipped_task(joined("ann"))
      tick = Server.agenda.tick_off(first_topic(leads[0]), none)
      replies = tasks.map_index(2, i => leads[i].post_call(tick))
      expect replies.count(reply => reply.contains("off the agenda now")) == 1
      expect stored_rows("discussions").size == 1
    })
  })
}

test "only a lead can see the agenda, tick a task off or undo that, and only on the day" {
  play(() => {
    (ann, lead) = (joined("ann"), signed_in("admin"))
    id = slipped_task(ann)
    tick = Server.agenda.tick_off(first_topic(lead), none)
    expect ann.send(Server.agenda.current()) fails e and e.kind is :forbidden
    expect ann.send(tick) fails e and e.kind is :forbidden
    expect anonymous().send(tick) fails e and e.kind is :signed_out

    lead.send(tick)
    discussion = copy lead.send(Server.agenda.current()).discussed[0].discussions[0]
    undoing = Server.agenda.undo(id, discussion.id)
    expect ann.send(undoing) fails e and e.kind is :forbidden
    wait(24h)
    expect lead.send(undoing) fails e and e.message.contains("only be undone on the day")
  })
}

test "a tick closes the days before it, even if the clock is then set back" {
  play(() => {
    (ann, lead) = (joined("ann"), signed_in("admin"))
    id = slipped_task(ann)
    lead.send(Server.agenda.tick_off(first_topic(lead), none))
    tuesdays = copy lead.send(Server.agenda.current()).discussed[0].discussions[0]
    correct_estimate(ann, id, 2, 3, 4)
    wait(24h)
    lead.send(Server.agenda.tick_off(first_topic(lead), none))
    move_clock(-24h)
    expect correct_estimate(ann, id, 2, 4, 9) fails e and e.message.contains("has closed")
    expect lead.send(Server.agenda.undo(id, tuesdays.id)) fails e
      and e.message.contains("only be undone on the day")
  })
}

test "of two equal slips, the one that has waited longer comes first" {
  play(() => {
    (ann, lead) = (joined("ann"), signed_in("admin"))
    (older, newer) = (start_task(ann, "Discussed", 1, 2), start_task(ann, "Waiting", 1, 3))
    wait(24h)
    post_estimate(ann, older, 2, 2)
    lead.send(Server.agenda.tick_off(first_topic(lead), none))
    wait(24h)
    post_estimate(ann, older, 3, 2)
    post_estimate(ann, newer, 3, 2)
    expect on_agenda(lead) == ["Waiting +1", "Discussed +1"]
  })
}

// ## Through the page

test "a lead works through the agenda, and the owner sees what was agreed" with test_tabs {
  play(() => {
    team = busy_team()
    tab = team.lead.open_tab("/")
    tab.click("Agenda")
    expect tab.texts(css(".task-title")) == ["Database upgrade", "Search ranking"]
    expect tab.texts(css(".slip strong")) == ["+7", "+6"]
    expect tab.is_visible(
      "Moved from Mon, Mar 8 to Wed, Mar 17 since it was first posted, on Tue, Mar 2."
    )
    expect tab.texts(css(".quiet :is(a, small, .badge)"))
      == ["Welcome emails", "Cy · last expected Mon, Mar 8", "No post for 2 days"]

    tab.type("Note for Ann and the leads", "Ship without synonyms.")
    tab.click("Tick off Search ranking")
    expect tab.texts(css(".task-title")) == ["Database upgrade"]
    expect tab.is_visible("Ann with Lea · slip now counts from Thu, Mar 11")

    (ann, search) = (team.member("Ann").open_tab("/"), "Search ranking")
    expect ann.is_visible("Ship without synonyms.") and not ann.is_visible("Agenda")
    expect ann.texts(in_card(search, ".badge"))
      == ["Level since discussed", "Almost done for 7 days"]
    expect drawn_number(ann, search, ".baseline", "y1")
      == drawn_number(ann, search, dot_on(9), "cy")
    expect drawn_number(ann, search, ".talk line", "x1") == 95.0

    tab.click("Undo Search ranking")
    tab.click("Undo it")
    expect tab.texts(css(".slip strong")) == ["+7", "+6"] and stored_rows("notes").is_empty()
  })
}

test "the day after a discussion, each screen counts from what was discussed" with test_tabs {
  play(() => {
    team = busy_team()
    for _ in 0..2 {
      team.lead.send(Server.agenda.tick_off(first_topic(team.lead), none))
    }

    wait(24h)
    (ann, search) = (team.member("Ann").open_tab("/"), "Search ranking")
    fill_in(ann, search, "Another edge case.", "2")
    expect ann.is_visible("Finishes Fri, Mar 12, 1 day later than last posted.")
    ann.click(in_card(search, "button"))

    tab = team.lead.open_tab("/agenda")
    expect tab.texts(css(".slip strong")) == ["+1"]
    expect tab.is_visible(
      "Moved from Thu, Mar 11 to Fri, Mar 12 since it was last discussed, on Tue, Mar 9."
    )
    expect tab.texts(css(".quiet a")) == ["Welcome emails", "Dark mode"]
    tab.visit("/team?show=slipping")
    expect tab.texts(css(".task-title")) == [search]
  })
}

test "the agenda has five tasks, and the next moves up when one is ticked off" with test_tabs {
  play(() => {
    ann = joined("ann")
    slips = [3, 1, 6, 0, 2, 5, 4]
    ids = slips.map(slip => start_task(ann, "Task {slip}", 1, 2))
    wait(24h)
    for i, id in ids { post_estimate(ann, id, 2, 1 + slips[i]) }

    tab = signed_in("admin").open_tab("/agenda")
    expect tab.texts(css(".task-title")) == ["Task 6", "Task 5", "Task 4", "Task 3", "Task 2"]
    expect tab.screen().contains("1 more task has slipped")
    tab.set_network(:lost_reply(1))
    tab.click("Tick off Task 5")
    wait(10s)
    expect tab.texts(css(".slip strong")) == ["+6", "+4", "+3", "+2", "+1"]
    expect tab.texts(css(".discussed a")) == ["Task 5"] and stored_rows("discussions").size == 1
    expect not tab.screen().contains("more task")
  })
}

test "a tick is stopped once if the estimate changed while the agenda was open" with test_tabs {
  play(() => {
    ann = joined("ann")
    id = slipped_task(ann)
    tab = signed_in("admin").open_tab("/agenda")
    correct_estimate(ann, id, 2, 3, 9)
    expect becomes_true(3s, () => tab.texts(css(".slip strong")) == ["+8"])
    wait(1s)
    tab.click("Tick off Search")
    expect tab.screen().contains("changed since") and stored_rows("discussions").is_empty()
    tab.click("Tick off Search")
    expect tab.has_text(css(".empty"), "Nothing to talk over.")
  })
}

test "a task that's ticked off twice in a day is listed once, and undone a tick at a time"
    with test_tabs {
  set_time_limit(120s)
  play(() => {
    (ann, lea, other_lead) = (joined("Ann"), joined("Lea", :lead), joined("Max", :lead))
    id = slipped_task(ann)
    lea.send(Server.agenda.tick_off(first_topic(lea), "   "))
    expect stored_rows("notes").is_empty()
    correct_estimate(ann, id, 2, 3, 5)
    expect on_agenda(lea) == ["Search +2"]
    lea.send(Server.agenda.tick_off(first_topic(lea), none))

    (tab, talked_over) = (other_lead.open_tab("/agenda"), css(".discussed :is(a, small)"))
    expect tab.texts(talked_over) == ["Search", "Ann with Lea · slip now counts from Tue, Mar 9"]
    tab.click("Undo Search")
    expect not tab.is_visible("Undo it") and tab.texts(css(".slip strong")) == ["+2"]
    expect tab.texts(talked_over) == ["Search", "Ann with Lea · slip now counts from Fri, Mar 5"]
    wait(1s)
    tab.click("Undo Search")
    expect tab.texts(talked_over).is_empty() and tab.texts(css(".slip strong")) == ["+4"]
  })
}
