// The agenda's "Stuck at almost done".
import test_tabs { css }
import server/scenarios { stored_rows, wait }
import ../share/entries { DaysLeft, Title }
import ./agenda
import ./main { play }
import ./scenes {
  correct_estimate, fetch_card, joined, on_agenda, padded_task, post_estimate, signed_in,
  start_task, stuck_list, topic_of,
}

with scenarios

test "a padded first estimate doesn't hide a task that stays almost done" with test_tabs {
  play(() => {
    _ = padded_task(joined("Ann"))
    tab = signed_in("admin").open_tab("/agenda")
    expect not tab.screen().contains("Nothing to talk over")
    expect tab.texts(css(".stuck :is(.task-title, .badge, .post p, .post small)")) == [
      "Search",
      "Almost done for 4 days",
      "Working on it.",
      "Today · 2 days left · finishes Tue, Mar 9",
    ]
    expect tab.has_text(css(".stuck .owner"), "Ann") and tab.count(css(".slip")) == 0
  })
}

test "a typo that was ticked off doesn't hide a task that stays almost done" with test_tabs {
  play(() => {
    (ann, lea) = (joined("Ann"), joined("Lea", :lead))
    id = start_task(ann, "Search", 1, 2)
    wait(24h)
    post_estimate(ann, id, 2, 22)
    tab = lea.open_tab("/agenda")
    tab.click("Tick off Search")
    expect tab.is_visible("Ann with Lea · slip now counts from Thu, Apr 1")
    correct_estimate(ann, id, 2, 22, 2)
    tab.close()
    wait(24h)
    post_estimate(ann, id, 3, 2)

    next_day = lea.open_tab("/agenda")
    expect next_day.texts(css(".stuck :is(.task-title, .badge, .post small)"))
      == ["Search", "Almost done for 3 days", "Today · 2 days left · finishes Fri, Mar 5"]
    next_day.click("Team")
    expect next_day.is_visible("Gained 19 days since discussed")
  })
}

test "a task is listed from its third day at almost done until it closes or gets more days" {
  play(() => {
    (ann, lead) = (joined("ann"), signed_in("admin"))
    id = start_task(ann, "Search", 1, 20)
    for date in 2..=4 {
      expect stuck_list(lead).is_empty()
      wait(24h)
      post_estimate(ann, id, date, 2)
    }

    expect stuck_list(lead) == ["Search for 3"]
    correct_estimate(ann, id, 4, 2, each(0, 3))
    expect stuck_list(lead).is_empty()
  })
}

test "ticking off a stuck task is a discussion like any other" with test_tabs {
  play(() => {
    (ann, lea, other_lead) = (joined("Ann"), joined("Lea", :lead), joined("Max", :lead))
    id = padded_task(ann)
    stale = topic_of(other_lead.send(Server.agenda.current()).stuck[0])
    tab = lea.open_tab("/agenda")
    tab.type("Note for Ann and the leads", "Ship without synonyms.")
    tab.click("Tick off Search")
    expect tab.texts(css(".discussed :is(a, small)"))
      == ["Search", "Ann with Lea · slip now counts from Tue, Mar 9", "“Ship without synonyms.”"]
    expect tab.count(css(".stuck")) == 0 and tab.has_text(css(".empty"), "Nothing to talk over.")
    expect other_lead.send(Server.agenda.tick_off(stale, none)) fails e
      and e.message.contains("off the agenda now")

    tab.click("Undo Search")
    tab.click("Undo it")
    expect tab.texts(css(".stuck .task-title")) == ["Search"] and stored_rows("notes").is_empty()
    tab.click("Tick off Search")
    tab.close()

    wait(72h)
    post_estimate(ann, id, 8, 2)
    expect on_agenda(lea) == ["Search +1"] and stuck_list(lea).is_empty()
    correct_estimate(ann, id, 8, 2, 1)
    expect on_agenda(lea).is_empty() and stuck_list(lea).is_empty()
  })
}

test "a stuck task can only be ticked off by a lead, at the date that they saw" {
  play(() => {
    (ann, lead) = (joined("ann"), signed_in("admin"))
    id = padded_task(ann)
    tick = Server.agenda.tick_off(topic_of(lead.send(Server.agenda.current()).stuck[0]), none)
    expect ann.send(tick) fails e and e.kind is :forbidden
    correct_estimate(ann, id, 5, 2, 1)
    expect lead.send(tick) fails e and e.message.contains("Its estimate has changed")
  })
}

test "the longest stuck is first, and one that has slipped or counts down isn't listed" {
  play(() => {
    (ann, lead) = (joined("ann"), signed_in("admin"))
    weeks: [(Title, List<DaysLeft>)] = [
      ("A", [20, 19, 2, 2, 2]),
      ("B", [20, 2, 2, 2, 2]),
      ("C", [2, 2, 2, 2, 2]),
      ("D", [5, 4, 3, 2, 1]),
    ]

    ids = weeks.map(((title, said)) => start_task(ann, title, 1, said[0]))
    for date in 2..=5 {
      wait(24h)
      for i, (_, said) in weeks { post_estimate(ann, ids[i], date, said[date - 1]) }
    }

    expect on_agenda(lead) == ["C +4"] and stuck_list(lead) == ["B for 4", "A for 3"]
    healthy = topic_of(fetch_card(lead, ids[3]))
    expect lead.send(Server.agenda.tick_off(healthy, none)) fails e
      and e.message.contains("off the agenda")
  })
}

test "every stuck task is listed, and of those that tie the older is first, whoever owns it" {
  play(() => {
    owners = [joined("ann"), joined("bo")]

    // These end level with their first estimate, which isn't a date that anyone has discussed.
    ids = List.filled_by(7, i => start_task(owners[i % 2], "Task {i}", 1, 5))
    for date in 2..=4 {
      wait(24h)
      for i, id in reverse ids { post_estimate(owners[i % 2], id, date, 2) }
    }

    expect stuck_list(signed_in("admin")) == List.filled_by(7, i => "Task {i} for 3")
  })
}

test "a stuck task that goes quiet is on both lists" with test_tabs {
  play(() => {
    _ = padded_task(joined("ann"))
    wait(5 * 24h)
    tab = signed_in("admin").open_tab("/agenda")
    expect tab.texts(css(".stuck :is(.badge, .post small)")) == [
      "Almost done for 4 days",
      "No post for 2 days",
      "Fri, Mar 5 · 2 days left · was due Tue, Mar 9",
    ]
    expect tab.texts(css(".quiet a")) == ["Search"]
    tab.click("Tick off Search")
    expect tab.count(css(".stuck")) == 0 and tab.texts(css(".quiet a")) == ["Search"]
  })
}
