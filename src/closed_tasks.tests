import test_tabs { css }
import server/scenarios { TestClient, wait }
import ../share/entries { DaysLeft }
import ../share/workdays { march }
import ./main { play }
import ./scenes {
  book_own_leave, hand_task_over, in_card, joined, joined_with_id, post_estimate, start_task,
}
import ./standup

test "closed tasks are listed with how they turned out, latest first" with scenarios, test_tabs {
  set_time_limit(120s)
  play(() => {
    ann = joined("ann")
    (late, early) = (start_task(ann, "Late", 1, 2), start_task(ann, "Early", 1, 4))
    (dropped, _) = (start_task(ann, "Unwanted", 1, 3), start_task(ann, "Still open", 1, 9))
    wait(24h)
    post_estimate(ann, early, 2, 0)
    wait(24h)
    ann.send(Server.standup.drop_task(dropped, march(3), "Nobody needs it."))
    wait(6 * 24h)
    post_estimate(ann, late, 9, 0)

    tab = ann.open_tab("/closed")
    column = [1, 3, 4, 5, 6, 7].map(number => tab.texts(css("tbody tr > :nth-child({number})")))
    expect column[0] == ["Late", "Unwanted", "Early"]
    expect column[1] == ["Done", "Dropped", "Done"]
    expect column[2] == ["Mar 9, 2027", "Mar 3, 2027", "Mar 2, 2027"]
    expect column[3] == ["2 days", "3 days", "4 days"]
    expect column[4] == ["6 days", "–", "1 day"]
    expect column[5] == ["4 days late", "–", "3 days early"]
    tab.click("Late")
    expect tab.texts(css("dd"))[2] == "Tue, Mar 9" and tab.is_visible("Finished")
  })
}

test "a new team has no closed tasks" with scenarios, test_tabs {
  play(() => {
    tab = joined("ann").open_tab("/closed")
    expect tab.is_visible("A task is listed here once it's done or dropped.")
  })
}

test "the list has the latest 500, and an older task keeps its page" with scenarios, test_tabs {
  set_time_limit(120s)
  play(() => {
    ann = joined("Ann")
    oldest = start_task(ann, "Oldest", 1, 0)
    wait(24h)
    for (name, count) in [("Bo", 200), ("Cy", 200), ("Di", 99)] {
      owner = joined(name)
      for _ in 0..count { _ = start_task(owner, "Quick", 2, 0) }
    }

    full = ann.send(Server.closed_tasks.latest())
    expect full.size == 500 and full[499].id == oldest
    _ = start_task(ann, "Newest", 2, 0)
    moved_on = ann.send(Server.closed_tasks.latest())
    expect moved_on.size == 500 and not moved_on.any(row => row.id == oldest)
    expect ann.open_tab("/tasks/{oldest}").texts(css("h1")) == ["Oldest"]
  })
}

test "correcting why a task was dropped doesn't make it done" with scenarios, test_tabs {
  play(() => {
    ann = joined("ann")
    id = start_task(ann, "Search", 1, 5)
    wait(24h)
    ann.send(Server.standup.drop_task(id, march(2), "Nobdy needs it."))
    tab = ann.open_tab("/")
    tab.click("Correct today's post")
    tab.type(in_card("Search", "input:not([type=number])"), "Nobody needs it.")
    preview = tab.texts(in_card("Search", "output"))
    tab.click("Save")
    expect tab.is_visible("Nobody needs it.") and tab.texts(css(".badge")) == ["Dropped"]
    expect ann.send(Server.closed_tasks.latest()).map(it => (it.status, it.slip))
      == [(:dropped, none)]
    expect preview == ["It stays dropped. An estimate would reopen it."]
  })
}

test "a task is listed under whoever closed it, and not its new owner" with scenarios, test_tabs {
  set_time_limit(120s)
  play(() => {
    ((ann, ann_id), (bo, bo_id)) = (joined_with_id("Ann"), joined_with_id("Bo"))
    id = start_task(ann, "Search", 1, 1)
    wait(4 * 24h)
    post_estimate(ann, id, 5, 0)
    hand_task_over(ann, id, from: ann_id, to: bo_id)
    (tab, cells) = (ann.open_tab("/closed"), css("tbody tr > :is(:nth-child(2), :nth-child(7))"))
    expect tab.texts(cells) == ["Ann", "3 days late"]
    expect tab.has_text(css("thead th:nth-child(2)"), "Closed by")
    tab.close()

    wait(72h)
    post_estimate(bo, id, 8, 1)
    wait(24h)
    post_estimate(bo, id, 9, 0)
    expect ann.open_tab("/closed").texts(cells) == ["Bo", "5 days late"]
  })
}

test "the filter finds a dropped task by whoever dropped it" with scenarios, test_tabs {
  set_time_limit(120s)
  play(() => {
    ((ann, ann_id), (bo, bo_id)) = (joined_with_id("Ann"), joined_with_id("Bo"))
    (id, _) = (start_task(ann, "Unwanted", 1, 3), start_task(bo, "Quick", 1, 0))
    ann.send(Server.standup.drop_task(id, march(1), "Nobody needs it."))
    hand_task_over(ann, id, from: ann_id, to: bo_id)
    tab = bo.open_tab("/closed")
    tab.click(css("button:not(th *)", text: "Closed by"))
    tab.click("Ann")
    expect tab.texts(css("tbody a")) == ["Unwanted"]
  })
}

test "someone who posts 0 on a closed task can't add days to another's record" with scenarios {
  play(() => {
    ((ann, ann_id), (bo, bo_id)) = (joined_with_id("Ann"), joined_with_id("Bo"))
    id = start_task(ann, "Search", 1, 1)
    wait(24h)
    post_estimate(ann, id, 2, 0)
    hand_task_over(ann, id, from: ann_id, to: bo_id)
    wait(24h)
    post_estimate(bo, id, 3, 0)
    row = copy ann.send(Server.closed_tasks.latest())[0]
    expect row.closed_by == "Bo" and row.slip == 1
  })
}

fn outcomes(reader: TestClient) -> List<(Int?, Int?)> {
  reader.send(Server.closed_tasks.latest()).map(it => (it.took, it.slip))
}

test "a reopened task didn't take the days that it was closed" with scenarios, test_tabs {
  set_time_limit(120s)
  play(() => {
    ann = joined("Ann")
    if each(true, false) { _ = book_own_leave(ann, 8, 19) }
    id = start_task(ann, "Search", 1, 2)
    for (date, days_left) in [(2, DaysLeft(1)), (3, DaysLeft(0))] {
      wait(24h)
      post_estimate(ann, id, date, days_left)
    }

    expect outcomes(ann) == [(2, 0)]
    wait(19 * 24h)
    post_estimate(ann, id, 22, 1)
    wait(24h)
    post_estimate(ann, id, 23, 0)
    expect ann.open_tab("/closed").texts(css("tbody tr > :nth-child(n + 6)"))
      == ["3 days", "14 days late"]
  })
}

test "a task took its missing days, but not those after a drop or before a second 0"
    with scenarios {
  play(() => {
    ann = joined("Ann")
    (_, id) = (book_own_leave(ann, 9, 9), start_task(ann, "Search", 1, 1))
    wait(24h)
    ann.send(Server.standup.drop_task(id, march(2), "Nobody needs it."))
    wait(72h)
    post_estimate(ann, id, 5, 3)
    wait(5 * 24h)
    post_estimate(ann, id, 10, 0)
    expect outcomes(ann) == [(3, 6)]
    wait(48h)
    post_estimate(ann, id, 12, 0)
    expect outcomes(ann) == [(3, 8)]
  })
}
