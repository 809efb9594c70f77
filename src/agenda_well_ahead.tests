// The agenda's "Well ahead".
import test_tabs { css }
import server/scenarios { TestClient, wait }
import ../share/entries { DaysLeft, Title }
import ./agenda
import ./main { play }
import ./scenes {
  book_own_leave, booking_as_seen, fetch_card, hand_task_over, in_card, joined, joined_with_id,
  move_booking, on_agenda, padded_task, post_estimate, signed_in, start_task, stuck_list, topic_of,
}
import ./time_off

with scenarios

test "a task whose leave no longer applies is seen the next day" with test_tabs {
  set_time_limit(120s)
  play(() => {
    ((ann, ann_id), (bo, bo_id), lea) =
      (joined_with_id("Ann"), joined_with_id("Bo"), joined("Lea", :lead))
    (leave, id) = (book_own_leave(ann, 3, 31), start_task(ann, "Search", 1, 3))
    wait(24h)
    how = each("handed over", "cancelled", "shortened")
    match how {
      "handed over" => hand_task_over(ann, id, from: ann_id, to: bo_id)
      "cancelled" => ann.send(Server.time_off.cancel(booking_as_seen(ann, leave)))
      else => move_booking(ann, leave, 31, 31)
    }

    owner = if how == "handed over" { bo } else { ann }
    post_estimate(owner, id, 2, 3)
    tab = lea.open_tab("/agenda")
    expect not tab.screen().contains("Nothing to talk over")
    expect tab.texts(css(".ahead :is(h2, .task-title, .movement)")) == [
      "Well ahead",
      "Search",
      "Moved from Fri, Apr 2 to Fri, Mar 5 since it was first posted, on Mon, Mar 1.",
    ]
    expect tab.texts(css(".ahead .badge")) == ["Gained 20 days"]

    tick = Server.agenda.tick_off(topic_of(fetch_card(owner, id)), none)
    expect owner.send(tick) fails e and e.kind is :forbidden
    tab.click("Tick off Search")
    expect not tab.is_visible("Well ahead") and tab.has_text(css(".empty"), "Nothing to talk over.")
    expect tab.has_text(css(".discussed small"), "slip now counts from Fri, Mar 5")
    tab.close()

    wait(24h)
    post_estimate(owner, id, 3, 3)
    expect on_agenda(lea) == ["Search +1"]
  })
}

fn ahead_list(lead: TestClient) -> List<Text> {
  lead.send(Server.agenda.current()).well_ahead.map(card => "{card.title} {-card.progress.slip}")
}

test "gains of five days or more are listed, biggest first, until they close or are stuck" {
  play(() => {
    (ann, lead) = (joined("ann"), signed_in("admin"))
    tasks_said: [(Title, DaysLeft, DaysLeft)] = [
      ("A", 10, 5), ("B", 10, 4), ("C", 12, 6), ("D", 12, 3), ("E", 20, 2),
    ]
    ids = tasks_said.map(((title, first, _)) => start_task(ann, title, 1, first))
    wait(24h)
    for i, (_, _, second) in reverse tasks_said { post_estimate(ann, ids[i], 2, second) }
    expect ahead_list(lead) == ["E 17", "D 8", "B 5", "C 5"]
    four_ahead = topic_of(fetch_card(lead, ids[0]))
    expect lead.send(Server.agenda.tick_off(four_ahead, none)) fails e
      and e.message.contains("off the agenda")

    wait(24h)
    post_estimate(ann, ids[3], 3, 0)
    post_estimate(ann, ids[4], 3, 2)
    expect ahead_list(lead) == ["E 16", "B 5", "C 5"]
    wait(24h)
    post_estimate(ann, ids[4], 4, 2)
    expect ahead_list(lead) == ["B 5", "C 5"] and stuck_list(lead) == ["E for 3"]
  })
}

test "every task that's well ahead is listed, and of those that tie the older is first" {
  play(() => {
    owners = [joined("ann"), joined("bo")]
    ids = List.filled_by(7, i => start_task(owners[i % 2], "Task {i}", 1, 10))
    wait(24h)
    for i, id in reverse ids { post_estimate(owners[i % 2], id, 2, 3) }
    expect ahead_list(signed_in("admin")) == List.filled_by(7, i => "Task {i} 6")
  })
}

test "a task that's well ahead comes after the stuck ones, and shows its gain while it's quiet"
    with test_tabs {
  set_time_limit(120s)
  play(() => {
    ann = joined("Ann")
    id = start_task(ann, "Billing", 1, 30)
    _ = padded_task(ann)
    post_estimate(ann, id, 5, 10)
    wait(4 * 24h)
    tab = signed_in("admin").open_tab("/agenda")
    expect tab.texts(css("main h2"))
      == ["Stuck at almost done", "Well ahead", "Talked over today", "Gone quiet"]
    expect tab.texts(css(".ahead .badge")) == ["No post for 1 day", "Gained 16 days"]

    tab.type(in_card("Billing", "[name=note]"), "Ten it is.")
    tab.click("Tick off Billing")
    expect tab.is_visible("“Ten it is.”") and not tab.is_visible("Well ahead")
    tab.click("Undo Billing")
    tab.click("Undo it")
    expect tab.texts(css(".ahead .task-title")) == ["Billing"]
  })
}

test "a gain that nobody ticks off leaves the list once it has shrunk to four" with test_tabs {
  set_time_limit(120s)
  play(() => {
    (ann, lea) = (joined("Ann"), joined("Lea", :lead))
    id = start_task(ann, "Search", 1, 10)
    for (date, gain) in [(2, 6), (3, 5)] {
      wait(24h)
      post_estimate(ann, id, date, 3)
      expect ahead_list(lea) == ["Search {gain}"]
    }

    wait(24h)
    post_estimate(ann, id, 4, 3)
    expect fetch_card(lea, id).progress.slip == -4
    tab = lea.open_tab("/agenda")
    expect not tab.is_visible("Well ahead") and tab.has_text(css(".empty"), "Nothing to talk over.")
  })
}
