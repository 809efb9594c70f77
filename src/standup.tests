import tasks
import test_tabs { css }
import server/scenarios { anonymous, kill, move_clock, start, stored_rows, wait }
import ../share/workdays { march }
import ./account
import ./main { play }
import ./scenes {
  correct_estimate, entry, fill_in, hand_task_over, in_card, joined, joined_with_id, post_estimate,
  signed_in, start_task,
}
import ./time_zone

with scenarios

const closed = "That day's stand-up has closed, so its posts can't be changed."

test "nobody but its owner can post on a task, not even an admin" {
  play(() => {
    id = start_task(joined("ann"), "Search", 1, 2)
    others = [joined("bo"), signed_in("admin")]
    for other in others {
      expect correct_estimate(other, id, 1, 2, 9) fails e and e.kind is :forbidden
    }

    wait(24h)
    for other in others {
      expect post_estimate(other, id, 2, 9) fails e
        and e.message == "Only this task's owner can post on it."
    }

    expect post_estimate(anonymous(), id, 2, 9) fails e and e.kind is :signed_out
    expect stored_rows("posts").size == 1
  })
}

test "a post can be corrected until midnight, and not after" {
  play(() => {
    ann = joined("ann")
    id = start_task(ann, "Search", 1, 2)
    wait(14h + 55m)
    correct_estimate(ann, id, 1, 2, 3)
    wait(10m)
    expect correct_estimate(ann, id, 1, 3, 9) fails e and e.message == closed
    expect correct_estimate(ann, id, 2, 3, 9) fails e
      and e.message == "You haven't posted on this task today."
  })
}

test "a skipped day can't be filled in, and tomorrow's can't be posted early" {
  play(() => {
    ann = joined("ann")
    id = start_task(ann, "Search", 1, 2)
    wait(48h)
    expect post_estimate(ann, id, 2, 1) fails e and e.message == closed
    expect start_task(ann, "Backdated", 2, 1) fails e and e.message == closed
    expect post_estimate(ann, id, 4, 1) fails e
      and e.message == "That day's stand-up hasn't opened yet."
    expect stored_rows("tasks").size == 1
    post_estimate(ann, id, 3, 1)
  })
}

test "moving the team west doesn't let anyone rewrite yesterday" {
  play(() => {
    lead = signed_in("admin")
    id = start_task(lead, "Search", 1, 2)
    wait(16h)
    _ = lead.send(Server.time_zone.change(Edit.of("UTC", "America/Los_Angeles")))
    expect correct_estimate(lead, id, 1, 2, 9) fails e and e.message == closed
    post_estimate(lead, id, 2, 2)
  })
}

test "a post that has a later one stays fixed, even if the clock is set back" {
  play(() => {
    ann = joined("ann")
    id = start_task(ann, "Search", 1, 2)
    wait(25h)
    post_estimate(ann, id, 2, 2)
    move_clock(-24h)
    expect correct_estimate(ann, id, 1, 2, 9) fails e and e.message == closed
  })
}

test "a post on any task closes the days before it, even if the clock is then set back" {
  play(() => {
    ann = joined("ann")
    id = start_task(ann, "Search", 1, 2)
    wait(25h)
    _ = start_task(joined("bo"), "Billing", 2, 5)
    move_clock(-24h)
    if each(false, true) {
      kill()
      start([])
    }

    expect correct_estimate(ann, id, 1, 2, 9) fails e and e.message == closed
    expect ann.send(Server.standup.drop_task(id, march(1), "No.")) fails e and e.message == closed
    expect start_task(ann, "Backdated", 1, 1) fails e and e.message == closed
    expect ann.send(Server.standup.mine()).today == march(2)
    post_estimate(ann, id, 2, 1)
    wait(48h)
    post_estimate(ann, id, 3, 0)
  })
}

test "the first release's posts, which closed no days, still fix their own task's earlier ones" {
  var db = State {}
  db.tasks.insert("1", Task {
    title: "Search",
    owner_id: "ann",
    is_open: true,
    last_posted: march(2),
  })

  monday = workdays.date_of(march(1)).start_of_day()
  expect task_to_post_on(backend.fake_user("ann"), db, monday, "1", march(1)) fails e
    and e.message == closed
}

test "a clock that was weeks fast can be put right, if nobody posted meanwhile" {
  play(() => {
    id = start_task(joined("ann"), "Search", 1, 2)
    move_clock(21 * 24h)
    ann = signed_in("ann")
    expect ann.send(Server.standup.mine()).today == march(22)
    _ = ann.send(Server.account.rename(Edit.of("ann", "Ann")))
    move_clock(-21 * 24h)
    correct_estimate(signed_in("ann"), id, 1, 2, 3)
  })
}

test "of several devices that post or correct at once, only one is saved" {
  play(() => {
    simulate(only: [], () => {
      ann = joined("ann")
      id = start_task(ann, "Search", 1, 2)
      corrections = tasks.map_index(3, i => {
        ann.post_call(Server.standup.correct(id, march(1), Edit.of(entry(2), entry(3, "Try {i}"))))
      })

      expect corrections.count(reply => reply.status() == 200) == 1

      wait(24h)
      posts = tasks.map_index(3, _ => ann.post_call(Server.standup.post(id, march(2), entry(2))))
      expect posts.count(reply => reply.status() == 200) == 1
      expect posts.count(reply => reply.contains("already posted on this task today")) == 2
    })
  })
}

test "a task is added once, even if it's sent again after the server is killed" {
  play(() => {
    same_call = joined("ann").with_header("idempotency-key", "k1")
    id = start_task(same_call, "Search", 1, 2)
    kill()
    start([])
    expect start_task(same_call, "Search", 1, 2) == id
    expect stored_rows("tasks").size == 1
  })
}

test "whatever crashes, an acknowledged task is kept, and none is saved without its first post" {
  set_time_limit(120s)
  play(() => {
    ann = joined("ann")
    is_acknowledged = simulate(() => {
      _ = start_task(ann, "Search", 1, 2) catch _ { return false }
      true
    })

    expect stored_rows("tasks").size == stored_rows("posts").size
    if is_acknowledged { expect stored_rows("tasks").size == 1 }
  })
}

test "one person can start 200 tasks in a day, and no more however they get rid of them" {
  set_time_limit(120s)
  play(() => {
    ((ann, ann_id), (bo, bo_id)) = (joined_with_id("ann"), joined_with_id("bo"))
    yesterdays = start_task(ann, "Search", 1, 2)
    wait(24h)
    ids = List.filled_by(199, _ => start_task(ann, "Junk", 2, 2))
    one_more = Server.standup.add_task(march(2), "Junk", entry(2))
    replies = tasks.map_index(3, _ => ann.post_call(one_more))
    expect replies.count(reply => reply.status() == 200) == 1

    correct_estimate(ann, ids[0], 2, 2, 0)
    hand_task_over(ann, ids[1], from: ann_id, to: bo_id)
    kill()
    start([])
    expect ann.send(one_more) fails e and e.message.contains("posted on 200 tasks today")

    // Nothing else is held up.
    post_estimate(ann, yesterdays, 2, 1)
    _ = bo.send(one_more)
    wait(24h)
    _ = start_task(ann, "Billing", 3, 2)
  })
}

// ## Through the page

test "a member adds a task, and is told what's wrong with a bad estimate" with test_tabs {
  play(() => {
    _ = start_task(joined("bo"), "Someone else's", 1, 2)
    tab = joined("ann").open_tab("/")
    expect tab.has_text(css(".empty"), "You have no open tasks.")
    tab.type("Task", "Search")
    tab.type("Where does it stand?", "The index is built.")
    tab.type("Days left", "-1")
    tab.click("Add task")
    expect tab.is_visible("Enter 0 to 250.")

    tab.type("Days left", "6")
    expect tab.is_visible("Finishes Tue, Mar 9.")
    tab.click("Add task")
    expect tab.texts(css(".task-title")) == ["Search"] and tab.value("Task") == ""
    expect tab.texts(css(".post small")) == ["Today · 6 days left · finishes Tue, Mar 9"]
    expect tab.texts(css(".badge")) == ["Level"] and tab.is_visible("All posted")
  })
}

test "a title, a sentence, an estimate and a note are each refused just past their limit"
    with test_tabs {
  set_time_limit(120s)
  play(() => {
    (ann, lea) = (joined("Ann"), joined("Lea", :lead))
    tab = ann.open_tab("/")
    for (title_size, sentence_size, days_left, answer) in [
      (81, 280, "2", "Name the task, in up to 80 characters."),
      (80, 281, "2", "Write a sentence of up to 280 characters."),
      (80, 280, "251", "Enter 0 to 250."),
      (80, 280, "2", "All posted"),
    ] {
      expect stored_rows("tasks").is_empty()
      tab.type("Task", "é".repeat(title_size))
      tab.type("Where does it stand?", "é".repeat(sentence_size))
      tab.type("Days left", days_left)
      tab.click("Add task")
      expect tab.is_visible(answer)
    }

    tab.close()
    wait(24h)
    post_estimate(ann, ann.send(Server.standup.mine()).cards[0].id, 2, 3)
    (agenda_tab, tick) = (lea.open_tab("/agenda"), "Tick off {"é".repeat(80)}")
    agenda_tab.type("Note for Ann and the leads", "é".repeat(281))
    agenda_tab.click(tick)
    expect agenda_tab.is_visible("Keep the note to 280 characters.")
    expect stored_rows("discussions").is_empty()
    agenda_tab.type("Note for Ann and the leads", "é".repeat(280))
    agenda_tab.click(tick)
    expect agenda_tab.is_visible("“{"é".repeat(280)}”")
  })
}

test "a member sees what an estimate implies, posts it, and corrects it" with test_tabs {
  play(() => {
    ann = joined("ann")
    _ = (start_task(ann, "Search", 1, 3), start_task(ann, "Billing", 1, 5))
    wait(24h)
    tab = ann.open_tab("/")
    expect tab.is_visible("2 of 2 still to post")
    fill_in(tab, "Search", "Ranking is off.", "2")
    expect tab.is_visible("Finishes Thu, Mar 4, as last posted.")
    fill_in(tab, "Search", "Ranking is off.", "4")
    expect tab.is_visible("Finishes Mon, Mar 8, 2 days later than last posted.")
    tab.click(in_card("Search", "button"))
    expect tab.texts(css(".badge")) == ["Slipped 2 days", "Level"]
    expect tab.is_visible("1 of 2 still to post")

    tab.click("Correct today's post")
    fill_in(tab, "Search", "It was a typo.", "1")
    expect tab.is_visible("Finishes Wed, Mar 3, 1 day earlier than last posted.")
    tab.click("Save")
    expect tab.texts(css(".badge")) == ["Gained 1 day", "Level"]
      and tab.is_visible("It was a typo.")
  })
}

test "a task that's done stays for the day, and has gone the next morning" with test_tabs {
  play(() => {
    ann = joined("ann")
    _ = start_task(ann, "Search", 1, 1)
    wait(38h + 59m)
    tab = ann.open_tab("/")
    fill_in(tab, "Search", "Shipped.", "0")
    tab.click("Post")
    expect tab.texts(css(".badge")) == ["Done"]
    wait(70s)
    expect tab.has_text(css("hgroup"), "Wednesday, March 3") and tab.count(css(".task")) == 0
  })
}

test "a post that's made on a weekend is Monday's" with test_tabs {
  play(() => {
    ann = joined("ann")
    _ = start_task(ann, "Search", 1, 2)
    wait(5 * 24h)
    tab = ann.open_tab("/")
    expect tab.has_text(css("hgroup"), "Monday, March 8")
    expect tab.texts(css(".badge")) == ["No post for 4 days"]
    fill_in(tab, "Search", "Nearly there.", "2")
    tab.click("Post")
    expect tab.texts(css(".badge")) == ["Slipped 5 days", "Almost done for 6 days"]
  })
}

test "a post is saved once, with no complaint, whatever the network does" with test_tabs {
  play(() => {
    ann = joined("ann")
    _ = start_task(ann, "Search", 1, 2)
    wait(24h)
    tab = ann.open_tab("/")
    fill_in(tab, "Search", "Nearly there.", "2")
    tab.set_network(each(:lost_request(1), :lost_reply(1), :repeat(5s)))
    tab.click("Post")
    wait(45s)
    expect stored_rows("posts").size == 2
    expect tab.is_visible("All posted") and not tab.screen().contains("already posted")
  })
}
