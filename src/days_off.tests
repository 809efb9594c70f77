// What leave and holidays do to tasks.
import test_tabs { css }
import server/scenarios { TestClient, becomes_true, kill, move_clock, start, wait }
import ../share/entries { DaysLeft }
import ../share/workdays { march }
import ./agenda
import ./main { play }
import ./scenes {
  add_holiday, book_own_leave, booking_as_seen, correct_estimate, fetch_card, fill_in, first_topic,
  hand_task_over, joined, joined_with_id, move_booking, post_estimate, signed_in, start_task,
}
import ./standup
import ./time_off
import ./closed_tasks

with scenarios, test_tabs

fn on_task_page(reader: TestClient, id: Str, selector: Str) -> List<Text> {
  on_screen(reader, "/tasks/{id}", selector)
}

fn on_screen(reader: TestClient, address: Str, selector: Str) -> List<Text> {
  tab = reader.open_tab(address)
  texts = tab.texts(css(selector))
  tab.close()
  texts
}

fn day_counts(reader: TestClient, id: Str) -> List<Text> {
  on_task_page(reader, id, ".stats > div").filter(text => text.starts_with("Days"))
}

// What its history says of the days that have no post, oldest first.
fn days_without_post(reader: TestClient, id: Str) -> List<Text> {
  on_task_page(reader, id, ".timeline li:has(.muted)").reversed()
}

fn expected_finish(reader: TestClient, id: Str) -> Workday {
  fetch_card(reader, id).progress.finish
}

test "an estimate allows for leave, as its preview said, and a countdown stays level" {
  play(() => {
    ann = joined("Ann")
    _ = book_own_leave(ann, 3, 9)
    tab = ann.open_tab("/")
    tab.type("Task", "Search")
    tab.type("Where does it stand?", "Just begun.")
    tab.type("Days left", "5")
    expect tab.is_visible("Finishes Mon, Mar 15, allowing for 5 days off.")
    tab.click("Add task")
    expect tab.texts(css(".post small"))
      == ["Today · 5 days left · finishes Mon, Mar 15, allowing for 5 days off"]
    tab.close()

    id = copy ann.send(Server.standup.mine()).cards[0].id
    wait(24h)
    post_estimate(ann, id, 2, 4)
    wait(72h)
    expect on_task_page(ann, id, ".badge") == ["Level", "Back Wed, Mar 10"]
    expect on_screen(ann, "/", ".status") == ["You're off today"]
    expect on_screen(ann, "/team?show=not_posted", ".empty")
      == ["Everyone has posted, or is off today."]
    expect signed_in("admin").send(Server.agenda.current()).quiet.is_empty()
    for (date, days_left, days_later) in [(10, 3, 5), (11, 2, 1), (12, 1, 1), (15, 0, 3)] {
      wait(24h * days_later)
      post_estimate(ann, id, date, DaysLeft(days_left))
      expect expected_finish(ann, id) == march(15)
    }

    expect on_task_page(ann, id, ".dot.level") == ["5", "4", "3", "2", "1"]
    expect day_counts(ann, id) == ["Days missing 0", "Days off 5"]
    expect ann.send(Server.closed_tasks.latest()).map(it => (it.took, it.slip)) == [(5, 0)]
  })
}

test "leave that's booked mid-task moves no finish date until a post is made or corrected" {
  play(() => {
    (ann, lea) = (joined("Ann"), joined("Lea", :lead))
    id = start_task(ann, "Search", 1, 5)
    wait(24h)
    post_estimate(ann, id, 2, 4)
    _ = book_own_leave(ann, 3, 9)
    tab = ann.open_tab("/tasks/{id}")
    expect tab.texts(css(".post small")) == ["Today · 4 days left · finishes Mon, Mar 8"]
    tab.click("Correct today's post")
    tab.type("Where does it stand?", "Off tomorrow.")
    expect tab.is_visible(
      "Finishes Mon, Mar 15, allowing for 5 days off, 5 days later than last posted."
    )
    tab.click("Save")
    expect tab.texts(css(".timeline small")) == [
      "Ann · 4 days left · implied Mon, Mar 15, allowing for 5 days off",
      "Ann · 5 days left · implied Mon, Mar 8",
    ]
    expect tab.attribute(css(".dot.later"), "data-tip")
      == "Tue, Mar 2: 4 days left, finishes Mon, Mar 15, allowing for 5 days off. “Off tomorrow.”"
    tab.close()

    expect first_topic(lea).value.slip == 5
    lea.send(Server.agenda.tick_off(first_topic(lea), none))
    wait(8 * 24h)
    post_estimate(ann, id, 10, 3)
    expect on_task_page(ann, id, ".badge") == ["Level since discussed"]
  })
}

test "a holiday counts for everyone, and once for someone who's also on leave" {
  play(() => {
    (ann, bo, lea) = (joined("Ann"), joined("Bo"), joined("Lea", :lead))
    _ = (add_holiday(lea, "Founders' Day", 2, 2), book_own_leave(ann, 2, 3))
    (hers, his) = (start_task(ann, "Search", 1, 2), start_task(bo, "Billing", 1, 2))
    expect expected_finish(lea, his) == march(4) and expected_finish(lea, hers) == march(5)
    for (person, title, preview) in [
      (copy ann, "Search", "Finishes Fri, Mar 5, allowing for 2 days off."),
      (copy bo, "Billing", "Finishes Thu, Mar 4, allowing for 1 day off."),
    ] {
      tab = person.open_tab("/")
      tab.click("Correct today's post")
      fill_in(tab, title, "Just begun.", "2")
      expect tab.is_visible(preview)
      tab.close()
    }

    wait(72h)
    post_estimate(ann, hers, 4, 1)
    expect on_task_page(lea, hers, ".badge") == ["Level"]
    expect days_without_post(lea, hers) == ["Tue, Mar 2 Founders' Day", "Wed, Mar 3 Away"]
    expect days_without_post(lea, his) == ["Tue, Mar 2 Founders' Day", "Wed, Mar 3 Missing"]
    wait(24h)
    post_estimate(ann, hers, 5, 1)
    expect on_task_page(lea, hers, ".badge") == ["Slipped 1 day", "Almost done for 3 days"]
  })
}

test "a weekend's post on a day off is Monday's, and a 0 keeps its own day" {
  play(() => {
    ann = joined("Ann")
    wait(5 * 24h)
    expect book_own_leave(ann, 5, 8) fails e and e.kind is :invalid
    _ = book_own_leave(ann, 6, 8)
    id = start_task(ann, "Search", 8, 1)
    expect on_task_page(ann, id, ".post small")
      == ["Today · 1 day left · finishes Wed, Mar 10, allowing for 1 day off"]
    correct_estimate(ann, id, 8, 1, 0)
    expect expected_finish(ann, id) == march(8)
    expect "{ann.send(Server.closed_tasks.latest())[0].closed_on}" == "2027-03-08"
  })
}

test "cancelled leave keeps its closed days, and the finish date that allowed for it" {
  play(() => {
    ann = joined("Ann")
    booking = book_own_leave(ann, 2, 5)
    id = start_task(ann, "Search", 1, 3)
    expect expected_finish(ann, id) == march(10)
    wait(72h)
    ann.send(Server.time_off.cancel(booking_as_seen(ann, booking)))
    wait(24h)
    expect days_without_post(ann, id)
      == ["Tue, Mar 2 Away", "Wed, Mar 3 Away", "Thu, Mar 4 Missing"]
    expect on_task_page(ann, id, ".badge") == ["No post for 1 day"]
      and expected_finish(ann, id) == march(10)

    tab = ann.open_tab("/tasks/{id}")
    expect tab.texts(css(".word")) == ["missing", "off", "off"]
    expect tab.attribute(css(".off:has(rect[x^='60'])"), "data-tip") == "Tue, Mar 2: away"
    expect tab.is_visible("Missing day") and tab.is_visible("Day off")
    post_estimate(ann, id, 5, 2)
    expect on_task_page(ann, id, ".badge") == ["Gained 1 day"]
      and expected_finish(ann, id) == march(9)
  })
}

test "a new estimate allows for the dates that leave or a holiday was changed to" {
  play(() => {
    (ann, bo, lea) = (joined("Ann"), joined("Bo"), joined("Lea", :lead))
    if each(true, false) {
      move_booking(ann, book_own_leave(ann, 8, 12), 15, 17)
      expect on_task_page(ann, start_task(ann, "Search", 1, 12), ".post small")
        == ["Today · 12 days left · finishes Mon, Mar 22, allowing for 3 days off"]
    } else {
      (founders, _) = (add_holiday(lea, "Founders' Day", 5, 5), book_own_leave(ann, 8, 9))
      move_booking(lea, founders, 8, 8)
      expect on_task_page(bo, start_task(bo, "Billing", 1, 5), ".post small")
        == ["Today · 5 days left · finishes Tue, Mar 9, allowing for 1 day off"]
    }
  })
}

test "longer leave moves no finish date until the next post, which is then a slip" {
  play(() => {
    (ann, lea) = (joined("Ann"), joined("Lea", :lead))
    booking = book_own_leave(ann, 3, 4)
    id = start_task(ann, "Search", 1, 5)
    wait(24h)
    tab = ann.open_tab("/")
    move_booking(ann, booking, 3, 9)
    expect expected_finish(ann, id) == march(10)
    fill_in(tab, "Search", "Off for longer.", "4")
    preview = "Finishes Mon, Mar 15, allowing for 5 days off, 3 days later than last posted."
    expect becomes_true(3s, () => tab.is_visible(preview))
    tab.click("Post")
    expect expected_finish(ann, id) == march(15)
      and on_screen(lea, "/agenda", ".slip strong") == ["+3"]
  })
}

test "leave that has begun can be made longer, and its tasks say so at once" {
  play(() => {
    (ann, lea) = (joined("Ann"), joined("Lea", :lead))
    (id, booking) = (start_task(ann, "Search", 1, 3), book_own_leave(ann, 2, 3))
    wait(48h)
    tab = ann.open_tab("/tasks/{id}")
    expect tab.is_visible("Back Thu, Mar 4")
    move_booking(lea, booking, 2, 5)
    expect becomes_true(3s, () => tab.is_visible("Back Mon, Mar 8"))
    tab.close()
    expect on_screen(lea, "/time-off", "tbody tr > :nth-child(-n + 3)")
      == ["Ann", "Tue, Mar 2", "Fri, Mar 5"]

    wait(5 * 24h)
    expect day_counts(ann, id) == ["Days missing 0", "Days off 4"]
    expect days_without_post(ann, id)
      == ["Tue, Mar 2 Away", "Wed, Mar 3 Away", "Thu, Mar 4 Away", "Fri, Mar 5 Away"]
  })
}

test "a day is off if it was for whoever owned the task when it ended" {
  play(() => {
    ((ann, ann_id), (_, bo_id), (lea, lea_id)) =
      (joined_with_id("Ann"), joined_with_id("Bo"), joined_with_id("Lea", :lead))
    _ = book_own_leave(ann, 2, 5)
    id = start_task(ann, "Search", 1, 3)
    wait(48h)
    hand_task_over(lea, id, from: ann_id, to: lea_id)
    hand_task_over(lea, id, from: lea_id, to: bo_id)
    wait(48h)
    hand_task_over(lea, id, from: bo_id, to: ann_id)

    // That has closed Thursday, so this doesn't give it to Lea or Ann.
    move_clock(-24h)
    hand_task_over(lea, id, from: ann_id, to: lea_id)
    hand_task_over(lea, id, from: lea_id, to: ann_id)
    wait(96h)
    if each(false, true) {
      kill()
      start([])
    }

    expect days_without_post(ann, id)
      == ["Tue, Mar 2 Away", "Wed, Mar 3 Missing", "Thu, Mar 4 Missing", "Fri, Mar 5 Away"]
    expect on_task_page(ann, id, ".badge") == ["No post for 2 days"]
      and expected_finish(ann, id) == march(10)
  })
}

test "a day off that has a post counts towards what a task took, and lateness is in weekdays" {
  play(() => {
    ann = joined("Ann")
    id = start_task(ann, "Search", 1, 1)
    _ = book_own_leave(ann, 2, 4)
    wait(48h)
    post_estimate(ann, id, 3, 1)
    wait(48h)
    post_estimate(ann, id, 5, 0)
    expect days_without_post(ann, id) == ["Tue, Mar 2 Away", "Thu, Mar 4 Away"]
    expect ann.send(Server.closed_tasks.latest()).map(it => (it.took, it.slip)) == [(2, 3)]
  })
}

test "an open task says when its owner is back, after any leave and holidays in a row" {
  play(() => {
    (ann, bo, lea) = (joined("Ann"), joined("Bo"), joined("Lea", :lead))
    _ = (start_task(ann, "Search", 1, 9), start_task(bo, "Billing", 1, 9))
    wait(48h)
    _ = (
      book_own_leave(ann, 3, 5),
      add_holiday(lea, "Fair", 5, 8),
      book_own_leave(ann, 9, 9),
      book_own_leave(ann, 11, 11),
    )
    _ = start_task(ann, "Typo", 3, 0)
    expect on_screen(bo, "/team", ".badges")
      == ["No post for 1 day Back Wed, Mar 10", "Done", "No post for 1 day"]
    expect on_screen(bo, "/team?show=not_posted", ".task-title") == ["Billing"]
    expect on_screen(bo, "/", ".status") == ["1 of 1 still to post"]
    expect on_screen(lea, "/agenda", ".quiet small")
      == ["Ann · last expected Fri, Mar 12 · back Wed, Mar 10", "Bo · last expected Fri, Mar 12"]

    wait(7 * 24h)
    expect on_screen(ann, "/", ".status, .badge") == ["1 of 1 still to post", "No post for 1 day"]
  })
}

test "an open preview follows new time off, and a correction that's unchanged agrees with it" {
  play(() => {
    (ann, lea) = (joined("Ann"), joined("Lea", :lead))
    id = start_task(ann, "Search", 1, 2)
    tab = ann.open_tab("/tasks/{id}")
    tab.click("Correct today's post")
    _ = add_holiday(lea, "Fair", 3, 3)
    expect becomes_true(3s, () => tab.is_visible("Finishes Thu, Mar 4, allowing for 1 day off."))
    expect expected_finish(ann, id) == march(3)
    tab.click("Save")
    expect expected_finish(ann, id) == march(4)
  })
}
