// What leave and holidays do to tasks.
import calls { Edit }
import test_tabs { BrowserTab, css }
import server/scenarios { TestClient, becomes_true, kill, move_clock, start, wait }
import ../share/workdays { march }
import ./agenda
import ./main { play }
import ./rows { DaysLeft }
import ./scenes {
  added, amend, away, change_to, fill_in, first_topic, holiday, invited, opened, say, signed_in,
}
import ./standup
import ./task_details
import ./time_off
import ./closed_tasks

with scenarios, test_tabs

fn shown(reader: TestClient, id: Str, selector: Str) -> List<Text> {
  on_screen(reader, "/tasks/{id}", selector)
}

fn on_screen(reader: TestClient, address: Str, selector: Str) -> List<Text> {
  tab = reader.open_tab(address)
  texts = tab.texts(css(selector))
  tab.close()
  texts
}

fn figures(reader: TestClient, id: Str) -> List<Text> {
  shown(reader, id, ".stats > div").filter(text => text.starts_with("Days"))
}

// What its history says of the days that have no post, oldest first.
fn skipped(reader: TestClient, id: Str) -> List<Text> {
  shown(reader, id, ".timeline li:has(.muted)").reversed()
}

fn finish_of(reader: TestClient, id: Str) -> Workday {
  reader.send(Server.task_details.get(id)).card.progress.finish
}

test "an estimate allows for leave, as its preview said, and a countdown stays level" {
  play(() => {
    (ann, _) = invited("Ann")
    _ = away(ann, 3, 9)
    tab = ann.open_tab("/")
    tab.type("Task", "Search")
    tab.type("Where does it stand?", "Just begun.")
    tab.type("Days left", "5")
    expect tab.is_visible("Finishes Mon, Mar 15, allowing for 5 days off.")
    tab.click("Add task")
    expect tab.texts(css(".post small"))
      == ["Today · 5 days left · finishes Mon, Mar 15, allowing for 5 days off"]
    tab.close()

    id = copy ann.send(Server.standup.mine()).cards[0].id
    wait(24h)
    say(ann, id, 2, 4)
    wait(72h)
    expect shown(ann, id, ".badge") == ["Level", "Back Wed, Mar 10"]
    expect on_screen(ann, "/", ".status") == ["You're off today"]
    expect on_screen(ann, "/team?show=not_posted", ".empty")
      == ["Everyone has posted, or is off today."]
    expect signed_in("admin").send(Server.agenda.current()).quiet.is_empty()
    for (date, days_left, days_later) in [(10, 3, 5), (11, 2, 1), (12, 1, 1), (15, 0, 3)] {
      wait(24h * days_later)
      say(ann, id, date, DaysLeft(days_left))
      expect finish_of(ann, id) == march(15)
    }

    expect shown(ann, id, ".dot.level") == ["5", "4", "3", "2", "1"]
    expect figures(ann, id) == ["Days missing 0", "Days off 5"]
    expect ann.send(Server.closed_tasks.latest()).map(it => (it.took, it.slip)) == [(5, 0)]
  })
}

test "leave that's booked mid-task moves no finish date until a post is made or corrected" {
  play(() => {
    ((ann, _), (lea, _)) = (invited("Ann"), invited("Lea", :lead))
    id = added(ann, "Search", 1, 5)
    wait(24h)
    say(ann, id, 2, 4)
    _ = away(ann, 3, 9)
    tab = ann.open_tab("/tasks/{id}")
    expect tab.texts(css(".post small")) == ["Today · 4 days left · finishes Mon, Mar 8"]
    tab.click("Correct today's post")
    tab.type("Where does it stand?", "Off tomorrow.")
    expect tab.is_visible(
      "Finishes Mon, Mar 15, allowing for 5 days off, 5 days later than last posted."
    )
    tab.click("Save")
    expect tab.texts(css(".timeline small")) == [
      "Ann · 4 days left · implied Mon, Mar 15, allowing for 5 days off",
      "Ann · 5 days left · implied Mon, Mar 8",
    ]
    expect tab.attribute(css(".dot.later"), "data-tip")
      == "Tue, Mar 2: 4 days left, finishes Mon, Mar 15, allowing for 5 days off. “Off tomorrow.”"
    tab.close()

    expect first_topic(lea).value.slip == 5
    lea.send(Server.agenda.tick_off(first_topic(lea), none))
    wait(8 * 24h)
    say(ann, id, 10, 3)
    expect shown(ann, id, ".badge") == ["Level since discussed"]
  })
}

test "a holiday counts for everyone, and once for someone who's also on leave" {
  play(() => {
    ((ann, _), (bo, _), (lea, _)) = (invited("Ann"), invited("Bo"), invited("Lea", :lead))
    _ = (holiday(lea, "Founders' Day", 2, 2), away(ann, 2, 3))
    (hers, his) = (added(ann, "Search", 1, 2), added(bo, "Billing", 1, 2))
    expect finish_of(lea, his) == march(4) and finish_of(lea, hers) == march(5)
    for (person, title, preview) in [
      (copy ann, "Search", "Finishes Fri, Mar 5, allowing for 2 days off."),
      (copy bo, "Billing", "Finishes Thu, Mar 4, allowing for 1 day off."),
    ] {
      tab = person.open_tab("/")
      tab.click("Correct today's post")
      fill_in(tab, title, "Just begun.", "2")
      expect tab.is_visible(preview)
      tab.close()
    }

    wait(72h)
    say(ann, hers, 4, 1)
    expect shown(lea, hers, ".badge") == ["Level"]
    expect skipped(lea, hers) == ["Tue, Mar 2 Founders' Day", "Wed, Mar 3 Away"]
    expect skipped(lea, his) == ["Tue, Mar 2 Founders' Day", "Wed, Mar 3 Missing"]
    wait(24h)
    say(ann, hers, 5, 1)
    expect shown(lea, hers, ".badge") == ["Slipped 1 day", "Almost done for 3 days"]
  })
}

test "a weekend's post on a day off is Monday's, and a 0 keeps its own day" {
  play(() => {
    (ann, _) = invited("Ann")
    wait(5 * 24h)
    expect away(ann, 5, 8) fails e and e.kind is :invalid
    _ = away(ann, 6, 8)
    id = added(ann, "Search", 8, 1)
    expect shown(ann, id, ".post small")
      == ["Today · 1 day left · finishes Wed, Mar 10, allowing for 1 day off"]
    amend(ann, id, 8, 1, 0)
    expect finish_of(ann, id) == march(8)
    expect "{ann.send(Server.closed_tasks.latest())[0].closed_on}" == "2027-03-08"
  })
}

test "cancelled leave keeps its closed days, and the finish date that allowed for it" {
  play(() => {
    (ann, _) = invited("Ann")
    booking = away(ann, 2, 5)
    id = added(ann, "Search", 1, 3)
    expect finish_of(ann, id) == march(10)
    wait(72h)
    ann.send(Server.time_off.cancel(opened(ann, booking)))
    wait(24h)
    expect skipped(ann, id) == ["Tue, Mar 2 Away", "Wed, Mar 3 Away", "Thu, Mar 4 Missing"]
    expect shown(ann, id, ".badge") == ["No post for 1 day"] and finish_of(ann, id) == march(10)

    tab = ann.open_tab("/tasks/{id}")
    expect tab.texts(css(".word")) == ["missing", "off", "off"]
    expect tab.attribute(css(".off:has(rect[x^='60'])"), "data-tip") == "Tue, Mar 2: away"
    expect tab.is_visible("Missing day") and tab.is_visible("Day off")
    say(ann, id, 5, 2)
    expect shown(ann, id, ".badge") == ["Gained 1 day"] and finish_of(ann, id) == march(9)
  })
}

test "a new estimate allows for the dates that leave or a holiday was changed to" {
  play(() => {
    ((ann, _), (bo, _), (lea, _)) = (invited("Ann"), invited("Bo"), invited("Lea", :lead))
    if each(true, false) {
      change_to(ann, away(ann, 8, 12), 15, 17)
      expect shown(ann, added(ann, "Search", 1, 12), ".post small")
        == ["Today · 12 days left · finishes Mon, Mar 22, allowing for 3 days off"]
    } else {
      (founders, _) = (holiday(lea, "Founders' Day", 5, 5), away(ann, 8, 9))
      change_to(lea, founders, 8, 8)
      expect shown(bo, added(bo, "Billing", 1, 5), ".post small")
        == ["Today · 5 days left · finishes Tue, Mar 9, allowing for 1 day off"]
    }
  })
}

test "longer leave moves no finish date until the next post, which is then a slip" {
  play(() => {
    ((ann, _), (lea, _)) = (invited("Ann"), invited("Lea", :lead))
    booking = away(ann, 3, 4)
    id = added(ann, "Search", 1, 5)
    wait(24h)
    tab = ann.open_tab("/")
    change_to(ann, booking, 3, 9)
    expect finish_of(ann, id) == march(10)
    fill_in(tab, "Search", "Off for longer.", "4")
    preview = "Finishes Mon, Mar 15, allowing for 5 days off, 3 days later than last posted."
    expect becomes_true(3s, () => tab.is_visible(preview))
    tab.click("Post")
    expect finish_of(ann, id) == march(15) and on_screen(lea, "/agenda", ".slip strong") == ["+3"]
  })
}

test "leave that has begun can be made longer, and its tasks say so at once" {
  play(() => {
    ((ann, _), (lea, _)) = (invited("Ann"), invited("Lea", :lead))
    (id, booking) = (added(ann, "Search", 1, 3), away(ann, 2, 3))
    wait(48h)
    tab = ann.open_tab("/tasks/{id}")
    expect tab.is_visible("Back Thu, Mar 4")
    change_to(lea, booking, 2, 5)
    expect becomes_true(3s, () => tab.is_visible("Back Mon, Mar 8"))
    tab.close()
    expect on_screen(lea, "/time-off", "tbody tr > :nth-child(-n + 3)")
      == ["Ann", "Tue, Mar 2", "Fri, Mar 5"]

    wait(5 * 24h)
    expect figures(ann, id) == ["Days missing 0", "Days off 4"]
    expect skipped(ann, id)
      == ["Tue, Mar 2 Away", "Wed, Mar 3 Away", "Thu, Mar 4 Away", "Fri, Mar 5 Away"]
  })
}

test "a day is off if it was for whoever owned the task when it ended" {
  play(() => {
    ((ann, ann_id), (_, bo_id), (lea, lea_id)) =
      (invited("Ann"), invited("Bo"), invited("Lea", :lead))
    _ = away(ann, 2, 5)
    id = added(ann, "Search", 1, 3)
    wait(48h)
    _ = lea.send(Server.task_details.hand_over(id, Edit.of(ann_id, lea_id)))
    _ = lea.send(Server.task_details.hand_over(id, Edit.of(lea_id, bo_id)))
    wait(48h)
    _ = lea.send(Server.task_details.hand_over(id, Edit.of(bo_id, ann_id)))

    // That has closed Thursday, so this doesn't give it to Lea or Ann.
    move_clock(-24h)
    _ = lea.send(Server.task_details.hand_over(id, Edit.of(ann_id, lea_id)))
    _ = lea.send(Server.task_details.hand_over(id, Edit.of(lea_id, ann_id)))
    wait(96h)
    if each(false, true) {
      kill()
      start([])
    }

    expect skipped(ann, id)
      == ["Tue, Mar 2 Away", "Wed, Mar 3 Missing", "Thu, Mar 4 Missing", "Fri, Mar 5 Away"]
    expect shown(ann, id, ".badge") == ["No post for 2 days"] and finish_of(ann, id) == march(10)
  })
}

test "a day off that has a post counts towards what a task took, and lateness is in weekdays" {
  play(() => {
    (ann, _) = invited("Ann")
    id = added(ann, "Search", 1, 1)
    _ = away(ann, 2, 4)
    wait(48h)
    say(ann, id, 3, 1)
    wait(48h)
    say(ann, id, 5, 0)
    expect skipped(ann, id) == ["Tue, Mar 2 Away", "Thu, Mar 4 Away"]
    expect ann.send(Server.closed_tasks.latest()).map(it => (it.took, it.slip)) == [(2, 3)]
  })
}

test "an open task says when its owner is back, after any leave and holidays in a row" {
  play(() => {
    ((ann, _), (bo, _), (lea, _)) = (invited("Ann"), invited("Bo"), invited("Lea", :lead))
    _ = (added(ann, "Search", 1, 9), added(bo, "Billing", 1, 9))
    wait(48h)
    _ = (away(ann, 3, 5), holiday(lea, "Fair", 5, 8), away(ann, 9, 9), away(ann, 11, 11))
    _ = added(ann, "Typo", 3, 0)
    expect on_screen(bo, "/team", ".badges")
      == ["No post for 1 day Back Wed, Mar 10", "Done", "No post for 1 day"]
    expect on_screen(bo, "/team?show=not_posted", ".task-title") == ["Billing"]
    expect on_screen(bo, "/", ".status") == ["1 of 1 still to post"]
    expect on_screen(lea, "/agenda", ".quiet small")
      == ["Ann · last expected Fri, Mar 12 · back Wed, Mar 10", "Bo · last expected Fri, Mar 12"]

    wait(7 * 24h)
    expect on_screen(ann, "/", ".status, .badge") == ["1 of 1 still to post", "No post for 1 day"]
  })
}

test "an open preview follows new time off, and a correction that's unchanged agrees with it" {
  play(() => {
    ((ann, _), (lea, _)) = (invited("Ann"), invited("Lea", :lead))
    id = added(ann, "Search", 1, 2)
    tab = ann.open_tab("/tasks/{id}")
    tab.click("Correct today's post")
    _ = holiday(lea, "Fair", 3, 3)
    expect becomes_true(3s, () => tab.is_visible("Finishes Thu, Mar 4, allowing for 1 day off."))
    expect finish_of(ann, id) == march(3)
    tab.click("Save")
    expect finish_of(ann, id) == march(4)
  })
}
