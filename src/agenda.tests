import tasks
import test_tabs { BrowserTab, css }
import server/scenarios {
  TestClient, anonymous, becomes_true, kill, move_clock, start, stored_rows, wait,
}
import ./main { play }
import ./rows { DaysLeft, Title }
import ./sample_team { busy_team }
import ./scenes {
  book_own_leave, booking_as_seen, correct_estimate, dot_on, drawn_number, fetch_card, fill_in,
  first_topic, hand_task_over, in_card, joined, joined_with_id, move_booking, post_estimate,
  signed_in, slipped_task, start_task, topic_of,
}
import ./time_off

with scenarios

fn on_agenda(lead: TestClient) -> List<Text> {
  lead.send(Server.agenda.current()).to_discuss.map(card => "{card.title} +{card.progress.slip}")
}

test "a tick takes a task off the agenda until it slips again, and lasts through a restart" {
  play(() => {
    (ann, lead) = (joined("ann"), signed_in("admin"))
    id = slipped_task(ann)
    expect on_agenda(lead) == ["Search +2"]
    lead.send(Server.agenda.tick_off(first_topic(lead), none))
    kill()
    start([])
    wait(24h)
    post_estimate(ann, id, 3, 2)
    expect on_agenda(lead).is_empty()
    wait(24h)
    post_estimate(ann, id, 4, 2)
    expect on_agenda(lead) == ["Search +1"]
    lead.send(Server.agenda.tick_off(first_topic(lead), none))
    expect on_agenda(lead).is_empty()
  })
}

test "a correction can't hide behind a tick, whether it comes before or after" {
  play(() => {
    (ann, lead) = (joined("ann"), signed_in("admin"))
    id = slipped_task(ann)
    stale = first_topic(lead)
    correct_estimate(ann, id, 2, 3, 9)
    expect lead.send(Server.agenda.tick_off(stale, none)) fails e
      and e.message == "Its estimate has changed since you saw it. Look again."

    lead.send(Server.agenda.tick_off(first_topic(lead), none))
    correct_estimate(ann, id, 2, 9, 12)
    expect on_agenda(lead) == ["Search +3"]
    correct_estimate(ann, id, 2, 12, 0)
    expect on_agenda(lead).is_empty()
  })
}

test "of two leads who tick a task off at once, one is told that it's off the agenda" {
  play(() => {
    simulate(only: [], () => {
      leads = [signed_in("admin"), joined("lea", :lead)]
      _ = slipped_task(joined("ann"))
      tick = Server.agenda.tick_off(first_topic(leads[0]), none)
      replies = tasks.map_index(2, i => leads[i].post_call(tick))
      expect replies.count(reply => reply.contains("off the agenda now")) == 1
      expect stored_rows("discussions").size == 1
    })
  })
}

test "only a lead can see the agenda, tick a task off or undo that, and only on the day" {
  play(() => {
    (ann, lead) = (joined("ann"), signed_in("admin"))
    id = slipped_task(ann)
    tick = Server.agenda.tick_off(first_topic(lead), none)
    expect ann.send(Server.agenda.current()) fails e and e.kind is :forbidden
    expect ann.send(tick) fails e and e.kind is :forbidden
    expect anonymous().send(tick) fails e and e.kind is :signed_out

    lead.send(tick)
    talk = copy lead.send(Server.agenda.current()).discussed[0].talks[0]
    undoing = Server.agenda.undo(id, talk.id)
    expect ann.send(undoing) fails e and e.kind is :forbidden
    wait(24h)
    expect lead.send(undoing) fails e and e.message.contains("only be undone on the day")
  })
}

test "a tick closes the days before it, even if the clock is then set back" {
  play(() => {
    (ann, lead) = (joined("ann"), signed_in("admin"))
    id = slipped_task(ann)
    lead.send(Server.agenda.tick_off(first_topic(lead), none))
    tuesdays = copy lead.send(Server.agenda.current()).discussed[0].talks[0]
    correct_estimate(ann, id, 2, 3, 4)
    wait(24h)
    lead.send(Server.agenda.tick_off(first_topic(lead), none))
    move_clock(-24h)
    expect correct_estimate(ann, id, 2, 4, 9) fails e and e.message.contains("has closed")
    expect lead.send(Server.agenda.undo(id, tuesdays.id)) fails e
      and e.message.contains("only be undone on the day")
  })
}

test "of two equal slips, the one that has waited longer comes first" {
  play(() => {
    (ann, lead) = (joined("ann"), signed_in("admin"))
    (older, newer) = (start_task(ann, "Discussed", 1, 2), start_task(ann, "Waiting", 1, 3))
    wait(24h)
    post_estimate(ann, older, 2, 2)
    lead.send(Server.agenda.tick_off(first_topic(lead), none))
    wait(24h)
    post_estimate(ann, older, 3, 2)
    post_estimate(ann, newer, 3, 2)
    expect on_agenda(lead) == ["Waiting +1", "Discussed +1"]
  })
}

// ## Through the page

test "a lead works through the agenda, and the owner sees what was agreed" with test_tabs {
  play(() => {
    team = busy_team()
    tab = team.lead.open_tab("/")
    tab.click("Agenda")
    expect tab.texts(css(".task-title")) == ["Database upgrade", "Search ranking"]
    expect tab.texts(css(".slip strong")) == ["+7", "+6"]
    expect tab.is_visible(
      "Moved from Mon, Mar 8 to Wed, Mar 17 since it was first posted, on Tue, Mar 2."
    )
    expect tab.texts(css(".quiet :is(a, small, .badge)"))
      == ["Welcome emails", "Cy · last expected Mon, Mar 8", "No post for 2 days"]

    tab.type("Note for Ann and the leads", "Ship without synonyms.")
    tab.click("Tick off Search ranking")
    expect tab.texts(css(".task-title")) == ["Database upgrade"]
    expect tab.is_visible("Ann with Lea · slip now counts from Thu, Mar 11")

    (ann, search) = (team.member("Ann").open_tab("/"), "Search ranking")
    expect ann.is_visible("Ship without synonyms.") and not ann.is_visible("Agenda")
    expect ann.texts(in_card(search, ".badge"))
      == ["Level since discussed", "Almost done for 7 days"]
    expect drawn_number(ann, search, ".baseline", "y1")
      == drawn_number(ann, search, dot_on(9), "cy")
    expect drawn_number(ann, search, ".talk line", "x1") == 95.0

    tab.click("Undo Search ranking")
    tab.click("Undo it")
    expect tab.texts(css(".slip strong")) == ["+7", "+6"] and stored_rows("notes").is_empty()
  })
}

test "the day after a discussion, each screen counts from what was discussed" with test_tabs {
  play(() => {
    team = busy_team()
    for _ in 0..2 {
      team.lead.send(Server.agenda.tick_off(first_topic(team.lead), none))
    }

    wait(24h)
    (ann, search) = (team.member("Ann").open_tab("/"), "Search ranking")
    fill_in(ann, search, "Another edge case.", "2")
    expect ann.is_visible("Finishes Fri, Mar 12, 1 day later than last posted.")
    ann.click(in_card(search, "button"))

    tab = team.lead.open_tab("/agenda")
    expect tab.texts(css(".slip strong")) == ["+1"]
    expect tab.is_visible(
      "Moved from Thu, Mar 11 to Fri, Mar 12 since it was last discussed, on Tue, Mar 9."
    )
    expect tab.texts(css(".quiet a")) == ["Welcome emails", "Dark mode"]
    tab.visit("/team?show=slipping")
    expect tab.texts(css(".task-title")) == [search]
  })
}

test "the agenda has five tasks, and the next moves up when one is ticked off" with test_tabs {
  play(() => {
    ann = joined("ann")
    slips = [3, 1, 6, 0, 2, 5, 4]
    ids = slips.map(slip => start_task(ann, "Task {slip}", 1, 2))
    wait(24h)
    for i, id in ids { post_estimate(ann, id, 2, 1 + slips[i]) }

    tab = signed_in("admin").open_tab("/agenda")
    expect tab.texts(css(".task-title")) == ["Task 6", "Task 5", "Task 4", "Task 3", "Task 2"]
    expect tab.screen().contains("1 more task has slipped")
    tab.set_network(:lost_reply(1))
    tab.click("Tick off Task 5")
    wait(10s)
    expect tab.texts(css(".slip strong")) == ["+6", "+4", "+3", "+2", "+1"]
    expect tab.texts(css(".discussed a")) == ["Task 5"] and stored_rows("discussions").size == 1
    expect not tab.screen().contains("more task")
  })
}

test "a tick is stopped once if the estimate changed while the agenda was open" with test_tabs {
  play(() => {
    ann = joined("ann")
    id = slipped_task(ann)
    tab = signed_in("admin").open_tab("/agenda")
    correct_estimate(ann, id, 2, 3, 9)
    expect becomes_true(3s, () => tab.texts(css(".slip strong")) == ["+8"])
    wait(1s)
    tab.click("Tick off Search")
    expect tab.screen().contains("changed since") and stored_rows("discussions").is_empty()
    tab.click("Tick off Search")
    expect tab.has_text(css(".empty"), "Nothing to talk over.")
  })
}

test "a note that was typed for one owner isn't sent to the next without warning" with test_tabs {
  play(() => {
    ((ann, ann_id), (_, bo_id), lead) =
      (joined_with_id("ann"), joined_with_id("bo"), signed_in("admin"))
    id = slipped_task(ann)
    (stale, tab) = (first_topic(lead), lead.open_tab("/agenda"))
    tab.type("Note for ann and the leads", "Ann has been unwell.")
    hand_task_over(ann, id, from: ann_id, to: bo_id)
    expect becomes_true(3s, () => tab.is_visible("Note for bo and the leads"))
    wait(1s)
    tab.click("Tick off Search")
    expect stored_rows("notes").is_empty() and tab.screen().contains("changed since")
    expect lead.send(Server.agenda.tick_off(stale, "Ann has been unwell.")) fails e
      and e.message == "It's been handed over since you saw it. Look again."

    tab.type("Note for bo and the leads", "Start with the index.")
    tab.click("Tick off Search")
    expect tab.is_visible("“Start with the index.”")
  })
}

// ## Notes and hand-overs

const unwell = "Ann has been unwell."

data Meeting { tab: BrowserTab, lea: TestClient, id: Text, owners: List<(TestClient, Text)> }

// It's Tuesday, Ann's Search and Billing have slipped, and Lea has the agenda open.
fn meeting() -> Meeting {
  (owners, lea) = ([joined_with_id("Ann"), joined_with_id("Bo")], joined("Lea", :lead))
  ids = [start_task(owners[0].0, "Search", 1, 2), start_task(owners[0].0, "Billing", 1, 2)]
  wait(24h)
  for id in ids { post_estimate(owners[0].0, id, 2, 2) }
  Meeting { tab: lea.open_tab("/agenda"), lea, id: ids[0], owners }
}

fn Meeting.card(self) -> Card { fetch_card(@lea, @id) }
fn Meeting.write(self, note: Str) { @tab.type(in_card("Search", "[name=note]"), note) }

// Ann hands Search to Bo, or he hands it back.
fn Meeting.hand_over(self) {
  (from, to) = if @card().owner == "Ann" { (0, 1) } else { (1, 0) }
  hand_task_over(@owners[from].0, @id, from: @owners[from].1, to: @owners[to].1)
  wait(3s)
}

fn Meeting.tick_is_refused(self) -> Bool {
  @tab.click("Tick off Search")
  @tab.screen().contains("Look again")
    and @card().talks.is_empty()
    and stored_rows("notes").is_empty()
}

test "a note for the last owner is stopped after a long wait and another tick" with test_tabs {
  set_time_limit(120s)
  play(() => {
    it = meeting()
    it.write(unwell)
    it.hand_over()
    wait(11m, jumps: 2)
    it.tab.click("Tick off Billing")
    expect it.tab.texts(css(".discussed a")) == ["Billing"]
    expect it.tick_is_refused()

    it.write("Start with the index.")
    it.tab.click("Tick off Search")
    expect it.owners[1].0.open_tab("/").is_visible("Start with the index.")
  })
}

test "a note for the last owner is stopped if the news came with an undo" with test_tabs {
  set_time_limit(120s)
  play(() => {
    it = meeting()
    it.write(unwell)
    it.tab.click("Tick off Billing")
    it.tab.set_network(:offline)
    it.hand_over()
    it.tab.click("Undo Billing")
    it.tab.set_network(:ok)
    expect becomes_true(30s, () => it.tab.count(css(".discussed a")) == 0)
    wait(1s)
    expect it.tick_is_refused()
  })
}

type Happening =
  | write
  | hand_over
  | hand_over_while_offline
  | hand_over_while_away
  | correct
  | other_press
  | long_wait
  | reload
  | tick

type Happenings = List<Happening> where 2 <= it.size <= 7

test "whatever happens, a note only reaches someone else after a stop" (steps: Happenings)
    with test_tabs {
  set_time_limit(5m)
  check_notes_through(steps)
}

test "a note isn't misdirected if its task is handed over and back" with test_tabs {
  set_time_limit(5m)
  check_notes_through([:hand_over, :write, :hand_over_while_offline, each(:tick, :reload)])
}

test "a note isn't put back for a new owner who has the same name" with test_tabs {
  set_time_limit(5m)
  play(() => {
    start(["ADMIN_EMAIL=rescue@example.com"])
    (first, second) = (signed_in("admin"), signed_in("rescue"))
    ids = [copy first, copy second].map(it => it.send(Server.time_off.upcoming()).own_id)
    (id, tab) = (slipped_task(first), joined("Lea", :lead).open_tab("/agenda"))
    tab.type("Note for Admin and the leads", unwell)
    hand_task_over(first, id, from: ids[0], to: ids[1])
    tab.reload()
    tab.click("Tick off Search")
    expect stored_rows("notes").is_empty()
  })
}

test "a hand-over that a tick finds out about, or that has a new estimate, stops it just once"
    with test_tabs {
  set_time_limit(5m)
  play(() => {
    it = meeting()
    it.write(unwell)
    if each(false, true) { correct_estimate(it.owners[0].0, it.id, 2, 2, 4) }
    it.tab.set_network(each(:ok, :offline))
    it.hand_over()
    it.tab.click("Tick off Search")
    it.tab.set_network(:ok)
    expect becomes_true(30s, () => it.tab.screen().contains("Look again"))
    expect it.card().talks.is_empty() and it.tab.value("Note for Bo and the leads") == unwell
    wait(1s)
    it.tab.click("Tick off Search")
    expect it.card().talks.size == 1
  })
}

test "a double press doesn't carry a note past the stop" with test_tabs {
  set_time_limit(120s)
  play(() => {
    it = meeting()
    it.write(unwell)
    it.hand_over()
    match each("click", "tap", "enter") {
      "click" => it.tab.double_click("Tick off Search")
      "tap" => {
        // Otherwise the message scrolls the button away, and `tap` follows it, as a finger
        // wouldn't.
        it.tab.resize(1280, 2000)
        for _ in 0..2 { it.tab.tap("Tick off Search") }
      }
      else => for _ in 0..2 { it.tab.press("enter") }
    }

    wait(2s)
    expect it.tab.screen().contains("Its owner has changed") and it.card().talks.is_empty()
  })
}

// Each note names the owner that the page showed as it was typed. The last two steps are ticks.
fn check_notes_through(steps: [Happening]) {
  play(() => {
    it = meeting()
    var was_stopped = false, days_left: DaysLeft = 2
    for step in [Happening.write] + steps + [Happening.tick, :tick] {
      if step is :write | :hand_over | :hand_over_while_offline | :hand_over_while_away {
        was_stopped = false
      }

      match step {
        :write =>
          it.write(if it.tab.has_text(in_card("Search", "label"), "Ann") { "Ann" } else { "Bo" })
        :hand_over => it.hand_over()
        :hand_over_while_offline => {
          it.tab.set_network(:offline)
          it.hand_over()
          it.press_on_billing()
          it.tab.set_network(:ok)
          wait(5s)
        }
        :hand_over_while_away => {
          it.tab.click("Closed")
          it.hand_over()
          it.tab.back()
        }
        :correct => if it.card().owner == "Ann" {
          correct_estimate(it.owners[0].0, it.id, 2, days_left, days_left + 1)
          (days_left, was_stopped) = (days_left + 1, false)
          wait(3s)
        }
        :other_press => it.press_on_billing()
        :long_wait => wait(11m, jumps: 2)
        :reload => it.tab.reload()
        :tick => {
          it.tab.click("Tick off Search")
          card = it.card()
          if card.talks.last() is some(talk) {
            expect talk.note is none or talk.note == card.owner or was_stopped
            return
          }

          expect not was_stopped and it.tab.count(in_card("Search", ".form-error")) == 1
          was_stopped = true
        }
      }

      wait(1s)
    }
  })
}

fn Meeting.press_on_billing(self) {
  @tab.click(if @tab.is_visible("Undo Billing") { "Undo Billing" } else { "Tick off Billing" })
}

// ## Stuck at almost done

fn stuck_list(lead: TestClient) -> List<Text> {
  stuck = lead.send(Server.agenda.current()).stuck
  stuck.map(card => "{card.title} for {card.progress.almost_done_days}")
}

// Ends on Friday, when the task has said 20 days once and then 2 days four times.
fn padded_task(owner: TestClient) -> Text {
  id = start_task(owner, "Search", 1, 20)
  for date in 2..=5 {
    wait(24h)
    post_estimate(owner, id, date, 2)
  }

  id
}

test "a padded first estimate doesn't hide a task that stays almost done" with test_tabs {
  play(() => {
    _ = padded_task(joined("Ann"))
    tab = signed_in("admin").open_tab("/agenda")
    expect not tab.screen().contains("Nothing to talk over")
    expect tab.texts(css(".stuck :is(.task-title, .badge, .post p, .post small)")) == [
      "Search",
      "Almost done for 4 days",
      "Working on it.",
      "Today · 2 days left · finishes Tue, Mar 9",
    ]
    expect tab.has_text(css(".stuck .owner"), "Ann") and tab.count(css(".slip")) == 0
  })
}

test "a typo that was ticked off doesn't hide a task that stays almost done" with test_tabs {
  play(() => {
    (ann, lea) = (joined("Ann"), joined("Lea", :lead))
    id = start_task(ann, "Search", 1, 2)
    wait(24h)
    post_estimate(ann, id, 2, 22)
    tab = lea.open_tab("/agenda")
    tab.click("Tick off Search")
    expect tab.is_visible("Ann with Lea · slip now counts from Thu, Apr 1")
    correct_estimate(ann, id, 2, 22, 2)
    tab.close()
    wait(24h)
    post_estimate(ann, id, 3, 2)

    next_day = lea.open_tab("/agenda")
    expect next_day.texts(css(".stuck :is(.task-title, .badge, .post small)"))
      == ["Search", "Almost done for 3 days", "Today · 2 days left · finishes Fri, Mar 5"]
    next_day.click("Team")
    expect next_day.is_visible("Gained 19 days since discussed")
  })
}

test "a task is listed from its third day at almost done until it closes or gets more days" {
  play(() => {
    (ann, lead) = (joined("ann"), signed_in("admin"))
    id = start_task(ann, "Search", 1, 20)
    for date in 2..=4 {
      expect stuck_list(lead).is_empty()
      wait(24h)
      post_estimate(ann, id, date, 2)
    }

    expect stuck_list(lead) == ["Search for 3"]
    correct_estimate(ann, id, 4, 2, each(0, 3))
    expect stuck_list(lead).is_empty()
  })
}

test "ticking off a stuck task is a discussion like any other" with test_tabs {
  play(() => {
    (ann, lea, other_lead) = (joined("Ann"), joined("Lea", :lead), joined("Max", :lead))
    id = padded_task(ann)
    stale = topic_of(other_lead.send(Server.agenda.current()).stuck[0])
    tab = lea.open_tab("/agenda")
    tab.type("Note for Ann and the leads", "Ship without synonyms.")
    tab.click("Tick off Search")
    expect tab.texts(css(".discussed :is(a, small)"))
      == ["Search", "Ann with Lea · slip now counts from Tue, Mar 9", "“Ship without synonyms.”"]
    expect tab.count(css(".stuck")) == 0 and tab.has_text(css(".empty"), "Nothing to talk over.")
    expect other_lead.send(Server.agenda.tick_off(stale, none)) fails e
      and e.message.contains("off the agenda now")

    tab.click("Undo Search")
    tab.click("Undo it")
    expect tab.texts(css(".stuck .task-title")) == ["Search"] and stored_rows("notes").is_empty()
    tab.click("Tick off Search")
    tab.close()

    wait(72h)
    post_estimate(ann, id, 8, 2)
    expect on_agenda(lea) == ["Search +1"] and stuck_list(lea).is_empty()
    correct_estimate(ann, id, 8, 2, 1)
    expect on_agenda(lea).is_empty() and stuck_list(lea).is_empty()
  })
}

test "a stuck task can only be ticked off by a lead, at the date that they saw" {
  play(() => {
    (ann, lead) = (joined("ann"), signed_in("admin"))
    id = padded_task(ann)
    tick = Server.agenda.tick_off(topic_of(lead.send(Server.agenda.current()).stuck[0]), none)
    expect ann.send(tick) fails e and e.kind is :forbidden
    correct_estimate(ann, id, 5, 2, 1)
    expect lead.send(tick) fails e and e.message.contains("Its estimate has changed")
  })
}

test "the longest stuck is first, and one that has slipped or counts down isn't listed" {
  play(() => {
    (ann, lead) = (joined("ann"), signed_in("admin"))
    weeks: [(Title, List<DaysLeft>)] = [
      ("A", [20, 19, 2, 2, 2]),
      ("B", [20, 2, 2, 2, 2]),
      ("C", [2, 2, 2, 2, 2]),
      ("D", [5, 4, 3, 2, 1]),
    ]

    ids = weeks.map(((title, said)) => start_task(ann, title, 1, said[0]))
    for date in 2..=5 {
      wait(24h)
      for i, (_, said) in weeks { post_estimate(ann, ids[i], date, said[date - 1]) }
    }

    expect on_agenda(lead) == ["C +4"] and stuck_list(lead) == ["B for 4", "A for 3"]
    healthy = topic_of(fetch_card(lead, ids[3]))
    expect lead.send(Server.agenda.tick_off(healthy, none)) fails e
      and e.message.contains("off the agenda")
  })
}

test "every stuck task is listed, and of those that tie the older is first, whoever owns it" {
  play(() => {
    owners = [joined("ann"), joined("bo")]

    // These end level with their first estimate, which isn't a date that anyone has discussed.
    ids = List.filled_by(7, i => start_task(owners[i % 2], "Task {i}", 1, 5))
    for date in 2..=4 {
      wait(24h)
      for i, id in reverse ids { post_estimate(owners[i % 2], id, date, 2) }
    }

    expect stuck_list(signed_in("admin")) == List.filled_by(7, i => "Task {i} for 3")
  })
}

test "a stuck task that goes quiet is on both lists" with test_tabs {
  play(() => {
    _ = padded_task(joined("ann"))
    wait(5 * 24h)
    tab = signed_in("admin").open_tab("/agenda")
    expect tab.texts(css(".stuck :is(.badge, .post small)")) == [
      "Almost done for 4 days",
      "No post for 2 days",
      "Fri, Mar 5 · 2 days left · was due Tue, Mar 9",
    ]
    expect tab.texts(css(".quiet a")) == ["Search"]
    tab.click("Tick off Search")
    expect tab.count(css(".stuck")) == 0 and tab.texts(css(".quiet a")) == ["Search"]
  })
}

// ## Well ahead

test "a task whose leave no longer applies is seen the next day" with test_tabs {
  set_time_limit(120s)
  play(() => {
    ((ann, ann_id), (bo, bo_id), lea) =
      (joined_with_id("Ann"), joined_with_id("Bo"), joined("Lea", :lead))
    (leave, id) = (book_own_leave(ann, 3, 31), start_task(ann, "Search", 1, 3))
    wait(24h)
    how = each("handed over", "cancelled", "shortened")
    match how {
      "handed over" => hand_task_over(ann, id, from: ann_id, to: bo_id)
      "cancelled" => ann.send(Server.time_off.cancel(booking_as_seen(ann, leave)))
      else => move_booking(ann, leave, 31, 31)
    }

    owner = if how == "handed over" { bo } else { ann }
    post_estimate(owner, id, 2, 3)
    tab = lea.open_tab("/agenda")
    expect not tab.screen().contains("Nothing to talk over")
    expect tab.texts(css(".ahead :is(h2, .task-title, .movement)")) == [
      "Well ahead",
      "Search",
      "Moved from Fri, Apr 2 to Fri, Mar 5 since it was first posted, on Mon, Mar 1.",
    ]
    expect tab.texts(css(".ahead .badge")) == ["Gained 20 days"]

    tick = Server.agenda.tick_off(topic_of(fetch_card(owner, id)), none)
    expect owner.send(tick) fails e and e.kind is :forbidden
    tab.click("Tick off Search")
    expect not tab.is_visible("Well ahead") and tab.has_text(css(".empty"), "Nothing to talk over.")
    expect tab.has_text(css(".discussed small"), "slip now counts from Fri, Mar 5")
    tab.close()

    wait(24h)
    post_estimate(owner, id, 3, 3)
    expect on_agenda(lea) == ["Search +1"]
  })
}

fn ahead_list(lead: TestClient) -> List<Text> {
  lead.send(Server.agenda.current()).well_ahead.map(card => "{card.title} {-card.progress.slip}")
}

test "gains of five days or more are listed, biggest first, until they close or are stuck" {
  play(() => {
    (ann, lead) = (joined("ann"), signed_in("admin"))
    tasks_said: [(Title, DaysLeft, DaysLeft)] = [
      ("A", 10, 5), ("B", 10, 4), ("C", 12, 6), ("D", 12, 3), ("E", 20, 2),
    ]
    ids = tasks_said.map(((title, first, _)) => start_task(ann, title, 1, first))
    wait(24h)
    for i, (_, _, second) in reverse tasks_said { post_estimate(ann, ids[i], 2, second) }
    expect ahead_list(lead) == ["E 17", "D 8", "B 5", "C 5"]
    four_ahead = topic_of(fetch_card(lead, ids[0]))
    expect lead.send(Server.agenda.tick_off(four_ahead, none)) fails e
      and e.message.contains("off the agenda")

    wait(24h)
    post_estimate(ann, ids[3], 3, 0)
    post_estimate(ann, ids[4], 3, 2)
    expect ahead_list(lead) == ["E 16", "B 5", "C 5"]
    wait(24h)
    post_estimate(ann, ids[4], 4, 2)
    expect ahead_list(lead) == ["B 5", "C 5"] and stuck_list(lead) == ["E for 3"]
  })
}

test "every task that's well ahead is listed, and of those that tie the older is first" {
  play(() => {
    owners = [joined("ann"), joined("bo")]
    ids = List.filled_by(7, i => start_task(owners[i % 2], "Task {i}", 1, 10))
    wait(24h)
    for i, id in reverse ids { post_estimate(owners[i % 2], id, 2, 3) }
    expect ahead_list(signed_in("admin")) == List.filled_by(7, i => "Task {i} 6")
  })
}

test "a task that's well ahead comes after the stuck ones, and shows its gain while it's quiet"
    with test_tabs {
  set_time_limit(120s)
  play(() => {
    ann = joined("Ann")
    id = start_task(ann, "Billing", 1, 30)
    _ = padded_task(ann)
    post_estimate(ann, id, 5, 10)
    wait(4 * 24h)
    tab = signed_in("admin").open_tab("/agenda")
    expect tab.texts(css("main h2"))
      == ["Stuck at almost done", "Well ahead", "Talked over today", "Gone quiet"]
    expect tab.texts(css(".ahead .badge")) == ["No post for 1 day", "Gained 16 days"]

    tab.type(in_card("Billing", "[name=note]"), "Ten it is.")
    tab.click("Tick off Billing")
    expect tab.is_visible("“Ten it is.”") and not tab.is_visible("Well ahead")
    tab.click("Undo Billing")
    tab.click("Undo it")
    expect tab.texts(css(".ahead .task-title")) == ["Billing"]
  })
}
