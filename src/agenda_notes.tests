// A note that was typed for one owner never reaches another without the lead being stopped first.
import calls { Seen }
import test_tabs { BrowserTab, css }
import server/scenarios { TestClient, becomes_true, start, stored_rows, wait }
import ../share/entries { DaysLeft }
import ../share/task_card { Card }
import ./agenda
import ./main { play }
import ./scenes {
  correct_estimate, fetch_card, first_topic, hand_task_over, in_card, joined, joined_with_id,
  post_estimate, signed_in, slipped_task, start_task,
}
import ./time_off

with scenarios

const unwell = "Ann has been unwell."

data Owner { client: TestClient, id: Text }

// `tab` is Lea's, and `search_id` is that of the task that changes hands.
data Meeting { tab: BrowserTab, lea: TestClient, ann: Owner, bo: Owner, search_id: Text }

// It's Tuesday, Ann's Search and Billing have slipped, and Lea has the agenda open.
fn meeting() -> Meeting {
  ((ann, ann_id), (bo, bo_id)) = (joined_with_id("Ann"), joined_with_id("Bo"))
  lea = joined("Lea", :lead)
  ids = [start_task(ann, "Search", 1, 2), start_task(ann, "Billing", 1, 2)]
  wait(24h)
  for id in ids { post_estimate(ann, id, 2, 2) }
  Meeting {
    tab: lea.open_tab("/agenda"),
    lea,
    ann: Owner { client: ann, id: ann_id },
    bo: Owner { client: bo, id: bo_id },
    search_id: ids[0],
  }
}

fn Meeting.card(self) -> Card { fetch_card(@lea, @search_id) }

fn Meeting.write(self, note: Str) { @tab.type(in_card("Search", "[name=note]"), note) }

// Ann hands Search to Bo, or he hands it back.
fn Meeting.hand_over(self) {
  (from, to) = if @card().owner == "Ann" { (@ann, @bo) } else { (@bo, @ann) }
  hand_task_over(from.client, @search_id, from: from.id, to: to.id)
  wait(3s)
}

fn Meeting.tick_is_refused(self) -> Bool {
  @tab.click("Tick off Search")
  @tab.screen().contains("Look again")
    and @card().discussions.is_empty()
    and stored_rows("notes").is_empty()
}

fn Meeting.press_on_billing(self) {
  @tab.click(if @tab.is_visible("Undo Billing") { "Undo Billing" } else { "Tick off Billing" })
}

// ## Scenes

test "the server refuses a tick that names no owner, in the way that the form relies on" {
  play(() => {
    (lead, _) = (signed_in("admin"), slipped_task(joined("ann")))
    seen = Seen.of(first_topic(lead).value.with_no_owner())
    expect lead.send(Server.agenda.tick_off(seen, unwell)) fails e and e.code == "changed_elsewhere"
    expect stored_rows("discussions").is_empty() and stored_rows("notes").is_empty()
  })
}

test "a note that was typed for one owner isn't sent to the next without warning" with test_tabs {
  play(() => {
    ((ann, ann_id), (_, bo_id), lead) =
      (joined_with_id("ann"), joined_with_id("bo"), signed_in("admin"))
    id = slipped_task(ann)
    (stale, tab) = (first_topic(lead), lead.open_tab("/agenda"))
    tab.type("Note for ann and the leads", "Ann has been unwell.")
    hand_task_over(ann, id, from: ann_id, to: bo_id)
    expect becomes_true(3s, () => tab.is_visible("Note for bo and the leads"))
    wait(1s)
    tab.click("Tick off Search")
    expect stored_rows("notes").is_empty() and tab.screen().contains("changed since")
    expect lead.send(Server.agenda.tick_off(stale, "Ann has been unwell.")) fails e
      and e.message == "It's been handed over since you saw it. Look again."

    tab.type("Note for bo and the leads", "Start with the index.")
    tab.click("Tick off Search")
    expect tab.is_visible("“Start with the index.”")
  })
}

test "a note for the last owner is stopped after a long wait and another tick" with test_tabs {
  set_time_limit(120s)
  play(() => {
    it = meeting()
    it.write(unwell)
    it.hand_over()
    wait(11m, jumps: 2)
    it.tab.click("Tick off Billing")
    expect it.tab.texts(css(".discussed a")) == ["Billing"]
    expect it.tick_is_refused()

    it.write("Start with the index.")
    it.tab.click("Tick off Search")
    expect it.bo.client.open_tab("/").is_visible("Start with the index.")
  })
}

test "a note for the last owner is stopped if the news came with an undo" with test_tabs {
  set_time_limit(120s)
  play(() => {
    it = meeting()
    it.write(unwell)
    it.tab.click("Tick off Billing")
    it.tab.set_network(:offline)
    it.hand_over()
    it.tab.click("Undo Billing")
    it.tab.set_network(:ok)
    expect becomes_true(30s, () => it.tab.count(css(".discussed a")) == 0)
    wait(1s)
    expect it.tick_is_refused()
  })
}

test "a note isn't put back for a new owner who has the same name" with test_tabs {
  set_time_limit(5m)
  play(() => {
    start(["ADMIN_EMAIL=rescue@example.com"])
    (first, second) = (signed_in("admin"), signed_in("rescue"))
    ids = [copy first, copy second].map(it => it.send(Server.time_off.upcoming()).own_id)
    (id, tab) = (slipped_task(first), joined("Lea", :lead).open_tab("/agenda"))
    tab.type("Note for Admin and the leads", unwell)
    hand_task_over(first, id, from: ids[0], to: ids[1])
    tab.reload()
    tab.click("Tick off Search")
    expect stored_rows("notes").is_empty()
  })
}

test "a hand-over that a tick finds out about, or that has a new estimate, stops it just once"
    with test_tabs {
  set_time_limit(5m)
  play(() => {
    it = meeting()
    it.write(unwell)
    if each(false, true) { correct_estimate(it.ann.client, it.search_id, 2, 2, 4) }
    it.tab.set_network(each(:ok, :offline))
    it.hand_over()
    it.tab.click("Tick off Search")
    it.tab.set_network(:ok)
    expect becomes_true(30s, () => it.tab.screen().contains("Look again"))
    expect it.card().discussions.is_empty() and it.tab.value("Note for Bo and the leads") == unwell
    wait(1s)
    it.tab.click("Tick off Search")
    expect it.card().discussions.size == 1
  })
}

test "a double press doesn't carry a note past the stop" with test_tabs {
  set_time_limit(120s)
  play(() => {
    it = meeting()
    it.write(unwell)
    it.hand_over()
    match each("click", "tap", "enter") {
      "click" => it.tab.double_click("Tick off Search")
      "tap" => {
        // Otherwise the message scrolls the button away, and `tap` follows it, as a finger
        // wouldn't.
        it.tab.resize(1280, 2000)
        for _ in 0..2 { it.tab.tap("Tick off Search") }
      }
      else => for _ in 0..2 { it.tab.press("enter") }
    }

    wait(2s)
    expect it.tab.screen().contains("Its owner has changed") and it.card().discussions.is_empty()
  })
}

test "a note for the last owner is stopped on a task that's well ahead or stuck" with test_tabs {
  set_time_limit(120s)
  (days_left, list) = each((DaysLeft(3), ".ahead"), (DaysLeft(2), ".stuck"))
  play(() => {
    ((ann, ann_id), (bo, bo_id)) = (joined_with_id("Ann"), joined_with_id("Bo"))
    id = start_task(ann, "Search", 1, 20)
    for date in 2..=4 {
      wait(24h)
      post_estimate(ann, id, date, days_left)
    }

    tab = joined("Lea", :lead).open_tab("/agenda")
    expect tab.texts(css("{list} .task-title")) == ["Search"]
    tab.type("Note for Ann and the leads", unwell)
    hand_task_over(ann, id, from: ann_id, to: bo_id)
    wait(3s)
    tab.click("Tick off Search")
    expect tab.is_visible(
      "Its owner has changed since you saw it. Look again, and check your note."
    )
    expect tab.value("Note for Bo and the leads") == unwell and stored_rows("notes").is_empty()

    tab.type("Note for Bo and the leads", "Start with the index.")
    tab.click("Tick off Search")
    expect bo.open_tab("/tasks/{id}").is_visible("Start with the index.")
    expect not ann.open_tab("/tasks/{id}").received_text().contains("Start with the index.")
  })
}

// ## Drawn steps

type Happening =
  | write
  | hand_over
  | hand_over_while_offline
  | hand_over_while_away
  | correct
  | other_press
  | long_wait
  | reload
  | tick

type Happenings = List<Happening> where 2 <= it.size <= 7

test "whatever happens, a note only reaches someone else after a stop" (steps: Happenings)
    with test_tabs {
  set_time_limit(5m)
  check_notes_through(steps)
}

test "a note isn't misdirected if its task is handed over and back" with test_tabs {
  set_time_limit(5m)
  check_notes_through([:hand_over, :write, :hand_over_while_offline, each(:tick, :reload)])
}

// Each note names the owner that the page showed as it was typed. The last two steps are ticks.
fn check_notes_through(steps: [Happening]) {
  play(() => {
    it = meeting()
    var was_stopped = false, days_left: DaysLeft = 2
    for step in [Happening.write] + steps + [Happening.tick, :tick] {
      if step is :write | :hand_over | :hand_over_while_offline | :hand_over_while_away {
        was_stopped = false
      }

      match step {
        :write =>
          it.write(if it.tab.has_text(in_card("Search", "label"), "Ann") { "Ann" } else { "Bo" })
        :hand_over => it.hand_over()
        :hand_over_while_offline => {
          it.tab.set_network(:offline)
          it.hand_over()
          it.press_on_billing()
          it.tab.set_network(:ok)
          wait(5s)
        }
        :hand_over_while_away => {
          it.tab.click("Closed")
          it.hand_over()
          it.tab.back()
        }
        :correct => if it.card().owner == "Ann" {
          correct_estimate(it.ann.client, it.search_id, 2, days_left, days_left + 1)
          (days_left, was_stopped) = (days_left + 1, false)
          wait(3s)
        }
        :other_press => it.press_on_billing()
        :long_wait => wait(11m, jumps: 2)
        :reload => it.tab.reload()
        :tick => {
          it.tab.click("Tick off Search")
          card = it.card()
          if card.discussions.last() is some(discussion) {
            expect discussion.note is none or discussion.note == card.owner or was_stopped
            return
          }

          expect not was_stopped and it.tab.count(in_card("Search", ".form-error")) == 1
          was_stopped = true
        }
      }

      wait(1s)
    }
  })
}
