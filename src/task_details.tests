import test_tabs { css }
import server/scenarios { TestClient, move_clock, wait }
import ../share/entries { Note }
import ../share/workdays { march }
import ./agenda
import ./main { play }
import ./people
import ./scenes {
  correct_estimate, fetch_card, first_topic, hand_task_over, joined, joined_with_id, post_estimate,
  signed_in, slipped_task, start_task,
}
import ./standup

with scenarios

test "a task's page tells its story, and keeps a note from other members" with test_tabs {
  play(() => {
    (ann, bo, lead) = (joined("ann"), joined("bo"), signed_in("admin"))
    id = slipped_task(ann)
    lead.send(Server.agenda.tick_off(first_topic(lead), "Ask for help sooner."))
    wait(48h)
    post_estimate(ann, id, 4, 2)

    tab = ann.open_tab("/")
    tab.click("Search")
    expect tab.texts(css(".badge")) == ["Slipped 1 day since discussed"]
    expect tab.texts(css("dd"))
      == ["Wed, Mar 3", "2 days, from Mon, Mar 1", "Mon, Mar 8", "3 days later", "1", "1"]
    expect tab.texts(css(".when"))
      == ["Thu, Mar 4", "Wed, Mar 3", "Tue, Mar 2", "Tue, Mar 2", "Mon, Mar 1"]
    expect tab.texts(css(".timeline :is(small, .muted)")) == [
      "ann · 2 days left · implied Mon, Mar 8",
      "Missing",
      "The finish date then was Fri, Mar 5",
      "ann · 3 days left · implied Fri, Mar 5",
      "ann · 2 days left · implied Wed, Mar 3",
    ]
    expect tab.name_of(css(".plot svg"))
      == "The finish date is Mon, Mar 8, 3 days later than first posted."
    expect tab.is_visible("Ask for help sooner.") and tab.is_visible("Correct today's post")

    other = bo.open_tab("/tasks/{id}")
    expect other.screen().contains("Discussed with Admin")
    expect not other.received_text().contains("Ask for help")
      and not other.is_visible("Today's post")
  })
}

test "a card's discussions are sent under the name that earlier releases' tabs read" {
  play(() => {
    ann = joined("ann")
    expect ann.post_call(Server.task_details.get(slipped_task(ann))).contains(`"talks":[]`)
  })
}

test "a task's own chart has the posts that are too old for its card" with test_tabs {
  play(() => {
    ann = joined("ann")
    id = start_task(ann, "Search", 1, 2)
    wait(21 * 24h)
    post_estimate(ann, id, 22, 3)
    tab = ann.open_tab("/")
    expect tab.texts(css(".dot")) == ["3"] and tab.count(css(".missing")) == 9
    tab.click("Search")
    expect tab.texts(css(".dot")) == ["2", "3"] and tab.count(css(".missing")) == 14
    tab.visit("/tasks/nothing")
    expect tab.is_visible("There's no such task.")
  })
}

test "an owner renames a task, drops it, and reopens it later" with test_tabs {
  set_time_limit(120s)
  play(() => {
    ann = joined("ann")
    tab = ann.open_tab("/tasks/{slipped_task(ann)}")
    tab.click("Rename")
    tab.type("Task", "Filters")
    tab.click("Save the name")
    expect tab.texts(css("h1")) == ["Filters"]

    tab.click("Drop")
    tab.type("Why is it being dropped?", "Nobody needs it.")
    tab.click("Drop it")
    expect tab.texts(css(".badge")) == ["Dropped"] and tab.texts(css(".dot")) == ["2", "×"]
    expect not tab.is_visible("Drop") and not tab.is_visible("Now expected")

    tab.hide()
    wait(48h)
    tab.show()
    expect tab.is_visible("Reopen it with a new estimate")
    tab.type("Where does it stand?", "They need it after all.")
    tab.type("Days left", "3")
    tab.click("Post")
    expect tab.texts(css(".badge")) == ["Slipped 4 days"] and tab.count(css(".missing")) == 0
  })
}

test "a lead hands over a leaver's task, and the new owner starts the next day" with test_tabs {
  play(() => {
    ((ann, ann_id), bo, lead) = (joined_with_id("ann"), joined("bo"), signed_in("admin"))
    id = start_task(ann, "Search", 1, 2)
    lead.send(Server.people.set_disabled(ann_id, true))
    expect lead.send(Server.team.teammates()).map(it => copy it.name) == ["Admin", "bo"]
    tab = lead.open_tab("/tasks/{id}")
    expect not tab.is_visible("Rename") and not tab.is_visible("Drop")
    tab.click("Hand over")
    tab.type("Owner", "bo")
    tab.click("Hand it over")
    tab.close()

    own = bo.open_tab("/")
    expect own.screen().contains("by ann") and not own.is_visible("Correct today's post")
    own.close()
    expect correct_estimate(bo, id, 1, 2, 9) fails e
      and e.message.contains("previous owner has posted today")
    expect bo.send(Server.standup.drop_task(id, march(1), "No.")) fails e and e.kind is :forbidden
    wait(24h)
    post_estimate(bo, id, 2, 4)
  })
}

test "a member can't change another's task, or their own once they've handed it over" {
  play(() => {
    ((ann, ann_id), (bo, bo_id)) = (joined_with_id("ann"), joined_with_id("bo"))
    id = start_task(ann, "Search", 1, 2)
    wait(24h)
    expect hand_task_over(bo, id, from: ann_id, to: bo_id) fails e and e.kind is :forbidden
    for other in [copy bo, signed_in("admin")] {
      expect other.send(Server.task_details.rename(id, Edit.of("Search", "Mine"))) fails e
        and e.kind is :forbidden
      expect other.send(Server.standup.drop_task(id, march(2), "No.")) fails e
        and e.kind is :forbidden
    }

    expect hand_task_over(ann, id, from: ann_id, to: "nobody") fails e
      and e.message == "That person isn't on the team."
    hand_task_over(ann, id, from: ann_id, to: bo_id)
    expect post_estimate(ann, id, 2, 1) fails e and e.kind is :forbidden
    post_estimate(bo, id, 2, 0)
    expect bo.send(Server.standup.drop_task(id, march(2), "No.")) fails e
      and e.message == "That task is already closed."
  })
}

test "a note stays with whoever owned the task when it was discussed" {
  play(() => {
    ((ann, ann_id), (bo, bo_id), lead) =
      (joined_with_id("ann"), joined_with_id("bo"), signed_in("admin"))
    id = slipped_task(ann)
    lead.send(Server.agenda.tick_off(first_topic(lead), "For Ann."))
    hand_task_over(ann, id, from: ann_id, to: bo_id)
    wait(24h)
    post_estimate(bo, id, 3, 5)
    lead.send(Server.agenda.tick_off(first_topic(lead), "For Bo."))
    expect notes_shown(ann, id) == ["For Ann."] and notes_shown(bo, id) == ["For Bo."]
    expect notes_shown(joined("lea", :lead), id) == ["For Ann.", "For Bo."]
  })
}

fn notes_shown(reader: TestClient, id: Str) -> List<Note> {
  fetch_card(reader, id).discussions.filter_map(discussion => copy discussion.note)
}

test "a task that was dropped on its first day hasn't slipped when it's reopened" with test_tabs {
  play(() => {
    ann = joined("ann")
    id = start_task(ann, "Search", 1, 10)
    ann.send(Server.standup.drop_task(id, march(1), "Not this month."))
    tab = ann.open_tab("/closed")
    first_estimates = tab.texts(css("tbody tr > :nth-child(5)"))
    tab.close()

    wait(24h)
    post_estimate(ann, id, 2, 9)
    page = ann.open_tab("/tasks/{id}")
    expect page.texts(css(".badge")) == ["Level"] and page.count(css(".plot .later")) == 0
    expect page.texts(css("dd"))
      == ["Mon, Mar 15", "9 days, from Tue, Mar 2", "Mon, Mar 15", "As first expected", "0", "0"]
    expect signed_in("admin").send(Server.agenda.current()).to_discuss.is_empty()
    expect first_estimates == ["–"]
    page.close()

    wait(24h)
    post_estimate(ann, id, 3, 0)
    expect ann.open_tab("/closed").texts(css("tbody tr > *"))[4..]
      == ["9 days", "1 day", "8 days early"]
  })
}

test "a date outside this year shows its year" with test_tabs {
  play(() => {
    ann = joined("ann")
    tab = ann.open_tab("/")
    tab.type("Days left", "250")
    expect tab.is_visible("Finishes Mon, Feb 14, 2028.")
    id = start_task(ann, "Rewrite", 1, 250)
    tab.visit("/tasks/{id}")
    expect tab.texts(css("dd"))[..2] == ["Mon, Feb 14, 2028", "250 days, from Mon, Mar 1"]
    expect tab.texts(css(".post small")) == ["Today · 250 days left · finishes Mon, Feb 14, 2028"]
    expect tab.texts(css(".finish-dates text")) == ["Mon, Feb 14, 2028"]
    tab.close()

    // On Saturday, January 1, 2028, the stand-up is Monday's.
    move_clock(306 * 24h)
    later = signed_in("ann").open_tab("/tasks/{id}")
    expect later.texts(css("dd"))[..2] == ["Mon, Feb 14", "250 days, from Mon, Mar 1, 2027"]
    later.visit("/")
    expect later.texts(css(".month text")) == ["Dec", "2027", "Jan"]
  })
}
