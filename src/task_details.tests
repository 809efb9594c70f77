import test_tabs { css }
import server/scenarios { wait }
import ./account { joined, signed_in }
import ./agenda { first_topic, slipped_task }
import ./main { play }
import ./standup { added, say }

with scenarios

test "a task's page tells its story, and keeps a note from other members" with test_tabs {
  play(() => {
    (ann, bo, lead) = (joined("ann"), joined("bo"), signed_in("admin"))
    id = slipped_task(ann)
    lead.send(Server.agenda.tick_off(first_topic(lead), "Ask for help sooner."))
    wait(48h)
    say(ann, id, 4, 2)

    tab = ann.open_tab("/")
    tab.click("Search")
    expect tab.texts(css(".badge")) == ["Slipped 1 day since discussed"]
    expect tab.texts(css("dd"))
      == ["Wed, Mar 3", "2 days, from Mon, Mar 1", "Mon, Mar 8", "3 days later", "1", "1"]
    expect tab.texts(css(".when"))
      == ["Thu, Mar 4", "Wed, Mar 3", "Tue, Mar 2", "Tue, Mar 2", "Mon, Mar 1"]
    expect tab.texts(css(".timeline :is(small, .muted)")) == [
      "ann · 2 days left · implied Mon, Mar 8",
      "Missing",
      "The finish date then was Fri, Mar 5",
      "ann · 3 days left · implied Fri, Mar 5",
      "ann · 2 days left · implied Wed, Mar 3",
    ]
    expect tab.name_of(css(".plot svg"))
      == "The finish date is Mon, Mar 8, 3 days later than first posted."
    expect tab.is_visible("Ask for help sooner.") and tab.is_visible("Correct today's post")

    other = bo.open_tab("/tasks/{id}")
    expect other.screen().contains("Discussed with Admin")
    expect not other.received_text().contains("Ask for help")
      and not other.is_visible("Today's post")
  })
}

test "a task's own chart has the posts that are too old for its card" with test_tabs {
  play(() => {
    ann = joined("ann")
    id = added(ann, "Search", 1, 2)
    wait(21 * 24h)
    say(ann, id, 22, 3)
    tab = ann.open_tab("/")
    expect tab.texts(css(".dot")) == ["3"] and tab.count(css(".missing")) == 9
    tab.click("Search")
    expect tab.texts(css(".dot")) == ["2", "3"] and tab.count(css(".missing")) == 14
    tab.visit("/tasks/nothing")
    expect tab.is_visible("There's no such task.")
  })
}
