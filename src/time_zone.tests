import test_tabs
import server/scenarios { wait }
import ../share/workdays { march }
import ./main { play }
import ./scenes { joined, post_estimate, signed_in, start_task }
import ./standup

test "a lead finds the team's time zone by its city" with scenarios, test_tabs {
  play(() => {
    lead = signed_in("admin")
    tab = lead.open_tab("/people")
    tab.type("Time zone", "Atlantis")
    tab.click("Save time zone")
    expect tab.is_visible("Pick a time zone from the list, such as Europe/Berlin.")

    tab.type("Time zone", "new york")
    tab.click("America/New_York")
    tab.click("Save time zone")
    expect lead.send(Server.time_zone.current()) == "America/New_York"
  })
}

test "a member can't change the time zone" with scenarios {
  play(() => {
    expect joined("ann").send(Server.time_zone.change(Edit.of("UTC", "Asia/Tokyo"))) fails e
      and e.kind is :forbidden
  })
}

test "picking the wrong zone doesn't cost the team today's stand-up" with scenarios {
  play(() => {
    (ann, lead) = (joined("ann"), signed_in("admin"))
    id = start_task(ann, "Search", 1, 2)
    wait(29h)  // It's Tuesday afternoon, and already Wednesday in Sydney.
    to_sydney = Server.time_zone.change(Edit.of("UTC", "Australia/Sydney"))
    reply = lead.post_call(to_sydney)
    _ = lead.post_call(Server.time_zone.change(Edit.of("Australia/Sydney", "UTC")))
    expect ann.send(Server.standup.mine()).cards[0].progress.missing.is_empty()
    post_estimate(ann, id, 2, 1)
    expect reply.contains("would close today's stand-up early")

    wait(12h)
    expect lead.send(to_sydney) == "Australia/Sydney"
  })
}

test "a team that has no tasks yet can start in a zone where it's tomorrow" with scenarios {
  play(() => {
    lead = signed_in("admin")
    wait(13h)
    _ = lead.send(Server.time_zone.change(Edit.of("UTC", "Australia/Sydney")))
    expect lead.send(Server.standup.mine()).today == march(2)
  })
}
