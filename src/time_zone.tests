import test_tabs
import server/scenarios
import ./account { joined, signed_in }
import ./main { play }

test "a lead finds the team's time zone by its city" with scenarios, test_tabs {
  play(() => {
    lead = signed_in("admin")
    tab = lead.open_tab("/people")
    tab.type("Time zone", "Atlantis")
    tab.click("Save time zone")
    expect tab.is_visible("Pick a time zone from the list, such as Europe/Berlin.")

    tab.type("Time zone", "new york")
    tab.click("America/New_York")
    tab.click("Save time zone")
    expect lead.send(Server.time_zone.current()) == "America/New_York"
  })
}

test "a member can't change the time zone" with scenarios {
  play(() => {
    expect joined("ann").send(Server.time_zone.change(Edit.of("UTC", "Asia/Tokyo"))) fails e
      and e.kind is :forbidden
  })
}
