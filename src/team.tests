import test_tabs { css }
import server/scenarios { anonymous, becomes_true }
import ./main { play }
import ./sample_team { busy_team }
import ./scenes { dot_on, drawn_number, in_card, joined, post_estimate }

with scenarios

test "a new team's board is empty, and a visitor can't see it" with test_tabs {
  play(() => {
    expect joined("ann").open_tab("/team").is_visible("Nobody has an open task.")
    expect anonymous().send(Server.team.board()) fails e and e.kind is :signed_out
  })
}

test "the board counts and filters the team's tasks, and follows new posts" with test_tabs {
  play(() => {
    team = busy_team()
    (tab, titles) = (team.member("Bo").open_tab("/team"), css(".task-title"))
    expect tab.texts(titles) == [
      "Search ranking", "Dark mode", "Invoice export", "Database upgrade", "Single sign-on",
      "Welcome emails",
    ]
    expect tab.texts(css(".badge")) == [
      "Slipped 6 days",
      "Almost done for 7 days",
      "Gained 2 days",
      "Level",
      "Slipped 7 days",
      "Done",
      "No post for 2 days",
    ]
    expect tab.texts(css(".filters strong")) == ["6", "2", "1", "2"]
    tab.click("Slipping")
    expect tab.texts(titles) == ["Search ranking", "Database upgrade"]
    tab.click("Stuck at almost done")
    expect tab.texts(titles) == ["Search ranking"]
    tab.click("No post yet today")
    expect tab.texts(titles) == ["Dark mode", "Welcome emails"]
    expect tab.texts(css(".post small")) == [
      "Mon, Mar 8 · 1 day left · finishes Tue, Mar 9",
      "Thu, Mar 4 · 2 days left · was due Mon, Mar 8",
    ]

    post_estimate(team.member("Ann"), team.id("Dark mode"), 9, 1)
    expect becomes_true(3s, () => tab.texts(titles) == ["Welcome emails"])
  })
}

test "a slipping task climbs, a healthy one is level, and a skipped day is missing" with test_tabs {
  play(() => {
    tab = busy_team().lead.open_tab("/team")
    dates = [1, 2, 3, 4, 5, 8, 9]

    // Six days are spread over the 100 pixels between the margins, and ten over the width.
    expect dates.map(date => drawn_number(tab, "Search ranking", dot_on(date), "cy"))
      == [118.0, 101.0, 84.0, 68.0, 51.0, 34.0, 18.0]
    expect dates.map(date => drawn_number(tab, "Search ranking", dot_on(date), "cx"))
      == [35.0, 45.0, 55.0, 65.0, 75.0, 85.0, 95.0]
    expect drawn_number(tab, "Search ranking", ".baseline", "y1") == 118.0
    expect dates.all(date => drawn_number(tab, "Invoice export", dot_on(date), "cy") == 68.0)
    expect tab.count(in_card("Invoice export", ".later")) == 0
    expect tab.count(in_card("Search ranking", ".step.later")) == 6

    upgrade = "Database upgrade"
    expect tab.texts(in_card(upgrade, ".dot")) == ["4", "3", "5", "4", "6"]
    expect tab.texts(in_card(upgrade, ".dot.later")) == ["5", "6"]
    expect tab.texts(in_card(upgrade, ".finish-dates text"))
      == ["Mon, Mar 8", "Fri, Mar 12", "Wed, Mar 17"]
    expect drawn_number(tab, upgrade, ".finish-dates text:nth-child(2)", "y")
      == drawn_number(tab, upgrade, dot_on(5), "cy")
    expect tab.attribute(in_card(upgrade, ".missing"), "data-tip") == "Thu, Mar 4: missing"
    expect drawn_number(tab, upgrade, ".missing rect", "x") == 60.0
    expect ["x1", "y1", "x2", "y2"].map(end => drawn_number(tab, upgrade, ".across-gap", end))
      == [55.0, 118.0, 75.0, 60.0]

    // Today isn't missing yet.
    expect tab.count(in_card("Welcome emails", ".missing")) == 2
    expect tab.count(in_card("Dark mode", ".missing")) == 0
  })
}

test "a chart names its months, and no line is drawn over a word" with test_tabs {
  play(() => {
    (tab, upgrade) = (busy_team().lead.open_tab("/team"), "Database upgrade")
    expect tab.texts(in_card(upgrade, ".month")) == ["Feb", "Mar"]
    expect drawn_number(tab, upgrade, ".month + .month text", "x") == 35.0
    expect tab.texts(in_card(upgrade, ".word")) == ["missing"]
    expect drawn_number(tab, upgrade, ".word text", "x") == 65.0
    expect tab.count(css(".word ~ :not(.word, .dot)")) == 0
  })
}
