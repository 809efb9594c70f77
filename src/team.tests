import test_tabs { BrowserTab, css }
import server/scenarios { TestClient, anonymous, becomes_true, wait }
import ../share/workdays { march }
import ./account { joined }
import ./main { play }
import ./people { invited }
import ./rows { DaysLeft, Title }
import ./standup { entry, in_card, say }

with scenarios

// What someone said on each weekday from Monday, March 1 to Tuesday, March 9. A dash is no post.
data Story { owner: Text, title: Title, said: Text, sentence: Text }

const stories: List<Story> = [
  Story {
    owner: "Bo",
    title: "Invoice export",
    said: "8 7 6 5 4 3 2",
    sentence: "Tax lines are next.",
  },
  Story {
    owner: "Ann",
    title: "Search ranking",
    said: "2 2 2 2 2 2 2",
    sentence: "One more edge case.",
  },
  Story {
    owner: "Bo",
    title: "Database upgrade",
    said: "- 4 3 - 5 4 6",
    sentence: "The replica lags.",
  },
  Story {
    owner: "Cy",
    title: "Welcome emails",
    said: "- - 3 2 - - -",
    sentence: "Waiting for copy.",
  },
  Story {
    owner: "Ann",
    title: "Dark mode",
    said: "- - - 5 4 1 -",
    sentence: "Easier than I feared.",
  },
  Story {
    owner: "Cy",
    title: "Single sign-on",
    said: "3 2 2 2 1 1 0",
    sentence: "Testing with Acme.",
  },
]

pub data Team { lead: TestClient, members: Map<Text, TestClient>, ids: Map<Text, Text> = Map() }

pub fn Team.member(self, name: Str) -> TestClient { @members.get(name) else panic("who?") }
pub fn Team.id(self, title: Str) -> Text { @ids.get(title) else panic("no such task") }

// Plays the stories, and ends on the morning of Tuesday, March 9.
pub fn busy_team() -> Team {
  members = Map.of(["Ann", "Bo", "Cy"], name => (Text(name), joined(name)))
  var team = Team { lead: invited("Lea", :lead).0, members }
  for i, date in [1, 2, 3, 4, 5, 8, 9] {
    if i > 0 {
      wait(if date == 8 { 72h } else { 24h })
    }

    for story in stories {
      said = story.said.split(' ').list()[i].to_int() else continue
      team.post(story, march(date), DaysLeft.of(said) else panic("too many days"))
    }
  }

  team
}

fn Team.post(edit self, story: Story, day: Workday, days_left: DaysLeft) {
  (owner, said) = (@member(story.owner), entry(days_left, story.sentence))
  if @ids.has(story.title) {
    owner.send(Server.standup.post(@id(story.title), day, said))
  } else {
    @ids[story.title] = owner.send(Server.standup.add_task(day, story.title, said))
  }
}

test "a new team's board is empty, and a visitor can't see it" with test_tabs {
  play(() => {
    expect joined("ann").open_tab("/team").is_visible("Nobody has an open task.")
    expect anonymous().send(Server.team.board()) fails e and e.kind is :signed_out
  })
}

test "the board counts and filters the team's tasks, and follows new posts" with test_tabs {
  play(() => {
    team = busy_team()
    (tab, titles) = (team.member("Bo").open_tab("/team"), css(".task-title"))
    expect tab.texts(titles) == [
      "Search ranking", "Dark mode", "Invoice export", "Database upgrade", "Single sign-on",
      "Welcome emails",
    ]
    expect tab.texts(css(".badge")) == [
      "Slipped 6 days",
      "Almost done for 7 days",
      "Gained 2 days",
      "Level",
      "Slipped 7 days",
      "Done",
      "No post for 2 days",
    ]
    expect tab.texts(css(".filters strong")) == ["6", "2", "1", "2"]
    tab.click("Slipping")
    expect tab.texts(titles) == ["Search ranking", "Database upgrade"]
    tab.click("Stuck at almost done")
    expect tab.texts(titles) == ["Search ranking"]
    tab.click("No post yet today")
    expect tab.texts(titles) == ["Dark mode", "Welcome emails"]
    expect tab.texts(css(".post small")) == [
      "Mon, Mar 8 · 1 day left · finishes Tue, Mar 9",
      "Thu, Mar 4 · 2 days left · was due Mon, Mar 8",
    ]

    say(team.member("Ann"), team.id("Dark mode"), 9, 1)
    expect becomes_true(3s, () => tab.texts(titles) == ["Welcome emails"])
  })
}

// Reads a number from a task's drawing, in pixels or as a percentage.
pub fn drawn(tab: BrowserTab, title: Str, selector: Str, attribute: Str) -> F64 {
  text = tab.attribute(in_card(title, selector), attribute) else panic("it isn't there")
  text.replace("%", "").to_float() else panic("that isn't a number")
}

pub fn dot_on(date: Int) -> Text { ".dot[data-tip*='Mar {date}:'] circle" }

test "a slipping task climbs, a healthy one is level, and a skipped day is missing" with test_tabs {
  play(() => {
    tab = busy_team().lead.open_tab("/team")
    dates = [1, 2, 3, 4, 5, 8, 9]

    // Six days are spread over the 100 pixels between the margins, and ten over the width.
    expect dates.map(date => drawn(tab, "Search ranking", dot_on(date), "cy"))
      == [118.0, 101.0, 84.0, 68.0, 51.0, 34.0, 18.0]
    expect dates.map(date => drawn(tab, "Search ranking", dot_on(date), "cx"))
      == [35.0, 45.0, 55.0, 65.0, 75.0, 85.0, 95.0]
    expect drawn(tab, "Search ranking", ".baseline", "y1") == 118.0
    expect dates.all(date => drawn(tab, "Invoice export", dot_on(date), "cy") == 68.0)
    expect tab.count(in_card("Invoice export", ".later")) == 0
    expect tab.count(in_card("Search ranking", ".step.later")) == 6

    upgrade = "Database upgrade"
    expect tab.texts(in_card(upgrade, ".dot")) == ["4", "3", "5", "4", "6"]
    expect tab.texts(in_card(upgrade, ".dot.later")) == ["5", "6"]
    expect tab.texts(in_card(upgrade, ".finish-dates text"))
      == ["Mon, Mar 8", "Fri, Mar 12", "Wed, Mar 17"]
    expect drawn(tab, upgrade, ".finish-dates text:nth-child(2)", "y")
      == drawn(tab, upgrade, dot_on(5), "cy")
    expect tab.attribute(in_card(upgrade, ".missing"), "data-tip") == "Thu, Mar 4: missing"
    expect drawn(tab, upgrade, ".missing rect", "x") == 60.0
    expect ["x1", "y1", "x2", "y2"].map(end => drawn(tab, upgrade, ".across-gap", end))
      == [55.0, 118.0, 75.0, 60.0]

    // Today isn't missing yet.
    expect tab.count(in_card("Welcome emails", ".missing")) == 2
    expect tab.count(in_card("Dark mode", ".missing")) == 0
  })
}

test "a chart names its months, and no line is drawn over a word" with test_tabs {
  play(() => {
    (tab, upgrade) = (busy_team().lead.open_tab("/team"), "Database upgrade")
    expect tab.texts(in_card(upgrade, ".month")) == ["Feb", "Mar"]
    expect drawn(tab, upgrade, ".month + .month text", "x") == 35.0
    expect tab.texts(in_card(upgrade, ".word")) == ["missing"]
    expect drawn(tab, upgrade, ".word text", "x") == 65.0
    expect tab.count(css(".word ~ :not(.word, .dot)")) == 0
  })
}
