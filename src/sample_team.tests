// A team with a week of realistic posts, for scenes and screenshots.
import server/scenarios { TestClient, wait }
import ../share/entries { DaysLeft, Title }
import ../share/workdays { Workday, march }
import ./scenes { entry, joined }
import ./standup

// What someone said on each weekday from Monday, March 1 to Tuesday, March 9. A dash is no post.
data Story { owner: Text, title: Title, said: Text, sentence: Text }

const stories: List<Story> = [
  Story {
    owner: "Bo",
    title: "Invoice export",
    said: "8 7 6 5 4 3 2",
    sentence: "Tax lines are next.",
  },
  Story {
    owner: "Ann",
    title: "Search ranking",
    said: "2 2 2 2 2 2 2",
    sentence: "One more edge case.",
  },
  Story {
    owner: "Bo",
    title: "Database upgrade",
    said: "- 4 3 - 5 4 6",
    sentence: "The replica lags.",
  },
  Story {
    owner: "Cy",
    title: "Welcome emails",
    said: "- - 3 2 - - -",
    sentence: "Waiting for copy.",
  },
  Story {
    owner: "Ann",
    title: "Dark mode",
    said: "- - - 5 4 1 -",
    sentence: "Easier than I feared.",
  },
  Story {
    owner: "Cy",
    title: "Single sign-on",
    said: "3 2 2 2 1 1 0",
    sentence: "Testing with Acme.",
  },
]

pub data Team { lead: TestClient, members: Map<Text, TestClient>, ids: Map<Text, Text> = Map() }

pub fn Team.member(self, name: Str) -> TestClient { @members.get(name) else panic("who?") }

pub fn Team.id(self, title: Str) -> Text { @ids.get(title) else panic("no such task") }

// Plays the stories, and ends on the morning of Tuesday, March 9.
pub fn busy_team() -> Team {
  members = Map.of(["Ann", "Bo", "Cy"], name => (Text(name), joined(name)))
  var team = Team { lead: joined("Lea", :lead), members }
  for i, date in [1, 2, 3, 4, 5, 8, 9] {
    if i > 0 {
      wait(if date == 8 { 72h } else { 24h })
    }

    for story in stories {
      said = story.said.split(' ').list()[i].to_int() else continue
      team.post(story, march(date), DaysLeft.of(said) else panic("too many days"))
    }
  }

  team
}

fn Team.post(edit self, story: Story, day: Workday, days_left: DaysLeft) {
  (owner, said) = (@member(story.owner), entry(days_left, story.sentence))
  if @ids.has(story.title) {
    owner.send(Server.standup.post(@id(story.title), day, said))
  } else {
    @ids[story.title] = owner.send(Server.standup.add_task(day, story.title, said))
  }
}
