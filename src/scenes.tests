// The steps that scenes share. A date is a day of March 2027, since scenes start on Monday the 1st.
//
// `Server.FILE.NAME(…)` makes the call that the page would. A client's `send` sends it and returns
// the result, or fails as it would on the page. `post_call` returns the whole reply.
import calls { Edit, Seen }
import test_tabs { BrowserTab, css }
import time
import server/scenarios {
  Checkpoint, TestClient, anonymous, as_user, becomes_true, checkpoint, last_as_reply, wait,
}
import ../share/entries { DaysLeft, Entry, Sentence, Title }
import ../share/task_card { Card }
import ../share/topics { Topic }
import ../share/workdays { march }
import ./account { UserName }
import ./agenda
import ./people
import ./reset
import ./roles { Role }
import ./rows { HolidayName }
import ./standup
import ./task_details
import ./time_off { BookedDates }

// ## People

// The settings in `play` add an admin, who is `signed_in("admin")`.
pub fn signed_in(name: Str) -> TestClient {
  signing_in = Server.account.sign_in("{name.lower_ascii()}@example.com", "a-password")
  as_user(name).with_login(anonymous().post_call(signing_in))
}

// Returns someone who has accepted the admin's invitation, and has signed in.
pub fn joined(name: Str, role: Role = :member) -> TestClient { joined_with_id(name, role).0 }

// The same, with their account's id.
pub fn joined_with_id(name: Str, role: Role = :member) -> (TestClient, Text) {
  (code, id) = invitation_from_admin(name, role)
  anonymous().send(Server.reset.set_password(code, "a-password"))
  (signed_in(name), id)
}

// Returns the code of an invitation that hasn't been accepted, and its account's id.
pub fn invitation_from_admin(name: Str, role: Role = :member) -> (Text, Text) {
  invitation_from(signed_in("admin"), name, role)
}

pub fn invitation_from(sender: TestClient, name: Str, role: Role = :member) -> (Text, Text) {
  since = checkpoint()
  sender.send(Server.people.invite(name, "{name.lower_ascii()}@example.com", role))
  (mailed_code(name, since), account_id(sender, name))
}

pub fn account_id(staff: TestClient, name: Str) -> Text {
  everyone = staff.send(Server.people.list())
  copy (everyone.first_where(it => it.email == "{name.lower_ascii()}@example.com")
    else panic("not listed")).id
}

// Returns the code in the newest mail to them, which starts with that or with a link that ends in
// it.
pub fn mailed_code(name: Str, since: Checkpoint) -> Text {
  to_them: Text = "MAIL {name.lower_ascii()}@example.com"
  expect becomes_true(20s, () => not since.outgoing_calls(to_them).is_empty())
  line = copy last_as_reply(since.outgoing_calls(to_them)).body.lines()[0]
  Text(line.cut('#').1 else line)
}

// Tries an invitation's code, and returns whether it worked.
pub fn accepts_invitation(code: Text) -> Bool {
  status = anonymous().post_call(Server.reset.set_password(code, "a-password")).status()
  expect status < 500
  status == 200
}

pub fn change_name(person: TestClient, name: UserName) {
  _ = person.send(Server.account.rename(Edit.of(person.send(Server.account.my_name()), name)))
}

pub fn names_seen_by(staff: TestClient) -> List<Text> {
  staff.send(Server.people.list()).map(person => copy person.name).sorted()
}

// ## Tasks

pub fn entry(days_left: DaysLeft, sentence: Str = "Working on it.") -> Entry {
  Entry { sentence: Sentence.of(sentence) else panic("that isn't a sentence"), days_left }
}

// Returns the new task's id.
pub fn start_task(owner: TestClient, title: Title, date: Int, days_left: DaysLeft) -> Text {
  owner.send(Server.standup.add_task(march(date), title, entry(days_left)))
}

pub fn post_estimate(owner: TestClient, id: Str, date: Int, days_left: DaysLeft) {
  owner.send(Server.standup.post(id, march(date), entry(days_left)))
}

pub fn correct_estimate(owner: TestClient, id: Str, date: Int, was: DaysLeft, days_left: DaysLeft) {
  _ = owner.send(Server.standup.correct(id, march(date), Edit.of(entry(was), entry(days_left))))
}

// `from` and `to` are account ids.
pub fn hand_task_over(caller: TestClient, id: Str, from: Text, to: Text) {
  _ = caller.send(Server.task_details.hand_over(id, Edit.of(from, to)))
}

pub fn fetch_card(reader: TestClient, id: Str) -> Card {
  reader.send(Server.task_details.get(id)).card
}

// Ends on Tuesday, when the task's finish date has moved from Wednesday to Friday.
pub fn slipped_task(owner: TestClient) -> Text {
  id = start_task(owner, "Search", 1, 2)
  wait(24h)
  post_estimate(owner, id, 2, 3)
  id
}

// Ends on Friday, when the task has said 20 days once and then 2 days four times.
pub fn padded_task(owner: TestClient) -> Text {
  id = start_task(owner, "Search", 1, 20)
  for date in 2..=5 {
    wait(24h)
    post_estimate(owner, id, date, 2)
  }

  id
}

// ## The agenda

// As in ["Search +2"].
pub fn on_agenda(lead: TestClient) -> List<Text> {
  lead.send(Server.agenda.current()).to_discuss.map(card => "{card.title} +{card.progress.slip}")
}

// As in ["Search for 3"].
pub fn stuck_list(lead: TestClient) -> List<Text> {
  stuck = lead.send(Server.agenda.current()).stuck
  stuck.map(card => "{card.title} for {card.progress.almost_done_days}")
}

pub fn first_topic(lead: TestClient) -> Seen<Topic> {
  topic_of(lead.send(Server.agenda.current()).to_discuss[0])
}

pub fn topic_of(card: Card) -> Seen<Topic> { Seen.of(Topic.on(card)) }

// ## Time off

pub fn in_march(day: Int, year: Int = 2027) -> time.Date {
  time.Date.of(year, 3, day) else panic("March has no such day")
}

// This and `add_holiday` return the booking's id.
pub fn book_own_leave(person: TestClient, first: Int, last: Int) -> Text {
  own_id = person.send(Server.time_off.upcoming()).own_id
  person.send(Server.time_off.book_leave(own_id, in_march(first), in_march(last)))
}

pub fn add_holiday(lead: TestClient, name: HolidayName, first: Int, last: Int) -> Text {
  lead.send(Server.time_off.book_holiday(name, in_march(first), in_march(last)))
}

// What the page would send back, after a press on the booking's Change or Cancel.
pub fn booking_as_seen(reader: TestClient, id: Str) -> Seen<BookedDates> {
  booking = reader.send(Server.time_off.upcoming()).bookings.first_where(it => it.id == id)
    else panic("it isn't listed")
  Seen.of(BookedDates { id, first: booking.first, last: booking.last })
}

pub fn move_booking(person: TestClient, id: Str, first: Int, last: Int) {
  person.send(Server.time_off.change(booking_as_seen(person, id), in_march(first), in_march(last)))
}

// ## The page

pub fn sign_in_by_form(tab: BrowserTab, name: Str, password: Str) {
  tab.type("Email", "{name.lower_ascii()}@example.com")
  tab.type("Password", password)
  tab.click("Sign in")
}

pub fn in_card(title: Str, selector: Str) -> Text {
  css("article[aria-label='{title}'] {selector}")
}

pub fn fill_in(tab: BrowserTab, title: Str, sentence: Str, days_left: Str) {
  tab.type(in_card(title, "input:not([type=number])"), sentence)
  tab.type(in_card(title, "input[type=number]"), days_left)
}

// Reads a number from a task's drawing, in pixels or as a percentage.
pub fn drawn_number(tab: BrowserTab, title: Str, selector: Str, attribute: Str) -> F64 {
  text = tab.attribute(in_card(title, selector), attribute) else panic("it isn't there")
  text.replace("%", "").to_float() else panic("that isn't a number")
}

pub fn dot_on(date: Int) -> Text { ".dot[data-tip*='Mar {date}:'] circle" }
