// Plays generated weeks on the real server and in a plain diary, and compares them after each step.
// The diary is written from the documents, and uses none of the server's code.
import calls { Edit, Seen }
import server/scenarios { TestClient, kill, move_clock, start }
import ../share/entries { DaysLeft }
import ../share/topics { Topic }
import ../share/workdays { march }
import ./agenda
import ./closed_tasks
import ./main { play }
import ./scenes { entry, fetch_card, hand_task_over, joined_with_id, signed_in, start_task }
import ./standup
import ./task_details
import ./time_off { BookedDates }

type Person = ann | bo | lea
type Job = search | billing
type Estimate = Int where 0 <= it <= 6
type Days = Int where -2 <= it <= 4

type Whose = everyones | anns | bos
type Start = Int where -1 <= it <= 3
type Length = Int where 1 <= it <= 4
type Shift = Int where -2 <= it <= 2

type Step =
  | post(Job, Estimate)
  | post_tomorrow(Job, Estimate)
  | post_for_yesterday(Job)
  | both_almost_done_tomorrow
  | drop_task(Job)
  | hand_over(Job, Person)
  | tick(Job)
  | undo(Job)
  | book(Whose, Start, Length)
  | change(Whose, Shift, Shift)
  | cancel(Whose)
  | move_clock(Days)
  | restart

type Steps = List<Step> where 12 <= it.size <= 30

// The diary's days are weekdays since Monday, March 1.
data Said { day: Int, days_left: DaysLeft, finish: Int, author: Person, is_dropped: Bool = false }
data Discussed { day: Int, finish: Int, owner: Person }
data Booked { id: Text, whose: Whose, days: List<Int> }

// `missing` and `off` are written down as each day ends.
data Page {
  id: Text,
  owner: Person,
  posts: List<Said>,
  discussions: List<Discussed> = [],
  missing: List<Int> = [],
  off: List<Int> = [],
}

fn Page.latest(self) -> Said { @posts[@posts.size - 1] }
fn Page.finish(self) -> Int { @latest().finish }
fn Page.is_slipping(self) -> Bool { @latest().days_left > 0 and @slip() > 0 }

fn Page.first(self) -> Said {
  @posts[@posts.find_where(post => not post.is_dropped) else 0]
}

fn Page.slip(self) -> Int {
  @finish() - (@discussions.last()?.finish else @first().finish)
}

fn Page.days_since(self, post: Said) -> Int {
  @latest().day - post.day - @off.count(day => post.day < day < @latest().day)
}

// Goes through the days one by one, and asks what the latest post was as each ended.
fn Page.took(self) -> Int {
  List.filled_by(@latest().day, day => day).count(day => {
    @posts.last_where(post => post.day <= day)?.days_left != 0 and not @off.has(day)
  })
}

fn Page.almost_done_days(self) -> Int {
  var days = 0
  for post in reverse @posts {
    if post.days_left is not (1 | 2) { break }
    days = @days_since(post) + 1
  }

  if days >= 3 { days } else { 0 }
}

fn Page.is_stuck(self) -> Bool {
  @almost_done_days() > 0 and not @is_slipping() and @discussions.last()?.finish != @finish()
}

fn Page.is_well_ahead(self) -> Bool {
  @latest().days_left > 0 and -@slip() >= 5 and not @is_stuck()
}

fn Page.quiet_days(self) -> Int { @missing.count(day => day > @latest().day) }

data Diary {
  people: List<(TestClient, Text)>,
  pages: List<Page>,
  bookings: List<Booked> = [],
  clock: Int = 0,  // in days of the calendar
  last_written: Int = 0,
  last_signed_in: Int = 0,
}

fn Diary.today(self) -> Int {
  max(@last_written, List.filled_by(@clock, date => date % 7).count(weekday => weekday < 5))
}

fn Diary.is_off(self, person: Person, day: Int) -> Bool {
  @bookings.any(
    it => it.days.has(day) and (it.whose is :everyones or it.whose.name == "{person.name}s")
  )
}

// More than any estimate here could use up.
fn Diary.working_days(self, person: Person) -> List<Int> {
  List.filled_by(40, i => @today() + i).filter(day => not @is_off(person, day))
}

fn Diary.client(self, person: Person) -> TestClient { @people[Int(person)].0 }
fn Diary.id_of(self, person: Person) -> Text { @people[Int(person)].1 }

test "the server agrees with a plain diary" (steps: Steps, is_padded: Bool) with scenarios {
  set_time_limit(120s)
  compare_after_each(steps, is_padded)
}

test "the server agrees with the diary through weeks that are full of time off" with scenarios {
  set_time_limit(120s)
  compare_after_each(
    [
      :book(:anns, 1, 4), :book(:everyones, 2, 1), :book(:bos, 0, 2), :post(:search, 2),
      :move_clock(2), :hand_over(:search, :bo), :move_clock(-1), :book(:bos, -1, 1),
      :post_tomorrow(:billing, 0), :hand_over(:billing, :ann), :cancel(:anns), :book(:bos, 1, 3),
      :both_almost_done_tomorrow, :move_clock(4), :tick(:billing), :hand_over(:search, :lea),
      :restart, :both_almost_done_tomorrow, :book(:everyones, 1, 2), :move_clock(3),
      :cancel(:everyones), :post(:search, 0), :drop_task(:billing),
    ],
    is_padded: each(false, true),
  )
}

test "the server agrees with the diary however a booking's ends are moved" with scenarios {
  set_time_limit(120s)
  compare_after_each(
    [
      :move_clock(1),
      :book(:anns, 3, 1),
      :book(:anns, 0, 2),
      :move_clock(each(0, 1, 2)),
      :change(:anns, each(-1, 0, 1), each(-2, -1, 0, 1, 2)),
      :move_clock(-1),
      :move_clock(1),
      :post_tomorrow(:search, 2),
    ],
    is_padded: false,
  )
}

fn compare_after_each(steps: [Step], is_padded: Bool) {
  play(() => {
    var diary = Diary {
      people: [joined_with_id("ann"), joined_with_id("bo"), joined_with_id("lea", :lead)],
      pages: [],
    }

    days_left: DaysLeft = if is_padded { 20 } else { 1 }
    for owner in [Person.ann, :bo] {
      id = start_task(diary.client(owner), "A task", 1, days_left)
      diary.pages.push(Page {
        id,
        owner,
        posts: [Said { day: 0, days_left, finish: days_left, author: owner }],
      })
    }

    for step in steps {
      diary.follow(step)
      diary.compare()
    }
  })
}

fn Diary.follow(edit self, step: Step) {
  match step {
    :post(job, days_left) => @post(job, @today(), days_left)
    :post_tomorrow(job, days_left) => {
      @pass_days(1)
      @post(job, @today(), days_left)
    }
    :post_for_yesterday(job) => @post(job, @today() - 1, 9)
    :both_almost_done_tomorrow => {
      @pass_days(1)
      for job in Job.all { @post(job, @today(), 2) }
    }
    :drop_task(job) => @drop_task(job)
    :hand_over(job, person) => @hand_over(job, person)
    :tick(job) => @tick(job)
    :undo(job) => @undo(job)
    :book(whose, start, length) => @book(whose, List.filled_by(length, i => @today() + start + i))
    :change(whose, first_by, last_by) => @change(whose, first_by, last_by)
    :cancel(whose) => @cancel(whose)
    :move_clock(days) => @pass_days(max(days, -@clock))
    :restart => {
      kill()
      start([])
    }
  }
}

fn Diary.pass_days(edit self, days: Int) {
  was_today = @today()
  move_clock(24h * days)
  @clock += days
  for job in Job.all {
    @pages[Int(job)] = @with_days_ended(@pages[Int(job)], was_today)
  }

  // A session ends after 30 days.
  if @clock - @last_signed_in > 20 {
    for person in Person.all { @people[Int(person)].0 = signed_in(person.name) }
    @last_signed_in = @clock
  }
}

// Setting the clock back may have reopened some days instead.
fn Diary.with_days_ended(self, take page: Page, was_today: Int) -> Page {
  page.missing.retain(day => day < @today())
  page.off.retain(day => day < @today())
  for day in was_today..@today() {
    if page.latest().day == day or page.latest().days_left == 0 { continue }
    if @is_off(page.owner, day) { page.off.push(day) } else { page.missing.push(day) }
  }

  page
}

fn Diary.book(edit self, whose: Whose, days: List<Int>) {
  dates = days.map(day => workdays.date_of(march(1) + day))
  (first, last) = (dates[0], dates[dates.size - 1])
  reply = match whose {
    :everyones => @client(:lea).post_call(Server.time_off.book_holiday("Fair", first, last))
    :anns => @client(:ann).post_call(Server.time_off.book_leave(@id_of(:ann), first, last))
    :bos => @client(:lea).post_call(Server.time_off.book_leave(@id_of(:bo), first, last))
  }

  is_taken = @bookings.any(it => it.whose == whose and it.days.any(day => days.has(day)))
  is_allowed = days[0] >= @today() and not is_taken
  expect reply.status() < 500 and (reply.status() == 200) == is_allowed
  if not is_allowed { return }
  @bookings.push(Booked { id: reply.text_at(""), whose, days })
  @last_written = @today()
}

// Moves each end of the latest such booking by so many weekdays.
fn Diary.change(edit self, whose: Whose, first_by: Int, last_by: Int) {
  (at, today) = (@bookings.find_last_where(it => it.whose == whose) else return, @today())
  Booked { id, days: had, .. } = copy @bookings[at]
  (old_first, old_last) = (had.first() else return, had.last() else return)
  (first, last) = (old_first + first_by, old_last + last_by)
  reply = @client(if whose is :anns { :ann } else { :lea }).post_call(
    Server.time_off.change(
      Seen.of(BookedDates { id, first: march(1) + old_first, last: march(1) + old_last }),
      workdays.date_of(march(1) + first),
      workdays.date_of(march(1) + last),
    )
  )

  days = List.filled_by(max(0, last - first + 1), i => first + i)
  is_taken =
    @bookings.any(it => it.id != id and it.whose == whose and it.days.any(day => days.has(day)))
  keeps_closed_days = days.filter(day => day < today) == had.filter(day => day < today)
  is_allowed = old_last >= today and not days.is_empty() and keeps_closed_days and not is_taken
  expect reply.status() < 500 and (reply.status() == 200) == is_allowed
  if not is_allowed { return }
  @bookings[at].days = days
  @last_written = today
}

// Cancels the latest such booking.
fn Diary.cancel(edit self, whose: Whose) {
  (at, today) = (@bookings.find_last_where(it => it.whose == whose) else return, @today())
  Booked { id, days, .. } = copy @bookings[at]
  seen = BookedDates {
    id,
    first: march(1) + (days.first() else 0),
    last: march(1) + (days.last() else 0),
  }

  reply = @client(:lea).post_call(Server.time_off.cancel(Seen.of(seen)))
  is_allowed = days.any(day => day >= today)
  expect reply.status() < 500 and (reply.status() == 200) == is_allowed
  if not is_allowed { return }
  @bookings[at].days.retain(day => day < today)
  @last_written = today
}

// The owner posts, or corrects the post that the day already has.
fn Diary.post(edit self, job: Job, day: Int, days_left: DaysLeft) {
  page = copy @pages[Int(job)]
  (owner, date) = (@client(page.owner), march(1) + day)
  replaced = page.posts.first_where(post => post.day == day)
  reply = match replaced {
    some(was) => owner.post_call(
      Server.standup.correct(page.id, date, Edit.of(entry(was.days_left), entry(days_left)))
    )
    none => owner.post_call(Server.standup.post(page.id, date, entry(days_left)))
  }

  is_allowed = day == @today() and (replaced is none or replaced?.author == page.owner)
  expect reply.status() < 500 and (reply.status() == 200) == is_allowed
  is_dropped = days_left == 0 and replaced?.is_dropped == true
  if is_allowed {
    finish = if days_left == 0 { day } else { @working_days(page.owner)[days_left] }
    @write(job, Said { day, days_left, finish, author: page.owner, is_dropped })
  }
}

fn Diary.drop_task(edit self, job: Job) {
  (page, day) = (copy @pages[Int(job)], @today())
  dropping = Server.standup.drop_task(page.id, march(1) + day, entry(0).sentence)
  (reply, latest) = (@client(page.owner).post_call(dropping), page.latest())
  is_allowed = latest.days_left > 0 and (latest.day < day or latest.author == page.owner)
  expect reply.status() < 500 and (reply.status() == 200) == is_allowed
  if is_allowed {
    @write(job, Said { day, days_left: 0, finish: day, author: page.owner, is_dropped: true })
  }
}

fn Diary.write(edit self, job: Job, said: Said) {
  @pages[Int(job)].posts.retain(post => post.day != said.day)
  @pages[Int(job)].posts.push(said)
  @last_written = said.day
}

fn Diary.hand_over(edit self, job: Job, person: Person) {
  (page, lead) = (copy @pages[Int(job)], @client(:lea))
  closed = lead.send(Server.closed_tasks.latest())
  hand_task_over(lead, page.id, from: @id_of(page.owner), to: @id_of(person))
  @pages[Int(job)].owner = person
  @last_written = @today()
  expect lead.send(Server.closed_tasks.latest()) == closed
}

fn Diary.tick(edit self, job: Job) {
  (page, today) = (copy @pages[Int(job)], @today())
  topic = Topic {
    id: page.id,
    owner_id: @id_of(page.owner),
    finish: march(1) + page.finish(),
    slip: page.slip(),
  }

  reply = @client(:lea).post_call(Server.agenda.tick_off(Seen.of(topic), "Keep going."))
  is_allowed = page.is_slipping() or page.is_stuck() or page.is_well_ahead()
  expect reply.status() < 500 and (reply.status() == 200) == is_allowed
  if not is_allowed { return }
  @pages[Int(job)].discussions.push(Discussed {
    day: today,
    finish: page.finish(),
    owner: page.owner,
  })

  @last_written = today
}

fn Diary.undo(edit self, job: Job) {
  (page, lead) = (copy @pages[Int(job)], @client(:lea))
  discussed = page.discussions.last() else return
  discussions = fetch_card(lead, page.id).discussions
  reply = lead.post_call(Server.agenda.undo(page.id, discussions[discussions.size - 1].id))
  expect reply.status() < 500 and (reply.status() == 200) == (discussed.day == @today())
  if discussed.day == @today() { _ = @pages[Int(job)].discussions.pop() }
}

fn Diary.compare(self) {
  for person in Person.all {
    off = @client(person).send(Server.time_off.own_days_off())
    coming = List.filled_by(40, i => @today() + i)
    expect coming.filter(day => not off.has(march(1) + day)) == @working_days(person)
  }

  for page in @pages {
    for person in Person.all {
      shown = @client(person).send(Server.task_details.get(page.id))
      card = shown.card
      expect shown.today - march(1) == @today()
      expect card.posts.map(it => (it.day - march(1), it.days_left, it.is_dropped, copy it.author))
        == page.posts.map(it => (it.day, it.days_left, it.is_dropped, Text(it.author.name)))
      expect card.progress.slip == page.slip()
      expect card.progress.missing.map(day => day - march(1)) == page.missing
      expect card.progress.off.map(day => day - march(1)) == page.off
      expect card.progress.quiet_days == page.quiet_days()
      expect card.progress.almost_done_days == page.almost_done_days()
      expect card.posts.map(it => it.day + it.days_left + it.days_off - march(1))
        == page.posts.map(it => it.finish)
      is_away = page.latest().days_left > 0 and @is_off(page.owner, @today())
      expect card.back_on.map(day => day - march(1))
        == if is_away { @working_days(page.owner).first() } else { none }
      expect card.discussions.map(discussion => discussion.note is not none)
        == page.discussions.map(discussion => person is :lea or person == discussion.owner)
    }
  }

  current = @client(:lea).send(Server.agenda.current())
  slipping = @pages.filter(page => page.is_slipping())
  quiet = @pages.filter(page => page.quiet_days() > 0)
  expect current.to_discuss.map(it => copy it.id).sorted() == slipping.map(it => copy it.id)
  expect current.quiet.map(it => copy it.id).sorted() == quiet.map(it => copy it.id)

  stuck = @pages.filter(page => page.is_stuck()).sorted_by(page => -page.almost_done_days())
  expect current.stuck.map(it => (copy it.id, it.progress.almost_done_days))
    == stuck.map(it => (copy it.id, it.almost_done_days()))

  ahead = @pages.filter(page => page.is_well_ahead()).sorted_by(page => page.slip())
  expect current.well_ahead.map(it => (copy it.id, it.progress.slip))
    == ahead.map(it => (copy it.id, it.slip()))

  listed = @client(:ann).send(Server.closed_tasks.latest())
  closed = @pages.filter(page => page.latest().days_left == 0)
  expect listed.map(it => (copy it.id, copy it.closed_by)).sorted()
    == closed.map(it => (copy it.id, Text(it.latest().author.name)))
  for page in closed {
    took: Int? = if page.latest().is_dropped { none } else { page.took() }
    expect listed.any(row => row.id == page.id and row.took == took)
  }
}
