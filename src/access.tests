import calls { Edit }
import server/access_test { Customer }
import server/request_search
import server/scenarios { TestClient, anonymous, wait }
import server/two_worlds
import ../share/workdays
import ./agenda
import ./main { play }
import ./people
import ./scenes {
  book_own_leave, booking_as_seen, correct_estimate, entry, fetch_card, first_topic, hand_task_over,
  invitation_from_admin, joined, joined_with_id, post_estimate, signed_in, slipped_task, start_task,
  topic_of,
}
import ./standup
import ./time_off
import ./time_zone

// This finds each export by itself, and fails if one lets a member change what's another's or use
// what's only for leads. The exceptions are what the whole team is meant to see.
test "each route keeps users apart" with scenarios {
  set_time_limit(5m)
  access_test.run(play, set_up_users, [
    :shared("/_calls/reset/*"),
    :shared_input("/_calls/standup/*", "day"),
    :shared("/_calls/team/*"),
    :shared("/_calls/closed_tasks/latest"),
    :shared("/_calls/task_details/get"),
    :shared("/_calls/time_off/upcoming"),
    :shared_reply("/_calls/time_off/own_days_off"),  // A holiday is everyone's.
  ])
}

test "no request breaks a rule or panics" (seed: request_search.Seed) with scenarios {
  set_time_limit(5m)
  request_search.run(play, seed, set_up_search)
}

// The first test lets a `:shared` route send anything. These play a scene twice, changing only a
// secret, and fail if any route then sends an outsider something different.
test "another member can't tell whether a discussion has a note" with scenarios {
  set_time_limit(5m)
  two_worlds.run(play, worlds => {
    (lead, bo) = (signed_in("admin"), joined("bo"))
    own_id = start_task(bo, "Billing", 1, 5)
    _ = slipped_task(joined("ann"))
    topic = first_topic(lead)
    _ = worlds.secretly_either(
      owner: lead,
      outsiders: [bo, anonymous()],
      () => lead.post_call(Server.agenda.tick_off(topic, "Ann has been unwell.")),
      () => lead.post_call(Server.agenda.tick_off(topic, none)),
    )
    post_estimate(bo, own_id, 2, 4)
    correct_estimate(bo, own_id, 2, 4, 5)
    _ = start_task(bo, "Exports", 2, 1)
    _ = book_own_leave(bo, 8, 9)
  })
}

test "a task's new owner can't tell whether its last owner got a note" with scenarios {
  set_time_limit(5m)
  two_worlds.run(play, worlds => {
    (lead, (ann, ann_id), (bo, bo_id)) =
      (signed_in("admin"), joined_with_id("ann"), joined_with_id("bo"))
    id = slipped_task(ann)
    topic = first_topic(lead)
    _ = worlds.secretly_either(
      owner: ann,
      outsiders: [bo],
      () => lead.post_call(Server.agenda.tick_off(topic, "Ann has been unwell.")),
      () => lead.post_call(Server.agenda.tick_off(topic, none)),
    )
    hand_task_over(lead, id, from: ann_id, to: bo_id)
    wait(24h)
    post_estimate(bo, id, 3, 4)
    correct_estimate(bo, id, 3, 4, 5)
    _ = start_task(bo, "Exports", 3, 1)
    _ = book_own_leave(bo, 8, 9)
  })
}

test "only a lead can tell what a member's email address is" with scenarios {
  set_time_limit(5m)
  two_worlds.run(play, worlds => {
    (admin, bo) = (signed_in("admin"), joined("bo"))
    own_id = start_task(bo, "Billing", 1, 5)
    wait(24h)
    _ = worlds.secretly_either(
      owner: admin,
      outsiders: [bo, anonymous()],
      () => admin.post_call(Server.people.invite("Ann", "ann@example.com", :member)),
      () => admin.post_call(Server.people.invite("Ann", "amy@example.com", :member)),
    )
    post_estimate(bo, own_id, 2, 5)
    _ = book_own_leave(bo, 8, 9)
    for outsider in [copy bo, anonymous()] {
      _ = outsider.post_call(Server.agenda.tick_off(first_topic(admin), none))
    }
  })
}

// List what a lower role may use after `except`, so that a route that's added later is refused too.
const only_for_admins = """
  /_calls/people/* except /_calls/people/list /_calls/people/invite /_calls/people/withdraw
  /_calls/people/set_disabled
  """

const only_for_the_team = """
  /_calls/* except /_calls/account/sign_in /_calls/reset/* /_calls/session /_calls/sign_out
  """

// This is called for each of two users, on one server. If the test can't make an export work, it
// prints a line to add here, and a release waits for that.
fn set_up_users(name: Str) -> Customer {
  (user, signed_out, admin) = (joined(name), joined("old-{name}"), signed_in("admin"))
  expect signed_out.post("/_calls/sign_out", "").status() == 204
  (lead, (leaver, leaver_id)) = (joined("lead-{name}", :lead), joined_with_id("left-{name}", :lead))
  do_some_work(name, user, admin)
  _ = leaver.send(Server.standup.add_task(today_for(leaver), "Left by {name}", entry(2)))
  Customer {
    people: [user],
    staff: [copy admin, copy lead],
    staff_only: [
      "/_calls/agenda/*", "/_calls/people/*", "/_calls/time_zone/change",
      "/_calls/time_zone/choices", "/_calls/time_off/book_holiday",
    ],
    refused: [(signed_out, only_for_the_team), (lead, only_for_admins)],
    leavers: [(leaver, admin.new_call(Server.people.set_disabled(leaver_id, true)))],
  }
}

// With a withdrawal in its set-up, the access test no longer tries all that a leaver could do.
fn set_up_search(name: Str) -> Customer {
  (customer, admin) = (set_up_users(name), signed_in("admin"))
  ((_, withdrawn_id), (_, waiting_id)) =
    (invitation_from_admin("gone-{name}"), invitation_from_admin("new-{name}", :lead))
  admin.send(Server.people.withdraw(withdrawn_id))
  admin.send(Server.people.set_role(waiting_id, :member))
  customer
}

// Sends the requests that the tests couldn't make up, since they need today's date or a slip.
fn do_some_work(name: Str, member: TestClient, lead: TestClient) {
  said = entry(2, "{name} is nearly there.")
  ids = [1, 2, 3].map(
    n => member.send(Server.standup.add_task(today_for(member), "{name} {n}", said))
  )
  wait(24h)
  for id in ids[..2] {
    member.send(Server.standup.post(id, today_for(member), said))
  }

  _ = member.send(Server.standup.add_task(today_for(member), "{name} 4", said))
  owner_id = fetch_card(member, ids[0]).owner_id
  _ = lead.send(Server.time_zone.change(Edit.of("UTC", "UTC")))
  for id in ids[..2] {
    // By now the test may have had a lead move the first user's holiday onto this estimate.
    topic = topic_of(fetch_card(member, id))
    lead.send(Server.agenda.tick_off(topic, "Keep going."))
  }

  today = today_for(member)
  (soon, later) = (workdays.date_of(today + 3), workdays.date_of(today + 9))
  bookings = [soon, later].map(day => member.send(Server.time_off.book_leave(owner_id, day, day)))
  member.send(Server.time_off.cancel(booking_as_seen(member, bookings[0])))
  member.send(Server.time_off.change(booking_as_seen(member, bookings[1]), soon, soon))
  _ = lead.send(Server.time_off.book_holiday("A holiday", later, later))

  discussion = copy fetch_card(member, ids[1]).discussions[0]
  lead.send(Server.agenda.undo(ids[1], discussion.id))
}

fn today_for(member: TestClient) -> Workday { member.send(Server.standup.mine()).today }
