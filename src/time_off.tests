import calls { Seen }
import tasks
import test_tabs { BrowserTab, css }
import server/scenarios {
  TestClient, anonymous, becomes_true, kill, move_clock, start, stored_rows, wait,
}
import ../share/workdays { march }
import ./main { play }
import ./people
import ./scenes {
  add_holiday, book_own_leave, booking_as_seen, in_march, invitation_from_admin, joined,
  joined_with_id, move_booking, signed_in,
}

with scenarios

fn listed(reader: TestClient) -> List<Text> {
  reader.send(Server.time_off.upcoming()).bookings.map(it => {
    "{it.name} {workdays.date_of(it.first)} {workdays.date_of(it.last)}"
  })
}

const has_closed_day = "That includes a day whose stand-up has closed."
const overlaps_leave = "That overlaps leave that's already booked."
const too_far = "That ends more than 365 days after today's stand-up."

test "a bad booking is refused whole, and only a lead can book for others" {
  play(() => {
    ((ann, ann_id), bo, lea) = (joined_with_id("Ann"), joined("Bo"), joined("Lea", :lead))
    wait(24h)
    expect lea.send(Server.time_off.book_leave(ann_id, in_march(1), in_march(3))) fails e
      and e.message == has_closed_day
    expect stored_rows("bookings").is_empty()
    _ = lea.send(Server.time_off.book_leave(ann_id, in_march(2), in_march(3)))

    expect book_own_leave(ann, 3, 4) fails e and e.message == overlaps_leave
    expect book_own_leave(ann, 6, 7) fails e and e.message == "There's no weekday in those dates."
    expect book_own_leave(ann, 10, 9) fails e and e.message == "The last day is before the first."
    next_year = in_march(1, year: 2028)
    expect ann.send(Server.time_off.book_leave(ann_id, next_year, in_march(2, year: 2028))) fails e
      and e.message == too_far
    _ = ann.send(Server.time_off.book_leave(ann_id, next_year, next_year))

    for booking in bo.send(Server.time_off.upcoming()).bookings {
      expect not booking.may_cancel
      expect bo.send(Server.time_off.cancel(booking_as_seen(bo, booking.id))) fails e
        and e.kind is :forbidden
    }

    expect bo.send(Server.time_off.book_leave(ann_id, in_march(9), in_march(9))) fails e
      and e.kind is :forbidden
    expect add_holiday(bo, "Bo Day", 9, 9) fails e and e.kind is :forbidden
    expect listed(bo) == ["Ann 2027-03-02 2027-03-03", "Ann 2028-03-01 2028-03-01"]
    expect listed(anonymous()) fails e and e.kind is :signed_out
  })
}

test "only bookings of the same kind and person clash, and only on a weekday" {
  play(() => {
    (ann, bo, lead) = (joined("Ann"), joined("Bo"), signed_in("admin"))
    _ = (book_own_leave(ann, 6, 12), book_own_leave(ann, 4, 7), book_own_leave(bo, 1, 31))
    id = add_holiday(lead, "Founders' Day", 5, 5)
    expect add_holiday(lead, "Spring", 1, 12) fails e
      and e.message == "That overlaps another holiday."
    expect book_own_leave(ann, 1, 31) fails e and e.message == overlaps_leave
    expect ann.send(Server.time_off.cancel(booking_as_seen(ann, id))) fails e
      and e.kind is :forbidden
    expect listed(ann) == [
      "Bo 2027-03-01 2027-03-31", "Ann 2027-03-04 2027-03-05",
      "Founders' Day 2027-03-05 2027-03-05", "Ann 2027-03-08 2027-03-12",
    ]
  })
}

test "a last date that's too far ahead is refused even if it's on a weekend" {
  play(() => {
    (ann, ann_id) = joined_with_id("Ann")
    wait(4 * 24h)
    [friday, saturday, sunday] = [3, 4, 5].map(day => in_march(day, year: 2028)) else never
    expect ann.send(Server.time_off.book_leave(ann_id, friday, sunday)) fails e
      and e.message == too_far
    _ = ann.send(Server.time_off.book_leave(ann_id, friday, saturday))
    expect listed(ann) == ["Ann 2028-03-03 2028-03-03"]
  })
}

test "the calendar's first and last dates are refused like any others" {
  play(() => {
    (ann, ann_id) = joined_with_id("Ann")
    ends = ["0000-01-01", "9999-12-31"].filter_map(text => time.Date.parse(text))
    for (first, last) in [(ends[0], ends[0]), (ends[0], ends[1]), (ends[1], ends[1])] {
      expect ann.send(Server.time_off.book_leave(ann_id, first, last)) fails e
        and e.kind is :invalid
    }
  })
}

test "cancelling frees the days from today on, and an ended booking leaves the list" {
  play(() => {
    ann = joined("Ann")
    (ended, begun, later) =
      (book_own_leave(ann, 1, 1), book_own_leave(ann, 2, 5), book_own_leave(ann, 8, 9))
    wait(72h)
    expect listed(ann) == ["Ann 2027-03-02 2027-03-05", "Ann 2027-03-08 2027-03-09"]
    gone = booking_as_seen(ann, later)
    for id in [begun, later] { ann.send(Server.time_off.cancel(booking_as_seen(ann, id))) }
    for (id, first, last) in [(ended, 1, 1), (begun, 2, 3)] {
      seen = Seen.of(BookedDates { id, first: march(first), last: march(last) })
      expect ann.send(Server.time_off.cancel(seen)) fails e and e.message.contains("has ended")
    }

    expect ann.send(Server.time_off.cancel(gone)) fails e and e.kind is :not_found
    expect listed(ann).is_empty() and stored_rows("bookings").size == 2
    _ = book_own_leave(ann, 4, 9)
    kill()
    start([])
    expect listed(ann) == ["Ann 2027-03-04 2027-03-09"]
  })
}

test "a lead can't book for someone who isn't on the team, but can cancel a leaver's leave" {
  play(() => {
    ((ann, ann_id), (_, waiting_id), lead) =
      (joined_with_id("Ann"), invitation_from_admin("Bo"), signed_in("admin"))
    id = book_own_leave(ann, 2, 3)
    lead.send(Server.people.set_disabled(ann_id, true))
    for person_id in [ann_id, waiting_id, ""] {
      expect lead.send(Server.time_off.book_leave(person_id, in_march(9), in_march(9))) fails e
        and e.message == "That person isn't on the team."
    }

    lead.send(Server.time_off.cancel(booking_as_seen(lead, id)))
    expect listed(lead).is_empty()
  })
}

test "setting the clock back doesn't reopen the days before a booking or a cancellation" {
  play(() => {
    ann = joined("Ann")
    id = book_own_leave(ann, 15, 15)
    wait(24h)
    if each(false, true) {
      ann.send(Server.time_off.cancel(booking_as_seen(ann, id)))
    } else {
      _ = book_own_leave(ann, 9, 9)
    }

    move_clock(-24h)
    expect book_own_leave(ann, 1, 1) fails e and e.message == has_closed_day
  })
}

test "of several people who book or cancel the same days at once, only one is saved" {
  play(() => {
    simulate(only: [], () => {
      (ann, ann_id) = joined_with_id("Ann")
      callers = [copy ann, signed_in("admin")]
      bookings = tasks.map_index(2, i => {
        callers[i].post_call(Server.time_off.book_leave(ann_id, in_march(2 + i), in_march(3 + i)))
      })

      expect bookings.count(reply => reply.status() == 200) == 1
      expect bookings.count(reply => reply.contains("overlaps leave")) == 1

      id = copy ann.send(Server.time_off.upcoming()).bookings[0].id
      cancelling = Server.time_off.cancel(booking_as_seen(ann, id))
      cancellations = tasks.map_index(2, i => callers[i].post_call(cancelling))
      expect cancellations.map(reply => reply.status()).sorted() == [200, 404]
    })
  })
}

// ## Changing a booking

fn save(person: TestClient, seen: Seen<BookedDates>, first: Int, last: Int) {
  person.send(Server.time_off.change(seen, in_march(first), in_march(last)))
}

fn offers(reader: TestClient) -> List<(Bool, Bool)> {
  reader.send(Server.time_off.upcoming()).bookings.map(it => (it.may_change, it.may_cancel))
}

const frees_closed_day = "That leaves out a day whose stand-up has closed. Those have to stay."

const out_of_date =
  "That booking has been changed or cancelled since you opened this form. Close it and look again."

test "a change puts new dates in the place of the old, and they last through a restart" {
  play(() => {
    (ann, bo) = (joined("Ann"), joined("Bo"))
    move_booking(ann, book_own_leave(ann, 8, 12), 15, 17)
    expect listed(bo) == ["Ann 2027-03-15 2027-03-17"]
    kill()
    start([])
    expect listed(bo) == ["Ann 2027-03-15 2027-03-17"] and stored_rows("bookings").size == 1
  })
}

test "a bad change is refused and changes nothing, but a booking doesn't overlap itself" {
  play(() => {
    ann = joined("Ann")
    (id, _) = (book_own_leave(ann, 3, 5), book_own_leave(ann, 10, 12))
    (seen, rows, next_year) =
      (booking_as_seen(ann, id), stored_rows("bookings"), in_march(1, year: 2028))
    expect save(ann, seen, 3, 10) fails e and e.message == overlaps_leave
    expect save(ann, seen, 6, 7) fails e and e.message == "There's no weekday in those dates."
    expect save(ann, seen, 5, 4) fails e and e.message == "The last day is before the first."
    expect ann.send(Server.time_off.change(seen, next_year, next_year)) fails e
      and e.message == too_far
    ends = ["0000-01-01", "9999-12-31"].filter_map(text => time.Date.parse(text))
    for (first, last) in [(ends[0], ends[0]), (ends[0], ends[1]), (ends[1], ends[1])] {
      expect ann.send(Server.time_off.change(seen, first, last)) fails e and e.kind is :invalid
    }

    expect stored_rows("bookings") == rows
    save(ann, seen, 4, 9)
    expect listed(ann) == ["Ann 2027-03-04 2027-03-09", "Ann 2027-03-10 2027-03-12"]

    wait(24h)
    expect move_booking(ann, id, 1, 9) fails e and e.message == has_closed_day
    ann.send(Server.time_off.change(booking_as_seen(ann, id), next_year, next_year))
    expect listed(ann) == ["Ann 2027-03-10 2027-03-12", "Ann 2028-03-01 2028-03-01"]
  })
}

test "a booking that has begun keeps just its closed days, and one that has ended can't change" {
  play(() => {
    ann = joined("Ann")
    id = book_own_leave(ann, 2, 5)
    wait(72h)
    expect move_booking(ann, id, 1, 5) fails e and e.message == has_closed_day
    for (first, last) in [(3, 5), (4, 5), (8, 9), (2, 2)] {
      expect move_booking(ann, id, first, last) fails e and e.message == frees_closed_day
    }

    for last in [5, 9, 4] { move_booking(ann, id, 2, last) }
    expect listed(ann) == ["Ann 2027-03-02 2027-03-04"]
    move_booking(ann, id, 2, 3)
    expect listed(ann).is_empty() and stored_rows("bookings").size == 1

    ended = Seen.of(BookedDates { id, first: march(2), last: march(3) })
    expect save(ann, ended, 2, each(3, 5)) fails e and e.message.contains("has ended")
  })
}

test "only a lead can change a holiday or another's leave, and only its dates change" {
  play(() => {
    (ann, bo, lea) = (joined("Ann"), joined("Bo"), joined("Lea", :lead))
    (founders, leave) = (add_holiday(lea, "Founders' Day", 5, 5), book_own_leave(ann, 8, 9))
    expect offers(bo) == [(false, false), (false, false)]
    expect offers(ann) == [(false, false), (true, true)]
    expect offers(lea) == [(true, true), (true, true)]
    for id in [copy founders, copy leave] {
      expect move_booking(bo, id, 15, 15) fails e and e.kind is :forbidden
      expect save(anonymous(), booking_as_seen(bo, id), 15, 15) fails e and e.kind is :signed_out
    }

    expect move_booking(ann, founders, 15, 15) fails e and e.kind is :forbidden
    _ = add_holiday(lea, "Fair", 12, 12)
    expect move_booking(lea, founders, 8, 12) fails e
      and e.message == "That overlaps another holiday."
    move_booking(lea, founders, 8, 8)
    move_booking(lea, leave, 8, 12)
    expect listed(bo) == [
      "Founders' Day 2027-03-08 2027-03-08",
      "Ann 2027-03-08 2027-03-12",
      "Fair 2027-03-12 2027-03-12",
    ]
  })
}

test "a disabled person's leave can only be cancelled" {
  play(() => {
    ((ann, ann_id), lea) = (joined_with_id("Ann"), joined("Lea", :lead))
    id = book_own_leave(ann, 8, 10)
    lea.send(Server.people.set_disabled(ann_id, true))
    expect offers(lea) == [(false, true)]
    for last in [9, 10, 11] {
      expect move_booking(lea, id, 8, last) fails e and e.message.contains("can only be cancelled")
    }

    expect listed(lea) == ["Ann 2027-03-08 2027-03-10"]
    lea.send(Server.time_off.cancel(booking_as_seen(lea, id)))
    expect listed(lea).is_empty()
  })
}

test "a change from a form that's out of date is refused, unless it has the saved dates" {
  play(() => {
    (ann, lea) = (joined("Ann"), joined("Lea", :lead))
    id = book_own_leave(ann, 8, 10)
    stale = booking_as_seen(ann, id)
    save(lea, stale, 8, 10)
    save(lea, stale, 8, 12)
    for last in [10, 11] {
      expect save(ann, stale, 8, last) fails e and e.message == out_of_date
    }

    save(ann, stale, 6, 14)
    expect listed(ann) == ["Ann 2027-03-08 2027-03-12"]

    // Cancelling one that has begun leaves its closed days behind.
    wait(8 * 24h)
    fresh = booking_as_seen(ann, id)
    lea.send(Server.time_off.cancel(booking_as_seen(lea, id)))
    expect save(ann, fresh, 8, 12) fails e and e.message == out_of_date
    expect listed(ann).is_empty()
  })
}

test "setting the clock back doesn't reopen the days before a change" {
  play(() => {
    ann = joined("Ann")
    id = book_own_leave(ann, 1, 2)
    wait(24h)
    move_booking(ann, id, 1, 3)
    move_clock(-24h)
    expect move_booking(ann, id, 2, 3) fails e and e.message == frees_closed_day
  })
}

test "of two changes at once to one booking, or onto one day, only one is saved" {
  is_same_booking = each(true, false)
  play(() => {
    simulate(only: [], () => {
      ann = joined("Ann")
      callers = [copy ann, signed_in("admin")]
      forms = [
        booking_as_seen(ann, book_own_leave(ann, 2, 2)),
        booking_as_seen(ann, book_own_leave(ann, 3, 3)),
      ]
      replies = tasks.map_index(2, i => {
        seen = forms[if is_same_booking { 0 } else { i }]
        callers[i].post_call(Server.time_off.change(seen, in_march(8 + i), in_march(9 + i)))
      })

      refusal = if is_same_booking { out_of_date } else { overlaps_leave }
      winner = replies.find_where(reply => reply.status() == 200) else panic("neither was saved")
      expect replies[1 - winner].contains(refusal)
      expect listed(ann).size == 2
        and listed(ann)[1] == "Ann {in_march(8 + winner)} {in_march(9 + winner)}"
    })
  })
}

const has_changed = "That booking has changed since you saw it. Look again."

test "leave or a holiday is only cancelled while it has both of the dates that were shown" {
  play(() => {
    (ann, lea) = (joined("Ann"), joined("Lea", :lead))
    id = if each(false, true) {
      add_holiday(lea, "Fair", 8, 10)
    } else {
      book_own_leave(ann, 8, 10)
    }

    cancelling = Server.time_off.cancel(booking_as_seen(lea, id))
    for (first, last) in [(9, 10), (8, 9), (22, 26)] {
      move_booking(lea, id, first, last)
      rows = stored_rows("bookings")
      expect lea.send(cancelling) fails e and e.message == has_changed
      expect stored_rows("bookings") == rows
    }

    move_booking(lea, id, 8, 10)
    lea.send(cancelling)
    expect stored_rows("bookings").is_empty()
  })
}

test "of a change and a cancellation at once, only one is saved" {
  play(() => {
    simulate(only: [], () => {
      (ann, lead) = (joined("Ann"), signed_in("admin"))
      seen = booking_as_seen(ann, book_own_leave(ann, 8, 10))
      replies = tasks.map_index(2, i => match i {
        0 => ann.post_call(Server.time_off.change(seen, in_march(22), in_march(26)))
        else => lead.post_call(Server.time_off.cancel(seen))
      })

      if replies[0].status() == 200 {
        expect replies[1].contains(has_changed) and listed(ann) == ["Ann 2027-03-22 2027-03-26"]
      } else {
        expect replies.map(reply => reply.status()) == [404, 200] and listed(ann).is_empty()
      }
    })
  })
}

// ## Through the page

fn book_in(tab: BrowserTab, form: Str, first: Str, last: Str) {
  tab.type(css("form[name=book-{form}] [name=first]"), first)
  tab.type(css("form[name=book-{form}] [name=last]"), last)
  tab.click(css("form[name=book-{form}] button"))
}

fn rows_in(tab: BrowserTab) -> List<Text> { tab.texts(css("tbody tr > :nth-child(-n + 3)")) }

test "a member is told why leave is refused, books it, and cancels it" with test_tabs {
  set_time_limit(120s)
  play(() => {
    tab = joined("Ann").open_tab("/")
    tab.click("Time off")
    expect tab.is_visible("No leave or holiday is coming up.")
    expect not tab.is_visible("Book holiday") and tab.count(css("form select")) == 0
    book_in(tab, "leave", "2027-03-06", "2027-03-07")
    expect tab.is_visible("There's no weekday in those dates.")
    expect tab.value("First day") == "2027-03-06" and tab.value("Last day") == "2027-03-07"

    book_in(tab, "leave", "2028-01-03", "2028-01-04")
    expect tab.value("First day") == ""
    book_in(tab, "leave", "2027-03-03", "2027-03-09")
    next_year: List<Text> = ["Ann", "Mon, Jan 3, 2028", "Tue, Jan 4, 2028"]
    expect rows_in(tab) == ["Ann", "Wed, Mar 3", "Tue, Mar 9"] + next_year

    for answer in ["Keep it", "Cancel it"] {
      tab.click("Cancel Ann's leave from Wed, Mar 3")
      tab.click(answer)
    }

    expect rows_in(tab) == next_year
  })
}

test "a lead books a holiday and another's leave, which a member can only see" with test_tabs {
  set_time_limit(120s)
  play(() => {
    (_, bo, lea) = (joined("Ann"), joined("Bo"), joined("Lea", :lead))
    tab = lea.open_tab("/time-off")
    tab.type("Who's away?", "Ann")
    book_in(tab, "leave", "2027-03-03", "2027-03-04")
    book_in(tab, "leave", "2027-03-04", "2027-03-04")
    tab.type("Its name", "é".repeat(81))
    book_in(tab, "holiday", "2027-03-02", "2027-03-02")
    expect tab.is_visible("Name the holiday, in up to 80 characters.")
    tab.type("Its name", "Founders' Day")
    tab.click("Book holiday")
    expect tab.texts(css("tbody button"))
      == ["Change", "Cancel", "Change", "Cancel", "Change", "Cancel"]

    other = bo.open_tab("/time-off")
    expect rows_in(other) == [
      "Founders' Day Holiday", "Tue, Mar 2", "Tue, Mar 2",
      "Ann", "Wed, Mar 3", "Thu, Mar 4",
      "Lea", "Thu, Mar 4", "Thu, Mar 4",
    ]
    expect other.count(css("tbody button")) == 0
    expect not anonymous().open_tab("/time-off").screen().contains("Founders")
  })
}

fn dates_in(tab: BrowserTab) -> List<Text> {
  ["first", "last"].map(name => tab.value(css("dialog [name={name}]")))
}

fn save_in(tab: BrowserTab, first: Str, last: Str) {
  tab.type(css("dialog [name=first]"), first)
  tab.type(css("dialog [name=last]"), last)
  tab.click("Save the dates")
}

fn is_changing(tab: BrowserTab) -> Bool { tab.count(css("form[name=change-booking]")) > 0 }

test "the form opens with a booking's dates, says why it's refused, and saves" with test_tabs {
  set_time_limit(120s)
  play(() => {
    (ann, bo) = (joined("Ann"), joined("Bo"))
    _ = (book_own_leave(ann, 3, 5), book_own_leave(ann, 10, 12))
    (tab, other) = (ann.open_tab("/time-off"), bo.open_tab("/time-off"))
    tab.click("Change Ann's leave from Wed, Mar 3")
    expect dates_in(tab) == ["2027-03-03", "2027-03-05"]
    save_in(tab, "2027-03-03", "2027-03-10")
    expect tab.is_visible(overlaps_leave) and dates_in(tab) == ["2027-03-03", "2027-03-10"]
    tab.click("Close")

    tab.click("Change Ann's leave from Wed, Mar 10")
    expect dates_in(tab) == ["2027-03-10", "2027-03-12"]
    tab.click("Save the dates")
    expect not is_changing(tab)

    tab.click("Change Ann's leave from Wed, Mar 3")
    expect dates_in(tab) == ["2027-03-03", "2027-03-05"]
    tab.set_network(:lost_reply(1))
    save_in(tab, "2027-03-04", "2027-03-09")
    wait(10s)
    expect not is_changing(tab)
    for reader in [tab, other] {
      expect rows_in(reader)
        == ["Ann", "Thu, Mar 4", "Tue, Mar 9", "Ann", "Wed, Mar 10", "Fri, Mar 12"]
    }
  })
}

test "an open form is refused once someone else has changed or cancelled it" with test_tabs {
  set_time_limit(120s)
  play(() => {
    (ann, lea) = (joined("Ann"), joined("Lea", :lead))
    (id, label) = (book_own_leave(ann, 8, 10), "Change Ann's leave from Mon, Mar 8")
    (tab, leads) = (ann.open_tab("/time-off"), lea.open_tab("/time-off"))
    for reader in [copy tab, copy leads] { reader.click(label) }
    if each(false, true) { tab.type(css("dialog [name=last]"), "2027-03-11") }
    save_in(leads, "2027-03-08", "2027-03-12")
    wait(3s)
    for _ in 0..2 {
      save_in(tab, "2027-03-08", "2027-03-11")
      expect tab.is_visible(out_of_date) and dates_in(tab) == ["2027-03-08", "2027-03-11"]
      expect listed(ann) == ["Ann 2027-03-08 2027-03-12"]
    }

    if each(false, true) { tab.click("Close") } else { tab.reload() }
    tab.click(label)
    expect dates_in(tab) == ["2027-03-08", "2027-03-12"]
    lea.send(Server.time_off.cancel(booking_as_seen(lea, id)))
    wait(3s)
    save_in(tab, "2027-03-08", "2027-03-11")
    expect tab.is_visible("That booking has already been cancelled.")
    expect dates_in(tab) == ["2027-03-08", "2027-03-11"] and stored_rows("bookings").is_empty()
  })
}

test "a booking that changes while Cancel is asking isn't cancelled" with test_tabs {
  set_time_limit(120s)
  play(() => {
    (ann, lea) = (joined("Ann"), joined("Lea", :lead))
    (id, (first, last)) = (book_own_leave(ann, 8, 10), each((22, 26), (8, 12)))
    tab = lea.open_tab("/time-off")
    is_offline = each(false, true)
    if is_offline {
      tab.set_network(:offline)
    } else {
      tab.click("Cancel Ann's leave from Mon, Mar 8")
    }

    move_booking(ann, id, first, last)
    wait(3s)
    if is_offline { tab.click("Cancel Ann's leave from Mon, Mar 8") }
    tab.click("Cancel it")
    tab.set_network(:ok)
    wait(10s)
    expect listed(ann) == ["Ann {in_march(first)} {in_march(last)}"]
    expect tab.is_visible(has_changed)
    expect rows_in(tab) == ["Ann", "Mon, Mar {first}", "Fri, Mar {last}"]

    tab.click("Cancel Ann's leave from Mon, Mar {first}")
    tab.click("Cancel it")
    expect stored_rows("bookings").is_empty() and not tab.is_visible(has_changed)
  })
}

test "a leaver's leave stops offering Change" with test_tabs {
  set_time_limit(120s)
  play(() => {
    ((ann, ann_id), lea) = (joined_with_id("Ann"), joined("Lea", :lead))
    _ = book_own_leave(ann, 8, 10)
    tab = lea.open_tab("/time-off")
    lea.send(Server.people.set_disabled(ann_id, true))
    expect becomes_true(3s, () => tab.texts(css("tbody button")) == ["Cancel"])
  })
}
