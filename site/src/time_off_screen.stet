// Everyone's leave and the team's holidays, and the forms that book and change them.
import calls
import time
import extra/data_table
import widgets/dialog
import ../../share/workdays { Workday }
import ../../src/account
import ../../src/team
import ../../src/time_off { BookedDates, ListedBooking }
import ./layout { Field, Shell }
import ./wording { short_date }

view TimeOffScreen() at "/time-off" in Shell {
  live upcoming = await Server.time_off.upcoming()
  live is_lead = await Server.account.is_lead()

  // This is a copy, so that the form stays as it opened if someone else changes or cancels it.
  var changing: ListedBooking? = none

  <title>"Time off"</title>
  <header>
    <hgroup>
      <h1>"Time off"</h1>
      <p>"New estimates allow for these days, and no post is due on them"</p>
    </hgroup>
  </header>
  if @upcoming.bookings.is_empty() {
    <p class="empty">"No leave or holiday is coming up."</p>
  } else {
    <BookingTable
      bookings={@upcoming.bookings}
      today={@upcoming.today}
      on.change={@changing = value}
    />
  }
  if @changing is some(changing) {
    <ChangeDialog booking={changing} today={@upcoming.today} on.close={@changing = none}/>
  }
  <div class="columns">
    <section>
      <h2>"Book leave"</h2><LeaveForm own_id={@upcoming.own_id} is_lead={@is_lead}/>
    </section>
    if @is_lead {
      <section><h2>"Book a team holiday"</h2><HolidayForm/></section>
    }
  </div>
}

view BookingTable(bookings: List<ListedBooking>, today: Workday, on.change: ListedBooking) {
  live columns = [
    data_table.column("name", "Who or what"),
    data_table.column("first", "From", searchable: false),
    data_table.column("last", "To", searchable: false),
    data_table.actions_column("Actions", width: 184),
  ]
  live table = data_table.table(bookings, row => row.id, @columns)

  <data_table.DataTable table={@table} label="Bookings">
    view cell(row, field) {
      match field {
        "name" => <span class="row">
          {row.name}
          if row.is_holiday { <span class="badge primary">"Holiday"</span> }
        </span>
        "first" => "{short_date(row.first, today)}"
        "last" => "{short_date(row.last, today)}"
        else => {
          if row.may_change {
            <button
              class="ghost small"
              aria-label="Change {described(row, today)}"
              on.click={on.change(row)}
            >
              "Change"
            </button>
          }
          if row.may_cancel {
            <button
              class="ghost small"
              aria-label="Cancel {described(row, today)}"
              on.click={await cancel(row, today)}
            >
              "Cancel"
            </button>
          }
        }
      }
    }
  </data_table.DataTable>
}

fn described(booking: ListedBooking, today: Workday) -> Text {
  what = if booking.is_holiday { "{booking.name}" } else { "{booking.name}'s leave" }
  "{what} from {short_date(booking.first, today)}"
}

fn dates_of(booking: ListedBooking) -> BookedDates {
  BookedDates { id: booking.id, first: booking.first, last: booking.last }
}

fn cancel(booking: ListedBooking, today: Workday) {
  is_sure = await dialog.confirm(
    "Cancel {described(booking, today)}?",
    detail: "That frees its days from today on. Closed days and posted finish dates stay as they are.",
    accept: "Cancel it",
    decline: "Keep it",
    is_destructive: true,
  )

  // allow(unchecked-edit): `booking` is the row as it was at the press, which is what was asked about.
  if is_sure {
    await Server.time_off.cancel(calls.Seen.of(dates_of(booking)))
  }
}

// It doesn't edit a Draft, which would take in someone else's change where this has to be refused.
// Nor is its typing stored, so that it always opens with the booking's own dates.
view ChangeDialog(booking: ListedBooking, today: Workday, on.close) {
  live title = "Change {described(booking, today)}"
  live decision = calls.deciding_on(dates_of(booking))

  <dialog.Dialog aria-label={@title} on.close={on.close()}>
    <h2>{@title}</h2>
    <form
      name="change-booking"
      data-never-store=""
      on.submit={
        await Server.time_off.change(@decision.seen, form)
        on.close()
      }
    >
      <DateFields first={workdays.date_of(booking.first)} last={workdays.date_of(booking.last)}/>
      <p class="muted">"Closed days and posted finish dates stay as they are."</p>
      <footer>
        <button type="button" on.click={on.close()}>"Close"</button>
        <button class="primary">"Save the dates"</button>
      </footer>
    </form>
  </dialog.Dialog>
}

view LeaveForm(own_id: Text, is_lead: Bool) {
  // allow(unchecked-edit): `own_id` only says whose leave it is, and a booking replaces nothing.
  <form
    class="card"
    name="book-leave"
    on.submit={
      _ = await Server.time_off.book_leave(form)
      form.reset()
    }
  >
    if is_lead {
      <PersonField own_id={own_id}/>
    } else {
      <input type="hidden" name="person_id" value={own_id}/>
    }
    <DateFields/>
    <footer><button class="primary">"Book leave"</button></footer>
  </form>
}

view PersonField(own_id: Text) {
  live own_name = Server.account.my_name()
  live teammates = Server.team.teammates()

  <label>
    "Who's away?"
    <select name="person_id">
      <option value={own_id}>"{@own_name else ""}"</option>
      for teammate in (@teammates else []) if teammate.id != own_id {
        <option value={teammate.id}>{teammate.name}</option>
      }
    </select>
  </label>
}

view HolidayForm() {
  <form
    class="card"
    name="book-holiday"
    on.submit={
      _ = await Server.time_off.book_holiday(form)
      form.reset()
    }
  >
    <Field label="Its name" name="name" required autocomplete="off"/>
    <DateFields/>
    <footer><button>"Book holiday"</button></footer>
  </form>
}

view DateFields(first: time.Date? = none, last: time.Date? = none) {
  <div class="date-fields">
    <Field label="First day" name="first" type="date" value={first} required/>
    <Field label="Last day" name="last" type="date" value={last} required/>
  </div>
}
