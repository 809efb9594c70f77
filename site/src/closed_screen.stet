// The tasks that are done or dropped, to look back on.
import locale
import extra/data_table
import ../../src/closed_tasks { ClosedTask }
import ./layout { Shell }
import ./wording { days }

view ClosedScreen() at "/closed" in Shell {
  live closed = await Server.closed_tasks.latest()

  <title>"Closed tasks"</title>
  <header>
    <hgroup>
      <h1>"How long did it really take?"</h1>
      <p>"The latest closed tasks beside their first estimates, in working days"</p>
    </hgroup>
  </header>
  if @closed.is_empty() {
    <p class="empty">"A task is listed here once it's done or dropped."</p>
  } else {
    <ClosedTable closed={@closed}/>
  }
}

view ClosedTable(closed: List<ClosedTask>) {
  live columns = [
    data_table.column("title", "Task"),
    data_table.column("closed_by", "Closed by", filter: true),
    data_table.column("status", "Outcome"),
    data_table.column("closed_on", "Closed on"),
    data_table.column("first_estimate", "First estimate", numeric: true),
    data_table.column("took", "Took", numeric: true),
    data_table.column("slip", "Finished", numeric: true),
  ]
  live table = data_table.table(closed, row => row.id, @columns)

  <data_table.DataTable table={@table} label="Closed tasks">
    view cell(row, field) {
      match field {
        "title" => <a class="row-link" href="/tasks/{row.id}">{row.title}</a>
        "status" => <span class="badge" class.success={row.status is :done}>
          if row.status is :done { "Done" } else { "Dropped" }
        </span>
        "closed_on" => "{locale.date(row.closed_on)}"
        "first_estimate" => "{row.first_estimate.map(days) else "–"}"
        "took" => "{row.took.map(days) else "–"}"
        "slip" => <Lateness slip={row.slip}/>
        else => "{@table.cell_text(row, field)}"
      }
    }
  </data_table.DataTable>
}

view Lateness(slip: Int?) {
  match slip {
    none => "–"
    some(0) => "On time"
    some(late) if late > 0 => <span class="danger">"{days(late)} late"</span>
    some(early) => "{days(-early)} early"
  }
}
