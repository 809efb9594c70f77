// Where a lead says when the team's day ends.
import calls { Edit }
import text_search
import widgets/combobox
import widgets/toasts
import ../../src/time_zone

const max_suggestions = 8

pub view TimeZoneForm(saved: Text) {
  var typed = saved
  live zones = Server.time_zone.choices()
  live matches = suggestions(@zones else [], @typed)

  <form
    class="card"
    on.submit={
      _ = await Server.time_zone.change(Edit.of(saved, @typed))
      toasts.show("The time zone has been saved.", kind: :success)
    }
  >
    <label>
      "Time zone"
      <combobox.Combobox
        text={@typed}
        options={@matches}
        mode={:auto_highlight}
        placeholder="Type a city"
        on.input={@typed = value}
        on.pick={@typed = value}
      >
        view row(zone) { {zone} }
      </combobox.Combobox>
    </label>
    <p class="muted">"Each day's posts close at midnight there, for the whole team."</p>
    <footer><button>"Save time zone"</button></footer>
  </form>
}

fn suggestions(zones: [Text], typed: Str) -> List<Text> {
  wanted = typed.replace(" ", "_")
  var matches = zones.filter(zone => text_search.contains(zone, wanted))
  matches.truncate(max_suggestions)
  matches
}
