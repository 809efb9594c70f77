// Renaming a task, handing it over and dropping it, each in a dialog.
import editing { Draft }
import icons { Icon }
import widgets/dialog
import ../../share/task_card { Card }
import ../../share/workdays { Workday }
import ../../src/standup
import ../../src/task_details { Details }
import ../../src/team
import ./layout { Field }

table Action | title: Str {
  rename     | "Rename this task"
  hand_over  | "Hand this task over"
  drop       | "Drop this task"
}

pub view TaskActions(details: Details) {
  var chosen: Action? = none
  live card = details.card

  <div class="row">
    if details.may_rename {
      <button class="ghost" on.click={@chosen = :rename}>
        <Icon name={icons.pencil}/>"Rename"
      </button>
    }
    if details.may_hand_over {
      <button class="ghost" on.click={@chosen = :hand_over}>
        <Icon name={icons.forward}/>"Hand over"
      </button>
    }
    if @card.may_post and @card.progress.status is :open {
      <button class="ghost" on.click={@chosen = :drop}><Icon name={icons.circle_x}/>"Drop"</button>
    }
  </div>
  if @chosen is some(chosen) {
    <dialog.Dialog aria-label={chosen.title} on.close={@chosen = none}>
      <h2>{chosen.title}</h2>
      match chosen {
        :rename => <RenameForm card={@card} on.close={@chosen = none}/>
        :hand_over => <HandOverForm card={@card} on.close={@chosen = none}/>
        :drop => <DropForm card={@card} today={details.today} on.close={@chosen = none}/>
      }
    </dialog.Dialog>
  }
}

view RenameForm(card: Card, on.close) {
  var draft = Draft.of(card.title)

  <form
    edits={edit @draft}
    key={card.id}
    on.submit={
      await Server.task_details.rename(card.id, form)
      on.close()
    }
  >
    <Field label="Task" value={edit @draft} required autofocus/>
    <Buttons accept="Save the name" on.cancel={on.close()}/>
  </form>
}

view HandOverForm(card: Card, on.close) {
  var draft = Draft.of(card.owner_id)
  live teammates = Server.team.teammates()

  <form
    edits={edit @draft}
    key={card.id}
    on.submit={
      await Server.task_details.hand_over(card.id, form)
      on.close()
    }
  >
    <label>
      "Owner"
      <select value={edit @draft} autofocus>
        // The owner may have left, and then isn't among the teammates.
        <option value={card.owner_id}>{card.owner}</option>
        for teammate in (@teammates else []) if teammate.id != card.owner_id {
          <option value={teammate.id}>{teammate.name}</option>
        }
      </select>
    </label>
    <p class="muted">"Its posts and its slip go with it."</p>
    <Buttons accept="Hand it over" on.cancel={on.close()}/>
  </form>
}

view DropForm(card: Card, today: Workday, on.close) {
  <form
    on.submit={
      await Server.standup.drop_task(card.id, today, form)
      on.close()
    }
  >
    <Field label="Why is it being dropped?" name="reason" required autofocus autocomplete="off"/>
    <p class="muted">"This becomes today's post. A new estimate would reopen the task."</p>
    <Buttons accept="Drop it" on.cancel={on.close()}/>
  </form>
}

view Buttons(accept: Str, on.cancel) {
  <footer>
    <button type="button" on.click={on.cancel()}>"Cancel"</button>
    <button class="primary">{accept}</button>
  </footer>
}
