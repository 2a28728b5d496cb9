// The paddocks, which a manager adds and edits.
import calls
import editing { Draft }
import icons { Icon }
import time
import widgets/dialog
import ../../share/yard { Paddock, Yard }
import ../../src/account
import ../../src/horses
import ../../src/paddocks { ListedPaddock }
import ../../src/periods
import ../../src/recalls
import ../../src/time_zone
import ./layout { Field, Shell }
import ./period_dialog { PeriodDialog }
import ./period_list { PeriodList }
import ./recall_list { RecallList, save_label }
import ./time_zone_form { TimeZoneForm }

view PaddocksScreen() at "/paddocks" in Shell {
  live listed = await Server.paddocks.list()
  live yard = await Server.horses.in_yard()
  live me = await Server.account.me()
  live liftable = await Server.periods.liftable()
  live zone = await Server.time_zone.current()
  var is_adding = false

  <title>"Paddocks"</title>
  <header>
    <h1>"Paddocks"</h1>
    if @me.is_manager {
      <button class="primary" on.click={@is_adding = true}>
        <Icon name={icons.plus}/>
        "Add a paddock"
      </button>
    }
  </header>
  if @listed.is_empty() { <p class="empty">"No paddocks have been listed yet."</p> }
  <ul class="list paddocks">
    for row in @listed {
      <PaddockRow
        yard={@yard}
        today={@zone.now.date}
        row={row}
        may_edit={@me.is_manager}
        liftable={@liftable}
      />
    }
  </ul>
  if @me.is_manager {
    <section>
      <h2>"The stable's clock"</h2>
      <TimeZoneForm setting={@zone}/>
    </section>
  }
  if @is_adding { <NewPaddockDialog on.close={@is_adding = false}/> }
}

view PaddockRow(
  yard: Yard,
  today: time.Date,
  row: ListedPaddock,
  may_edit: Bool,
  liftable: List<Text>,
) {
  var is_editing = false
  var is_closing = false

  paddock = row.paddock

  <li>
    <div>
      <strong>{paddock.name}</strong>
      <small>
        "Holds {paddock.capacity.with_noun("horse", "horses")}"
        if not paddock.note.is_blank() { " · {paddock.note}" }
      </small>
    </div>
    if paddock.is_closed { <span class="badge warning">"Closed"</span> }
    if may_edit {
      <button aria-label="Close {paddock.name} for a while" on.click={@is_closing = true}>
        "Close for a while"
      </button>
      <button aria-label="Edit {paddock.name}" on.click={@is_editing = true}>"Edit"</button>
    }
    <PeriodList yard={yard} subject={:paddock(row.id)} liftable={liftable}/>
    if @is_closing {
      <PeriodDialog
        yard={yard}
        subject={:paddock(row.id)}
        today={today}
        on.close={@is_closing = false}
      />
    }
    if @is_editing {
      <PaddockEditor row={row} on.close={@is_editing = false}/>
    }
  </li>
}

view NewPaddockDialog(on.close) {
  var draft = Draft<Paddock>.blank()

  <dialog.Dialog aria-label="Add a paddock" on.close={on.close()}>
    <h2>"Add a paddock"</h2>
    <form
      edits={edit @draft}
      key={1}
      on.submit={
        _ = await Server.paddocks.add(form)
        on.close()
      }
    >
      <PaddockFields paddock={edit @draft}/>
      <footer>
        <button type="button" on.click={on.close()}>"Cancel"</button>
        <button class="primary">"Add"</button>
      </footer>
    </form>
  </dialog.Dialog>
}

view PaddockEditor(row: ListedPaddock, on.close) {
  var draft = Draft.of(row.paddock)
  live foreseen = Server.recalls.for_paddock(row.id, @draft.value())
  live kept = calls.keep_previous(@foreseen)
  live shown = @kept.value else []

  <dialog.Dialog aria-label="Edit a paddock" on.close={on.close()}>
    <h2>"Edit {row.paddock.name}"</h2>
    <form
      edits={edit @draft}
      key={row.id}
      on.submit={
        await Server.paddocks.update(row.id, @shown, form)
        on.close()
      }
    >
      <PaddockFields paddock={edit @draft}/>
      <label>
        <input type="checkbox" checked={edit @draft.is_closed}/>"Closed until further notice"
      </label>
      <RecallList recalls={@shown}/>
      <footer>
        <button type="button" on.click={on.close()}>"Cancel"</button>
        <button class="primary">{save_label(@shown)}</button>
      </footer>
    </form>
  </dialog.Dialog>
}

view PaddockFields(edit paddock: Draft<Paddock>) {
  <Field label="Name" value={edit @paddock.name} required autofocus autocomplete="off"/>
  <Field label="Most horses at once" type="number" value={edit @paddock.capacity} required/>
  <Field label="Note" value={edit @paddock.note} placeholder="Shelter, grazing, footing…"/>
}
