// The dialogs in which a manager adds and edits a horse.
import calls
import editing { Draft }
import text_search
import widgets/combobox
import widgets/dialog
import ../../share/yard { Coat, Horse, HorseId }
import ../../src/horses { ListedHorse }
import ../../src/people
import ../../src/recalls
import ./layout { Field }
import ./recall_list { RecallList, save_label }

pub view NewHorseDialog(herd: List<ListedHorse>, on.close) {
  var draft = Draft<Horse>.blank()

  <dialog.Dialog aria-label="Add a horse" on.close={on.close()}>
    <h2>"Add a horse"</h2>
    <form
      edits={edit @draft}
      key={1}
      on.submit={
        _ = await Server.horses.add(form)
        on.close()
      }
    >
      <HorseFields horse={edit @draft} others={herd}/>
      <footer>
        <button type="button" on.click={on.close()}>"Cancel"</button>
        <button class="primary">"Add"</button>
      </footer>
    </form>
  </dialog.Dialog>
}

pub view HorseEditor(listed: ListedHorse, herd: List<ListedHorse>, on.close) {
  var draft = Draft.of(listed.horse)
  live foreseen = Server.recalls.for_horse(listed.id, @draft.value())
  live kept = calls.keep_previous(@foreseen)
  live shown = @kept.value else []

  <dialog.Dialog aria-label="Edit a horse" on.close={on.close()}>
    <h2>"Edit {listed.horse.name}"</h2>
    <form
      edits={edit @draft}
      key={listed.id}
      on.submit={
        await Server.horses.update(listed.id, @shown, form)
        on.close()
      }
    >
      <HorseFields horse={edit @draft} others={herd.filter(other => other.id != listed.id)}/>
      <label><input type="checkbox" checked={edit @draft.has_left}/>"Has left the stable"</label>
      <RecallList recalls={@shown}/>
      <footer>
        <button type="button" on.click={on.close()}>"Cancel"</button>
        <button class="primary">{save_label(@shown)}</button>
      </footer>
    </form>
  </dialog.Dialog>
}

view HorseFields(edit horse: Draft<Horse>, others: List<ListedHorse>) {
  live everyone = Server.people.list()

  <div class="field-pair">
    <Field label="Name" value={edit @horse.name} required autofocus autocomplete="off"/>
    <label>
      "Coat"
      <select value={edit @horse.coat}>
        for coat in Coat.all { <option value={coat.name}>{coat.label}</option> }
      </select>
    </label>
  </div>
  if @everyone is some(owners) {
    <label>
      "Owner"
      <select value={edit @horse.owner_id} required>
        <option value="">"Choose…"</option>
        for person in owners { <option value={person.id}>{person.name}</option> }
      </select>
    </label>
  }
  <label>
    <input type="checkbox" checked={edit @horse.needs_company}/>
    "Panics when alone, and needs company"
  </label>
  <EnemyPicker enemies={edit @horse.enemies} others={others}/>
  <Field label="Note" value={edit @horse.note} placeholder="Rugs, muzzle, hard to catch…"/>
}

view EnemyPicker(edit enemies: Draft<List<HorseId>>, others: List<ListedHorse>) {
  var typed = ""
  live picked = @enemies.value() else []
  live matches = others.filter(other => {
    not other.horse.has_left and text_search.contains(other.horse.name, @typed)
  })

  fn choose(options: List<combobox.Option>) {
    @enemies.set(others.filter(other => options.has(as_option(other))).map(other => other.id))
  }

  <div class="field">
    <label for="enemies">"Fights with"</label>
    <combobox.MultiSelect
      id="enemies"
      form-part={edit @enemies}
      form-problem={
        if not @typed.is_blank() { "Pick the horse from the list, or clear this field." }
      }
      placeholder="Type a horse's name"
      chosen={others.filter(other => @picked.has(other.id)).map(as_option)}
      options={@matches.map(as_option)}
      on.search={@typed = value}
      on.change={choose(value)}
    />
  </div>
}

fn as_option(listed: ListedHorse) -> combobox.Option {
  combobox.Option { value: "{Int(listed.id)}", label: listed.horse.name }
}
