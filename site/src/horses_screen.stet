// Every horse, with what another owner should know before booking beside it.
import fields
import icons { Icon }
import extra/data_table
import ../../src/account
import ../../src/horses { ListedHorse }
import ../../share/yard { HorseId }
import ./horse_forms { HorseEditor, NewHorseDialog }
import ./horse_mark { HorseMark }
import ./layout { Shell }

// What the table searches and sorts by.
data HorseRow { id: Int, name: Text, owner: Text, company: Text, enemies: Text, note: Text }

HorseRow is fields.Fields

fn HorseRow.new(listed: ListedHorse) -> HorseRow {
  HorseRow {
    id: Int(listed.id),
    name: listed.horse.name,
    owner: listed.owner,
    company: if listed.horse.needs_company { "Needs company" } else { "Fine alone" },
    enemies: listed.enemy_names.join(", "),
    note: if listed.horse.has_left { "Has left the stable" } else { listed.horse.note },
  }
}

view HorsesScreen() at "/horses" in Shell {
  live herd = await Server.horses.list()
  live me = await Server.account.me()
  var is_adding = false

  <title>"Horses"</title>
  <header>
    <hgroup>
      <h1>"Horses"</h1>
      <p>"Who needs company, and who has to be kept apart."</p>
    </hgroup>
    if @me.is_manager {
      <button class="primary" on.click={@is_adding = true}>
        <Icon name={icons.plus}/>
        "Add a horse"
      </button>
    }
  </header>
  if @herd.is_empty() {
    <p class="empty">"No horses have been listed yet."</p>
  } else {
    <HorseTable herd={@herd} may_edit={@me.is_manager}/>
  }
  if @is_adding {
    <NewHorseDialog herd={@herd} on.close={@is_adding = false}/>
  }
}

view HorseTable(herd: List<ListedHorse>, may_edit: Bool) {
  var edited_id: HorseId? = none
  live columns = [
    data_table.column("name", "Horse"),
    data_table.column("owner", "Owner"),
    data_table.column("company", "Company"),
    data_table.column("enemies", "Fights with"),
    data_table.column("note", "Note", sortable: false),
    data_table.actions_column("Actions"),
  ]
  live rows = herd.sorted_by(listed => listed.horse.has_left).map(listed => HorseRow(listed))
  live table = data_table.table(@rows, row => "{row.id}", @columns, is_paged: false)

  <data_table.Search table={@table} label="Search the horses"/>
  <data_table.Table table={@table} label="Horses">
    view cell(row, field) {
      listed = herd.first_where(it => Int(it.id) == row.id) else return
      match field {
        "name" => <a class="horse-link" href="/horses/{row.id}">
          <HorseMark horse={listed.horse}/>
        </a>
        "company" => <span
          class={if listed.horse.needs_company { "badge warning" } else { "muted" }}
        >
          {row.company}
        </span>
        "actions" => if may_edit {
          <button
            class="ghost small"
            aria-label="Edit {row.name}"
            on.click={@edited_id = listed.id}
          >
            "Edit"
          </button>
        }
        else => "{@table.cell_text(row, field)}"
      }
    }
  </data_table.Table>
  if herd.first_where(it => it.id == @edited_id) is some(edited) {
    <HorseEditor key={edited.id} listed={edited} herd={herd} on.close={@edited_id = none}/>
  }
}
