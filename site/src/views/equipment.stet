// The table of equipment, where a part can be renamed, or removed if nothing refers to it.
import fields
import icons { Icon }
import extra/data_table { DataTable }
import widgets/dialog
import ../desk
import ../rules/faults { depends_on }
import ../rules/plant { Part, PartId }

data Row { id: PartId, name: Text, needed_by: Text, open_defects: Text }
Row is fields.Fields

fn row_for(part: Part) -> Row {
  functions = desk.plant.functions.filter(function => depends_on(function, part.id, desk.faults))
  open = desk.logbook.defects.filter(defect => defect.is_open() and defect.report.part == part.id)
  Row {
    id: part.id,
    name: part.name,
    needed_by: functions.map(function => function.name).join(", "),
    open_defects: open.map(defect => defect.report.ticket).join(", "),
  }
}

fn remove(row: Row) {
  desk.change((edit site, _) => site.remove_part(row.id), _ => "removing {row.name}")
}

pub view Equipment() {
  var renaming: Part? = none
  live rows = desk.plant.parts.map(row_for)
  live columns = [
    data_table.column("name", "Equipment", cell_class: "wrap"),
    data_table.column("needed_by", "Needed by", cell_class: "wrap"),
    data_table.column("open_defects", "Open defects", cell_class: "wrap"),
    data_table.actions_column("Actions", width: 104),
  ]
  live table = data_table.table(@rows, row => "{row.id}", @columns, default_sort: "name")

  <header class="screen-header"><h2>"Equipment"</h2></header>
  <div class="panel">
    <DataTable
      table={@table}
      label="Equipment"
      empty="Equipment appears here once a function or a defect names it."
    >
      view cell(row, field) {
        if field == "actions" {
          <button
            class="ghost icon small"
            aria-label="Rename {row.name}"
            on.click={@renaming = Part { id: row.id, name: row.name }}
          >
            <Icon name={icons.pencil}/>
          </button>
          if not desk.site.refers_to(row.id) {
            <button class="ghost icon small" aria-label="Remove {row.name}" on.click={remove(row)}>
              <Icon name={icons.trash}/>
            </button>
          }
        } else {
          "{@table.cell_text(row, field)}"
        }
      }
    </DataTable>
  </div>
  if @renaming is some(part) {
    <Rename key={part.id} part={part} on.close={@renaming = none}/>
  }
}

view Rename(part: Part, on.close) {
  var name = copy part.name
  live is_taken = desk.plant.find_part(@name) is some(other) and other != part.id
  live is_gone = not desk.plant.parts.has(part)

  fn save() {
    (shown, wanted) = (copy part, copy @name)
    if desk.change(
      (edit site, _) => site.plant.rename_part(shown, wanted),
      _ => "renaming {shown.name} to {desk.plant.part_name(shown.id)}",
    ) {
      on.close()
    }
  }

  <dialog.Dialog aria-label="Rename equipment" on.close={on.close()}>
    <form on.submit={save()}>
      <h2>"Rename equipment"</h2>
      <label>"New name" <input autofocus value={edit @name}/></label>
      if @is_gone {
        <p class="danger" role="alert">"Another tab has renamed or removed {part.name}."</p>
      } else if @is_taken {
        <p class="danger" role="alert">"Other equipment has that name."</p>
      }
      <footer>
        <button type="button" on.click={on.close()}>"Cancel"</button>
        <button class="primary" disabled={@is_gone or @is_taken or @name.is_blank()}>
          "Rename"
        </button>
      </footer>
    </form>
  </dialog.Dialog>
}
