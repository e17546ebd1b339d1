// The dialog for reporting a defect, or correcting one.
import text_search
import widgets/combobox { Combobox }
import widgets/dialog
import ./unsaved
import ../decisions
import ../desk
import ../rules/days
import ../rules/faults { depends_on }
import ../rules/intake { Slip }
import ../rules/logbook { DefectId, Refusal }
import ../rules/mentions { Mention }
import ../rules/plant { quoted_names }

pub view ReportDialog(on.filed: DefectId, on.close) {
  var slip = Slip { date: days.date(desk.today) }
  var problem = ""

  fn file() {
    @problem = @slip.problem(desk.today) else ""
    if not @problem.is_empty() { return }
    written = copy @slip
    id = desk.change(
      (edit site, _) => written.file_in(edit site),
      filed => "the report of {desk.site.name_of(filed)}",
    ) catch refusal {
      @problem = refusal.message
      return
    }

    on.filed(id)
  }

  <SlipDialog
    title="Report a defect"
    verb="Add to the queue"
    slip={edit @slip}
    problem={@problem}
    on.send={file()}
    on.close={on.close()}
  >
    <label>"Ticket, if it has one" <input value={edit @slip.ticket}/></label>
    <label>"Reported on" <input type="date" value={edit @slip.date}/></label>
  </SlipDialog>
}

pub view CorrectionDialog(id: DefectId, initial: Slip, on.close) {
  claim never uses decisions.correct except [save]

  var slip = copy initial
  var problem = ""

  fn save() {
    @problem = @slip.problem(desk.today) else ""
    if @problem.is_empty() and decisions.correct(id, copy @slip) { on.close() }
  }

  <SlipDialog
    title="Correct {initial.ticket}"
    verb="Save"
    slip={edit @slip}
    problem={@problem}
    on.send={save()}
    on.close={on.close()}
  >
    <p class="muted">
      "Changing the equipment ends any deferral or measure, since that was tested for the old one."
    </p>
  </SlipDialog>
}

view SlipDialog(
  title: Str,
  verb: Str,
  edit slip: Slip,
  problem: Str,
  children: view(),
  on.send,
  on.close,
) {
  var first = copy @slip
  live matches = desk.plant.parts
    .map(part => part.name)
    .filter(name => text_search.contains(name, @slip.equipment.name))

  task guard_work {
    run while @slip != @first

    await unsaved.guard()
  }

  fn name_equipment(name: Str) {
    @slip.equipment = Mention { name, meant: desk.plant.find_part(name) }
  }

  <dialog.AlertDialog aria-label={title} on.close={on.close()}>
    <form novalidate on.submit={on.send()}>
      <h2>{title}</h2>
      <div class="field">
        <span>"Equipment"</span>
        <Combobox
          aria-label="Equipment"
          autofocus
          text={@slip.equipment.name}
          options={@matches}
          on.input={name_equipment(value)}
          on.pick={name_equipment(value)}
        >
          view row(name) { {name} }
        </Combobox>
        <small class="muted" id="dependents">{dependents(@slip.equipment)}</small>
      </div>
      <label>"What's wrong" <input value={edit @slip.title}/></label>
      children()
      if not problem.is_empty() { <p class="danger" role="alert">{problem}</p> }
      <footer>
        <button type="button" on.click={on.close()}>"Cancel"</button>
        <button class="primary">{verb}</button>
      </footer>
    </form>
  </dialog.AlertDialog>
}

// A misspelled name would make a vital part look harmless, so the form says what it has matched.
fn dependents(equipment: Mention) -> Text {
  if equipment.is_renamed(desk.plant) { return Refusal.renamed.message }
  if equipment.name.is_blank() { return "It counts as out until the repair is marked done." }
  part = desk.plant.find_part(equipment.name)
    else return "This is new equipment, so no vital function depends on it. Check the spelling."
  functions = desk.plant.functions.filter(function => depends_on(function, part, desk.faults))
  if functions.is_empty() {
    "No vital function depends on it."
  } else {
    "Needed by {quoted_names(functions)}."
  }
}
