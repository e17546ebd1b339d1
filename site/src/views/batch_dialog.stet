// The button and the dialog for deferring all that can wait.
import fields
import icons { Icon }
import time
import extra/data_table
import widgets/dialog
import ../decisions
import ../desk
import ../rules/batch { Batch, Mistake }
import ../rules/days
import ../rules/logbook { DefectId }
import ../rules/queue { Entry }
import ../rules/sighting { Sighting }

data Row { id: DefectId, ticket: Text, equipment: Text, title: Text, has_measure: Bool }

Row is fields.Fields

fn row_of(seen: Sighting) -> Row {
  report = seen.defect.report
  Row {
    id: seen.id,
    ticket: report.ticket,
    equipment: seen.equipment,
    title: report.title,
    has_measure: seen.defect.measure_on(desk.today) is not none,
  }
}

pub view DeferAll(queued: [Entry], on.deferred: List<DefectId>) {
  live candidates = batch.candidates(queued, desk.today)

  // The list stays as it was opened, so nothing joins it unseen or leaves it unexplained.
  var listed: List<Sighting>? = none

  fn open() {
    @listed = @candidates.map(entry => Sighting.of(entry.id, entry.defect, desk.plant))
  }

  if not @candidates.is_empty() {
    <button class="small defer-all" on.click={open()}>
      <Icon name={icons.calendar_clock}/>"Defer all that can wait"
    </button>
  }
  if @listed is some(listed) {
    <BatchDialog
      listed={listed}
      on.deferred={
        @listed = none
        on.deferred(value)
      }
      on.close={@listed = none}
    />
  }
}

view BatchDialog(listed: [Sighting], on.deferred: List<DefectId>, on.close) {
  claim never uses decisions.defer_batch except [send]

  var until: time.Date? = days.date(desk.today).plus_days(7)
  var reason = ""
  var mistake: Mistake? = none
  var rows = listed.map(seen => row_of(seen))
  live columns = [
    data_table.column("ticket", "Ticket", sortable: false),
    data_table.column("equipment", "Equipment", sortable: false, cell_class: "wrap"),
    data_table.column("title", "Defect", sortable: false, cell_class: "wrap"),
  ]

  // Every row is on the one page.
  live query = data_table.Query { page_size: listed.size }
  live table = data_table.table(@rows, row => "{row.id}", @columns, @query, selectable: true)

  task tick_all { @table.select_all() }

  fn send() {
    ticked = listed.filter(seen => @table.selected.has("{seen.id}"))
    outcome = decisions.defer_batch(Batch { ticked, until: @until, reason: @reason }) catch found {
      @mistake = found
      return
    }

    on.deferred(outcome.deferred)
  }

  <dialog.AlertDialog
    class="wide-dialog"
    aria-label="Defer all that can wait"
    on.close={on.close()}
  >
    <form class="batch" novalidate on.submit={send()}>
      <h2>"Defer all that can wait"</h2>
      <data_table.Table
        table={@table}
        label="Defects that can wait"
        cards={false}
        style.max-height="45dvh"
      >
        view cell(row, field) {
          "{@table.cell_text(row, field)}"
          if field == "title" and row.has_measure {
            <small class="warning">
              "It has a temporary measure, and has to be decided by itself."
            </small>
          }
        }
      </data_table.Table>
      <div class="terms">
        <label>
          "Until" <input type="date" min="{days.date(desk.today + 1)}" value={edit @until}/>
        </label>
        <label>
          "Reason" <input autofocus placeholder="Why they have to wait" value={edit @reason}/>
        </label>
      </div>
      if @mistake is some(mistake) { <p class="danger" role="alert">{mistake.message}</p> }
      <footer>
        <span class="muted ticked">"{@table.selected.size} of {listed.size} ticked"</span>
        <button type="button" on.click={on.close()}>"Cancel"</button>
        <button class="primary">"Defer these"</button>
      </footer>
    </form>
  </dialog.AlertDialog>
}
