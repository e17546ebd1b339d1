// The nights ahead, and every defect that has ever been reported.
import browser
import icons { Icon }
import time
import extra/data_table { DataTable }
import ./outlook { Outlook }
import ./queue_screen
import ../desk
import ../rules/days
import ../rules/logbook { DefectId }
import ../rules/register
import ../screens

fn open(id: DefectId) {
  screens.go_to(:queue)
  queue_screen.pick(id)
}

fn shown(date: time.Date?) -> Text { days.short((date else return "").day_number(), desk.today) }

pub view LogbookScreen() {
  live rows = register.rows(desk.site, desk.today)
  live columns = [
    data_table.column("ticket", "Ticket"),
    data_table.column("equipment", "Equipment", cell_class: "wrap"),
    data_table.column("defect", "Defect", cell_class: "wrap"),
    data_table.column("status", "Status", filter: true),
    data_table.column("reported", "Reported"),
    data_table.column("first_due", "First due"),
    data_table.column("due", "Last due"),
    data_table.column("extensions", "Extensions"),
  ]
  live table = data_table.table(@rows, row => "{row.id}", @columns)

  <header class="screen-header">
    <div>
      <h2>"The nights ahead"</h2>
      <p>
        "A deferral returns to the queue at 08:00 on its date, and its temporary measure stops counting."
      </p>
    </div>
  </header>
  <Outlook on.pick={open(value)}/>
  <header class="screen-header"><h2>"Every defect"</h2></header>
  <div class="panel">
    <DataTable table={@table} label="Defects" empty="No defects have been reported.">
      view cell(row, field) {
        match field {
          "ticket" => <button class="link" on.click={open(row.id)}>{row.ticket}</button>
          "reported" => "{shown(row.reported)}"
          "first_due" => "{shown(row.first_due)}"
          "due" => "{shown(row.due)}"
          else => "{@table.cell_text(row, field)}"
        }
      }
      view buttons() {
        <button
          on.click={Files.download(File([register.as_csv(@table.matching_rows())], "logbook.csv"))}
        >
          <Icon name={icons.download}/>"Download CSV"
        </button>
      }
    </DataTable>
  </div>
}
