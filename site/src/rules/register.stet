// The logbook as flat rows, for its table and for a spreadsheet.
import csv
import fields
import time
import ./days { Day }
import ./logbook { DefectId }
import ./observatory { Observatory }

pub data Row {
  id: DefectId,
  ticket: Text,
  equipment: Text,
  defect: Text,
  status: Text,
  reported: time.Date,
  first_due: time.Date?,
  due: time.Date?,
  extensions: Int,
}

pub Row is fields.Fields

pub fn rows(site: Observatory, today: Day) -> List<Row> {
  List.filled_by(site.logbook.defects.size, id => {
    defect = site.logbook.defects[id]
    Row {
      id,
      ticket: defect.report.ticket,
      equipment: site.plant.part_name(defect.report.part),
      defect: defect.report.title,
      status: defect.standing(today).label,
      reported: days.date(defect.report.date),
      first_due: defect.deferrals.first().map(first => days.date(first.until)),
      due: defect.due().map(due => days.date(due)),
      extensions: defect.extensions,
    }
  })
}

pub fn as_csv(rows: [Row]) -> Text {
  var writer = csv.Writer.for_people(',')
  writer.write_row([
    "ticket", "equipment", "defect", "status", "reported", "first due", "last due", "extensions",
  ])
  for row in rows {
    dates = [some(row.reported), row.first_due, row.due].map(date => if date is some(known) {
      "{known}"
    } else {
      ""
    })

    writer.write_row(
      [row.ticket, row.equipment, row.defect, row.status] + dates + ["{row.extensions}"]
    )
  }

  // Excel needs this mark to read the text as UTF-8.
  "\u{feff}{writer.take_text()}"
}
