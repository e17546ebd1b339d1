// Reads pasted cells or CSV into rows. A line is always a line of the text, and a row takes one or
// more of them. Nothing here looks at the logbook.
import csv
import time
import ./columns { DateChoice, Layout }
import ./days { Day }
import ./ditto
import ./intake { Slip }
import ./mentions { Mention }
import ./words { tidy }

// The lines that a row was read from.
pub data Span { first: Int, last: Int }

pub data Row { span: Span, slip: Slip }
pub data Sheet { layout: Layout, rows: List<Row> }
pub data Unreadable { message: Text }

pub fn read(text: Str, dates: DateChoice?, today: Day) -> Sheet {
  read_table(text, dates, today) catch e {
    match e {
      Unreadable(unreadable) => fail unreadable
      csv.ParseError(error) => fail Unreadable {
        message: "That can't be read as a table: {error}.",
      }
    }
  }
}

fn read_table(text: Str, dates: DateChoice?, today: Day) -> Sheet {
  separator = csv.guess_separator(text)
  if ditto.first_line(text, Char(separator)) is some(line) {
    fail Unreadable {
      message: "The quote on line {line} looks like a ditto mark. Write the words out instead.",
    }
  }

  var reader = csv.reader(text, separator)
  headings: List<Text> = if reader.next() { reader.row } else { [] }
  if columns.repeated(headings) is some(heading) {
    fail Unreadable {
      message: "The heading “{heading}” appears twice. Rename or remove one of them.",
    }
  }

  layout = Layout(headings, dates)
  if layout.equipment_at is none or layout.defect_at is none {
    fail Unreadable {
      message: "The first line has to name the columns, with “equipment” and “defect” among them.",
    }
  }

  var rows = List<Row>()
  while reader.next() {
    if reader.row.size != headings.size {
      fail csv.ParseError { line: reader.line, kind: :wrong_cell_count }
    }

    if reader.row.all(cell => cell.is_blank()) { continue }
    date = cell_at(layout.date_at, reader.row)
    slip = Slip {
      ticket: cell_at(layout.ticket_at, reader.row),
      equipment: Mention { name: cell_at(layout.equipment_at, reader.row) },
      title: cell_at(layout.defect_at, reader.row),
      date: if date.is_empty() { days.date(today) } else { time.Date.parse(date) },
    }

    line_breaks = reader.row.sum(cell => cell.bytes.count(byte => byte == '\n'))
    rows.push(Row { span: Span { first: reader.line, last: reader.line + line_breaks }, slip })
  }

  Sheet { layout, rows }
}

fn cell_at(column: Int?, cells: [Text]) -> Text { tidy(cells[column else return ""]) }
