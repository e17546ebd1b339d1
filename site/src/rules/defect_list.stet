// Reads a list of open defects from a tracker or a spreadsheet. A defect that's left out would make
// a broken part look sound, so a list is loaded only when every row of it is understood.
import csv
import time
import ./days { Day }
import ./defects { Defect }
import ./intake { Slip }
import ./logbook { Logbook }
import ./observatory { Observatory }
import ./plant { PartId, Plant, name_key, tidy }

pub type Finding =
  | fresh
  | unknown_equipment
  | known(is_open: Bool)  // It's in the logbook already, and is left as it is.
  | problem(Text)

pub data Row { key line: Int, slip: Slip, finding: Finding }
pub data Unreadable { message: Text }

// The equipment that the crew has chosen for each unknown name, by the name's key.
pub type Matches = Map<Text, Text>

table column_for(heading: Str) -> Str {
  "ticket" or "id" or "folio"       => "ticket"
  "equipment" or "part" or "equipo" => "equipment"
  "defect" or "title" or "description" or "falla" or "descripcion" => "defect"
  "reported" or "date" or "fecha"   => "reported"
  else                              => ""
}

pub fn review(text: Str, matches: Matches, site: Observatory, today: Day) -> List<Row> {
  var trial = copy site
  file_rows(read(text, today), matches, edit trial, today)
}

pub fn Row.is_understood(self) -> Bool { @finding is :fresh | :known(_) }

// Returns how many defects were added.
pub fn load(text: Str, matches: Matches, edit site: Observatory, today: Day) -> Int {
  var trial = copy site
  rows = file_rows(read(text, today), matches, edit trial, today)
  if not rows.all(row => row.is_understood()) {
    fail Unreadable { message: "Some rows still need attention." }
  }

  site = trial
  rows.count(row => row.finding == :fresh)
}

// Each fresh row is filed before the next is examined, so that a repeated row is noticed.
fn file_rows(
  lines: [(Int, Slip)],
  matches: Matches,
  edit site: Observatory,
  today: Day,
) -> List<Row> {
  plant = copy site.plant
  tickets = lines.map(line => line.1.ticket)
  var rows = List<Row>()
  for (line, slip) in lines {
    matched = with_match(slip, matches)
    finding = examine(matched, not is_recognized(slip, matches, plant), site, today)
    if finding == :fresh {
      matched.file_in(edit site, reserved: tickets) catch _ { panic("its ticket is free") }
    }

    rows.push(Row { line, slip, finding })
  }

  rows
}

fn with_match(slip: Slip, matches: Matches) -> Slip {
  Slip { ..slip, equipment: matches.get(name_key(slip.equipment)) else slip.equipment }
}

// A name that's matched to itself is new equipment. Any other match has to be in the plant, which
// another tab may have changed since it was chosen.
fn is_recognized(slip: Slip, matches: Matches, plant: Plant) -> Bool {
  chosen =
    matches.get(name_key(slip.equipment)) else return plant.find_part(slip.equipment) is not none
  name_key(chosen) == name_key(slip.equipment) or plant.find_part(chosen) is not none
}

fn read(text: Str, today: Day) -> List<(Int, Slip)> {
  read_table(text, today) catch e {
    match e {
      Unreadable(unreadable) => fail unreadable
      csv.ParseError(error) => fail Unreadable {
        message: "That can't be read as a table: {error}.",
      }
    }
  }
}

fn read_table(text: Str, today: Day) -> List<(Int, Slip)> {
  var reader = csv.named_reader(text, csv.guess_separator(text))
  reader.rename_columns(heading => column_for(name_key(heading)))
  if not reader.names.has("equipment") or not reader.names.has("defect") {
    fail Unreadable {
      message: "The first line has to name the columns, with “equipment” and “defect” among them.",
    }
  }

  var slips = List<(Int, Slip)>()
  while reader.next() {
    if reader.row.all(cell => cell.is_blank()) { continue }
    date = tidy(reader.get("reported") else "")
    slip = Slip {
      ticket: tidy(reader.get("ticket") else ""),
      equipment: tidy(reader.get("equipment") else ""),
      title: tidy(reader.get("defect") else ""),
      date: if date.is_empty() { days.date(today) } else { time.Date.parse(date) },
    }

    slips.push((reader.line, slip))
  }

  slips
}

fn examine(slip: Slip, is_unknown: Bool, site: Observatory, today: Day) -> Finding {
  if slip.problem(today) is some(problem) { return :problem(problem) }
  part = site.plant.find_part(slip.equipment)
  match twin_of(slip, part, site.logbook) {
    some(defect) if defect.report.part != part and not is_unknown =>
      :problem("That ticket is already used for {site.plant.part_name(defect.report.part)}.")
    _ if is_unknown => :unknown_equipment
    some(defect) => :known(defect.is_open())
    none => :fresh
  }
}

// The defect that a slip repeats. Without a ticket, that's an open one in the same words.
fn twin_of(slip: Slip, part: PartId?, book: Logbook) -> read Defect? {
  if not slip.ticket.is_empty() { return book.with_ticket(slip.ticket) }
  book.defects.first_where(
    defect => defect.is_open()
      and defect.report.part == part
      and name_key(defect.report.title) == name_key(slip.title)
  )
}
