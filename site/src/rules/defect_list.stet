// Reads a list of open defects from a tracker or a spreadsheet. A defect that's left out would make
// a broken part look sound, so a list is loaded only when every row of it is understood.
import csv
import text_search
import time
import ./days { Day }
import ./defects { Defect }
import ./intake { Slip }
import ./logbook { Logbook }
import ./observatory { Observatory }
import ./plant { PartId, Plant, name_key, tidy }

pub type Finding =
  | fresh
  | unknown_equipment
  | known(is_open: Bool)  // It's in the logbook already, and is left as it is.
  | problem(Text)

pub data Row { key line: Int, slip: Slip, finding: Finding }
pub data Unreadable { message: Text }

// The equipment that the crew has chosen for each unknown name, by the name's key.
pub type Matches = Map<Text, Text>

table column_for(heading: Str) -> Str {
  "ticket" or "id" or "folio"       => "ticket"
  "equipment" or "part" or "equipo" => "equipment"
  "defect" or "title" or "description" or "falla" or "descripcion" => "defect"
  "reported" or "date" or "fecha"   => "reported"
  else                              => ""
}

pub fn review(text: Str, matches: Matches, site: Observatory, today: Day) -> List<Row> {
  var trial = copy site
  file_rows(read(text, today), matches, edit trial, today)
}

pub fn Row.is_understood(self) -> Bool { @finding is :fresh | :known(_) }

// The logbook has the slip's defect, and it's open.
spec fn is_on_record(slip: Slip, site: Observatory) -> Bool {
  any defect in site.logbook.defects { defect.is_open() and is_record_of(slip, defect, site.plant) }
}

// The defect is on the slip's equipment. It has the slip's ticket, or else it's open and in the
// same words.
spec fn is_record_of(slip: Slip, defect: Defect, plant: Plant) -> Bool {
  opaque
  slip.is_filed_as(defect, plant)
    or (plant.is_called(defect.report.part, slip.equipment)
      and if slip.ticket.is_empty() {
        defect.is_open() and name_key(defect.report.title) == name_key(slip.title)
      } else {
        defect.report.ticket == slip.ticket
          or text_search.equals_no_case(defect.report.ticket, slip.ticket)
      })
}

proof fn records_are_kept(slip: Slip, was: Observatory, now: Observatory) {
  require now.extends(was) and is_on_record(slip, was)
  claim is_on_record(slip, now)
}

// The plant has the equipment that the slip stands for, or the crew has said that it's new.
spec fn is_vouched_for(slip: Slip, matches: Matches, plant: Plant) -> Bool {
  plant.has_name(with_match(slip, matches).equipment)
    or (matches.get(name_key(slip.equipment)) is some(chosen)
      and name_key(chosen) == name_key(slip.equipment))
}

// The two have one ticket, but aren't in the same words.
fn are_at_odds(one: Slip, other: Slip) -> Bool {
  not one.ticket.is_empty()
    and text_search.equals_no_case(one.ticket, other.ticket)
    and name_key(one.title) != name_key(other.title)
}

spec fn gives_each_defect_its_own_ticket(lines: [(Int, Slip)]) -> Bool {
  opaque
  every at, line in lines {
    every earlier in lines[..at] { not are_at_odds(earlier.1, line.1) }
  }
}

// Returns how many defects were added.
pub fn load(text: Str, matches: Matches, edit site: Observatory, today: Day) -> Int {
  claim if fails { identical(site, old site) } else { site.extends(old site) }
  claim if (old site).is_consistent() { site.is_consistent() }
  claim if succeeds {
    site.logbook.defects.size == (old site).logbook.defects.size + result
  }

  claim if review(text, matches, old site, today) returns rows {
    succeeds == rows.all(row => row.is_understood())
  }

  // The harm: a row is left out, or a misspelled name passes for harmless new equipment.
  claim if succeeds {
    every line in read(text, today) {
      is_on_record(with_match(line.1, matches), site)
        and is_vouched_for(line.1, matches, (old site).plant)
    }
  }

  // Nor do two different defects share one record, where a single repair would close both.
  claim if succeeds { gives_each_defect_its_own_ticket(read(text, today)) }

  var trial = copy site
  rows = file_rows(read(text, today), matches, edit trial, today)
  if not rows.all(row => row.is_understood()) {
    fail Unreadable { message: "Some rows still need attention." }
  }

  site = trial
  rows.count(row => row.finding == :fresh)
}

// Each fresh row is filed before the next is examined, so that a repeated row is noticed.
fn file_rows(
  lines: [(Int, Slip)],
  matches: Matches,
  edit site: Observatory,
  today: Day,
) -> List<Row> {
  claim site.extends(old site)
  claim if (old site).is_consistent() { site.is_consistent() }
  claim site.logbook.defects.size
    == (old site).logbook.defects.size + result.count(row => row.finding == :fresh)
  claim result.size == lines.size
  claim every at, row in result {
    if row.is_understood() {
      is_on_record(with_match(lines[at].1, matches), site)
        and is_vouched_for(lines[at].1, matches, (old site).plant)
    }
  }

  claim if result.all(row => row.is_understood()) { gives_each_defect_its_own_ticket(lines) }

  plant = copy site.plant
  tickets = lines.map(line => line.1.ticket)
  var rows = List<Row>()
  for at, (line, slip) in lines {
    invariant site.extends(old site) and rows.size == at
    invariant if (old site).is_consistent() { site.is_consistent() }
    invariant site.logbook.defects.size
      == (old site).logbook.defects.size + rows.count(row => row.finding == :fresh)
    invariant every done, row in rows {
      if row.is_understood() {
        is_on_record(with_match(lines[done].1, matches), site)
          and is_vouched_for(lines[done].1, matches, plant)
      }
    }

    invariant every done, row in rows {
      if row.is_understood() {
        every earlier in lines[..done] { not are_at_odds(earlier.1, lines[done].1) }
      }
    }

    matched = with_match(slip, matches)
    finding = if line_at_odds(lines[..at], slip) is some(earlier) {
      Finding.problem("Line {earlier} has the same ticket. Give each defect its own, or none.")
    } else {
      examine(matched, not is_recognized(slip, matches, plant), site, today)
    }

    if finding == :fresh {
      spec before = site
      id = matched.file_in(edit site, reserved: tickets) catch _ { panic("its ticket is free") }
      prove is_record_of(matched, site.logbook.defects[id], site.plant)
      prove every done in 0..at {
        if is_on_record(with_match(lines[done].1, matches), before) {
          is_on_record(with_match(lines[done].1, matches), site)
        }
      } by {
        records_are_kept(with_match(lines[done].1, matches), before, site)
      }
    }

    rows.push(Row { line, slip, finding })
  }

  rows
}

fn line_at_odds(earlier: [(Int, Slip)], slip: Slip) -> Int? {
  claim (result is none) == every line in earlier { not are_at_odds(line.1, slip) }

  earlier.first_where(line => are_at_odds(line.1, slip))?.0
}

fn with_match(slip: Slip, matches: Matches) -> Slip {
  Slip { ..slip, equipment: matches.get(name_key(slip.equipment)) else slip.equipment }
}

// A name that's matched to itself is new equipment. Any other match has to be in the plant, which
// another tab may have changed since it was chosen.
fn is_recognized(slip: Slip, matches: Matches, plant: Plant) -> Bool {
  chosen =
    matches.get(name_key(slip.equipment)) else return plant.find_part(slip.equipment) is not none
  name_key(chosen) == name_key(slip.equipment) or plant.find_part(chosen) is not none
}

fn read(text: Str, today: Day) -> List<(Int, Slip)> {
  read_table(text, today) catch e {
    match e {
      Unreadable(unreadable) => fail unreadable
      csv.ParseError(error) => fail Unreadable {
        message: "That can't be read as a table: {error}.",
      }
    }
  }
}

fn read_table(text: Str, today: Day) -> List<(Int, Slip)> {
  var reader = csv.named_reader(text, csv.guess_separator(text))
  reader.rename_columns(heading => column_for(name_key(heading)))
  if not reader.names.has("equipment") or not reader.names.has("defect") {
    fail Unreadable {
      message: "The first line has to name the columns, with “equipment” and “defect” among them.",
    }
  }

  var slips = List<(Int, Slip)>()
  while reader.next() {
    if reader.row.all(cell => cell.is_blank()) { continue }
    date = tidy(reader.get("reported") else "")
    slip = Slip {
      ticket: tidy(reader.get("ticket") else ""),
      equipment: tidy(reader.get("equipment") else ""),
      title: tidy(reader.get("defect") else ""),
      date: if date.is_empty() { days.date(today) } else { time.Date.parse(date) },
    }

    slips.push((reader.line, slip))
  }

  slips
}

fn examine(slip: Slip, is_unknown: Bool, site: Observatory, today: Day) -> Finding {
  claim if result is :fresh | :known(_) { not is_unknown and slip.problem(today) is none }
  claim if result is :known(_) { is_on_record(slip, site) }

  if slip.problem(today) is some(problem) { return :problem(problem) }
  part = site.plant.find_part(slip.equipment)
  match twin_of(slip, part, site.logbook) {
    some(defect) if defect.report.part != part and not is_unknown =>
      :problem("That ticket is already used for {site.plant.part_name(defect.report.part)}.")
    _ if is_unknown => :unknown_equipment
    some(defect) => :known(defect.is_open())
    none => :fresh
  }
}

// The defect that a slip repeats. Without a ticket, that's an open one in the same words.
fn twin_of(slip: Slip, part: PartId?, book: Logbook) -> read Defect? {
  if not slip.ticket.is_empty() { return book.with_ticket(slip.ticket) }
  book.defects.first_where(
    defect => defect.is_open()
      and defect.report.part == part
      and name_key(defect.report.title) == name_key(slip.title)
  )
}
