// Reads a list of open defects from a tracker or a spreadsheet. A defect that's left out would make
// a broken part look sound, so a list is loaded only when every row of it is understood.
import csv
import text_search
import time
import ./columns { DateChoice, Layout }
import ./days { Day }
import ./defects { Defect }
import ./ditto
import ./intake { Slip }
import ./logbook { DefectId, Logbook }
import ./mentions { Mention }
import ./observatory { Observatory }
import ./plant { PartId, Plant }
import ./words { name_key, tidy }

// What the crew says of a ticket that the list has as open, and that's marked done here.
pub table Ruling | label: Str       | label_for_all: Str {
  reopen         | "Reopen"         | "Reopen all"
  repaired       | "It is repaired" | "All are repaired"
}

pub type Finding =
  | fresh
  | unknown_equipment
  | known  // It's open in the logbook already, and is left as it is.
  | marked_done(DefectId, Ruling?)
  | problem(Text)

// The lines of the list that a row was read from.
pub data Span { first: Int, last: Int }

pub data Row { key span: Span, slip: Slip, finding: Finding }
pub data Review { layout: Layout = Layout {}, rows: List<Row> = [] }
pub data Unreadable { message: Text }

// The equipment that the crew has chosen for each unknown name, by the name's key.
pub type Matches = Map<Text, Text>

// What the crew has told the page about a list.
pub data Answers {
  matches: Matches = Map(),
  rulings: Map<(Text, Text), Ruling> = Map(),
  dates: DateChoice? = none,
}

// A ruling is on a ticket in a row's words, so it doesn't carry over to another report.
fn ruling_key(slip: Slip) -> (Text, Text) { (name_key(slip.ticket), name_key(slip.title)) }

fn Answers.ruling_on(self, slip: Slip) -> Ruling? { try @rulings.get(ruling_key(slip)) }

pub fn Answers.rule_on(edit self, slip: Slip, ruling: Ruling) {
  @rulings[ruling_key(slip)] = ruling
}

// How many defects a list brings to the queue.
pub data Tally { added: Int = 0, reopened: Int = 0 }

pub fn Tally.of(rows: [Row]) -> Tally {
  Tally { added: rows.count(row => row.finding == :fresh), reopened: Set.of(to_reopen(rows)).size }
}

pub fn Tally.total(self) -> Int { @added + @reopened }

pub fn Tally.in_words(self, place: Str = "") -> Text {
  added = "{@added.with_noun("defect")} added{place}"
  if @reopened > 0 { "{added}, and {@reopened} reopened" } else { added }
}

fn to_reopen(rows: [Row]) -> List<DefectId> {
  rows.filter_map(row => if row.finding is :marked_done(id, some(:reopen)) {
    some(id)
  } else {
    none
  })
}

pub fn review(text: Str, answers: Answers, site: Observatory, today: Day) -> Review {
  var trial = copy site
  sheet = read(text, answers.dates, today)
  Review { layout: sheet.layout, rows: file_rows(sheet.lines, answers, edit trial, today) }
}

pub fn Review.is_ready(self) -> Bool {
  @layout.is_settled() and @rows.all(row => row.is_understood())
}

pub fn Row.is_understood(self) -> Bool { @finding is :fresh | :known | :marked_done(_, some(_)) }

// The logbook has the slip's defect, and it's open.
spec fn is_on_record(slip: Slip, site: Observatory) -> Bool {
  any defect in site.logbook.defects { defect.is_open() and is_record_of(slip, defect, site.plant) }
}

// The defect is on the slip's equipment. It has the slip's ticket, or else it's open and in the
// same words.
spec fn is_record_of(slip: Slip, defect: Defect, plant: Plant) -> Bool {
  opaque
  slip.is_filed_as(defect, plant)
    or (plant.is_called(defect.report.part, slip.equipment.name)
      and if slip.ticket.is_empty() {
        defect.is_open() and name_key(defect.report.title) == name_key(slip.title)
      } else {
        defect.report.ticket == slip.ticket
          or text_search.equals_no_case(defect.report.ticket, slip.ticket)
      })
}

// A finding that lets a row be loaded has a record behind it.
spec fn is_borne_out(finding: Finding, slip: Slip, site: Observatory) -> Bool {
  match finding {
    :fresh | :known => is_on_record(slip, site)
    :marked_done(id, _) =>
      site.logbook.defects.get(id) is some(defect) and is_record_of(slip, defect, site.plant)
    else => true
  }
}

proof fn records_are_kept(finding: Finding, slip: Slip, was: Observatory, now: Observatory) {
  require now.extends(was) and is_borne_out(finding, slip, was)
  claim is_borne_out(finding, slip, now)
}

// The crew has given this ruling on a row that stands for the defect.
spec fn is_ruled(
  defect: Defect,
  ruling: Ruling,
  slip: Slip,
  answers: Answers,
  plant: Plant,
) -> Bool {
  answers.ruling_on(slip) == ruling
    and is_record_of(with_match(slip, answers.matches), defect, plant)
}

// The plant has the equipment that the slip stands for, or the crew has said that it's new.
spec fn is_vouched_for(slip: Slip, matches: Matches, plant: Plant) -> Bool {
  plant.has_name(with_match(slip, matches).equipment.name)
    or (matches.get(name_key(slip.equipment.name)) is some(chosen)
      and name_key(chosen) == name_key(slip.equipment.name))
}

// The two have one ticket, but aren't in the same words.
fn are_at_odds(one: Slip, other: Slip) -> Bool {
  not one.ticket.is_empty()
    and text_search.equals_no_case(one.ticket, other.ticket)
    and name_key(one.title) != name_key(other.title)
}

spec fn gives_each_defect_its_own_ticket(lines: [(Span, Slip)]) -> Bool {
  opaque
  every at, line in lines {
    every earlier in lines[..at] { not are_at_odds(earlier.1, line.1) }
  }
}

pub fn load(text: Str, answers: Answers, edit site: Observatory, today: Day) -> Tally {
  claim if fails { identical(site, old site) }
  claim site == Observatory { ..old site, plant: site.plant, logbook: site.logbook }
    and site.plant.extends((old site).plant)
  claim if (old site).is_consistent() { site.is_consistent() }
  claim if succeeds {
    site.logbook.defects.size == (old site).logbook.defects.size + result.added
      and result.added >= 0
  }

  // No defect changes, unless it was done and the crew chose to reopen it.
  claim every id, defect in site.logbook.defects {
    was = (old site).logbook.defects.get(id) else Defect { report: defect.report }
    defect == was
      or (not was.is_open()
        and defect == was.after(:reopen, today)
        and any line in read(text, answers.dates, today).lines {
          is_ruled(was, :reopen, line.1, answers, site.plant)
        })
  }

  claim if review(text, answers, old site, today) returns reviewed {
    succeeds == reviewed.is_ready()
  }

  // The harm: a part that the list says is broken counts as sound, though the crew hasn't said that
  // it's repaired. Its row is left out or stays done, or a misspelled name passes for new
  // equipment.
  claim if succeeds {
    every line in read(text, answers.dates, today).lines {
      is_vouched_for(line.1, answers.matches, (old site).plant)
        and (is_on_record(with_match(line.1, answers.matches), site)
          or any defect in site.logbook.defects {
            is_ruled(defect, :repaired, line.1, answers, site.plant)
          })
    }
  }

  // Nor do two different defects share one record, where a single repair would close both.
  claim if succeeds {
    gives_each_defect_its_own_ticket(read(text, answers.dates, today).lines)
  }

  Sheet { layout, lines } = read(text, answers.dates, today)
  if not layout.is_settled() {
    fail Unreadable { message: "Choose the column with the dates first." }
  }

  var trial = copy site
  rows = file_rows(lines, answers, edit trial, today)
  if not rows.all(row => row.is_understood()) {
    fail Unreadable { message: "Some rows still need attention." }
  }

  ids = to_reopen(rows)
  prove every id, was in (old site).logbook.defects {
    if ids.has(id) {
      any line in lines { is_ruled(was, :reopen, line.1, answers, trial.plant) }
    }
  }

  trial.logbook.reopen(ids)

  prove every at, row in rows {
    if row.finding is :marked_done(id, some(:repaired)) {
      is_ruled(trial.logbook.defects[id], :repaired, lines[at].1, answers, trial.plant)
    } else {
      is_on_record(with_match(lines[at].1, answers.matches), trial)
    }
  }

  site = trial
  Tally.of(rows)
}

// Each fresh row is filed before the next is examined, so that a repeated row is noticed.
fn file_rows(
  lines: [(Span, Slip)],
  answers: Answers,
  edit site: Observatory,
  today: Day,
) -> List<Row> {
  claim site.extends(old site)
  claim if (old site).is_consistent() { site.is_consistent() }
  claim site.logbook.defects.size
    == (old site).logbook.defects.size + result.count(row => row.finding == :fresh)
  claim result.size == lines.size
  claim every at, row in result {
    is_borne_out(row.finding, with_match(lines[at].1, answers.matches), site)
      and (if row.is_understood() {
        is_vouched_for(lines[at].1, answers.matches, (old site).plant)
      })
      and if row.finding is :marked_done(_, ruling) { ruling == answers.ruling_on(lines[at].1) }
  }

  claim if result.all(row => row.is_understood()) { gives_each_defect_its_own_ticket(lines) }

  plant = copy site.plant
  matches = answers.matches
  tickets = lines.map(line => line.1.ticket)
  var rows = List<Row>()
  for at, (span, slip) in lines {
    invariant site.extends(old site) and rows.size == at
    invariant if (old site).is_consistent() { site.is_consistent() }
    invariant site.logbook.defects.size
      == (old site).logbook.defects.size + rows.count(row => row.finding == :fresh)
    invariant every done, row in rows {
      is_borne_out(row.finding, with_match(lines[done].1, matches), site)
        and (if row.is_understood() { is_vouched_for(lines[done].1, matches, plant) })
        and if row.finding is :marked_done(_, ruling) { ruling == answers.ruling_on(lines[done].1) }
    }

    invariant every done, row in rows {
      if row.is_understood() {
        every earlier in lines[..done] { not are_at_odds(earlier.1, lines[done].1) }
      }
    }

    matched = with_match(slip, matches)
    finding = if line_at_odds(lines[..at], slip) is some(earlier) {
      Finding.problem("Line {earlier} has the same ticket. Give each defect its own, or none.")
    } else {
      examine(matched, not is_recognized(slip, matches, plant), answers, site, today)
    }

    if finding == :fresh {
      spec before = site
      id = matched.file_in(edit site, reserved: tickets) catch _ { panic("its ticket is free") }
      prove is_record_of(matched, site.logbook.defects[id], site.plant)
      prove every done, row in rows {
        is_borne_out(row.finding, with_match(lines[done].1, matches), site)
      } by {
        records_are_kept(row.finding, with_match(lines[done].1, matches), before, site)
      }
    }

    rows.push(Row { span, slip, finding })
  }

  rows
}

fn line_at_odds(earlier: [(Span, Slip)], slip: Slip) -> Int? {
  claim (result is none) == every line in earlier { not are_at_odds(line.1, slip) }

  earlier.first_where(line => are_at_odds(line.1, slip))?.0.first
}

fn with_match(slip: Slip, matches: Matches) -> Slip {
  name = matches.get(name_key(slip.equipment.name)) else slip.equipment.name
  Slip { ..slip, equipment: Mention { ..slip.equipment, name } }
}

// A name that's matched to itself is new equipment. Any other match has to be in the plant, which
// another tab may have changed since it was chosen.
fn is_recognized(slip: Slip, matches: Matches, plant: Plant) -> Bool {
  chosen = matches.get(name_key(slip.equipment.name))
    else return plant.find_part(slip.equipment.name) is not none
  name_key(chosen) == name_key(slip.equipment.name) or plant.find_part(chosen) is not none
}

data Sheet { layout: Layout, lines: List<(Span, Slip)> }

fn read(text: Str, dates: DateChoice?, today: Day) -> Sheet {
  read_table(text, dates, today) catch e {
    match e {
      Unreadable(unreadable) => fail unreadable
      csv.ParseError(error) => fail Unreadable {
        message: "That can't be read as a table: {error}.",
      }
    }
  }
}

fn read_table(text: Str, dates: DateChoice?, today: Day) -> Sheet {
  separator = csv.guess_separator(text)
  if ditto.first_line(text, Char(separator)) is some(line) {
    fail Unreadable {
      message: "The quote on line {line} looks like a ditto mark. Write the words out instead.",
    }
  }

  var reader = csv.reader(text, separator)
  headings: List<Text> = if reader.next() { reader.row } else { [] }
  if columns.repeated(headings) is some(heading) {
    fail Unreadable {
      message: "The heading “{heading}” appears twice. Rename or remove one of them.",
    }
  }

  layout = Layout(headings, dates)
  if layout.equipment_at is none or layout.defect_at is none {
    fail Unreadable {
      message: "The first line has to name the columns, with “equipment” and “defect” among them.",
    }
  }

  var slips = List<(Span, Slip)>()
  while reader.next() {
    if reader.row.size != headings.size {
      fail csv.ParseError { line: reader.line, kind: :wrong_cell_count }
    }

    if reader.row.all(cell => cell.is_blank()) { continue }
    date = cell_at(layout.date_at, reader.row)
    slip = Slip {
      ticket: cell_at(layout.ticket_at, reader.row),
      equipment: Mention { name: cell_at(layout.equipment_at, reader.row) },
      title: cell_at(layout.defect_at, reader.row),
      date: if date.is_empty() { days.date(today) } else { time.Date.parse(date) },
    }

    line_breaks = reader.row.sum(cell => cell.bytes.count(byte => byte == '\n'))
    slips.push((Span { first: reader.line, last: reader.line + line_breaks }, slip))
  }

  Sheet { layout, lines: slips }
}

fn cell_at(column: Int?, row: [Text]) -> Text { tidy(row[column else return ""]) }

fn examine(
  slip: Slip,
  is_unknown: Bool,
  answers: Answers,
  site: Observatory,
  today: Day,
) -> Finding {
  claim if result is :fresh | :known | :marked_done(_, _) {
    not is_unknown and slip.problem(today) is none
  }

  claim result == :fresh or is_borne_out(result, slip, site)

  if slip.problem(today) is some(problem) { return :problem(problem) }
  if is_unknown { return :unknown_equipment }
  part = site.plant.find_part(slip.equipment.name)
  id = twin_of(slip, part, site.logbook) else return :fresh
  twin = site.logbook.defects[id]
  if twin.report.part != part {
    return :problem("That ticket is already used for {site.plant.part_name(twin.report.part)}.")
  }

  if twin.is_open() { :known } else { :marked_done(id, answers.ruling_on(slip)) }
}

// The defect that a slip repeats. Without a ticket, that's an open one in the same words.
fn twin_of(slip: Slip, part: PartId?, book: Logbook) -> DefectId? {
  if not slip.ticket.is_empty() { return book.with_ticket(slip.ticket) }
  book.defects.find_where(
    defect => defect.is_open()
      and defect.report.part == part
      and name_key(defect.report.title) == name_key(slip.title)
  )
}
