// Reads a list of open defects from a tracker or a spreadsheet. A defect that's left out would make
// a broken part look sound, so a list is loaded only when every row of it is understood.
import text_search
import ./columns { DateChoice, Layout }
import ./days { Day }
import ./defects { Defect }
import ./intake { Slip }
import ./logbook { DefectId, Logbook }
import ./mentions { Mention }
import ./observatory { Observatory }
import ./plant { PartId, Plant }
import ./sheet { Row, Sheet, Unreadable }
import ./words { name_key }

// What the crew says of a ticket that the list has as open, and that's marked done here.
pub table Ruling | label: Str       | label_for_all: Str {
  reopen         | "Reopen"         | "Reopen all"
  repaired       | "It is repaired" | "All are repaired"
}

pub type Finding =
  | fresh
  | unknown_equipment
  | known  // It's open in the logbook already, and is left as it is.
  | marked_done(DefectId, Ruling?)
  | problem(Text)

pub data Judgment { row: Row, finding: Finding }
pub data Review { layout: Layout = Layout {}, judgments: List<Judgment> = [] }

// The equipment that the crew has chosen for each unknown name, by the name's key.
pub type Matches = Map<Text, Text>

// What the crew has told the page about a list.
pub data Answers {
  matches: Matches = Map(),
  rulings: Map<(Text, Text), Ruling> = Map(),
  dates: DateChoice? = none,
}

// A ruling is on a ticket in a row's words, so it doesn't carry over to another report.
fn ruling_key(slip: Slip) -> (Text, Text) { (name_key(slip.ticket), name_key(slip.title)) }

fn Answers.ruling_on(self, slip: Slip) -> Ruling? { try @rulings.get(ruling_key(slip)) }

pub fn Answers.rule_on(edit self, slip: Slip, ruling: Ruling) {
  @rulings[ruling_key(slip)] = ruling
}

// How many defects a list brings to the queue.
pub data Tally { added: Int = 0, reopened: Int = 0 }

pub fn Tally.of(judgments: [Judgment]) -> Tally {
  Tally {
    added: judgments.count(it => it.finding == :fresh),
    reopened: Set.of(to_reopen(judgments)).size,
  }
}

pub fn Tally.total(self) -> Int { @added + @reopened }

pub fn Tally.in_words(self, place: Str = "") -> Text {
  added = "{@added.with_noun("defect")} added{place}"
  if @reopened > 0 { "{added}, and {@reopened} reopened" } else { added }
}

fn to_reopen(judgments: [Judgment]) -> List<DefectId> {
  judgments.filter_map(it => if it.finding is :marked_done(id, some(:reopen)) {
    some(id)
  } else {
    none
  })
}

pub fn review(text: Str, answers: Answers, site: Observatory, today: Day) -> Review {
  var trial = copy site
  Sheet { layout, rows } = sheet.read(text, answers.dates, today)
  Review { layout, judgments: file_rows(rows, answers, edit trial, today) }
}

pub fn Review.is_ready(self) -> Bool {
  @layout.is_settled() and @judgments.all(it => it.is_understood())
}

pub fn Judgment.is_understood(self) -> Bool {
  @finding is :fresh | :known | :marked_done(_, some(_))
}

// The logbook has the slip's defect, and it's open.
spec fn is_on_record(slip: Slip, site: Observatory) -> Bool {
  any defect in site.logbook.defects { defect.is_open() and is_record_of(slip, defect, site.plant) }
}

// The defect is on the slip's equipment. It has the slip's ticket, or else it's open and in the
// same words.
spec fn is_record_of(slip: Slip, defect: Defect, plant: Plant) -> Bool {
  opaque
  slip.is_filed_as(defect, plant)
    or (plant.is_called(defect.report.part, slip.equipment.name)
      and if slip.ticket.is_empty() {
        defect.is_open() and name_key(defect.report.title) == name_key(slip.title)
      } else {
        defect.report.ticket == slip.ticket
          or text_search.equals_no_case(defect.report.ticket, slip.ticket)
      })
}

// A finding that lets a row be loaded has a record behind it.
spec fn is_borne_out(finding: Finding, slip: Slip, site: Observatory) -> Bool {
  match finding {
    :fresh | :known => is_on_record(slip, site)
    :marked_done(id, _) =>
      site.logbook.defects.get(id) is some(defect) and is_record_of(slip, defect, site.plant)
    else => true
  }
}

proof fn records_are_kept(finding: Finding, slip: Slip, was: Observatory, now: Observatory) {
  require now.extends(was) and is_borne_out(finding, slip, was)
  claim is_borne_out(finding, slip, now)
}

// The crew has given this ruling on a row that stands for the defect.
spec fn is_ruled(
  defect: Defect,
  ruling: Ruling,
  slip: Slip,
  answers: Answers,
  plant: Plant,
) -> Bool {
  answers.ruling_on(slip) == ruling
    and is_record_of(with_match(slip, answers.matches), defect, plant)
}

// The plant has the equipment that the slip stands for, or the crew has said that it's new.
spec fn is_vouched_for(slip: Slip, matches: Matches, plant: Plant) -> Bool {
  plant.has_name(with_match(slip, matches).equipment.name)
    or (matches.get(name_key(slip.equipment.name)) is some(chosen)
      and name_key(chosen) == name_key(slip.equipment.name))
}

// The two have one ticket, but aren't in the same words.
fn are_at_odds(one: Slip, other: Slip) -> Bool {
  not one.ticket.is_empty()
    and text_search.equals_no_case(one.ticket, other.ticket)
    and name_key(one.title) != name_key(other.title)
}

spec fn gives_each_defect_its_own_ticket(rows: [Row]) -> Bool {
  opaque
  every at, row in rows {
    every earlier in rows[..at] { not are_at_odds(earlier.slip, row.slip) }
  }
}

pub fn load(text: Str, answers: Answers, edit site: Observatory, today: Day) -> Tally {
  claim if fails { identical(site, old site) }
  claim site == Observatory { ..old site, plant: site.plant, logbook: site.logbook }
    and site.plant.extends((old site).plant)
  claim if (old site).is_consistent() { site.is_consistent() }
  claim if succeeds {
    site.logbook.defects.size == (old site).logbook.defects.size + result.added
      and result.added >= 0
  }

  // No defect changes, unless it was done and the crew chose to reopen it.
  claim every id, defect in site.logbook.defects {
    was = (old site).logbook.defects.get(id) else Defect { report: defect.report }
    defect == was
      or (not was.is_open()
        and defect == was.after(:reopen, today)
        and any row in sheet.read(text, answers.dates, today).rows {
          is_ruled(was, :reopen, row.slip, answers, site.plant)
        })
  }

  claim if review(text, answers, old site, today) returns reviewed {
    succeeds == reviewed.is_ready()
  }

  // The harm: a part that the list says is broken counts as sound, though the crew hasn't said that
  // it's repaired. Its row is left out or stays done, or a misspelled name passes for new
  // equipment.
  claim if succeeds {
    every row in sheet.read(text, answers.dates, today).rows {
      is_vouched_for(row.slip, answers.matches, (old site).plant)
        and (is_on_record(with_match(row.slip, answers.matches), site)
          or any defect in site.logbook.defects {
            is_ruled(defect, :repaired, row.slip, answers, site.plant)
          })
    }
  }

  // Nor do two different defects share one record, where a single repair would close both.
  claim if succeeds {
    gives_each_defect_its_own_ticket(sheet.read(text, answers.dates, today).rows)
  }

  Sheet { layout, rows } = sheet.read(text, answers.dates, today)
  if not layout.is_settled() {
    fail Unreadable { message: "Choose the column with the dates first." }
  }

  var trial = copy site
  judgments = file_rows(rows, answers, edit trial, today)
  if not judgments.all(it => it.is_understood()) {
    fail Unreadable { message: "Some rows still need attention." }
  }

  ids = to_reopen(judgments)
  prove every id, was in (old site).logbook.defects {
    if ids.has(id) {
      any row in rows { is_ruled(was, :reopen, row.slip, answers, trial.plant) }
    }
  }

  trial.logbook.reopen(ids)

  prove every at, judgment in judgments {
    if judgment.finding is :marked_done(id, some(:repaired)) {
      is_ruled(trial.logbook.defects[id], :repaired, rows[at].slip, answers, trial.plant)
    } else {
      is_on_record(with_match(rows[at].slip, answers.matches), trial)
    }
  }

  site = trial
  Tally.of(judgments)
}

// Each fresh row is filed before the next is examined, so that a repeated row is noticed.
fn file_rows(rows: [Row], answers: Answers, edit site: Observatory, today: Day) -> List<Judgment> {
  claim site.extends(old site)
  claim if (old site).is_consistent() { site.is_consistent() }
  claim site.logbook.defects.size
    == (old site).logbook.defects.size + result.count(it => it.finding == :fresh)
  claim result.size == rows.size
  claim every at, judgment in result {
    is_borne_out(judgment.finding, with_match(rows[at].slip, answers.matches), site)
      and (if judgment.is_understood() {
        is_vouched_for(rows[at].slip, answers.matches, (old site).plant)
      })
      and if judgment.finding is :marked_done(_, ruling) {
        ruling == answers.ruling_on(rows[at].slip)
      }
  }

  claim if result.all(it => it.is_understood()) { gives_each_defect_its_own_ticket(rows) }

  plant = copy site.plant
  matches = answers.matches
  tickets = rows.map(row => row.slip.ticket)
  var judgments = List<Judgment>()
  for at, row in rows {
    invariant site.extends(old site) and judgments.size == at
    invariant if (old site).is_consistent() { site.is_consistent() }
    invariant site.logbook.defects.size
      == (old site).logbook.defects.size + judgments.count(it => it.finding == :fresh)
    invariant every done, judgment in judgments {
      is_borne_out(judgment.finding, with_match(rows[done].slip, matches), site)
        and (if judgment.is_understood() { is_vouched_for(rows[done].slip, matches, plant) })
        and if judgment.finding is :marked_done(_, ruling) {
          ruling == answers.ruling_on(rows[done].slip)
        }
    }

    invariant every done, judgment in judgments {
      if judgment.is_understood() {
        every earlier in rows[..done] { not are_at_odds(earlier.slip, rows[done].slip) }
      }
    }

    slip = row.slip
    matched = with_match(slip, matches)
    finding = if row_at_odds(rows[..at], slip) is some(earlier) {
      Finding.problem(
        "Line {earlier.span.first} has the same ticket. Give each defect its own, or none."
      )
    } else {
      examine(matched, not is_recognized(slip, matches, plant), answers, site, today)
    }

    if finding == :fresh {
      spec before = site
      id = matched.file_in(edit site, reserved: tickets) catch _ { panic("its ticket is free") }
      prove is_record_of(matched, site.logbook.defects[id], site.plant)
      prove every done, judgment in judgments {
        is_borne_out(judgment.finding, with_match(rows[done].slip, matches), site)
      } by {
        records_are_kept(judgment.finding, with_match(rows[done].slip, matches), before, site)
      }
    }

    judgments.push(Judgment { row, finding })
  }

  judgments
}

fn row_at_odds(earlier: [Row], slip: Slip) -> read Row? {
  claim (result is none) == every row in earlier { not are_at_odds(row.slip, slip) }

  earlier.first_where(row => are_at_odds(row.slip, slip))
}

fn with_match(slip: Slip, matches: Matches) -> Slip {
  name = matches.get(name_key(slip.equipment.name)) else slip.equipment.name
  Slip { ..slip, equipment: Mention { ..slip.equipment, name } }
}

// A name that's matched to itself is new equipment. Any other match has to be in the plant, which
// another tab may have changed since it was chosen.
fn is_recognized(slip: Slip, matches: Matches, plant: Plant) -> Bool {
  chosen = matches.get(name_key(slip.equipment.name))
    else return plant.find_part(slip.equipment.name) is not none
  name_key(chosen) == name_key(slip.equipment.name) or plant.find_part(chosen) is not none
}

fn examine(
  slip: Slip,
  is_unknown: Bool,
  answers: Answers,
  site: Observatory,
  today: Day,
) -> Finding {
  claim if result is :fresh | :known | :marked_done(_, _) {
    not is_unknown and slip.problem(today) is none
  }

  claim result == :fresh or is_borne_out(result, slip, site)

  if slip.problem(today) is some(problem) { return :problem(problem) }
  if is_unknown { return :unknown_equipment }
  part = site.plant.find_part(slip.equipment.name)
  id = twin_of(slip, part, site.logbook) else return :fresh
  twin = site.logbook.defects[id]
  if twin.report.part != part {
    return :problem("That ticket is already used for {site.plant.part_name(twin.report.part)}.")
  }

  if twin.is_open() { :known } else { :marked_done(id, answers.ruling_on(slip)) }
}

// The defect that a slip repeats. Without a ticket, that's an open one in the same words.
fn twin_of(slip: Slip, part: PartId?, book: Logbook) -> DefectId? {
  if not slip.ticket.is_empty() { return book.with_ticket(slip.ticket) }
  book.defects.find_where(
    defect => defect.is_open()
      and defect.report.part == part
      and name_key(defect.report.title) == name_key(slip.title)
  )
}
