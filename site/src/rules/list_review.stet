// Judges each row of a list against the logbook and the crew's answers.
import text_search
import ./columns { DateChoice, Layout }
import ./days { Day }
import ./defects { Defect }
import ./intake { Slip }
import ./logbook { DefectId, Logbook }
import ./mentions { Mention }
import ./observatory { Observatory }
import ./plant { PartId, Plant }
import ./sheet { Row, Sheet }
import ./words { name_key }

part list_review_meaning

// What the crew says of a ticket that the list has as open, and that's marked done here.
pub table Ruling | label: Str       | label_for_all: Str {
  reopen         | "Reopen"         | "Reopen all"
  repaired       | "It is repaired" | "All are repaired"
}

pub type Finding =
  | fresh
  | unknown_equipment
  | known  // It's open in the logbook already, and is left as it is.
  | marked_done(DefectId, Ruling?)
  | problem(Text)

pub data Judgment { row: Row, finding: Finding }
pub data Review { layout: Layout = Layout {}, judgments: List<Judgment> = [] }

// The equipment that the crew has chosen for each unknown name, by the name's key.
pub type Matches = Map<Text, Text>

// What the crew has told the page about a list.
pub data Answers {
  matches: Matches = Map(),
  rulings: Map<(Text, Text), Ruling> = Map(),
  dates: DateChoice? = none,
}

// A ruling is on a ticket in a row's words, so it doesn't carry over to another report.
fn ruling_key(slip: Slip) -> (Text, Text) { (name_key(slip.ticket), name_key(slip.title)) }

pub fn Answers.ruling_on(self, slip: Slip) -> Ruling? { try @rulings.get(ruling_key(slip)) }

pub fn Answers.rule_on(edit self, slip: Slip, ruling: Ruling) {
  @rulings[ruling_key(slip)] = ruling
}

pub fn review(text: Str, answers: Answers, site: Observatory, today: Day) -> Review {
  var trial = copy site
  Sheet { layout, rows } = sheet.read(text, answers.dates, today)
  Review { layout, judgments: file_rows(rows, answers, edit trial, today) }
}

pub fn Review.is_ready(self) -> Bool {
  @layout.is_settled() and @judgments.all(it => it.is_understood())
}

pub fn Judgment.is_understood(self) -> Bool {
  @finding is :fresh | :known | :marked_done(_, some(_))
}

// Judges the rows in order. Each fresh one is filed before the next is examined, so that a repeated
// row is noticed. Callers pass a trial copy of the observatory.
pub fn file_rows(
  rows: [Row],
  answers: Answers,
  edit site: Observatory,
  today: Day,
) -> List<Judgment> {
  claim site.extends(old site)
  claim if (old site).is_consistent() { site.is_consistent() }
  claim site.logbook.defects.size
    == (old site).logbook.defects.size + result.count(it => it.finding == :fresh)
  claim result.size == rows.size
  claim every at, judgment in result {
    is_borne_out(judgment.finding, with_match(rows[at].slip, answers.matches), site)
      and (if judgment.is_understood() {
        is_vouched_for(rows[at].slip, answers.matches, (old site).plant)
      })
      and if judgment.finding is :marked_done(_, ruling) {
        ruling == answers.ruling_on(rows[at].slip)
      }
  }

  claim if result.all(it => it.is_understood()) { gives_each_defect_its_own_ticket(rows) }

  plant = copy site.plant
  matches = answers.matches
  tickets = rows.map(row => row.slip.ticket)
  var judgments = List<Judgment>()
  for at, row in rows {
    invariant site.extends(old site) and judgments.size == at
    invariant if (old site).is_consistent() { site.is_consistent() }
    invariant site.logbook.defects.size
      == (old site).logbook.defects.size + judgments.count(it => it.finding == :fresh)
    invariant every done, judgment in judgments {
      is_borne_out(judgment.finding, with_match(rows[done].slip, matches), site)
        and (if judgment.is_understood() { is_vouched_for(rows[done].slip, matches, plant) })
        and if judgment.finding is :marked_done(_, ruling) {
          ruling == answers.ruling_on(rows[done].slip)
        }
    }

    invariant every done, judgment in judgments {
      if judgment.is_understood() {
        every earlier in rows[..done] { not are_at_odds(earlier.slip, rows[done].slip) }
      }
    }

    slip = row.slip
    matched = with_match(slip, matches)
    finding = if row_at_odds(rows[..at], slip) is some(earlier) {
      Finding.problem(
        "Line {earlier.span.first} has the same ticket. Give each defect its own, or none."
      )
    } else {
      examine(matched, not is_recognized(slip, matches, plant), answers, site, today)
    }

    if finding == :fresh {
      spec before = site
      id = matched.file_in(edit site, reserved: tickets) catch _ { panic("its ticket is free") }
      prove is_record_of(matched, site.logbook.defects[id], site.plant)
      prove every done, judgment in judgments {
        is_borne_out(judgment.finding, with_match(rows[done].slip, matches), site)
      } by {
        records_are_kept(judgment.finding, with_match(rows[done].slip, matches), before, site)
      }
    }

    judgments.push(Judgment { row, finding })
  }

  judgments
}

fn row_at_odds(earlier: [Row], slip: Slip) -> read Row? {
  claim (result is none) == every row in earlier { not are_at_odds(row.slip, slip) }

  earlier.first_where(row => are_at_odds(row.slip, slip))
}

// The two have one ticket, but aren't in the same words.
fn are_at_odds(one: Slip, other: Slip) -> Bool {
  not one.ticket.is_empty()
    and text_search.equals_no_case(one.ticket, other.ticket)
    and name_key(one.title) != name_key(other.title)
}

pub fn with_match(slip: Slip, matches: Matches) -> Slip {
  name = matches.get(name_key(slip.equipment.name)) else slip.equipment.name
  Slip { ..slip, equipment: Mention { ..slip.equipment, name } }
}

// A name that's matched to itself is new equipment. Any other match has to be in the plant, which
// another tab may have changed since it was chosen.
fn is_recognized(slip: Slip, matches: Matches, plant: Plant) -> Bool {
  chosen = matches.get(name_key(slip.equipment.name))
    else return plant.find_part(slip.equipment.name) is not none
  name_key(chosen) == name_key(slip.equipment.name) or plant.find_part(chosen) is not none
}

fn examine(
  slip: Slip,
  is_unknown: Bool,
  answers: Answers,
  site: Observatory,
  today: Day,
) -> Finding {
  claim if result is :fresh | :known | :marked_done(_, _) {
    not is_unknown and slip.problem(today) is none
  }

  claim result == :fresh or is_borne_out(result, slip, site)

  if slip.problem(today) is some(problem) { return :problem(problem) }
  if is_unknown { return :unknown_equipment }
  part = site.plant.find_part(slip.equipment.name)
  id = twin_of(slip, part, site.logbook) else return :fresh
  twin = site.logbook.defects[id]
  if twin.report.part != part {
    return :problem("That ticket is already used for {site.plant.part_name(twin.report.part)}.")
  }

  if twin.is_open() { :known } else { :marked_done(id, answers.ruling_on(slip)) }
}

// The defect that a slip repeats. Without a ticket, that's an open one in the same words.
fn twin_of(slip: Slip, part: PartId?, book: Logbook) -> DefectId? {
  if not slip.ticket.is_empty() { return book.with_ticket(slip.ticket) }
  book.defects.find_where(
    defect => defect.is_open()
      and defect.report.part == part
      and name_key(defect.report.title) == name_key(slip.title)
  )
}
