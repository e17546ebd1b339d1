// What a list's columns hold. A report's date can't be corrected later, so the crew is asked before
// a column that may have the dates is ignored.
import ./words { name_key, tidy }

pub data Column { key at: Int, heading: Text }

pub fn Column.name(self) -> Text {
  if @heading.is_empty() { "column {@at + 1} (no heading)" } else { "“{@heading}”" }
}

// Which column the crew says has the dates, if any. It holds only for the headings that they saw.
pub data DateChoice { headings: List<Text>, at: Int? }

// The headings that each thing may have, as their keys. The first that a list has is used.
const for_ticket: [Str] = ["ticket", "folio", "id"]
const for_equipment: [Str] = ["equipment", "equipo", "part"]
const for_defect: [Str] = ["defect", "falla", "title", "description", "descripcion"]
const for_date: [Str] = ["reported", "fecha", "date"]

pub data Layout {
  headings: List<Text> = [],
  // The crew has to say whether one of these has the dates.
  candidates: List<Column> = [],
  choice: DateChoice? = none,
  ticket_at: Int? = none,
  equipment_at: Int? = none,
  defect_at: Int? = none,
  date_at: Int? = none,
  ignored: List<Column> = [],
}

pub fn Layout.new(headings: [Text], given: DateChoice?) -> Layout {
  // A column is named as ignored just when it isn't read.
  claim every at in 0..headings.size {
    result.ignored.any(column => column.at == at) == not result.reads(at)
  }

  keys = headings.map(heading => name_key(heading))
  var layout = Layout {
    headings,
    ticket_at: first_of(for_ticket, keys),
    equipment_at: first_of(for_equipment, keys),
    defect_at: first_of(for_defect, keys),
    date_at: first_of(for_date, keys),
  }

  if layout.date_at is none {
    layout.candidates = layout.unread()
    layout.choice = if given?.headings == headings { given } else { none }
    layout.date_at = layout.choice?.at
  }

  layout.ignored = layout.unread()
  layout
}

fn first_of(wanted: [Str], keys: [Text]) -> Int? {
  for heading in wanted {
    if keys.find(heading) is some(at) { return at }
  }

  none
}

fn Layout.reads(self, at: Int) -> Bool {
  @ticket_at == at or @equipment_at == at or @defect_at == at or @date_at == at
}

fn Layout.unread(self) -> List<Column> {
  List
    .filled_by(@headings.size, at => Column { at, heading: tidy(@headings[at]) })
    .filter(column => not @reads(column.at))
}

pub fn Layout.is_settled(self) -> Bool { @candidates.is_empty() or @choice is not none }

// A heading that's there twice. One that the page knows is the same however it's typed, since
// either column could be the one to read.
pub fn repeated(headings: [Text]) -> Text? {
  var seen = Set<Text>()
  for heading in headings {
    key = name_key(heading)
    if key.is_empty() { continue }
    is_known = [for_ticket, for_equipment, for_defect, for_date].any(wanted => wanted.has(key))
    spelling = if is_known { key } else { heading }
    if seen.has(spelling) { return tidy(heading) }
    seen.add(spelling)
  }

  none
}
