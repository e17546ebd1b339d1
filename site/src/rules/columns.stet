// What a list's columns hold. A report's date can't be corrected later, so the crew is asked before
// a column that may have the dates is ignored.
import ./plant { name_key, tidy }

pub data Column { key at: Int, heading: Text }

pub fn Column.name(self) -> Text {
  if @heading.is_empty() { "column {@at + 1} (no heading)" } else { "“{@heading}”" }
}

// Which column the crew says has the dates, if any. It holds only for the headings that they saw.
pub data DateChoice { headings: List<Text>, at: Int? }

pub data Layout {
  headings: List<Text> = [],
  // The crew has to say whether one of these has the dates.
  candidates: List<Column> = [],
  choice: DateChoice? = none,
  date_at: Int? = none,
  ignored: List<Column> = [],
}

pub fn Layout.new(headings: [Text], given: DateChoice?) -> Layout {
  unknown = List
    .filled_by(headings.size, at => Column { at, heading: tidy(headings[at]) })
    .filter(column => field_for(column.heading).is_empty())
  recognized = headings.find_where(heading => field_for(heading) == "reported")
  if recognized is not none {
    return Layout { headings, date_at: recognized, ignored: unknown }
  }

  choice = if given?.headings == headings { given } else { none }
  date_at = choice?.at
  ignored = unknown.filter(column => column.at != date_at)
  Layout { headings, candidates: unknown, choice, date_at, ignored }
}

pub fn Layout.is_settled(self) -> Bool { @candidates.is_empty() or @choice is not none }

// This is empty for a heading that the page doesn't know.
pub fn field_for(heading: Str) -> Text { field_for_key(name_key(heading)) }

table field_for_key(heading: Str) -> Str {
  "ticket" or "id" or "folio"       => "ticket"
  "equipment" or "part" or "equipo" => "equipment"
  "defect" or "title" or "description" or "falla" or "descripcion" => "defect"
  "reported" or "date" or "fecha"   => "reported"
  else                              => ""
}
