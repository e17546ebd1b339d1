// A sound copy may still be an old one, or another computer's. This finds what restoring it would
// set back. A twin is the copy's version of something that's here.
import ./defects { Defect, keeps_history }
import ./observatory { Observatory }
import ./plant { FunctionId, Plant }
import ./words { in_words, name_key, quoted }

const most_named = 5

// A report as the crew reads it. A part's id won't do, since each computer gives out its own.
pub data Wording { ticket: Text, equipment: Text, title: Text }

fn Wording.of(defect: Defect, plant: Plant) -> Wording {
  report = defect.report
  Wording { ticket: report.ticket, equipment: plant.part_name(report.part), title: report.title }
}

fn Wording.differs_from(self, other: Wording) -> Bool {
  @title != other.title or name_key(@equipment) != name_key(other.equipment)
}

fn Wording.in_words(self) -> Text { "{@ticket}, {@equipment}, “{@title}”" }

spec fn says_the_same(defect: Defect, here: Plant, twin: Defect, copied: Plant) -> Bool {
  twin.report.title == defect.report.title
    and name_key(copied.part_name(twin.report.part)) == name_key(here.part_name(defect.report.part))
}

pub data Losses {
  // The copy has another report under each of these tickets.
  displaced: List<Wording> = [],
  // These four list tickets.
  forgotten: List<Text> = [],
  closed: List<Text> = [],
  changed: List<Text> = [],
  estimates: List<Text> = [],
  functions: List<Text> = [],
  renamed_parts: List<Text> = [],
  reorders: Bool = false,
  moves_work_end: Bool = false,
}

pub fn Losses.of(here: Observatory, copied: Observatory) -> Losses {
  // The harm: a defect, a deferral or an extension disappears, or a broken part passes for
  // repaired, and the crew isn't told.
  claim every defect in here.logbook.defects {
    result.forgotten.has(defect.report.ticket) or any twin in copied.logbook.defects {
      keeps_history(defect, twin)
        and (twin.is_open() or not defect.is_open() or result.closed.has(defect.report.ticket))
    }
  }

  // Or another report takes a defect's place under its ticket, and passes for it.
  claim every defect in here.logbook.defects {
    twins = copied.logbook.defects.filter(twin => twin.report.ticket == defect.report.ticket)
    twins.is_empty()
      or result.displaced.has(Wording.of(defect, here.plant))
      or any twin in twins { says_the_same(defect, here.plant, twin, copied.plant) }
  }

  // But no report is said to be lost that the copy has.
  claim every wording in result.displaced {
    any defect in here.logbook.defects {
      wording == Wording.of(defect, here.plant) and any twin in copied.logbook.defects {
        twin.report.ticket == defect.report.ticket
          and not says_the_same(defect, here.plant, twin, copied.plant)
      }
    }
  }

  // Or the page then tests deferrals against less than it did: another part is out, another measure
  // counts, or a function is gone or asks for something else.
  claim every defect in here.logbook.defects {
    ticket = defect.report.ticket
    result.forgotten.has(ticket)
      or result.closed.has(ticket)
      or result.changed.has(ticket)
      or any twin in copied.logbook.defects {
        twin.report.ticket == ticket
          and twin.is_open() == defect.is_open()
          and twin.measure == defect.measure
          and (twin.report.part == defect.report.part
            or result.displaced.has(Wording.of(defect, here.plant)))
      }
  }

  claim every function in here.plant.functions {
    result.functions.has(function.name) or copied.plant.functions.has(function)
  }

  claim every part in here.plant.parts {
    result.renamed_parts.has(part.name)
      or every twin in copied.plant.parts { twin.id != part.id or twin.name == part.name }
  }

  // Or the day's plan goes by other estimates or other hours than the crew last gave.
  claim every defect in here.logbook.defects {
    ticket = defect.report.ticket
    result.forgotten.has(ticket)
      or result.closed.has(ticket)
      or result.estimates.has(ticket)
      or any twin in copied.logbook.defects {
        twin.report.ticket == ticket
          and (defect.work_left is none or twin.work_left == defect.work_left)
          and (defect.not_before is none or twin.not_before == defect.not_before)
      }
  }

  claim result.moves_work_end == (here.work_ends != copied.work_ends)

  var found = Losses {
    functions: here.plant.functions
      .filter(function => not copied.plant.functions.has(function))
      .map(function => function.name),
    renamed_parts: here.plant.parts
      .filter(part => copied.plant.parts.any(twin => twin.id == part.id and twin.name != part.name))
      .map(part => part.name),
    reorders: shared_order(here.plant, copied.plant) != shared_order(copied.plant, here.plant),
    moves_work_end: here.work_ends != copied.work_ends,
  }

  twins = Map.of(copied.logbook.defects, twin => (twin.report.ticket, twin))
  for defect in here.logbook.defects {
    ticket = defect.report.ticket
    twin = twins.get(ticket) else {
      found.forgotten.push(ticket)
      continue
    }

    // A defect may be displaced as well as any of the rest.
    wording = Wording.of(defect, here.plant)
    is_displaced = wording.differs_from(Wording.of(twin, copied.plant))
    if is_displaced { found.displaced.push(wording) }

    if not remembers(twin, defect) {
      found.forgotten.push(ticket)
    } else if defect.is_open() and not twin.is_open() {
      found.closed.push(ticket)
    } else {
      // The warning about a displaced report already speaks of its equipment.
      is_moved = twin.report.part != defect.report.part and not is_displaced
      if is_moved or is_changed_by(twin, defect) { found.changed.push(ticket) }
      if loses_estimate(twin, defect) { found.estimates.push(ticket) }
    }
  }

  found
}

fn remembers(twin: Defect, defect: Defect) -> Bool {
  claim result == keeps_history(defect, twin)

  twin.report.ticket == defect.report.ticket
    and twin.report.date == defect.report.date
    and twin.extensions >= defect.extensions
    and twin.deferrals[..min(twin.deferrals.size, defect.deferrals.size)] == defect.deferrals
}

// A later deferral is news, but one that has since been ended here isn't.
fn is_changed_by(twin: Defect, defect: Defect) -> Bool {
  twin.measure != defect.measure
    or twin.is_open() != defect.is_open()
    or (twin.plan == :deferred and defect.plan != :deferred and twin.deferrals == defect.deferrals)
}

fn loses_estimate(twin: Defect, defect: Defect) -> Bool {
  (defect.work_left is not none and twin.work_left != defect.work_left)
    or (defect.not_before is not none and twin.not_before != defect.not_before)
}

// The order that one plant gives to the functions that both have.
fn shared_order(plant: Plant, other: Plant) -> List<FunctionId> {
  plant.functions.map(it => it.id).filter(id => other.functions.any(it => it.id == id))
}

pub fn Losses.warnings(self) -> List<Text> {
  var sentences = List<Text>()
  if not @displaced.is_empty() {
    so = if @displaced.size == 1 {
      "its ticket, so this report"
    } else {
      "their tickets, so these reports"
    }

    reports = some_of(@displaced.map(wording => wording.in_words()), separator: "; ")
    sentences.push(
      "The copy has another title or other equipment under {so} would be lost: {reports}."
    )
  }

  if not @forgotten.is_empty() {
    sentences.push("The copy lacks some or all of the record of {some_of(@forgotten)}.")
  }

  if not @closed.is_empty() { sentences.push("It would mark {some_of(@closed)} done.") }
  if not @changed.is_empty() {
    sentences.push("It would change the equipment, measure or plan of {some_of(@changed)}.")
  }

  if not @estimates.is_empty() {
    sentences.push("It would change the “Work left” or “Not before” of {some_of(@estimates)}.")
  }

  if not @functions.is_empty() {
    sentences.push("It would drop or change {some_of(quoted(@functions))}.")
  }

  if not @renamed_parts.is_empty() {
    sentences.push("It has another name for {some_of(@renamed_parts)}.")
  }

  if @reorders { sentences.push("It has the functions in another order.") }
  if @moves_work_end { sentences.push("It would change when work ends.") }
  sentences
}

fn some_of(names: [Text], separator: Str = ", ") -> Text {
  if names.size <= most_named { return in_words(names, separator: separator) }
  in_words(names[..most_named] + ["{names.size - most_named} more"], separator: separator)
}
