// Writes the night operator's handover. The page, the printout and the copied text all come from
// it.
import ./backups { outlasts }
import ./days { Day }
import ./defects { Defect, Standing }
import ./faults { Fault, depends_on, is_sound, is_working, works }
import ./observatory { Observatory }
import ./plant { Function, PartId, Plant, Way, quoted_names }
import ./readiness { Level, describe, serving_name }
import ./verdict
import ./words { in_words }

pub data Line { lead: Text, text: Text, is_warning: Bool = false, is_at_risk: Bool = false }
pub data Section { key name: Literal, title: Text, lines: List<Line> }

// The restrictions come before the headline, and the sections after it.
pub data Handover {
  title: Text,
  restrictions: List<Line>,
  headline: Text,
  is_ready: Bool,
  sections: List<Section>,
}

const no_restriction = "No restriction is set for it."
const all_clear = "Every vital function has the backups that the crew requires."

spec fn Handover.lines_in(self, name: Str) -> [Line] {
  @sections.first_where(section => section.name == name)?.lines else []
}

spec fn are_ready(functions: [Function], faults: [Fault]) -> Bool {
  functions.size > 0
    and every function in functions { outlasts(function, faults, function.required) }
}

spec fn Line.is_about(self, defect: Defect, plant: Plant) -> Bool {
  @lead == "{defect.report.ticket} {plant.part_name(defect.report.part)}"
    and @text.starts_with(defect.report.title)
}

spec fn names_defects(lines: [Line], site: Observatory, standings: [Standing], night: Day) -> Bool {
  opaque
  defects = site.logbook.defects.filter(defect => standings.has(defect.standing(night)))
  lines.size == defects.size and every at, defect in defects {
    lines[at].is_about(defect, site.plant)
      and lines[at].is_at_risk == is_at_risk(defect, site, night)
      and lines[at].is_warning == (defect.standing(night) != :deferred or lines[at].is_at_risk)
  }
}

// It's deferred, and a function that depends on it is short tonight.
spec fn is_at_risk(defect: Defect, site: Observatory, night: Day) -> Bool {
  faults = site.logbook.faults(night)
  defect.standing(night) == :deferred and any function in site.plant.functions {
    depends_on(function, defect.report.part, faults)
      and not outlasts(function, faults, function.required)
  }
}

// There's a line for each function that's short, in their order, and for no other.
spec fn gives_restrictions(lines: [Line], functions: [Function], faults: [Fault]) -> Bool {
  opaque
  short = functions.filter(function => not outlasts(function, faults, function.required))
  lines.size == short.size and every at, function in short {
    lines[at].lead == function.name
      and lines[at].text
        == if function.restriction.is_blank() { no_restriction } else { function.restriction }
  }
}

spec fn names_functions(lines: [Line], plant: Plant, faults: [Fault]) -> Bool {
  opaque
  lines.size == plant.functions.size and every at, function in plant.functions {
    lines[at].lead == function.name
      and lines[at].is_warning == not outlasts(function, faults, function.required)
  }
}

spec fn names_measures(lines: [Line], site: Observatory, faults: [Fault], night: Day) -> Bool {
  opaque
  every defect in site.logbook.defects {
    if defect.is_open() and defect.fault(night).is_covered {
      any line in lines {
        line.lead == "{defect.report.ticket} {site.plant.part_name(defect.report.part)}"
          and line.is_warning == not defect.fault(night).is_bridged(faults, [])
      }
    }
  }
}

spec fn stopped_by(part: PartId, plant: Plant, faults: [Fault]) -> [Function] {
  plant.functions.filter(
    function => works(function, faults, []) and not works(function, faults, [part])
  )
}

spec fn Line.warns_of(self, part: PartId, plant: Plant, faults: [Fault]) -> Bool {
  stopped = stopped_by(part, plant, faults)
  stopped.size > 0
    and @is_warning
    and @lead == serving_name(part, plant, faults, article: "The")
    and @text == "would stop {quoted_names(stopped)}"
}

// Each part whose failure would stop a working function has a warning that lists those functions.
// There's no other line, unless there's no such part.
spec fn names_critical_failures(lines: [Line], plant: Plant, faults: [Fault]) -> Bool {
  opaque
  (every part: PartId {
    stopped_by(part, plant, faults).is_empty()
      or (lines.any(line => line.warns_of(part, plant, faults))
        and lines.all(line => line.is_warning))
  })
    and every line in lines {
      not line.is_warning or any part: PartId { line.warns_of(part, plant, faults) }
    }
}

pub fn write(site: Observatory, night: Day) -> Handover {
  spec plant = site.plant
  spec broken = site.logbook.faults(night)
  claim gives_restrictions(result.restrictions, plant.functions, broken)
  claim names_critical_failures(result.lines_in("critical"), plant, broken)
  claim names_defects(result.lines_in("unsettled"), site, [:fixing, :queued], night)
  claim names_defects(result.lines_in("deferred"), site, [:deferred], night)
  claim names_functions(result.lines_in("functions"), plant, broken)
  claim names_measures(result.lines_in("measures"), site, broken, night)
  claim result.is_ready == are_ready(plant.functions, broken)
  claim (result.headline == all_clear) == result.is_ready

  // The harm: a part is out tonight, and the operator isn't told.
  claim every defect in site.logbook.defects {
    defect.plan is :done_on(_)
      or any section in result.sections { section.lines.any(line => line.is_about(defect, plant)) }
  }

  // Or a function has stopped, and the operator isn't given the crew's order for that.
  claim every function in plant.functions {
    works(function, broken, [])
      or function.restriction.is_blank()
      or result.restrictions.any(line => line.text == function.restriction)
  }

  faults = site.logbook.faults(night)
  functions = site.plant.functions
  sections = [
    Section { name: "note", title: "From the day crew", lines: note(site, night) },
    Section { name: "functions", title: "Vital functions", lines: standings(site.plant, faults) },
    Section {
      name: "critical",
      title: "Single failures that would be critical",
      lines: critical(site.plant, faults),
    },
    Section { name: "left", title: "What's left to use", lines: what_is_left(site.plant, faults) },
    Section { name: "measures", title: "Temporary measures", lines: measures(site, faults, night) },
    Section {
      name: "unsettled",
      title: "Out, and neither repaired nor deferred",
      lines: listed(site, [:fixing, :queued], night),
    },
    Section { name: "deferred", title: "Deferred", lines: listed(site, [:deferred], night) },
    Section { name: "repaired", title: "Repaired today", lines: repaired(site, night) },
  ]

  Handover {
    title: "{site.name}, night of {days.full(night)}",
    restrictions: restrictions(functions, faults),
    headline: headline(functions, faults),
    is_ready: not functions.is_empty()
      and functions.all(function => backups.has_enough(function, faults)),
    sections: sections.filter(section => not section.lines.is_empty()),
  }
}

spec fn Line.printed(self) -> [u8] {
  (if @is_warning { "! " } else { "- " })
    + @lead
    + (if @is_at_risk { ": [At risk] " } else { ": " })
    + @text
    + "\n"
}

spec fn Section.printed(self) -> [u8] {
  "\n" + @title.upper_ascii() + "\n" + @lines.flat_map(line => line.printed())
}

pub fn Handover.as_text(self) -> Text {
  // What's copied or downloaded leaves out no line.
  claim result.bytes
    == "NIGHT HANDOVER\n"
      + @title
      + "\n"
      + (if @restrictions.is_empty() { "" } else { "\nRESTRICTIONS TONIGHT\n" })
      + @restrictions.flat_map(line => line.printed())
      + "\n"
      + @headline
      + "\n"
      + @sections.flat_map(section => section.printed())

  var text = "NIGHT HANDOVER\n{@title}\n"
  if not @restrictions.is_empty() { text.add("\nRESTRICTIONS TONIGHT\n") }
  add_lines(edit text, @restrictions)
  text.add("\n{@headline}\n")
  for section in @sections {
    text.add("\n{section.title.upper_ascii()}\n")
    add_lines(edit text, section.lines)
  }

  text
}

fn add_lines(edit text: Text, lines: [Line]) {
  claim text.bytes == (old text).bytes + lines.flat_map(line => line.printed())

  for line in lines {
    mark = if line.is_at_risk { "[At risk] " } else { "" }
    text.add("{if line.is_warning { "!" } else { "-" }} {line.lead}: {mark}{line.text}\n")
  }
}

fn restrictions(functions: [Function], faults: [Fault]) -> List<Line> {
  claim gives_restrictions(result, functions, faults)

  backups.short_among(functions, faults).map(function => Line {
    lead: function.name,
    text: if function.restriction.is_blank() { no_restriction } else { function.restriction },
    is_warning: true,
  })
}

fn headline(functions: [Function], faults: [Fault]) -> Text {
  claim (result == all_clear) == are_ready(functions, faults)

  if functions.is_empty() {
    return "No vital functions have been described, so nothing has been tested."
  }

  var sentences = List<Text>()
  if at_level(:lost, functions, faults) is some(subject) {
    sentences.push("{subject} stopped working.")
  }

  if at_level(:short, functions, faults) is some(subject) {
    sentences.push("{subject} fewer working backups than the crew requires.")
  }

  if sentences.is_empty() { return all_clear }

  sentences.join(" ")
}

// The start of a sentence about the functions at one level, up to its "has" or "have".
fn at_level(level: Level, functions: [Function], faults: [Fault]) -> Text? {
  found = functions.filter(
    function => readiness.level(backups.count(function, faults), function.required) == level
  )
  if found.is_empty() { return none }
  "{quoted_names(found)} {if found.size == 1 { "has" } else { "have" }}"
}

fn note(site: Observatory, night: Day) -> List<Line> {
  written = site.note else return []
  if written.night != night or written.text.is_blank() { return [] }
  [
    Line {
      lead: if written.author.is_blank() { "Note" } else { written.author.trim() },
      text: written.text.trim(),
    },
  ]
}

fn standings(plant: Plant, faults: [Fault]) -> List<Line> {
  claim names_functions(result, plant, faults)

  plant.functions.map(function => {
    count = backups.count(function, faults)
    Line {
      lead: function.name,
      text: "{describe(count)}, {function.required} required",
      is_warning: count < function.required,
    }
  })
}

fn critical(plant: Plant, faults: [Fault]) -> List<Line> {
  claim names_critical_failures(result, plant, faults)

  parts =
    Set.of(plant.functions.flat_map(function => backups.critical_parts(function, faults))).keys()
  prove every part: PartId {
    parts.has(part) == not stopped_by(part, plant, faults).is_empty()
  }

  if parts.is_empty() and not plant.functions.is_empty() {
    return [Line { lead: "None", text: "no single failure would stop a function that's working" }]
  }

  lines = parts.map(part => warning(part, plant, faults))
  prove every at, part in parts { lines[at].warns_of(part, plant, faults) }
  lines
}

fn warning(part: PartId, plant: Plant, faults: [Fault]) -> Line {
  claim stopped_by(part, plant, faults).is_empty() or result.warns_of(part, plant, faults)

  stopped = plant.functions.filter(
    function => works(function, faults, []) and not works(function, faults, [part])
  )
  Line {
    lead: serving_name(part, plant, faults, article: "The"),
    text: "would stop {quoted_names(stopped)}",
    is_warning: true,
  }
}

// For each need that has a broken part, the ways that still work, in the crew's order.
fn what_is_left(plant: Plant, faults: [Fault]) -> List<Line> {
  var lines = List<Line>()
  for function in plant.functions {
    for need in function.needs {
      if not faults.any(fault => need.uses(fault.part)) { continue }
      left = need.ways
        .filter(way => is_working(way, faults, []))
        .map(way => instruction(way, plant, faults))
      text = match left {
        [] => "nothing works"
        [only] => "only {only}"
        else => left.join(", then ")
      }

      is_short = not backups.has_enough(Function { ..function, needs: [need] }, faults)
      lines.push(Line { lead: "{function.name} / {need.name}", text, is_warning: is_short })
    }
  }

  lines
}

fn instruction(way: Way, plant: Plant, faults: [Fault]) -> Text {
  is_whole = way.parts.all(part => is_sound(part, faults))
  names = way.parts.map(part => serving_name(part, plant, faults))

  // The note is about the real parts, and could mislead someone who has only their cover.
  if is_whole and not way.note.is_empty() {
    "{names.join(" + ")} ({way.note})"
  } else {
    names.join(" + ")
  }
}

fn measures(site: Observatory, faults: [Fault], night: Day) -> List<Line> {
  claim names_measures(result, site, faults, night)

  site.logbook.defects.filter(defect => defect.is_open()).filter_map(defect => {
    measure = try defect.measure_on(night)
    var text = "{measure.what}, until {days.short(measure.until, night)}."
    if not measure.relies_on.is_empty() {
      text.add(" Relies on {names(site.plant, measure.relies_on)}.")
    }

    missing = measure.relies_on.filter(part => not is_sound(part, faults))
    if not missing.is_empty() {
      text.add(" It doesn't count tonight, without {names(site.plant, missing)}.")
    }

    Line { lead: label(defect, site.plant), text, is_warning: not missing.is_empty() }
  })
}

fn listed(site: Observatory, standings: [Standing], night: Day) -> List<Line> {
  claim names_defects(result, site, standings, night)

  faults = site.logbook.faults(night)
  short = backups.short_among(site.plant.functions, faults)
  site.logbook.defects.filter(defect => standings.has(defect.standing(night))).map(defect => {
    is_deferred = defect.standing(night) == :deferred
    is_risky =
      is_deferred and short.any(function => depends_on(function, defect.report.part, faults))
    reason = if is_deferred and defect.measure is none {
      " ({defect.deferrals.last()?.reason else ""})"
    } else {
      ""
    }

    Line {
      lead: label(defect, site.plant),
      text: "{defect.report.title}. {verdict.status(defect, night)}{reason}; {verdict.past(defect, night)}.",
      is_warning: not is_deferred or is_risky,
      is_at_risk: is_risky,
    }
  })
}

fn repaired(site: Observatory, night: Day) -> List<Line> {
  site.logbook.defects
    .filter(defect => defect.plan == :done_on(night))
    .map(defect => Line { lead: label(defect, site.plant), text: defect.report.title })
}

fn label(defect: Defect, plant: Plant) -> Text {
  "{defect.report.ticket} {plant.part_name(defect.report.part)}"
}

fn names(plant: Plant, parts: [PartId]) -> Text {
  in_words(parts.map(part => plant.part_name(part)))
}
