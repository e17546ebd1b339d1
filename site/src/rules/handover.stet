// Writes the night operator's handover. The page, the printout and the copied text all come from
// it.
import ./backups
import ./days { Day }
import ./defects { Defect, Standing }
import ./faults { Fault, is_sound, is_working }
import ./observatory { Observatory }
import ./plant { Function, PartId, Plant, Way }
import ./readiness { Level, describe, in_words, serving_name }
import ./verdict

pub data Line { lead: Text, text: Text, is_warning: Bool = false }
pub data Section { key name: Literal, title: Text, lines: List<Line> }
pub data Handover { title: Text, headline: Text, is_ready: Bool, sections: List<Section> }

pub fn write(site: Observatory, night: Day) -> Handover {
  faults = site.logbook.faults(night)
  functions = site.plant.functions
  sections = [
    Section { name: "note", title: "From the day crew", lines: note(site, night) },
    Section { name: "functions", title: "Vital functions", lines: standings(site.plant, faults) },
    Section {
      name: "critical",
      title: "Single failures that would be critical",
      lines: critical(site.plant, faults),
    },
    Section { name: "left", title: "What's left to use", lines: what_is_left(site.plant, faults) },
    Section { name: "measures", title: "Temporary measures", lines: measures(site, faults, night) },
    Section {
      name: "unsettled",
      title: "Out, and neither repaired nor deferred",
      lines: listed(site, [:fixing, :queued], night),
    },
    Section { name: "deferred", title: "Deferred", lines: listed(site, [:deferred], night) },
    Section { name: "repaired", title: "Repaired today", lines: repaired(site, night) },
  ]

  Handover {
    title: "{site.name}, night of {days.full(night)}",
    headline: headline(functions, faults),
    is_ready: not functions.is_empty()
      and functions.all(function => backups.has_enough(function, faults)),
    sections: sections.filter(section => not section.lines.is_empty()),
  }
}

pub fn Handover.as_text(self) -> Text {
  var text = "NIGHT HANDOVER\n{@title}\n\n{@headline}\n"
  for section in @sections {
    text.add("\n{section.title.upper_ascii()}\n")
    for line in section.lines {
      text.add("{if line.is_warning { "!" } else { "-" }} {line.lead}: {line.text}\n")
    }
  }

  text
}

fn headline(functions: [Function], faults: [Fault]) -> Text {
  if functions.is_empty() {
    return "No vital functions have been described, so nothing has been tested."
  }

  var sentences = List<Text>()
  if at_level(:lost, functions, faults) is some(subject) {
    sentences.push("{subject} stopped working.")
  }

  if at_level(:short, functions, faults) is some(subject) {
    sentences.push("{subject} fewer working backups than the crew requires.")
  }

  if sentences.is_empty() {
    return "Every vital function has the backups that the crew requires."
  }

  sentences.join(" ")
}

// The start of a sentence about the functions at one level, up to its "has" or "have".
fn at_level(level: Level, functions: [Function], faults: [Fault]) -> Text? {
  found = functions
    .filter(
      function => readiness.level(backups.count(function, faults), function.required) == level
    )
    .map(function => "“{function.name}”")
  if found.is_empty() { return none }
  "{in_words(found)} {if found.size == 1 { "has" } else { "have" }}"
}

fn note(site: Observatory, night: Day) -> List<Line> {
  written = site.note else return []
  if written.night != night or written.text.is_blank() { return [] }
  [
    Line {
      lead: if written.author.is_blank() { "Note" } else { written.author.trim() },
      text: written.text.trim(),
    },
  ]
}

fn standings(plant: Plant, faults: [Fault]) -> List<Line> {
  plant.functions.map(function => {
    count = backups.count(function, faults)
    Line {
      lead: function.name,
      text: "{describe(count)}, {function.required} required",
      is_warning: count < function.required,
    }
  })
}

fn critical(plant: Plant, faults: [Fault]) -> List<Line> {
  var stopped = Map<PartId, List<Text>>()
  for function in plant.functions {
    for part in backups.critical_parts(function, faults) {
      stopped.get_or_insert(part, []).push("“{function.name}”")
    }
  }

  if stopped.is_empty() and not plant.functions.is_empty() {
    return [Line { lead: "None", text: "no single failure would stop a function that's working" }]
  }

  stopped.map((part, names) => Line {
    lead: serving_name(part, plant, faults, article: "The"),
    text: "would stop {in_words(names)}",
    is_warning: true,
  })
}

// For each need that has a broken part, the ways that still work, in the crew's order.
fn what_is_left(plant: Plant, faults: [Fault]) -> List<Line> {
  var lines = List<Line>()
  for function in plant.functions {
    for need in function.needs {
      if not faults.any(fault => need.uses(fault.part)) { continue }
      left = need.ways
        .filter(way => is_working(way, faults, []))
        .map(way => instruction(way, plant, faults))
      text = match left {
        [] => "nothing works"
        [only] => "only {only}"
        else => left.join(", then ")
      }

      is_short = not backups.has_enough(Function { ..function, needs: [need] }, faults)
      lines.push(Line { lead: "{function.name} / {need.name}", text, is_warning: is_short })
    }
  }

  lines
}

fn instruction(way: Way, plant: Plant, faults: [Fault]) -> Text {
  is_whole = way.parts.all(part => is_sound(part, faults))
  names = way.parts.map(part => serving_name(part, plant, faults))

  // The note is about the real parts, and could mislead someone who has only their cover.
  if is_whole and not way.note.is_empty() {
    "{names.join(" + ")} ({way.note})"
  } else {
    names.join(" + ")
  }
}

fn measures(site: Observatory, faults: [Fault], night: Day) -> List<Line> {
  site.logbook.defects.filter(defect => defect.is_open()).filter_map(defect => {
    measure = try defect.measure_on(night)
    var text = "{measure.what}, until {days.short(measure.until, night)}."
    if not measure.relies_on.is_empty() {
      text.add(" Relies on {names(site.plant, measure.relies_on)}.")
    }

    missing = measure.relies_on.filter(part => not is_sound(part, faults))
    if not missing.is_empty() {
      text.add(" It doesn't count tonight, without {names(site.plant, missing)}.")
    }

    Line { lead: label(defect, site.plant), text, is_warning: not missing.is_empty() }
  })
}

fn listed(site: Observatory, standings: [Standing], night: Day) -> List<Line> {
  site.logbook.defects.filter(defect => standings.has(defect.standing(night))).map(defect => {
    is_deferred = defect.standing(night) == :deferred
    reason = if is_deferred and defect.measure is none {
      " ({defect.deferrals.last()?.reason else ""})"
    } else {
      ""
    }

    Line {
      lead: label(defect, site.plant),
      text: "{defect.report.title}. {verdict.status(defect, night)}{reason}; {verdict.past(defect, night)}.",
      is_warning: not is_deferred,
    }
  })
}

fn repaired(site: Observatory, night: Day) -> List<Line> {
  site.logbook.defects
    .filter(defect => defect.plan == :done_on(night))
    .map(defect => Line { lead: label(defect, site.plant), text: defect.report.title })
}

fn label(defect: Defect, plant: Plant) -> Text {
  "{defect.report.ticket} {plant.part_name(defect.report.part)}"
}

fn names(plant: Plant, parts: [PartId]) -> Text {
  in_words(parts.map(part => plant.part_name(part)))
}
