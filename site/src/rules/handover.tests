import random
import ./defects { Measure }
import ./fixtures {
  battery, cooler, crank, drawn_logbook, functions, kettle, logbook_of, motor, plant_requiring,
  spare_cooler, today,
}
import ./plant { Part }
import ./queue

fn site_with(parts: [PartId]) -> Observatory {
  names = List.filled_by(9, id => Part { id, name: "P{id}" })
  Observatory {
    name: "Test",
    plant: Plant { parts: names, functions: functions() },
    logbook: logbook_of(parts),
  }
}

fn section_lines(site: Observatory, name: Str) -> List<Line> {
  write(site, today).sections.filter(it => it.name == name).flat_map(it => it.lines)
}

fn section(site: Observatory, name: Str) -> List<Text> {
  lines = section_lines(site, name)
  lines.map(line => "{if line.is_warning { "! " } else { "" }}{line.lead}: {line.text}")
}

test "a function that has stopped leads the headline" {
  site = site_with([crank, cooler, spare_cooler])
  expect write(site, today).headline
    == "“Cool the camera” has stopped working. “Close the dome” has fewer working backups than the crew requires."
  expect section(site, "left")
    == ["! Close the dome / Drive: only P0", "! Cool the camera / Cold: nothing works"]
}

test "two ways that share a part are flagged, though both work" {
  expect section(site_with([battery]), "left")
    == ["! Close the dome / Power: P2 + P5, then P3 + P5"]
}

test "a measure and what it relies on can be the critical failures" {
  var site = site_with([crank, motor])
  site.decide(
    0,
    :record_measure(Measure { what: "Winch", relies_on: [kettle], until: today + 2 }),
    today,
  )
  expect section(site, "critical")
    == ["! The cover for P1: would stop “Close the dome”", "! P8: would stop “Close the dome”"]
}

test "a measure that has lost what it relies on is flagged" {
  var site = site_with([crank, kettle])
  site.decide(
    0,
    :record_measure(Measure { what: "Winch", relies_on: [kettle], until: today + 2 }),
    today,
  )
  expect section(site, "measures")
    == ["! D-0 P1: Winch, until 10 Jan. Relies on P8. It doesn't count tonight, without P8."]
}

test "an observatory with no functions isn't called ready" {
  expect not write(Observatory("Empty"), today).is_ready
}

// Whether a part's job gets done tonight, read straight from the logbook.
fn is_usable(part: PartId, defects: [Defect]) -> Bool {
  for defect in defects.filter(it => it.report.part == part) {
    measure = defect.measure else return false
    if defects.any(other => measure.relies_on.has(other.report.part)) { return false }
  }

  true
}

test "the operator is sent to each way that still works, and to no other" (seed: u32) {
  var dice = random.new(seed)
  logbook = drawn_logbook(edit dice, today)
  site = Observatory { name: "Drawn", plant: plant_requiring(1), logbook }
  lines = section(site, "left")
  for function in site.plant.functions {
    for need in function.needs {
      line = lines.first_where(it => it.contains("{function.name} / {need.name}: "))
      parts = need.ways.flat_map(way => way.parts)
      expect (line is not none) == logbook.defects.any(defect => parts.has(defect.report.part))

      text = line else continue
      for way in need.ways {
        expect text.contains("P{way.parts[0]}")
          == way.parts.all(part => is_usable(part, logbook.defects))
      }
    }
  }
}

test "the handover and the queue agree on which deferrals are at risk" (seed: u32) {
  var dice = random.new(seed)
  site = Observatory {
    name: "Drawn",
    plant: plant_requiring(1),
    logbook: drawn_logbook(edit dice, today),
  }

  lines = section_lines(site, "deferred")
  for entry in queue.entries(site.logbook, :deferred, site.plant.functions, today) {
    line = lines.first_where(it => it.lead == label(entry.defect, site.plant))
    expect line?.is_at_risk == (entry.badge(today) == :at_risk)
  }
}
