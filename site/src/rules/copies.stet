// Reads a saved copy back. It replaces the whole logbook, and may have been edited by hand, so it
// has to hang together as well as one that the page wrote. losses.stet says what it would set back.
import json
import ./defects { Defect }
import ./observatory { Observatory }
import ./plant { Plant }
import ./words { name_key }

pub table Flaw      | problem: Str {
  not_a_copy        | "it can't be read."
  shared_id         | "its equipment and functions aren't numbered properly."
  shared_name       | "two pieces of equipment have one name."
  shared_ticket     | "two defects have one ticket."
  missing_equipment | "it refers to equipment that it doesn't list."
  broken_history    | "a defect's deferrals don't agree with the rest of its record."
  moved_calendar    | "its calendar runs ahead of the real one."
}

pub fn Flaw.message(self) -> Text {
  if self == :not_a_copy { return "That file isn't a copy from this page." }
  "That copy is damaged: {@problem}"
}

pub fn restore(text: Str) -> Observatory {
  claim if succeeds { result.is_consistent() }
  claim if json.decode_strict<Observatory>(text) returns written {
    if written.is_consistent() { succeeds and result == written } else { fails }
  }

  // A misspelled field would otherwise be skipped, with all that it holds.
  site = json.decode_strict<Observatory>(text) catch _ { fail Flaw.not_a_copy }
  if flaw_in(site) is some(flaw) { fail flaw }
  site
}

pub fn flaw_in(site: Observatory) -> Flaw? {
  claim (result is none) == site.is_consistent()

  if flaw_in_plant(site.plant) is some(flaw) { return flaw }
  defects = site.logbook.defects
  if not are_distinct(defects.map(defect => defect.report.ticket)) { return :shared_ticket }
  if not defects.all(defect => lists_its_parts(site.plant, defect)) { return :missing_equipment }
  if not defects.all(adds_up) { return :broken_history }
  if site.days_skipped > 0 and not site.is_example { :moved_calendar } else { none }
}

fn flaw_in_plant(plant: Plant) -> Flaw? {
  claim (result is none) == plant.is_consistent()

  (parts, functions) =
    (plant.parts.map(part => part.id), plant.functions.map(function => function.id))
  if not are_distinct(parts)
      or not are_distinct(functions)
      or functions.any(id => parts.has(id) or id >= plant.next_id)
      or parts.any(id => id >= plant.next_id) {
    return :shared_id
  }

  if not are_distinct(plant.parts.map(part => name_key(part.name))) { return :shared_name }
  is_complete = plant.functions.all(
    function => function.needs.all(
      need => need.ways.all(way => way.parts.all(part => parts.has(part)))
    )
  )
  if is_complete { none } else { :missing_equipment }
}

fn lists_its_parts(plant: Plant, defect: Defect) -> Bool {
  claim result == defect.is_about_parts_of(plant)

  wanted = [defect.report.part] + (defect.measure?.relies_on else [])
  wanted.all(id => plant.parts.any(part => part.id == id))
}

fn adds_up(defect: Defect) -> Bool {
  claim result == defect.is_consistent()

  var extensions = 0
  for at, deferral in defect.deferrals {
    if deferral.made >= deferral.until { return false }
    if at > 0 and deferral.until > defect.deferrals[at - 1].until { extensions += 1 }
  }

  if extensions != defect.extensions { return false }
  match defect.plan {
    :deferred => defect.due() is some(due) and (defect.measure?.until else due) == due
    :done_on(_) => defect.measure is none
    else => true
  }
}

fn are_distinct<T: Key + Copy>(items: [T]) -> Bool {
  claim result == every later in 0..items.size {
    every earlier in 0..later { items[earlier] != items[later] }
  }

  var seen = Set<T>()
  for at, item in items {
    invariant every other in seen {
      any earlier in 0..at { items[earlier] == other }
    }

    if seen.has(item) { return false }
    seen.add(item)
  }

  true
}
