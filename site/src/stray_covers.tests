// A cover waits on the question about a new name, while another tab may change its defect.
import json
import test_tabs { BrowserTab, open_tab }
import ./rules/days
import ./rules/defects { Decision, Measure }
import ./rules/intake { Slip }
import ./rules/observatory { Observatory }
import ./rules/plant { Function, Need, Way }
import ./steps { correct, estimate, field, first_day, open_example, open_with, overwrite, propose_cover, repair_the_spares, report, restrictions, saved, tickets, undo }

with test_tabs

const changed = "That defect has changed, so nothing was saved. Look at it again."

// Leaves "Add “Heater” as a new name?" open.
fn press(tab: BrowserTab, button: Str) {
  propose_cover(tab, "LOCAL-1", "Use the portable heater", [])
  tab.type(field("It relies on"), "Heater")
  tab.press("tab")
  tab.click(button)
}

fn begin_to_cover_the_heater() -> (BrowserTab, BrowserTab) {
  tab = open_example()
  repair_the_spares(tab)
  other = open_tab("/")
  report(other, "Control room heater", "No heat")
  press(tab, "Cover it")
  (tab, other)
}

test "a portable heater doesn't become the cover for a shutter motor" {
  set_time_limit(120s)
  (tab, other) = begin_to_cover_the_heater()
  if each(true, false) {
    correct(other, field("Equipment"), "Main shutter motor")
  } else {
    undo(other)
    report(other, "Main shutter motor", "Burnt out")
  }

  tab.click("Add it")
  site = saved(tab)
  expect site.logbook.defects[10].measure is none and site.plant.find_part("Heater") is none
  expect tab.is_visible(changed) and tickets(tab, "queued").has("LOCAL-1")
  expect restrictions(tab) == ["Close the dome: Keep the dome closed"]
}

test "an estimate that's given meanwhile doesn't stop the cover, and is kept" {
  set_time_limit(120s)
  (tab, other) = begin_to_cover_the_heater()
  estimate(other, "LOCAL-1", "1")
  tab.click("Add it")
  expect tab.is_visible("LOCAL-1 is covered until 8 Mar.")
  expect saved(tab).logbook.defects[10].work_left == 60
}

// Its one function needs the one part, so it can be covered only if it requires no backup.
fn with_one_defect(equipment: Str, is_coverable: Bool) -> Observatory {
  var site = Observatory("Small")
  Slip { equipment, title: "No heat", date: days.date(first_day) }.file_in(edit site)
  needs: List<Need> = [Need { name: "Heat", ways: [Way { role: :main, parts: [0] }] }]
  id = site.plant.new_id()
  site.plant.functions.push(Function {
    id,
    name: "Warm",
    required: if is_coverable { 0 } else { 1 },
    needs,
  })

  site
}

table Change                      | is_harmless: Bool {
  estimated                       | true
  another_reported                | true
  recased                         | true
  retitled                        | false
  moved                           | false
  planned                         | false
  measured                        | false
  repaired                        | false
  undone                          | false
  reported_alike_on_new_equipment | false
}

fn make(change: Change, edit site: Observatory, is_coverable: Bool) {
  coat = Measure { what: "Coat", relies_on: [0], until: first_day + 1 }
  match change {
    :estimated => site.decide(0, :estimate(60, first_day + 2), first_day)
    :another_reported =>
      Slip { equipment: "Lamp", title: "Dim", date: days.date(first_day) }.file_in(edit site)
    :recased => site.plant.parts[0].name = "CONTROL ROOM HEATER"
    :retitled => site.decide(0, :correct("Smoke", 0), first_day)
    :moved => site.decide(0, :correct("No heat", site.plant.find_or_add_part("Motor")), first_day)
    :planned => site.decide(0, :fix_today, first_day)
    :measured => site.decide(0, :record_measure(coat), first_day)
    :repaired => site.decide(0, :mark_done, first_day)
    :undone => site = Observatory("Small")
    :reported_alike_on_new_equipment => site = with_one_defect("Motor", is_coverable)
  }
}

test "either button saves its measure just when the defect is as it was seen" {
  set_time_limit(120s)
  (change, is_coverable) = (Change.all[each(0..Change.all.size)], each(true, false))
  var site = with_one_defect("Control room heater", is_coverable)
  tab = open_with(site)
  press(tab, if is_coverable { "Cover it" } else { "Record the measure only" })

  // The tab may not even have heard of the change.
  make(change, edit site, is_coverable)
  overwrite(tab, json.encode(site), is_heard: each(true, false))
  tab.click("Add it")
  if change.is_harmless {
    relies_on: List<Int> = [site.plant.find_or_add_part("Heater")]
    measure = Measure { what: "Use the portable heater", relies_on, until: first_day + 7 }
    site.decide(0, if is_coverable { :cover(measure) } else { :record_measure(measure) }, first_day)
  }

  expect saved(tab) == site and tab.is_visible(changed) == not change.is_harmless
}
