// Covers and their temporary measures.
import json
import random
import test_tabs { BrowserTab, css, open_tab }
import ./rules/defects { Decision, Measure }
import ./rules/fixtures { drawn_logbook, file_report, plant_requiring }
import ./rules/logbook { Logbook }
import ./rules/observatory { Observatory }
import ./rules/plant { Function, Need, Way }
import ./steps {
  add_chip, bring_in, correct, estimate, facts, field, first_day, handover_lines, headline,
  open_example, open_with, overwrite, pick, propose_cover, rename_part, repair_the_spares, report,
  restrictions, saved, saved_text, tickets, tiles, undo,
}

with test_tabs

// A measure needs words, and has to say what it relies on, or one stopgap could count as two.

test "a blank measure is asked for, and gets no yes" {
  tab = open_example()
  pick(tab, "D-111")
  tab.click("Cover")
  expect headline(tab) == "What is the temporary measure?"
  tab.type("Temporary measure", "   ")
  expect headline(tab) == "What is the temporary measure?"
  expect tab.texts(css(".answer p")) == ["Say what will do the job of Portable shutter winch."]
  expect tab.count(css(".answer:is(.level-ready, .level-short)")) == 0

  tab.type("Temporary measure", "Chain hoist")
  add_chip(tab, "It relies on", "Chain hoist")
  expect headline(tab) == "With this measure, it can wait until 8 Mar."
  expect tab.count(css(".answer.level-ready")) == 1
}

test "a blank measure can't be saved, as a cover or by itself" {
  tab = open_example()
  before = saved_text(tab)
  tab.click("Cover")
  if each(true, false) {
    tab.click("Cover it")
  } else {
    add_chip(tab, "It relies on", "Main shutter motor")
    tab.click("Record the measure only")
  }

  expect tab.is_visible("Say what the measure is.") and saved_text(tab) == before
}

const asks_for_reliance = "What does the measure rely on?"

test "a measure that relies on nothing gets no yes, and isn't saved" {
  tab = open_example()
  before = saved_text(tab)
  propose_cover(tab, "D-111", "Chain hoist", [])
  expect headline(tab) == asks_for_reliance

  tab.click("Cover it")
  expect tab.is_focused(field("It relies on"))
  tab.press_in("Until", "enter")
  tab.press_in(field("It relies on"), "enter")
  expect tab.texts(css(".choices [role=alert]")) == ["Say what the measure relies on."]
  expect saved_text(tab) == before

  add_chip(tab, "It relies on", "Chain hoist")
  expect headline(tab) == "With this measure, it can wait until 8 Mar."
  expect tab.count(css(".choices [role=alert]")) == 0
}

test "a measure that relies on nothing can't be recorded" {
  tab = open_example()
  report(tab, "Main shutter motor", "Seized")
  before = saved_text(tab)
  propose_cover(tab, "D-111", "Chain hoist", [])
  tab.click("Record the measure only")
  expect tab.is_visible("Say what the measure relies on.")
  expect saved_text(tab) == before
}

// The example as the page used to save it, with D-111 covered until 8 Mar by a measure that relies
// on nothing.
fn with_old_cover(tab: BrowserTab) -> Text {
  queued = `"plan":"undecided","deferrals":[]`
  covered = `"plan":"deferred","measure":{"what":"Chain hoist","relies_on":[],"until":20885},"deferrals":[{"made":20878,"until":20885,"reason":"Chain hoist"}]`
  text = saved_text(tab)
  (before, some(after)) = text.cut_text(queued) else panic("D-111 is the first that's undecided")
  "{before}{covered}{after}"
}

test "an old measure that relies on nothing still counts, but can't be renewed as it is" {
  tab = open_example()
  bring_in(tab, with_old_cover(tab), each(true, false))
  expect tab.count(css(".alert")) == 0 and tiles(tab)[0] == "1 backup"
  pick(tab, "D-111")
  tab.type("Until", "2027-03-15")
  expect headline(tab) == asks_for_reliance

  add_chip(tab, "It relies on", "Chain hoist")
  expect tab.texts(css("#extension")) == ["This would be extension 1."]
  tab.click("Cover it")
  pick(tab, "D-111")
  expect facts(tab) == "D-111 Covered until 15 Mar · reported 1 Mar, first due 8 Mar, 1 extension"
}

test "the counts and the circuit don't show a part as covered until its measure is finished" {
  (words, relies_on) = each(("", ""), ("Chain hoist", ""), (" ", "Chain hoist"))
  caution = "The measure isn't counted here until it's filled in."
  tab = open_example()
  propose_cover(tab, "D-111", words, relies_on.split('|').list().filter(name => name != ""))
  expect tab.texts(css(".ladder strong")) == ["1 backup", "no backup", "no backup"]
  expect tab.texts(css(".is-broken.focus .label")) == ["Portable shutter winch"]
  expect tab.count(css(".is-covered, .reliance")) == 0 and tab.is_visible(caution)

  tab.type("Temporary measure", "Chain hoist")
  if relies_on == "" { add_chip(tab, "It relies on", "Chain hoist") }
  expect tab.texts(css(".ladder strong")) == ["1 backup", "1 backup", "1 backup"]
  expect tab.texts(css(".is-covered .label")) == ["Portable shutter winch"]
  expect not tab.is_visible(caution)
}

// When a measure counts, and for how long.

test "a measure is accepted only if it's independent of what it backs up" {
  tab = open_example()
  tab.click("Cover")
  tab.type("Temporary measure", "Chain hoist")
  add_chip(tab, "It relies on", "main shutter MOTOR")
  expect headline(tab) == "No, this measure isn't enough." and tab.is_disabled("Cover it")

  tab.press("backspace")
  tab.type(field("It relies on"), "Hoist")
  tab.press("enter")
  expect headline(tab) == "With this measure, it can wait until 8 Mar."
  tab.click("Cover it")
  expect tiles(tab)[0] == "1 backup"

  pick(tab, "D-111")
  expect tab.texts(css(".reliance")) == ["Its cover relies on Hoist"]
  tab.click("Remove the measure")
  expect tiles(tab)[0] == "no backup" and tickets(tab, "queued").has("D-111")
}

test "one hoist can't be both the dome's drive and its backup" {
  tab = open_example()
  report(tab, "Main shutter motor", "Seized")
  propose_cover(tab, "D-111", "Chain hoist", ["Chain hoist"])
  tab.click("Record the measure only")

  propose_cover(tab, "LOCAL-1", "Chain hoist", [])
  expect headline(tab) == asks_for_reliance
  add_chip(tab, "It relies on", "Chain hoist")
  expect headline(tab) == "No, this measure isn't enough." and tiles(tab)[0] == "no backup"

  tab.click(css(".chip-remove"))
  add_chip(tab, "It relies on", "Hand crank")
  expect headline(tab) == "With this measure, it can wait until 8 Mar."
}

test "a measure that isn't enough can be recorded, and the defect stays in the queue" {
  tab = open_example()
  tab.click("Cover")
  tab.type("Temporary measure", "Rope")
  add_chip(tab, "It relies on", "Main shutter motor")
  tab.click("Record the measure only")
  expect tab.texts(css(".measure p")) == ["Rope, until 8 Mar"]
    and tickets(tab, "queued").has("D-111")
}

test "a deferral can't outlast the measure that makes it safe" {
  tab = open_example()
  tab.click("Cover")
  tab.click("3 days")
  tab.type("Temporary measure", "Chain hoist")
  add_chip(tab, "It relies on", "Chain hoist")
  tab.click("Cover it")
  pick(tab, "D-097")
  expect headline(tab) == "Only until 4 Mar."
  expect tab.texts(css(".working h3 small"))
    == ["requires 1 backup · as it would be on the night of 16 Mar"]
  expect tab.texts(css(".is-broken .label")).has("Portable shutter winch")

  tab.type("Until", "2027-03-04")
  expect headline(tab) == "Yes, it can wait until 4 Mar."
  expect tab.texts(css(".ladder strong")) == ["1 backup", "1 backup", "1 backup"]
  expect tab.texts(css(".is-covered .label")) == ["Portable shutter winch"]
}

test "a queued defect's measure ends on its date, though a note has been typed since" {
  tab = open_example()
  propose_cover(tab, "D-111", "Chain hoist", ["Chain hoist"])
  tab.click("1 day")
  tab.click("Cover it")
  pick(tab, "D-111")
  tab.click("Back to the queue")
  expect tiles(tab)[0] == "1 backup"

  tab.click("Handover")
  tab.type("A note for tonight", "Ice.")
  tab.click("Skip to tomorrow")
  tab.click("Queue")
  expect tiles(tab)[0] == "no backup"
}

// A covered part is already out, so what can fail next is its cover.

test "a cover that's critical is named as the cover" {
  tab = open_example()
  report(tab, "Weather mast", "Blown over")
  tab.click("1 day")
  expect tab.texts(css(".critical"))
    == ["One more failure would stop it: Handheld weather meter or the cover for Roof rain sensor."]
  expect tab.texts(css(".is-covered_critical > :is(.label, small)"))
    == ["Roof rain sensor", "critical cover"]
}

test "pressing a covered part imagines the loss of its cover" {
  tab = open_example()
  tab.click("Functions")
  tab.click(css("button.is-covered"))
  expect tab.texts(css(".pretending span"))
    == ["Imagining the loss of the cover for Roof rain sensor"]
}

// Each part that's named as a next failure is called a cover if it has a defect, and only then.
fn check_names(failures: [Text], book: Logbook) {
  for text in failures {
    for part in 0..9 {
      if not text.contains("P{part}") { continue }
      is_out = book.defects.any(defect => defect.report.part == part)
      expect text.contains("cover for P{part}") == is_out
    }
  }
}

test "no screen names a part that's already out as the next failure" {
  set_time_limit(120s)
  var dice = random.new(each(0..30))
  book = drawn_logbook(edit dice, first_day)
  site = Observatory { name: "Drawn", plant: plant_requiring(1), logbook: book }
  tab = open_with(site)
  for defect in book.defects {
    pick(tab, defect.report.ticket)
    tab.click("1 day")
    check_names(tab.texts(css(".critical")), book)
  }

  tab.click("Handover")
  check_names(handover_lines(tab, "critical"), book)

  tab.click("Functions")
  parts = "[aria-label='Call for help'] .label"
  for name in tab.texts(css(parts)) {
    tab.click(css(parts, text: name))
    check_names(tab.texts(css(".pretending")), book)
  }
}

// A cover may wait on the question about a new name, while another tab changes its defect.

const changed = "That defect has changed, so nothing was saved. Look at it again."

// Leaves "Add “Heater” as a new name?" open.
fn send_with_new_name(tab: BrowserTab, ticket: Str, button: Str) {
  propose_cover(tab, ticket, "Use the portable heater", [])
  tab.type(field("It relies on"), "Heater")
  tab.press("tab")
  tab.click(button)
}

fn begin_to_cover_the_heater() -> (BrowserTab, BrowserTab) {
  tab = open_example()
  repair_the_spares(tab)
  other = open_tab("/")
  report(other, "Control room heater", "No heat")
  send_with_new_name(tab, "LOCAL-1", "Cover it")
  (tab, other)
}

test "a portable heater doesn't become the cover for a shutter motor" {
  set_time_limit(120s)
  (tab, other) = begin_to_cover_the_heater()
  if each(true, false) {
    correct(other, field("Equipment"), "Main shutter motor")
  } else {
    undo(other)
    report(other, "Main shutter motor", "Burnt out")
  }

  tab.click("Add it")
  site = saved(tab)
  expect site.logbook.defects[10].measure is none and site.plant.find_part("Heater") is none
  expect tab.is_visible(changed) and tickets(tab, "queued").has("LOCAL-1")
  expect restrictions(tab) == ["Close the dome: Keep the dome closed"]
}

test "another name for the defect's equipment stops the cover" {
  tab = open_example()
  send_with_new_name(tab, "D-115", "Cover it")
  rename_part(open_tab("/"), "Control room heater", "Office heater")
  tab.click("Add it")
  expect tab.is_visible(changed) and tickets(tab, "queued").has("D-115")
  expect saved(tab).plant.find_part("Heater") is none
}

test "an estimate that's given meanwhile doesn't stop the cover, and is kept" {
  set_time_limit(120s)
  (tab, other) = begin_to_cover_the_heater()
  estimate(other, "LOCAL-1", "1")
  tab.click("Add it")
  expect tab.is_visible("LOCAL-1 is covered until 8 Mar.")
  expect saved(tab).logbook.defects[10].work_left == 60
}

// Its one function needs the one part, so it can be covered only if it requires no backup.
fn with_one_defect(equipment: Str, is_coverable: Bool) -> Observatory {
  var site = Observatory("Small")
  file_report(edit site, equipment, "No heat", first_day)
  needs: List<Need> = [Need { name: "Heat", ways: [Way { role: :main, parts: [0] }] }]
  id = site.plant.new_id()
  site.plant.functions.push(Function {
    id,
    name: "Warm",
    required: if is_coverable { 0 } else { 1 },
    needs,
  })

  site
}

table Change                      | is_harmless: Bool {
  estimated                       | true
  another_reported                | true
  recased                         | true
  retitled                        | false
  moved                           | false
  planned                         | false
  measured                        | false
  repaired                        | false
  undone                          | false
  reported_alike_on_new_equipment | false
}

fn make(change: Change, edit site: Observatory, is_coverable: Bool) {
  coat = Measure { what: "Coat", relies_on: [0], until: first_day + 1 }
  match change {
    :estimated => site.decide(0, :estimate(60, first_day + 2), first_day)
    :another_reported => file_report(edit site, "Lamp", "Dim", first_day)
    :recased => site.plant.parts[0].name = "CONTROL ROOM HEATER"
    :retitled => site.decide(0, :correct("Smoke", 0), first_day)
    :moved => site.decide(0, :correct("No heat", site.plant.find_or_add_part("Motor")), first_day)
    :planned => site.decide(0, :fix_today, first_day)
    :measured => site.decide(0, :record_measure(coat), first_day)
    :repaired => site.decide(0, :mark_done, first_day)
    :undone => site = Observatory("Small")
    :reported_alike_on_new_equipment => site = with_one_defect("Motor", is_coverable)
  }
}

test "either button saves its measure just when the defect is as it was seen" {
  set_time_limit(120s)
  (change, is_coverable) = (Change.all[each(0..Change.all.size)], each(true, false))
  var site = with_one_defect("Control room heater", is_coverable)
  tab = open_with(site)
  send_with_new_name(
    tab,
    "LOCAL-1",
    if is_coverable { "Cover it" } else { "Record the measure only" },
  )

  // The tab may not even have heard of the change.
  make(change, edit site, is_coverable)
  overwrite(tab, json.encode(site), is_heard: each(true, false))
  tab.click("Add it")
  if change.is_harmless {
    relies_on: List<Int> = [site.plant.find_or_add_part("Heater")]
    measure = Measure { what: "Use the portable heater", relies_on, until: first_day + 7 }
    site.decide(0, if is_coverable { :cover(measure) } else { :record_measure(measure) }, first_day)
  }

  expect saved(tab) == site and tab.is_visible(changed) == not change.is_harmless
}
