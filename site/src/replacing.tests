// Replacing the whole logbook, with an empty one, a copy or a fresh example.
import test_tabs { BrowserTab, css, open_tab, wait }
import ./steps {
  Replacement, correct, download_copy, edit_function, field, finish, handover_lines, headline,
  offer_copy, offer_replacement, open_example, pick, put_off, reload_with, rename_part, report,
  restore_copy, saved, saved_text, start_empty_logbook, tickets, tiles, undo,
}

with test_tabs

// An empty logbook.

test "from an empty logbook, the second of two harmless deferrals is refused" {
  tab = open_example()
  start_empty_logbook(tab, "El Sauce")
  expect tab.is_visible("Report a defect, or load the list of open ones.")
    and not tab.is_visible("Skip to tomorrow")
  report(tab, "Grid feed", "Pole down")
  put_off(tab, "LOCAL-1", "2027-03-05")
  expect tab.is_visible("Read the handover")

  report(tab, "Diesel generator", "No fuel")
  expect headline(tab) == "No, it can't wait."
  expect tab.texts(css(".critical strong")) == ["Dome UPS", "Instrument UPS"]
}

test "a blank observatory says where to begin on every screen" {
  tab = open_example()
  start_empty_logbook(tab, "El Sauce", keeps_plant: false)
  expect tab.has_text(css(".empty"), "Start with something that must never fail")
  tab.click("Queue")
  expect tab.is_visible("Describe a function")
  tab.click("Logbook")
  expect tab.is_visible("Nothing is deferred.")
  tab.click("Handover")
  expect tab.is_visible("No vital functions have been described, so nothing has been tested.")
  undo(tab)
  expect tab.texts(css("#today")) == ["Cerro Vizcacha · Mon 1 Mar 2027"]
}

// A copy, which may have been edited by hand.

test "a copy restores everything, and another file is refused" {
  tab = open_example()
  finish(tab, "D-111")
  copied = download_copy(tab)
  tab.click("Observatory")
  tab.click("Open a fresh example")
  tab.click("Replace")
  expect tiles(tab)[0] == "no backup"

  offer_copy(tab, `{"name": "Not one"}`)
  expect tab.is_visible("That file isn't a copy from this page.")
  restore_copy(tab, copied)
  expect tiles(tab)[0] == "1 backup" and tickets(tab, "repaired") == ["D-111"]
}

// A copy with one piece of its text edited by hand.
fn edited(text: Str, from: Str, to: Str) -> Text {
  expect text.contains(from)
  text.replace(from, to)
}

test "a copy that has lost an extension is refused, and nothing is replaced" {
  tab = open_example()
  before = saved_text(tab)
  offer_copy(tab, edited(download_copy(tab), `"extensions":2`, `"extensions":1`))
  expect tab.has_text(css(".toast"), "That copy is damaged: a defect's deferrals don't agree")
  expect not tab.is_visible("Replace") and saved_text(tab) == before
}

test "a restored deferral that isn't safe is marked at risk" {
  tab = open_example()
  restore_copy(tab, edited(download_copy(tab), `"relies_on":[21]`, `"relies_on":[19]`))
  expect tab.texts(css(".queue-deferred .top > *")).join("|").contains("Roof rain sensor|At risk")
}

test "a restored measure or way that lists a part twice can still be edited" {
  tab = open_example()
  restore_copy(tab, edited(download_copy(tab), `[21]`, `[21,21]`))
  pick(tab, "D-108")
  expect tab.is_enabled("Cover it")
  expect tab.texts(css(".choices .field"))[0].split_text("Handheld weather meter").list().size == 2
  edit_function(tab, "Watch the weather")
  tab.click("Save")
  expect not tab.is_visible("Save")
}

// The warning about an old copy.

fn warning(tab: BrowserTab) -> Text { tab.texts(css("dialog.confirm p")).join("|") }

test "an old copy says what it would set back, and Undo brings that back" {
  tab = open_example()
  finish(tab, "D-111")
  old_copy = download_copy(tab)
  pick(tab, "D-111")
  tab.click("Reopen, the repair didn't hold")
  put_off(tab, "D-081", "2027-03-05")
  report(tab, "Ion pump", "Noisy")
  before = saved_text(tab)

  offer_copy(tab, old_copy)
  expect tab.screen().contains(
    "which has 11 defects. The copy lacks some or all of the record of D-081 and LOCAL-1. It would mark D-111 done."
  )
  tab.click("Replace")
  expect tickets(tab, "repaired") == ["D-111"]
  undo(tab)
  expect saved_text(tab) == before
}

test "an old copy says that it would lose a function, a correction and a measure's removal" {
  tab = open_example()
  old_copy = download_copy(tab)
  pick(tab, "D-115")
  correct(tab, field("Equipment"), "Main shutter motor")
  pick(tab, "D-108")
  tab.click("Remove the measure")
  wait(5s)  // The toasts would cover Save.
  edit_function(tab, "Close the dome")
  tab.type("Backups required", "2")
  tab.click("Save")

  offer_copy(tab, old_copy)
  expect tab.screen().contains(
    "which has 10 defects. The copy has another title or other equipment under its ticket, so this report would be lost: D-115, Main shutter motor, “Heater fan rattles”. It would change the equipment, measure or plan of D-108. It would drop or change “Close the dome”."
  )
}

test "a copy from before a part was renamed names its report as lost, and the other name" {
  tab = open_example()
  report(tab, "Ion pump", "Noisy")
  old_copy = download_copy(tab)
  rename_part(tab, "Ion pump", "Vacuum pump")
  offer_copy(tab, old_copy)
  expect warning(tab)
    == "This replaces Cerro Vizcacha and its logbook, which has 11 defects. The copy has another title or other equipment under its ticket, so this report would be lost: LOCAL-1, Vacuum pump, “Noisy”. It has another name for Vacuum pump."
}

// Copies pass between computers, each of which gives out its own LOCAL tickets.

// Both have the same empty logbook.
fn two_computers() -> (BrowserTab, BrowserTab) {
  here = open_example()
  start_empty_logbook(here, "Tololo")
  there = open_tab("/", browser: "other")
  restore_copy(there, download_copy(here))
  (here, there)
}

test "a copy with another defect under a ticket says which report would be lost" {
  set_time_limit(120s)
  (equipment, title) =
    each(("Main shutter motor", "Label is peeling"), ("Control room heater", "Rattles"))
  (here, there) = two_computers()
  report(here, "Main shutter motor", "Gearbox is cracked")
  report(there, equipment, title)
  before = saved(here)

  theirs = download_copy(there)
  offer_copy(here, theirs)
  expect warning(here)
    == "This replaces Tololo and its logbook, which has 1 defect. The copy has another title or other equipment under its ticket, so this report would be lost: LOCAL-1, Main shutter motor, “Gearbox is cracked”."
  here.click("Cancel")
  expect saved(here) == before

  restore_copy(here, theirs)
  expect saved(here) == saved(there)
  undo(here)
  expect saved(here) == before
}

test "a computer's own fresh copy loses no report" {
  (here, _) = two_computers()
  report(here, "Main shutter motor", "Gearbox is cracked")
  offer_copy(here, download_copy(here))
  expect warning(here) == "This replaces Tololo and its logbook, which has 1 defect."
}

test "a copy can still be restored over data that's unreadable, or that couldn't be saved" {
  (here, there) = two_computers()
  if each(true, false) {
    reload_with(here, "damaged")
  } else {
    here.set_storage_full(true)
    report(here, "Ion pump", "Noisy")
    here.set_storage_full(false)
  }

  restore_copy(here, download_copy(there))
  expect saved(here) == saved(there) and here.count(css(".entry")) == 0
}

// Any replacement.

type Written = reported | reported_afresh | corrected

test "no replacement takes away what another tab has written since the question was asked" {
  set_time_limit(120s)
  replacement = each(Replacement.restored, Replacement.example, Replacement.empty)
  meanwhile = each(Written.reported, Written.reported_afresh, Written.corrected)
  (tab, other) = (open_example(), open_tab("/"))
  report(other, "Control room heater", "No heat")
  offer_replacement(tab, replacement, download_copy(tab))

  if meanwhile == :corrected {
    correct(other, "What's wrong", "Smoke")
  } else {
    if meanwhile == :reported_afresh { undo(other) }
    report(other, "Main shutter motor", "Burnt out")
  }

  before = saved(other)
  tab.click("Replace")
  expect saved(tab) == before
  expect tab.is_visible("Another tab has made a change, so nothing was replaced.")
}

test "undoing a restore brings back tonight's note" {
  tab = open_example()
  tab.click("Handover")
  tab.type("A note for tonight", "All quiet.")
  old_copy = download_copy(tab)
  tab.type("A note for tonight", "Ice on the catwalk.")
  restore_copy(tab, old_copy)
  undo(tab)
  tab.click("Handover")
  expect handover_lines(tab, "note") == ["Note: Ice on the catwalk."]
}

test "undoing any replacement brings back the whole observatory, whichever had a note" {
  set_time_limit(120s)
  replacement = each(Replacement.restored, Replacement.example, Replacement.empty)
  (had_note, gets_note) = (each(true, false), each(true, false))
  tab = open_example()
  old_copy = download_copy(tab)
  finish(tab, "D-111")
  tab.click("Handover")
  if had_note { tab.type("A note for tonight", "Ice.") }
  before = saved_text(tab)

  offer_replacement(tab, replacement, old_copy)
  tab.click("Replace")
  tab.click("Handover")
  if gets_note { tab.type("A note for tonight", "Trying this out.") }
  undo(tab)
  expect saved_text(tab) == before
}
