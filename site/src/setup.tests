import test_tabs { css, open_tab, wait }
import ./rules/copies
import ./steps {
  correct, download_copy, edit_function, field, finish, headline, offer_copy, open_example, pick,
  put_off, reload_with, report, restore_copy, saved_text, start_empty_logbook, tickets, tiles, undo,
}

with test_tabs

test "from an empty logbook, the second of two harmless deferrals is refused" {
  tab = open_example()
  start_empty_logbook(tab, "El Sauce")
  expect tab.is_visible("Report a defect, or load the list of open ones.")
    and not tab.is_visible("Skip to tomorrow")
  report(tab, "Grid feed", "Pole down")
  put_off(tab, "LOCAL-1", "2027-03-05")
  expect tab.is_visible("Read the handover")

  report(tab, "Diesel generator", "No fuel")
  expect headline(tab) == "No, it can't wait."
  expect tab.texts(css(".critical strong")) == ["Dome UPS", "Instrument UPS"]
}

test "a blank observatory says where to begin on every screen" {
  tab = open_example()
  start_empty_logbook(tab, "El Sauce", keeps_plant: false)
  expect tab.has_text(css(".empty"), "Start with something that must never fail")
  tab.click("Queue")
  expect tab.is_visible("Describe a function")
  tab.click("Logbook")
  expect tab.is_visible("Nothing is deferred.")
  tab.click("Handover")
  expect tab.is_visible("No vital functions have been described, so nothing has been tested.")
  undo(tab)
  expect tab.texts(css("#today")) == ["Cerro Vizcacha · Mon 1 Mar 2027"]
}

test "skipping days brings back unfinished repairs and expired measures" {
  tab = open_example()
  tab.click("Fix today")
  tab.click("Add to today's repairs")
  for _ in 0..3 { tab.click("Skip to tomorrow") }
  expect tickets(tab, "fixing").is_empty() and tickets(tab, "queued").has("D-108")
  pick(tab, "D-111")
  expect tab.has_text(css(".facts"), "Was to be fixed on 1 Mar, but wasn't marked done")

  start_empty_logbook(tab, "El Sauce")
  expect tab.texts(css("#today")) == ["El Sauce · Mon 1 Mar 2027"]
}

test "a function that's saved after another tab has started afresh gets an id of its own" {
  first = open_example()
  edit_function(first, "Call for help")
  start_empty_logbook(open_tab("/"), "El Sauce", keeps_plant: false)
  first.click("Save")

  expect copies.restore(download_copy(first)).plant.functions.map(function => function.name)
    == ["Call for help"]
}

test "a copy restores everything, and another file is refused" {
  tab = open_example()
  finish(tab, "D-111")
  copied = download_copy(tab)
  tab.click("Observatory")
  tab.click("Open a fresh example")
  tab.click("Replace")
  expect tiles(tab)[0] == "no backup"

  offer_copy(tab, `{"name": "Not one"}`)
  expect tab.is_visible("That file isn't a copy from this page.")
  restore_copy(tab, copied)
  expect tiles(tab)[0] == "1 backup" and tickets(tab, "repaired") == ["D-111"]
}

test "an old copy says what it would set back, and Undo brings that back" {
  tab = open_example()
  finish(tab, "D-111")
  old_copy = download_copy(tab)
  pick(tab, "D-111")
  tab.click("Reopen, the repair didn't hold")
  put_off(tab, "D-081", "2027-03-05")
  report(tab, "Ion pump", "Noisy")
  before = saved_text(tab)

  offer_copy(tab, old_copy)
  expect tab.screen().contains(
    "which has 11 defects. The copy lacks some or all of the record of D-081 and LOCAL-1. It would mark D-111 done."
  )
  tab.click("Replace")
  expect tickets(tab, "repaired") == ["D-111"]
  undo(tab)
  expect saved_text(tab) == before
}

// A copy with one piece of its text edited by hand.
fn edited(text: Str, from: Str, to: Str) -> Text {
  expect text.contains(from)
  text.replace(from, to)
}

test "a copy that has lost an extension is refused, and nothing is replaced" {
  tab = open_example()
  before = saved_text(tab)
  offer_copy(tab, edited(download_copy(tab), `"extensions":2`, `"extensions":1`))
  expect tab.has_text(css(".toast"), "That copy is damaged: a defect's deferrals don't agree")
  expect not tab.is_visible("Replace") and saved_text(tab) == before
}

test "a restored deferral that isn't safe is marked at risk" {
  tab = open_example()
  restore_copy(tab, edited(download_copy(tab), `"relies_on":[21]`, `"relies_on":[19]`))
  expect tab.texts(css(".queue-deferred .top > *")).join("|").contains("Roof rain sensor|At risk")
}

test "a restored measure or way that lists a part twice can still be edited" {
  tab = open_example()
  restore_copy(tab, edited(download_copy(tab), `[21]`, `[21,21]`))
  pick(tab, "D-108")
  expect tab.is_enabled("Cover it")
  expect tab.texts(css(".choices .field"))[0].split_text("Handheld weather meter").list().size == 2
  edit_function(tab, "Watch the weather")
  tab.click("Save")
  expect not tab.is_visible("Save")
}

test "saved data that can't be read is reported, and isn't overwritten" {
  tab = open_example()
  reload_with(tab, "damaged")
  expect tab.has_text(css(".alert"), "can't be read") and saved_text(tab) == "damaged"
}

test "an old copy says that it would lose a function, a correction and a measure's removal" {
  tab = open_example()
  old_copy = download_copy(tab)
  pick(tab, "D-115")
  correct(tab, field("Equipment"), "Main shutter motor")
  pick(tab, "D-108")
  tab.click("Remove the measure")
  wait(5s)  // The toasts would cover Save.
  edit_function(tab, "Close the dome")
  tab.type("Backups required", "2")
  tab.click("Save")

  offer_copy(tab, old_copy)
  expect tab.screen().contains(
    "which has 10 defects. The copy has another title or other equipment under its ticket, so this report would be lost: D-115, Main shutter motor, “Heater fan rattles”. It would change the equipment, measure or plan of D-108. It would drop or change “Close the dome”."
  )
}

test "saved data that can be read, but would be refused as a copy, is reported and kept" {
  (from, to, problem) = each(
    (`"next_id":36`, `"next_id":5`, "aren't numbered properly"),
    (`"Dome UPS"`, `"Grid feed"`, "two pieces of equipment have one name"),
    (`"D-097"`, `"D-081"`, "two defects have one ticket"),
    (`"parts":[3]`, `"parts":[99]`, "equipment that it doesn't list"),
    (`"extensions":2`, `"extensions":1`, "deferrals don't agree"),
    (`true,"days_skipped":0`, `false,"days_skipped":3`, "its calendar runs ahead"),
  )
  tab = open_example()
  expect tab.count(css(".alert")) == 0
  damaged = saved_text(tab).replace(from, to)
  reload_with(tab, damaged)
  expect tab.texts(css(".alert")).any(text => text.contains(problem))
  expect saved_text(tab) == damaged
}
