// Copies pass between computers, each of which gives out its own LOCAL tickets.
import test_tabs { BrowserTab, css, open_tab }
import ./visits { open_example, report, saved, undo }

with test_tabs

// Takes a copy in one tab and chooses it in another, which leaves the question open there.
fn offer_copy(from: BrowserTab, to: BrowserTab) {
  from.click("Observatory")
  from.click("Download a copy")
  from.click("Close")
  file = from.downloads().last() else panic("a copy was just downloaded")
  to.add_file("copy.json", "application/json", file.body)
  to.click("Observatory")
  to.type(css("input[type=file]"), "copy.json")
}

// Both have the same empty logbook.
fn two_computers() -> (BrowserTab, BrowserTab) {
  here = open_example()
  here.click("Start your own")
  here.type("Name of the new observatory", "Tololo")
  here.click("Start")
  here.click("Replace")
  there = open_tab("/", browser: "other")
  offer_copy(here, there)
  there.click("Replace")
  (here, there)
}

fn warning(tab: BrowserTab) -> Text { tab.texts(css("dialog.confirm p")).join("|") }

test "a copy with another defect under a ticket says which report would be lost" {
  set_time_limit(120s)
  (equipment, title) =
    each(("Main shutter motor", "Label is peeling"), ("Control room heater", "Rattles"))
  (here, there) = two_computers()
  report(here, "Main shutter motor", "Gearbox is cracked")
  report(there, equipment, title)
  before = saved(here)

  offer_copy(there, here)
  expect warning(here)
    == "This replaces Tololo and its logbook, which has 1 defect. The copy has another title or other equipment under its ticket, so this report would be lost: LOCAL-1, Main shutter motor, “Gearbox is cracked”."
  here.click("Cancel")
  expect saved(here) == before

  here.type(css("input[type=file]"), "copy.json")
  here.click("Replace")
  expect saved(here) == saved(there)
  undo(here)
  expect saved(here) == before
}

test "a computer's own fresh copy loses no report" {
  (here, _) = two_computers()
  report(here, "Main shutter motor", "Gearbox is cracked")
  offer_copy(here, here)
  expect warning(here) == "This replaces Tololo and its logbook, which has 1 defect."
}
