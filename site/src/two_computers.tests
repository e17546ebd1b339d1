// Copies pass between computers, each of which gives out its own LOCAL tickets.
import test_tabs { BrowserTab, css, open_tab }
import ./steps {
  Replacement, correct, download_copy, offer_copy, offer_replacement, open_example, reload_with,
  report, restore_copy, saved, start_empty_logbook, undo,
}

with test_tabs

// Both have the same empty logbook.
fn two_computers() -> (BrowserTab, BrowserTab) {
  here = open_example()
  start_empty_logbook(here, "Tololo")
  there = open_tab("/", browser: "other")
  restore_copy(there, download_copy(here))
  (here, there)
}

fn warning(tab: BrowserTab) -> Text { tab.texts(css("dialog.confirm p")).join("|") }

test "a copy with another defect under a ticket says which report would be lost" {
  set_time_limit(120s)
  (equipment, title) =
    each(("Main shutter motor", "Label is peeling"), ("Control room heater", "Rattles"))
  (here, there) = two_computers()
  report(here, "Main shutter motor", "Gearbox is cracked")
  report(there, equipment, title)
  before = saved(here)

  theirs = download_copy(there)
  offer_copy(here, theirs)
  expect warning(here)
    == "This replaces Tololo and its logbook, which has 1 defect. The copy has another title or other equipment under its ticket, so this report would be lost: LOCAL-1, Main shutter motor, “Gearbox is cracked”."
  here.click("Cancel")
  expect saved(here) == before

  restore_copy(here, theirs)
  expect saved(here) == saved(there)
  undo(here)
  expect saved(here) == before
}

test "a computer's own fresh copy loses no report" {
  (here, _) = two_computers()
  report(here, "Main shutter motor", "Gearbox is cracked")
  offer_copy(here, download_copy(here))
  expect warning(here) == "This replaces Tololo and its logbook, which has 1 defect."
}

type Meanwhile = reported | reported_afresh | corrected

test "no replacement takes away what another tab has written since the question was asked" {
  set_time_limit(120s)
  replacement = each(Replacement.restored, Replacement.example, Replacement.empty)
  meanwhile = each(Meanwhile.reported, Meanwhile.reported_afresh, Meanwhile.corrected)
  (tab, other) = (open_example(), open_tab("/"))
  report(other, "Control room heater", "No heat")
  offer_replacement(tab, replacement, download_copy(tab))

  if meanwhile == :corrected {
    correct(other, "What's wrong", "Smoke")
  } else {
    if meanwhile == :reported_afresh { undo(other) }
    report(other, "Main shutter motor", "Burnt out")
  }

  before = saved(other)
  tab.click("Replace")
  expect saved(tab) == before
  expect tab.is_visible("Another tab has made a change, so nothing was replaced.")
}

test "a copy can still be restored over data that's unreadable, or that couldn't be saved" {
  (here, there) = two_computers()
  if each(true, false) {
    reload_with(here, "damaged")
  } else {
    here.set_storage_full(true)
    report(here, "Ion pump", "Noisy")
    here.set_storage_full(false)
  }

  restore_copy(here, download_copy(there))
  expect saved(here) == saved(there) and here.count(css(".entry")) == 0
}
