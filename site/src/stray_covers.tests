// A cover waits on the question about a new name, while another tab may change its defect.
import test_tabs { BrowserTab, css, open_tab }
import ./visits {
  estimate, facts, open_example, pick, propose_cover, repair_the_spares, report, restrictions,
  saved, tickets, undo,
}

with test_tabs

const changed = "That defect has changed, so nothing was saved. Look at it again."

// Leaves "Add “Heater” as a new name?" open.
fn press(tab: BrowserTab, button: Str) {
  propose_cover(tab, "LOCAL-1", "Use the portable heater", [])
  tab.type(css("input[aria-label='It relies on']"), "Heater")
  tab.press("tab")
  tab.click(button)
}

fn begin_to_cover_the_heater() -> (BrowserTab, BrowserTab) {
  tab = open_example()
  repair_the_spares(tab)
  other = open_tab("/")
  report(other, "Control room heater", "No heat")
  press(tab, "Cover it")
  (tab, other)
}

test "a portable heater doesn't become the cover for a shutter motor" {
  set_time_limit(120s)
  (tab, other) = begin_to_cover_the_heater()
  if each(true, false) {
    other.click("Correct the report")
    other.type(css("input[aria-label='Equipment']"), "Main shutter motor")
    other.click("Save")
  } else {
    undo(other)
    report(other, "Main shutter motor", "Burnt out")
  }

  tab.click("Add it")
  site = saved(tab)
  expect site.logbook.defects[10].measure is none and site.plant.find_part("Heater") is none
  expect tab.is_visible(changed) and tickets(tab, "queued").has("LOCAL-1")
  expect restrictions(tab) == ["Close the dome: Keep the dome closed"]
}

test "an estimate that's given meanwhile doesn't stop the cover, and is kept" {
  (tab, other) = begin_to_cover_the_heater()
  estimate(other, "LOCAL-1", "1")
  tab.click("Add it")
  expect tab.is_visible("LOCAL-1 is covered until 8 Mar.")
  expect saved(tab).logbook.defects[10].work_left == 60
}
