// Reporting one defect, and correcting its report.
import test_tabs { css }
import ./steps { field, headline, open_example, pick, report, tickets, tiles }

with test_tabs

test "a new defect comes up at once, and counts at once" {
  tab = open_example()
  report(tab, "main shutter motor", "Smoke")
  expect tab.texts(css(".case h2")) == ["Main shutter motor: Smoke"]
  expect tab.texts(css(".facts .ticket")) == ["LOCAL-1"]
  expect tiles(tab)[0] == "not working" and headline(tab) == "No, it can't wait."
}

test "the form says what it has matched, and what's missing" {
  tab = open_example()
  tab.click("Report a defect")
  tab.click("Add to the queue")
  expect tab.is_visible("Say which equipment is out.")
  tab.type(field("Equipment"), "Grid fed")
  expect tab.has_text(css("#dependents"), "This is new equipment")
  tab.type(field("Equipment"), "Grid feed")
  expect tab.texts(css("#dependents")) == ["Needed by “Close the dome” and “Keep the camera cold”."]

  tab.type("What's wrong", "Down")
  tab.type("Ticket, if it has one", "d-081")
  tab.click("Add to the queue")
  expect tab.is_visible("That ticket is already in the logbook.")
  tab.click("Cancel")
  expect tickets(tab, "queued").size == 6
}

test "a deferral can't be moved onto other equipment" {
  tab = open_example()
  pick(tab, "D-102")
  tab.click("Correct the report")
  tab.type(field("Equipment"), "Glycol chiller")
  tab.type("What's wrong", "Leak")
  tab.click("Save")
  expect tickets(tab, "queued").has("D-102") and headline(tab) == "No, it can't wait."
  expect tiles(tab)[1] == "not working" and tiles(tab)[4] == "2 backups"
}
