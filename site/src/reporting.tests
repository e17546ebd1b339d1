import test_tabs { css }
import ./steps { field, headline, open_example, paste_list, pick, report, tickets, tiles, undo }

with test_tabs

test "a new defect comes up at once, and counts at once" {
  tab = open_example()
  report(tab, "main shutter motor", "Smoke")
  expect tab.texts(css(".case h2")) == ["Main shutter motor: Smoke"]
  expect tab.texts(css(".facts .ticket")) == ["LOCAL-1"]
  expect tiles(tab)[0] == "not working" and headline(tab) == "No, it can't wait."
}

test "the form says what it has matched, and what's missing" {
  tab = open_example()
  tab.click("Report a defect")
  tab.click("Add to the queue")
  expect tab.is_visible("Say which equipment is out.")
  tab.type(field("Equipment"), "Grid fed")
  expect tab.has_text(css("#dependents"), "This is new equipment")
  tab.type(field("Equipment"), "Grid feed")
  expect tab.texts(css("#dependents")) == ["Needed by “Close the dome” and “Keep the camera cold”."]

  tab.type("What's wrong", "Down")
  tab.type("Ticket, if it has one", "d-081")
  tab.click("Add to the queue")
  expect tab.is_visible("That ticket is already in the logbook.")
  tab.click("Cancel")
  expect tickets(tab, "queued").size == 6
}

test "a deferral can't be moved onto other equipment" {
  tab = open_example()
  pick(tab, "D-102")
  tab.click("Correct the report")
  tab.type(field("Equipment"), "Glycol chiller")
  tab.type("What's wrong", "Leak")
  tab.click("Save")
  expect tickets(tab, "queued").has("D-102") and headline(tab) == "No, it can't wait."
  expect tiles(tab)[1] == "not working" and tiles(tab)[4] == "2 backups"
}

test "a list with a misspelled name is held until the crew says what it means" {
  tab = open_example()
  tab.click("Load a list")
  tab.add_file(
    "open.csv",
    "text/csv",
    "ticket,equipment,defect\nD-097,Auxiliary shutter motor,Trips\nD-130,Ion pump,Noisy\nD-131,Main shuter motor,Smoke\n".bytes,
  )
  tab.drop_files(css(".drop-zone"), ["open.csv"])
  expect tab.texts(css(".finding")) == ["Already loaded", "New", "Unknown name"]
  expect tab.is_disabled("Load 1 defect") and tab.is_visible("1 row needs attention first.")

  tab.type("Equipment on line 4", "Main shutter motor")
  tab.click("Load 2 defects")
  expect tickets(tab, "queued").size == 8 and tiles(tab)[0] == "not working"
  undo(tab)
  expect tickets(tab, "queued").size == 6
}

test "the sample loads, and a list with no headings doesn't" {
  tab = open_example()
  paste_list(tab, "Ion pump,Noisy")
  expect tab.has_text(css("dialog"), "The first line has to name the columns")
  tab.type(css("dialog textarea"), "")
  tab.click("Try a sample")
  tab.click("Load 2 defects")
  expect tickets(tab, "queued").has("D-121")
}

test "two lists that are dropped together aren't taken for one" {
  tab = open_example()
  tab.click("Load a list")
  tab.add_file("a.csv", "text/csv", "equipment,defect\nIon pump,Noisy\n".bytes)
  tab.add_file("b.csv", "text/csv", "equipment,defect\nDome UPS,Flat\n".bytes)
  tab.drop_files(css(".drop-zone"), ["a.csv", "b.csv"])
  expect tab.is_visible("Load one file at a time.") and tab.count(css(".finding")) == 0
}
