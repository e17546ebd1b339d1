// A form may be open for a long time, while Undo or another tab changes what it's about.
import test_tabs { BrowserTab, css, open_tab }
import ./visits { add_chip, headline, open_example, pick, tiles }

with test_tabs

fn rename(tab: BrowserTab, from: Str, to: Str) {
  tab.click("Functions")
  tab.click("Rename {from}")
  tab.type("New name", to)
  tab.click("Rename")
}

test "a function doesn't lose a broken part that another tab has renamed" {
  tab = open_example()
  tab.click("Functions")
  tab.click("Edit Close the dome")
  rename(open_tab("/"), "Auxiliary shutter motor", "Motor B")
  tab.click("Save")
  expect tiles(open_tab("/"))[0] == "no backup"
}

test "rewording a report doesn't take it off a part that another tab has renamed" {
  tab = open_example()
  pick(tab, "D-097")
  tab.click("Correct the report")
  tab.type("What's wrong", "Burnt out")
  rename(open_tab("/"), "Auxiliary shutter motor", "Motor B")
  tab.click("Save")
  expect tiles(open_tab("/"))[0] == "no backup"
}

test "undoing a rename doesn't turn a refused cover into a yes" {
  tab = open_example()
  rename(tab, "Main shutter motor", "Motor A")
  tab.click("Queue")
  tab.click("Cover")
  tab.type("Temporary measure", "Rope")
  add_chip(tab, "It relies on", "Motor A")
  expect headline(tab) == "No, this measure isn't enough."
  tab.click("Undo")
  expect tab.is_disabled("Cover it")
}
