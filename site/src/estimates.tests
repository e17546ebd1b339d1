// “Work left” and “Not before”.
import test_tabs { BrowserTab, css }
import ./steps {
  estimate, facts, finish, headline, open_example, pick, question, saved_text, tiles, undo,
}

with test_tabs

fn fields(tab: BrowserTab) -> List<Text> {
  ["Work left, hours", "Work left, minutes", "Not before"].map(label => tab.value(label))
}

test "an estimate is saved, cleared and undone" {
  tab = open_example()
  pick(tab, "D-097")
  expect fields(tab) == ["4", "", "2027-03-10"]
  estimate(tab, "D-097", "", minutes: "90")
  expect tab.is_visible("D-097 takes 1 h 30 min, not before 10 Mar.")
  expect fields(tab) == ["1", "30", "2027-03-10"]

  tab.type("Not before", "")
  estimate(tab, "D-097", "")
  expect tab.is_visible("D-097 has no estimate.") and fields(tab) == ["", "", ""]
  tab.click("Undo")
  expect question(tab) == "Take back the estimate for D-097, Auxiliary shutter motor?"
  tab.click("Take it back")
  expect fields(tab) == ["1", "30", "2027-03-10"]

  tab.reload()
  pick(tab, "D-097")
  expect fields(tab) == ["1", "30", "2027-03-10"]
}

test "an estimate changes no cover, and no answer that's half filled in" {
  tab = open_example()
  before = tiles(tab)
  pick(tab, "D-108")
  tab.type("Until", "2027-03-06")
  estimate(tab, "D-108", "5")
  expect facts(tab) == "D-108 Covered until 4 Mar · reported 27 Feb, first due 4 Mar, 0 extensions"
  expect headline(tab) == "With this measure, it can wait until 6 Mar." and tiles(tab) == before
}

test "work left is from 1 minute to 200 hours" {
  tab = open_example()
  before = saved_text(tab)
  for (hours, minutes) in [("0", ""), ("-1", ""), ("201", ""), ("200", "1"), ("-1", "90")] {
    estimate(tab, "D-111", hours, minutes: minutes)
    expect tab.texts(css(".estimate [role=alert]"))
      == ["Work left is from 1 minute to 200 hours. Leave it blank for no estimate."]
    expect saved_text(tab) == before
  }

  // What isn't a whole number mustn't pass for a blank, which would clear the estimate.
  for hours in ["two", "1.5"] {
    estimate(tab, "D-111", hours)
    expect saved_text(tab) == before
  }

  estimate(tab, "D-111", "200")
  expect tab.is_visible("D-111 takes 200 h.") and tab.count(css(".estimate [role=alert]")) == 0
  estimate(tab, "D-111", "", minutes: "1")
  expect tab.is_visible("D-111 takes 1 min.")
}

test "marking a defect done clears its estimate, and Undo brings it back" {
  tab = open_example()
  finish(tab, "D-105")
  pick(tab, "D-105")
  expect tab.count(css(".estimate")) == 0
  tab.click("Reopen, the repair didn't hold")
  expect fields(tab) == ["", "", ""]
  undo(tab)
  undo(tab)
  expect fields(tab) == ["2", "", "2027-03-06"]
}
