// A list is held up until the crew has answered what the page can't tell from it.
import test_tabs { BrowserTab, css, open_tab }
import ./visits { finish, headline, open_example, pick, tickets, tiles }

with test_tabs

fn paste(tab: BrowserTab, list: Str) {
  tab.click("Load a list")
  tab.type(css("dialog textarea"), list)
}

fn load_button() -> Text { css("dialog footer .primary") }

test "a ticket that's marked done here holds up the list" {
  tab = open_example()
  finish(tab, "D-097")
  paste(tab, "ticket,equipment,defect\nD-097,Auxiliary shutter motor,Trips\nD-130,Ion pump,Noisy")
  expect tab.is_disabled(load_button())
}

const both_done =
  "ticket,equipment,defect\nD-081,Oil pump 2,Weeping\nD-097,Auxiliary shutter motor,Trips again"

fn paste_two_done() -> BrowserTab {
  tab = open_example()
  finish(tab, "D-081")
  finish(tab, "D-097")
  paste(tab, both_done)
  tab
}

fn rule(tab: BrowserTab, line: Int, label: Str) {
  tab.click(css("[aria-label='Ticket on line {line}'] button", text: label))
}

fn rulings(tab: BrowserTab) -> List<Text> { tab.texts(css("dialog [aria-pressed=true]")) }

test "reopened tickets come back with their past, in one step, though no row is new" {
  tab = paste_two_done()
  before = tab.stored(:local, "observatory")
  expect rulings(tab).is_empty() and tab.is_visible("2 rows need attention first.")
  rule(tab, 2, "It is repaired")
  expect tab.is_disabled(load_button())
  tab.click("Reopen all")
  expect rulings(tab) == ["Reopen", "Reopen"] and tab.stored(:local, "observatory") == before

  tab.click("Load 2 defects")
  expect tickets(tab, "queued").has("D-081") and tickets(tab, "queued").has("D-097")
  pick(tab, "D-081")
  expect tab.texts(css(".case h2, .facts")) == [
    "Oil pump 2: Shaft seal is weeping oil",
    "D-081 Waiting for a decision · reported 26 Jan, first due 9 Feb, 2 extensions",
  ]
  pick(tab, "D-111")
  expect tiles(tab)[0] == "no backup" and headline(tab) == "No, it can't wait."

  tab.click("Undo")
  expect tab.is_visible("Take back loading a list (0 defects added, and 2 reopened)?")
  tab.click("Take it back")
  expect tab.stored(:local, "observatory") == before
}

test "a ticket that the crew says is repaired stays done" {
  tab = paste_two_done()
  tab.click("All are repaired")
  expect tab.is_enabled(load_button())
  rule(tab, 2, "Reopen")
  tab.click("Load 1 defect")
  expect tickets(tab, "queued").has("D-081") and tickets(tab, "repaired") == ["D-097"]
  expect tiles(tab)[0] == "1 backup"

  paste(tab, both_done)
  expect rulings(tab).is_empty() and tab.is_disabled(load_button())
}

test "choosing and then cancelling changes nothing" {
  tab = paste_two_done()
  before = tab.stored(:local, "observatory")
  tab.click("Reopen all")
  tab.click("Cancel")
  tab.click("Discard")
  expect tab.stored(:local, "observatory") == before
}

test "a ruling doesn't carry over to another report under the ticket" {
  tab = paste_two_done()
  tab.click("All are repaired")
  tab.type(css("dialog textarea"), both_done.replace("Trips again", "Burnt out"))
  expect rulings(tab) == ["It is repaired"] and tab.is_disabled(load_button())
}

test "a ticket that another tab marks done holds up a list that was ready" {
  tab = open_example()
  paste(tab, "{both_done}\nD-130,Ion pump,Noisy")
  expect tab.is_enabled(load_button())
  finish(open_tab("/"), "D-097")
  expect tab.is_disabled(load_button())
}

const dated = "ticket,equipment,defect,Reported on,Owner\nD-130,Ion pump,Noisy,2027-01-10,Optics"

test "columns that may have the dates are named, and hold up the list" {
  tab = open_example()
  paste(tab, dated)
  expect tab.is_disabled(load_button())
  expect tab.texts(css("#ignored")) == ["Ignored columns: “Reported on” and “Owner”."]
}

const date_field = "Which column has the reported dates?"

test "the chosen column is checked like any date column, and each date is shown before it's loaded" {
  (choice, date, ignored) = each(
    ("“Reported on”", "10 Jan", "Ignored column: “Owner”."),
    ("None, date them today", "1 Mar", "Ignored columns: “Reported on” and “Owner”."),
  )
  tab = open_example()
  paste(tab, dated)
  tab.type(date_field, "“Owner”")
  expect tab.texts(css(".finding")) == ["Give the date it was reported, as in 2027-01-08."]
  expect tab.is_disabled(load_button())

  tab.type(date_field, choice)
  expect tab.texts(css("#ignored, .rows small")) == [ignored, "Line 2 · D-130 · reported {date}"]
  tab.click("Load 1 defect")
  pick(tab, "D-130")
  expect tab.texts(css(".facts")) == ["D-130 Waiting for a decision · reported {date}"]
}

test "beside a known date column, an ignored one is named and holds nothing up" {
  tab = open_example()
  paste(tab, dated.replace("Reported on", "reported"))
  expect tab.texts(css("#ignored, .rows small"))
    == ["Ignored column: “Owner”.", "Line 2 · D-130 · reported 10 Jan"]
  expect tab.is_enabled(load_button()) and not tab.is_visible(date_field)
}

test "the choice of a column doesn't carry over to other headings" {
  tab = open_example()
  paste(tab, dated)
  tab.type(date_field, "None, date them today")
  tab.type(css("dialog textarea"), dated.replace("Owner", ""))
  expect tab.is_disabled(load_button())
  expect tab.texts(css("#ignored")) == ["Ignored columns: “Reported on” and column 5 (no heading)."]
}

test "both rulings fit a phone" {
  tab = paste_two_done()
  tab.resize(360, 740)
  expect not tab.overflows_horizontally(css("[aria-label='Ticket on line 2']"))
}
