// Loading a list, which is held up until the crew has answered what the page can't tell from it.
import test_tabs { BrowserTab, css, open_tab }
import ./steps {
  facts, finish, headline, open_example, paste_list, pick, repair_the_spares, restrictions, saved,
  saved_text, tickets, tiles, undo,
}

with test_tabs

fn load_button() -> Text { css("dialog footer .primary") }

fn refusal(tab: BrowserTab) -> Text { tab.texts(css("dialog [role=alert]")).join("|") }

// Getting a list into the dialog.

test "the sample loads, and a list with no headings doesn't" {
  tab = open_example()
  paste_list(tab, "Ion pump,Noisy")
  expect tab.has_text(css("dialog"), "The first line has to name the columns")
  tab.type(css("dialog textarea"), "")
  tab.click("Try a sample")
  tab.click("Load 2 defects")
  expect tickets(tab, "queued").has("D-121")
}

test "two lists that are dropped together aren't taken for one" {
  tab = open_example()
  tab.click("Load a list")
  tab.add_file("a.csv", "text/csv", "equipment,defect\nIon pump,Noisy\n".bytes)
  tab.add_file("b.csv", "text/csv", "equipment,defect\nDome UPS,Flat\n".bytes)
  tab.drop_files(css(".drop-zone"), ["a.csv", "b.csv"])
  expect tab.is_visible("Load one file at a time.") and tab.count(css(".finding")) == 0
}

test "a file that isn't UTF-8 is refused" {
  tab = open_example()
  tab.click("Load a list")
  tab.add_file("open.csv", "text/csv", concat(["equipment,defect\nIon pump,Da", [0xf1], "o"]))
  tab.drop_files(css(".drop-zone"), ["open.csv"])
  expect tab.is_visible("That file isn't UTF-8 text. Save it as “CSV UTF-8”, or paste its cells.")
  expect tab.count(css(".rows li")) == 0
}

// Names that aren't listed.

test "a list with a misspelled name is held until the crew says what it means" {
  tab = open_example()
  tab.click("Load a list")
  tab.add_file(
    "open.csv",
    "text/csv",
    "ticket,equipment,defect\nD-097,Auxiliary shutter motor,Trips\nD-130,Ion pump,Noisy\nD-131,Main shuter motor,Smoke\n".bytes,
  )
  tab.drop_files(css(".drop-zone"), ["open.csv"])
  expect tab.texts(css(".finding")) == ["Already loaded", "New", "Unknown name"]
  expect tab.is_disabled("Load 1 defect") and tab.is_visible("1 row needs attention first.")

  tab.type("Equipment on line 4", "Main shutter motor")
  tab.click("Load 2 defects")
  expect tickets(tab, "queued").size == 8 and tiles(tab)[0] == "not working"
  undo(tab)
  expect tickets(tab, "queued").size == 6
}

test "calling a name new equipment settles every row that has it, however it's typed" {
  tab = open_example()
  paste_list(tab, "equipment,defect\nKettle,Cold\nKETTLE,Leaks")
  expect tab.texts(css(".finding")) == ["Unknown name", "Unknown name"]
  expect tab.is_visible("2 rows need attention first.")

  tab.type("Equipment on line 2", "New equipment, which nothing depends on")
  expect tab.texts(css(".finding")) == ["New", "New"]
  tab.click("Load 2 defects")
  pick(tab, "LOCAL-2")
  expect tab.texts(css(".case h2, .answer h3, .reason"))
    == ["Kettle: Leaks", "Yes, it can wait until 8 Mar.", "No vital function depends on Kettle."]
}

// Tickets that are marked done here.

test "a ticket that's marked done here holds up the list" {
  tab = open_example()
  finish(tab, "D-097")
  paste_list(
    tab,
    "ticket,equipment,defect\nD-097,Auxiliary shutter motor,Trips\nD-130,Ion pump,Noisy",
  )
  expect tab.is_disabled(load_button())
}

const both_done =
  "ticket,equipment,defect\nD-081,Oil pump 2,Weeping\nD-097,Auxiliary shutter motor,Trips again"

fn paste_two_done() -> BrowserTab {
  tab = open_example()
  finish(tab, "D-081")
  finish(tab, "D-097")
  paste_list(tab, both_done)
  tab
}

fn rule(tab: BrowserTab, line: Int, label: Str) {
  tab.click(css("[aria-label='Ticket on line {line}'] button", text: label))
}

fn rulings(tab: BrowserTab) -> List<Text> { tab.texts(css("dialog [aria-pressed=true]")) }

test "reopened tickets come back with their past, in one step, though no row is new" {
  tab = paste_two_done()
  before = saved_text(tab)
  expect rulings(tab).is_empty() and tab.is_visible("2 rows need attention first.")
  rule(tab, 2, "It is repaired")
  expect tab.is_disabled(load_button())
  tab.click("Reopen all")
  expect rulings(tab) == ["Reopen", "Reopen"] and saved_text(tab) == before

  tab.click("Load 2 defects")
  expect tickets(tab, "queued").has("D-081") and tickets(tab, "queued").has("D-097")
  pick(tab, "D-081")
  expect tab.texts(css(".case h2, .facts")) == [
    "Oil pump 2: Shaft seal is weeping oil",
    "D-081 Waiting for a decision · reported 26 Jan, first due 9 Feb, 2 extensions",
  ]
  pick(tab, "D-111")
  expect tiles(tab)[0] == "no backup" and headline(tab) == "No, it can't wait."

  tab.click("Undo")
  expect tab.is_visible("Take back loading a list (0 defects added, and 2 reopened)?")
  tab.click("Take it back")
  expect saved_text(tab) == before
}

test "a ticket that the crew says is repaired stays done" {
  tab = paste_two_done()
  tab.click("All are repaired")
  expect tab.is_enabled(load_button())
  rule(tab, 2, "Reopen")
  tab.click("Load 1 defect")
  expect tickets(tab, "queued").has("D-081") and tickets(tab, "repaired") == ["D-097"]
  expect tiles(tab)[0] == "1 backup"

  paste_list(tab, both_done)
  expect rulings(tab).is_empty() and tab.is_disabled(load_button())
}

test "choosing and then cancelling changes nothing" {
  tab = paste_two_done()
  before = saved_text(tab)
  tab.click("Reopen all")
  tab.click("Cancel")
  tab.click("Discard")
  expect saved_text(tab) == before
}

test "a ruling doesn't carry over to another report under the ticket" {
  tab = paste_two_done()
  tab.click("All are repaired")
  tab.type(css("dialog textarea"), both_done.replace("Trips again", "Burnt out"))
  expect rulings(tab) == ["It is repaired"] and tab.is_disabled(load_button())
}

test "a ticket that another tab marks done holds up a list that was ready" {
  tab = open_example()
  paste_list(tab, "{both_done}\nD-130,Ion pump,Noisy")
  expect tab.is_enabled(load_button())
  finish(open_tab("/"), "D-097")
  expect tab.is_disabled(load_button())
}

test "both rulings fit a phone" {
  tab = paste_two_done()
  tab.resize(360, 740)
  expect not tab.overflows_horizontally(css("[aria-label='Ticket on line 2']"))
}

// Headings, and the column with the dates.

const dated = "ticket,equipment,defect,Reported on,Owner\nD-130,Ion pump,Noisy,2027-01-10,Optics"

test "columns that may have the dates are named, and hold up the list" {
  tab = open_example()
  paste_list(tab, dated)
  expect tab.is_disabled(load_button())
  expect tab.texts(css("#ignored")) == ["Ignored columns: “Reported on” and “Owner”."]
}

const date_question = "Which column has the reported dates?"

test "the chosen column is checked like any date column, and each date is shown before it's loaded" {
  (choice, date, ignored) = each(
    ("“Reported on”", "10 Jan", "Ignored column: “Owner”."),
    ("None, date them today", "1 Mar", "Ignored columns: “Reported on” and “Owner”."),
  )
  tab = open_example()
  paste_list(tab, dated)
  tab.type(date_question, "“Owner”")
  expect tab.texts(css(".finding")) == ["Give the date it was reported, as in 2027-01-08."]
  expect tab.is_disabled(load_button())

  tab.type(date_question, choice)
  expect tab.texts(css("#ignored, .rows small")) == [ignored, "Line 2 · D-130 · reported {date}"]
  tab.click("Load 1 defect")
  pick(tab, "D-130")
  expect facts(tab) == "D-130 Waiting for a decision · reported {date}"
}

test "beside a known date column, an ignored one is named and holds nothing up" {
  tab = open_example()
  paste_list(tab, dated.replace("Reported on", "reported"))
  expect tab.texts(css("#ignored, .rows small"))
    == ["Ignored column: “Owner”.", "Line 2 · D-130 · reported 10 Jan"]
  expect tab.is_enabled(load_button()) and not tab.is_visible(date_question)
}

test "the choice of a column doesn't carry over to other headings" {
  tab = open_example()
  paste_list(tab, dated)
  tab.type(date_question, "None, date them today")
  tab.type(css("dialog textarea"), dated.replace("Owner", ""))
  expect tab.is_disabled(load_button())
  expect tab.texts(css("#ignored")) == ["Ignored columns: “Reported on” and column 5 (no heading)."]
}

test "of several headings that mean one thing, the best is used and the others are named" {
  tab = open_example()
  paste_list(
    tab,
    "id,description,title,equipment,ticket,date,reported\n7,Rattles when cold,Noisy,Ion pump,D-130,2027-02-27,2027-02-20",
  )
  expect refusal(tab) == "" and not tab.is_visible(date_question)
  expect tab.texts(css("#ignored")) == ["Ignored columns: “id”, “description” and “date”."]
  tab.click("Load 1 defect")
  pick(tab, "D-130")
  expect tab.texts(css(".case h2, .facts"))
    == ["Ion pump: Noisy", "D-130 Waiting for a decision · reported 20 Feb"]
}

test "a heading that appears twice refuses the list, and is named" {
  tab = open_example()
  paste_list(tab, "equipment,defect,defect\nIon pump,Noisy,Hot")
  expect refusal(tab) == "The heading “defect” appears twice. Rename or remove one of them."
  expect tab.is_disabled(load_button())
}

// Quotes.

// The last two rows have the mark in one of their columns.
fn list_with(mark: Str, column: Int, separator: Str) -> Text {
  var rows = [
    ["ticket", "equipment", "defect", "reported", "notes"],
    ["D-120", "Control room heater", "No heat", "2027-03-01", "Since the storm"],
    ["D-121", "Engineering laptop", "Charger is dead", "2027-03-01", ""],
    ["D-122", "Main shutter motor", "Burnt out", "2027-03-01", ""],
  ]
  for at in 2..4 { rows[at][column] = mark }
  rows.map(row => row.join(separator)).join("\n")
}

test "a list with ditto marks is refused, and the message names the line" {
  set_time_limit(120s)
  tab = open_example()
  paste_list(tab, list_with("\"", each(4, 2, 1), each("\t", ",")))
  expect refusal(tab) == "The quote on line 3 looks like a ditto mark. Write the words out instead."
  expect tab.count(css(".rows li")) == 0 and tab.is_disabled(load_button())
}

test "with the words written out, the burnt-out motor reaches the handover" {
  tab = open_example()
  repair_the_spares(tab)
  paste_list(tab, list_with("same", 4, "\t"))
  tab.click("Load 3 defects")
  expect tiles(tab)[0] == "no backup"
  expect restrictions(tab) == ["Close the dome: Keep the dome closed"]
}

test "a row that runs over several lines shows its first and last" {
  tab = open_example()
  paste_list(
    tab,
    "ticket,equipment,defect\nD-130,Ion pump,\"Noisy, and\nrattles \"\"badly\"\"\"\nD-131,Turbo pump,\"Leaks\n\"\nD-132,Oil pump 1,Hums",
  )
  expect tab.texts(css(".rows small")) == [
    "Lines 2 to 3 · D-130 · reported 1 Mar",
    "Lines 4 to 5 · D-131 · reported 1 Mar",
    "Line 6 · D-132 · reported 1 Mar",
  ]
  tab.click("Load 3 defects")
  expect saved(tab).logbook.defects[10..].map(defect => defect.report.title)
    == ["Noisy, and rattles \"badly\"", "Leaks", "Hums"]
}
