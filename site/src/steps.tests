// Steps that the page tests share. A step that only one file takes stays in that file.
import json
import test_tabs { BrowserTab, css, open_blank_tab, open_tab, wait }
import ./rules/copies
import ./rules/days { Day }
import ./rules/observatory { Observatory }

// Opening the page, and what it has saved.

const storage_key = "observatory"

// A test starts at 06:00 in Chile on Monday 1 March 2027, which is still Sunday's working day.
pub const first_day: Day = 20_877
pub const example_day: Day = first_day + 1

// Opens the example at 10:00 on `example_day`.
pub fn open_example() -> BrowserTab {
  tab = open_blank_tab()
  wait(4h)
  tab.visit("/")
  tab
}

// Opens this observatory on `first_day`.
pub fn open_with(site: Observatory) -> BrowserTab {
  tab = open_tab("/")
  reload_with(tab, json.encode(site))
  tab
}

pub fn reload_with(tab: BrowserTab, text: Str) {
  overwrite(tab, text)
  tab.reload()
}

// Saves this text as another tab would. The page may not have heard of it yet.
pub fn overwrite(tab: BrowserTab, text: Str, is_heard: Bool = true) {
  tab.store(:local, storage_key, text, is_heard: is_heard)
}

pub fn saved_text(tab: BrowserTab) -> Text {
  tab.stored(:local, storage_key) else panic("even the example is saved at once")
}

pub fn saved(tab: BrowserTab) -> Observatory { copies.restore(saved_text(tab)) }

// Fields and questions.

// A field for equipment, whose label also names its list of suggestions.
pub fn field(label: Str) -> Text { css("input[aria-label='{label}']") }

pub fn add_chip(tab: BrowserTab, label: Str, name: Str) {
  tab.type(field(label), name)
  tab.press("enter")
}

pub fn chips(tab: BrowserTab) -> List<Text> { tab.texts(css(".chip")) }

pub fn question(tab: BrowserTab) -> Text { tab.name_of(css("dialog.confirm")) }

pub fn undo(tab: BrowserTab) {
  tab.click("Undo")
  tab.click("Take it back")
}

// Reading the queue screen.

pub fn tickets(tab: BrowserTab, standing: Str) -> List<Text> {
  tab.texts(css(".queue-{standing} .ticket"))
}

pub fn tiles(tab: BrowserTab) -> List<Text> { tab.texts(css(".tile .count")) }

pub fn facts(tab: BrowserTab) -> Text { tab.texts(css(".facts")).join("|") }

pub fn headline(tab: BrowserTab) -> Text { tab.texts(css(".answer h3")).join("|") }

// Reporting defects.

pub fn report(tab: BrowserTab, equipment: Str, title: Str) {
  tab.click("Report a defect")
  tab.type(field("Equipment"), equipment)
  tab.type("What's wrong", title)
  tab.click("Add to the queue")
}

// Changes one field in the report of the defect that's up.
pub fn correct(tab: BrowserTab, target: Str, text: Str) {
  tab.click("Correct the report")
  tab.type(target, text)
  tab.click("Save")
}

pub fn paste_list(tab: BrowserTab, list: Str) {
  tab.click("Load a list")
  tab.type(css("dialog textarea"), list)
}

// Deciding.

pub fn pick(tab: BrowserTab, ticket: Str) { tab.click(css(".entry .ticket", text: ticket)) }

pub fn fix_today(tab: BrowserTab, ticket: Str) {
  pick(tab, ticket)
  tab.click("Fix today")
  tab.click("Add to today's repairs")
}

pub fn finish(tab: BrowserTab, ticket: Str) {
  pick(tab, ticket)
  tab.click("Fix today")
  tab.click("Mark done")
}

// After this, every function in the example has its backups.
pub fn repair_the_spares(tab: BrowserTab) {
  for ticket in ["D-111", "D-112", "D-113"] { finish(tab, ticket) }
}

pub fn put_off(tab: BrowserTab, ticket: Str, until: Str) {
  pick(tab, ticket)
  tab.type("Until", until)
  tab.type("Reason", "Part on order")
  tab.click("Defer it")
}

// Fills in the form for a cover, without sending it.
pub fn propose_cover(tab: BrowserTab, ticket: Str, measure: Str, relies_on: [Str]) {
  pick(tab, ticket)
  tab.click("Cover")
  tab.type("Temporary measure", measure)
  for name in relies_on { add_chip(tab, "It relies on", name) }
}

// Today's plan.

// Both numbers are as they'd be typed, so they may be blank.
pub fn estimate(tab: BrowserTab, ticket: Str, hours: Str, minutes: Str = "") {
  pick(tab, ticket)
  tab.type("Work left, hours", hours)
  tab.type("Work left, minutes", minutes)
  tab.click("Save the estimate")
}

pub fn end_work_at(tab: BrowserTab, time: Str) {
  tab.type("Work ends", time)
  tab.click("Set the time")
}

pub fn time_left(tab: BrowserTab) -> Text { tab.texts(css(".time-left")).join("|") }

pub fn proposed(tab: BrowserTab) -> List<Text> { tab.texts(css(".plan .proposed button")) }

pub fn plan_summary(tab: BrowserTab) -> Text { tab.texts(css(".plan .sum")).join("|") }

pub fn shortfalls(tab: BrowserTab) -> List<Text> { tab.texts(css(".plan .shortfall")) }

// Functions and equipment.

pub fn begin_function(tab: BrowserTab) {
  tab.click("Functions")
  tab.click("Add a function")
}

pub fn edit_function(tab: BrowserTab, name: Str) {
  tab.click("Functions")
  tab.click("Edit {name}")
}

pub fn rename_part(tab: BrowserTab, from: Str, to: Str) {
  tab.click("Functions")
  tab.click("Rename {from}")
  tab.type("New name", to)
  tab.click("Rename")
}

// The handover.

// Opens the handover, and reads the restrictions that it begins with.
pub fn restrictions(tab: BrowserTab) -> List<Text> {
  tab.click("Handover")
  tab.texts(css(".sheet > header + .handover-restrictions li"))
}

// Reads one section, once the handover is open.
pub fn handover_lines(tab: BrowserTab, section: Str) -> List<Text> {
  tab.texts(css(".handover-{section} li"))
}

// Replacing the logbook.

// Returns the copy's text.
pub fn download_copy(tab: BrowserTab) -> Text {
  for button in ["Observatory", "Download a copy", "Close"] { tab.click(button) }

  file = tab.downloads().last() else panic("a copy was just downloaded")
  file.body.utf8() else panic("a copy is UTF-8")
}

// Chooses a file with this text. If it's a sound copy, that leaves the question open.
pub fn offer_copy(tab: BrowserTab, text: Str) {
  if not tab.is_visible("Download a copy") { tab.click("Observatory") }
  tab.add_file("copy.json", "application/json", text.bytes)
  tab.type(css("input[type=file]"), "copy.json")
}

pub fn restore_copy(tab: BrowserTab, text: Str) {
  offer_copy(tab, text)
  tab.click("Replace")
}

// Leaves the question open.
pub fn offer_empty_logbook(
  tab: BrowserTab,
  name: Str,
  keeps_plant: Bool = true,
  from: Str = "Start your own",
) {
  tab.click(from)
  tab.type("Name of the new observatory", name)
  if not keeps_plant { tab.click("Keep these functions and equipment") }
  tab.click("Start")
}

pub fn start_empty_logbook(tab: BrowserTab, name: Str, keeps_plant: Bool = true) {
  offer_empty_logbook(tab, name, keeps_plant: keeps_plant)
  tab.click("Replace")
}

pub type Replacement = restored | example | empty

// Leaves the question open. `copied` is the text of the copy, if one is to be restored.
pub fn offer_replacement(tab: BrowserTab, replacement: Replacement, copied: Str) {
  match replacement {
    :restored => offer_copy(tab, copied)
    :example => for button in ["Observatory", "Open a fresh example"] { tab.click(button) }
    :empty => offer_empty_logbook(tab, "El Sauce", from: "Observatory")
  }
}

// Old data reaches the page from the browser's storage, or as a copy.
pub fn bring_in(tab: BrowserTab, text: Str, is_copy: Bool) {
  if is_copy { restore_copy(tab, text) } else { reload_with(tab, text) }
}
