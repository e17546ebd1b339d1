// Forms that are left open.
import test_tabs { BrowserTab, css, open_tab }
import ./rules/copies
import ./rules/observatory { Observatory }
import ./steps {
  add_chip, begin_function, download_copy, edit_function, field, headline, open_example, paste_list,
  pick, rename_part, report, saved, start_empty_logbook, tiles, undo,
}

with test_tabs

// Undo or another tab may change what a form is about.

test "a function doesn't lose a broken part that another tab has renamed" {
  tab = open_example()
  edit_function(tab, "Close the dome")
  rename_part(open_tab("/"), "Auxiliary shutter motor", "Motor B")
  tab.click("Save")
  expect tiles(open_tab("/"))[0] == "no backup"
}

test "rewording a report doesn't take it off a part that another tab has renamed" {
  tab = open_example()
  pick(tab, "D-097")
  tab.click("Correct the report")
  tab.type("What's wrong", "Burnt out")
  rename_part(open_tab("/"), "Auxiliary shutter motor", "Motor B")
  tab.click("Save")
  expect tiles(open_tab("/"))[0] == "no backup"
}

test "undoing a rename doesn't turn a refused cover into a yes" {
  tab = open_example()
  rename_part(tab, "Main shutter motor", "Motor A")
  tab.click("Queue")
  tab.click("Cover")
  tab.type("Temporary measure", "Rope")
  add_chip(tab, "It relies on", "Motor A")
  expect headline(tab) == "No, this measure isn't enough."
  undo(tab)
  expect tab.is_disabled("Cover it")
}

type Form = function | cover | report | correction

// Fills in a form so that it names the dome's UPS, and returns the button that sends it.
fn name_the_ups(tab: BrowserTab, form: Form) -> Text {
  match form {
    :function => {
      edit_function(tab, "Call for help")
      add_chip(tab, "Equipment for way 1.1", "Dome UPS")
      return "Save"
    }
    :cover => {
      pick(tab, "D-115")
      tab.click("Cover")
      tab.type("Temporary measure", "Fan heater")
      add_chip(tab, "It relies on", "Dome UPS")
      return "Cover it"
    }
    :report => tab.click("Report a defect")
    :correction => tab.click("Correct the report")
  }

  tab.type(field("Equipment"), "Dome UPS")
  tab.type("What's wrong", "Flat")
  if form == :report { "Add to the queue" } else { "Save" }
}

// The part that a form's answer was saved with.
fn part_from(form: Form, site: Observatory) -> Int? {
  match form {
    :function => site.plant.functions[4].needs[0].ways[0].parts.get(2).map(part => part)
    :cover => site.logbook.defects[9].measure?.relies_on[0]
    :report => site.logbook.defects.get(10)?.report.part
    :correction => site.logbook.defects.first_where(it => it.report.title == "Flat")?.report.part
  }
}

type Meanwhile = nothing | recased | renamed | name_taken_over

test "every form saves the part that the crew chose, or says that it's been renamed" {
  set_time_limit(120s)
  form = each(Form.function, Form.cover, Form.report, Form.correction)
  meanwhile =
    each(Meanwhile.nothing, Meanwhile.recased, Meanwhile.renamed, Meanwhile.name_taken_over)
  tab = open_example()
  chosen = saved(tab).plant.find_part("Dome UPS")
  button = name_the_ups(tab, form)

  other = open_tab("/")
  if meanwhile == :recased { rename_part(other, "Dome UPS", "DOME ups") }
  if meanwhile is :renamed | :name_taken_over { rename_part(other, "Dome UPS", "Battery") }
  if meanwhile == :name_taken_over { rename_part(other, "Dome PLC", "Dome UPS") }
  before = saved(tab)
  if tab.is_enabled(button) { tab.click(button) }

  if meanwhile is :nothing | :recased {
    expect part_from(form, saved(tab)) == chosen
  } else {
    expect saved(tab) == before and tab.screen().contains("has been renamed")
  }
}

test "a renamed part is marked until it's chosen again, and the form can then be saved" {
  tab = open_example()
  edit_function(tab, "Close the dome")
  before = saved(tab).plant.functions[0]
  rename_part(open_tab("/"), "Dome UPS", "Battery")
  add_chip(tab, "Equipment for way 1.3", "Battery")
  expect tab.texts(css(".chip:has(em)")) == ["Dome UPS (renamed) ×"]

  tab.click(css(".chip:has(em) .chip-remove"))
  tab.click("Save")
  expect not tab.is_visible("Save") and saved(tab).plant.functions[0] == before
}

test "saving a function doesn't take back what another tab has since required of it" {
  (tab, other) = (open_example(), open_tab("/"))
  for each_tab in [tab, other] { edit_function(each_tab, "Close the dome") }

  other.type("Backups required", "2")
  other.click("Save")
  tab.type("Note on way 1.1", "Check the breaker")
  tab.click("Save")
  expect saved(tab).plant.functions[0].required == 2
  expect tab.has_text(css(".preview"), "Another tab has changed “Close the dome”")
  expect tab.value("Note on way 1.1") == "Check the breaker"
}

fn add_function(tab: BrowserTab, name: Str) {
  begin_function(tab)
  tab.type("Function", name)
  tab.type("Name of need 1", "Power")
  add_chip(tab, "Equipment for way 1.1", "Grid feed")
  tab.click("Save")
}

fn function_names(tab: BrowserTab) -> List<Text> {
  saved(tab).plant.functions[5..].map(function => function.name)
}

// After Undo, the next function or part gets the id of the one that was undone.
test "an editor doesn't overwrite or delete the function that now has its id" {
  other = open_example()
  add_function(other, "Boil water")
  tab = open_tab("/?screen=functions")
  tab.click("Edit Boil water")
  undo(other)
  add_function(other, "Pump the sump")

  if each(true, false) {
    tab.click("Save")
    expect function_names(tab) == ["Pump the sump", "Boil water"]
  } else {
    tab.click("Delete function")
    tab.click("Delete")
    expect function_names(tab) == ["Pump the sump"]
    expect tab.has_text(css(".toast"), "it wasn't deleted")
  }
}

test "renaming doesn't touch the part that now has its id" {
  other = open_example()
  report(other, "Boiler", "Cold")
  tab = open_tab("/?screen=functions")
  tab.click("Rename Boiler")
  tab.type("New name", "Kettle")
  undo(other)
  report(other, "Sump pump", "Blocked")
  if tab.is_enabled("Rename") { tab.click("Rename") }
  expect saved(tab).plant.parts.last()?.name == "Sump pump"
  expect tab.has_text(css("dialog"), "Another tab has renamed or removed Boiler.")
}

test "a function that's saved after another tab has started afresh gets an id of its own" {
  first = open_example()
  edit_function(first, "Call for help")
  start_empty_logbook(open_tab("/"), "El Sauce", keeps_plant: false)
  first.click("Save")

  expect copies.restore(download_copy(first)).plant.functions.map(function => function.name)
    == ["Call for help"]
}

// What's been typed into a dialog isn't thrown away without a question.

test "Back asks before it discards a function that's half described" {
  tab = open_example()
  begin_function(tab)
  tab.type("Function", "Keep the crew warm")
  tab.set_allowed(:dialogs, false)
  tab.back()
  expect tab.value("Function") == "Keep the crew warm"
}

test "Escape asks before it discards the names that have been matched in a list" {
  tab = open_example()
  paste_list(tab, "equipment,defect\nBomba,Noisy")
  tab.type("Equipment on line 2", "Ion pump")
  tab.press("escape")
  tab.click("Keep editing")
  expect tab.is_enabled("Load 1 defect")
  tab.click("Cancel")
  tab.click("Discard")
  expect not tab.is_visible("Load 1 defect")
}

test "every dialog for the crew's work asks before a reload, just when something has been typed" {
  set_time_limit(120s)
  (screen, opener, label) = each(
    ("Functions", "Add a function", "Function"),
    ("Functions", "Edit Close the dome", "Note on way 1.1"),
    ("Queue", "Report a defect", "What's wrong"),
    ("Queue", "Correct the report", "What's wrong"),
    ("Queue", "Load a list", "Paste cells or CSV, or drop a file here"),
  )
  has_typed = each(true, false)
  tab = open_example()
  tab.click(screen)
  tab.click(opener)
  if has_typed { tab.type(label, "Something") }
  tab.reload()
  expect tab.browser_messages().has("Leave site?") == has_typed
}
