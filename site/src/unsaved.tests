// What's been typed into a dialog isn't thrown away without a question.
import test_tabs
import ./steps { begin_function, open_example, paste_list }

with test_tabs

test "Back asks before it discards a function that's half described" {
  tab = open_example()
  begin_function(tab)
  tab.type("Function", "Keep the crew warm")
  tab.set_allowed(:dialogs, false)
  tab.back()
  expect tab.value("Function") == "Keep the crew warm"
}

test "Escape asks before it discards the names that have been matched in a list" {
  tab = open_example()
  paste_list(tab, "equipment,defect\nBomba,Noisy")
  tab.type("Equipment on line 2", "Ion pump")
  tab.press("escape")
  tab.click("Keep editing")
  expect tab.is_enabled("Load 1 defect")
  tab.click("Cancel")
  tab.click("Discard")
  expect not tab.is_visible("Load 1 defect")
}

test "every dialog for the crew's work asks before a reload, just when something has been typed" {
  set_time_limit(120s)
  (screen, opener, label) = each(
    ("Functions", "Add a function", "Function"),
    ("Functions", "Edit Close the dome", "Note on way 1.1"),
    ("Queue", "Report a defect", "What's wrong"),
    ("Queue", "Correct the report", "What's wrong"),
    ("Queue", "Load a list", "Paste cells or CSV, or drop a file here"),
  )
  has_typed = each(true, false)
  tab = open_example()
  tab.click(screen)
  tab.click(opener)
  if has_typed { tab.type(label, "Something") }
  tab.reload()
  expect tab.browser_messages().has("Leave site?") == has_typed
}
