// Undo's last step may be hours old, and there's no Redo, so it asks first.
import test_tabs { BrowserTab, css, wait }
import ./visits { open_example, report, tickets }

with test_tabs

fn question(tab: BrowserTab) -> Text { tab.name_of(css("dialog.confirm")) }

test "Undo asks before it takes back a report from three hours ago" {
  tab = open_example()
  report(tab, "Grid feed", "Pole down")
  wait(3h)
  tab.click("Undo")
  expect tab.has_text(css("dialog"), "There's no Redo.")
  expect question(tab) == "Take back the report of LOCAL-1, Grid feed?"
  tab.click("Keep it")
  expect tickets(tab, "queued").has("LOCAL-1")

  tab.click("Undo")
  tab.click("Take it back")
  expect not tickets(tab, "queued").has("LOCAL-1") and tab.is_disabled("Undo")
}
