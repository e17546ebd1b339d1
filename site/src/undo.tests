// Undo's last step may be hours old, and there's no Redo, so it asks first.
import test_tabs { BrowserTab, css, open_tab, wait }
import ./steps {
  correct, edit_function, finish, fix_today, open_example, pick, propose_cover, put_off, question,
  rename_part, report, saved_text, start_empty_logbook, tickets,
}

with test_tabs

test "Undo asks before it takes back a report from three hours ago" {
  tab = open_example()
  report(tab, "Grid feed", "Pole down")
  wait(3h)
  tab.click("Undo")
  expect tab.has_text(css("dialog"), "There's no Redo.")
  expect question(tab) == "Take back the report of LOCAL-1, Grid feed?"
  tab.click("Keep it")
  expect tickets(tab, "queued").has("LOCAL-1")

  tab.click("Undo")
  tab.click("Take it back")
  expect not tickets(tab, "queued").has("LOCAL-1") and tab.is_disabled("Undo")
}

type Undoable =
  | repair
  | deferral
  | send_back
  | list
  | function
  | deletion
  | rename
  | skip
  | fresh_start

fn carry_out(tab: BrowserTab, change: Undoable) {
  match change {
    :repair => finish(tab, "D-111")
    :deferral => put_off(tab, "D-115", "2027-03-05")
    :send_back => {
      pick(tab, "D-102")
      tab.click("Back to the queue")
    }
    :list => for button in ["Load a list", "Try a sample", "Load 2 defects"] { tab.click(button) }
    :function => {
      edit_function(tab, "Call for help")
      tab.type("Backups required", "1")
      tab.click("Save")
    }
    :deletion => {
      edit_function(tab, "Call for help")
      for button in ["Delete function", "Delete"] { tab.click(button) }
    }
    :rename => rename_part(tab, "Dome UPS", "Battery")
    :skip => tab.click("Skip to tomorrow")
    :fresh_start => start_empty_logbook(tab, "El Sauce")
  }
}

test "Undo names the step that it would take back, and then the one before" {
  set_time_limit(120s)
  (change, name) = each(
    (Undoable.repair, "the repair of D-111, Portable shutter winch"),
    (Undoable.deferral, "the deferral of D-115, Control room heater"),
    (Undoable.send_back, "the return to the queue of D-102, VHF repeater"),
    (Undoable.list, "loading a list (2 defects added)"),
    (Undoable.function, "saving the function “Call for help”"),
    (Undoable.deletion, "deleting the function “Call for help”"),
    (Undoable.rename, "renaming Dome UPS to Battery"),
    (Undoable.skip, "skipping to 3 Mar"),
    (Undoable.fresh_start, "replacing Cerro Vizcacha (10 defects) with El Sauce (0 defects)"),
  )
  tab = open_example()
  tab.click("Skip to tomorrow")
  before = saved_text(tab)
  carry_out(tab, change)
  after = saved_text(tab)

  for (answer, expected) in [("Keep it", after), ("Take it back", before)] {
    tab.click("Undo")
    expect question(tab) == "Take back {name}?"
    tab.click(answer)
    expect saved_text(tab) == expected
  }

  tab.click("Undo")
  expect question(tab) == "Take back skipping to 2 Mar?"
}

test "Undo goes back through each step on one defect, until there's none left" {
  tab = open_example()
  propose_cover(tab, "D-111", "Chain hoist", ["Chain hoist"])
  tab.click("30 days")
  tab.click("Cover it")
  pick(tab, "D-111")
  tab.click("Remove the measure")
  correct(tab, "What's wrong", "Cable has snapped")
  fix_today(tab, "D-111")

  for step in [
    "the plan to fix",
    "the correction of",
    "the removal of the measure for",
    "the cover for",
  ] {
    tab.click("Undo")
    expect question(tab) == "Take back {step} D-111, Portable shutter winch?"
    tab.click("Take it back")
  }

  expect tab.is_disabled("Undo")
}

test "a change that another tab makes while Undo is asking isn't lost" {
  tab = open_example()
  finish(tab, "D-111")
  tab.click("Undo")
  finish(open_tab("/"), "D-115")
  tab.click("Take it back")
  expect tickets(tab, "repaired") == ["D-111", "D-115"]
  expect tab.is_visible("Another tab has made a change, so nothing was taken back.")
}
