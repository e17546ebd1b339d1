// Fixing, deferring and reopening one defect, and deferrals that expire.
import test_tabs { css, open_blank_tab, open_tab, wait }
import ./steps {
  facts, finish, fix_today, headline, open_example, pick, propose_cover, put_off, saved,
  start_empty_logbook, tickets, tiles, undo,
}

with test_tabs

test "a refused deferral can't be sent, by the button or by Enter" {
  tab = open_example()
  tab.type("Reason", "No time")
  tab.press("enter")
  expect tab.is_disabled("Defer it") and tickets(tab, "queued").has("D-111")
}

test "a planned repair changes nothing until it's marked done" {
  tab = open_example()
  fix_today(tab, "D-097")
  expect tiles(tab)[0] == "no backup" and headline(tab) == "No, it can't wait."
  expect tab.has_text(css(".reason"), "D-097 (Auxiliary shutter motor, not yet marked done)")

  tab.click("Mark D-097 done")
  expect tiles(tab)[0] == "1 backup" and headline(tab) == "Yes, it can wait until 8 Mar."
  put_off(tab, "D-111", "2027-03-04")
  expect tickets(tab, "deferred").has("D-111") and tickets(tab, "repaired") == ["D-097"]
}

test "a deferral needs a reason, and a date that's ahead" {
  tab = open_example()
  pick(tab, "D-115")
  tab.click("Defer it")
  expect tab.is_visible("Give a reason, for the handover.")
  for date in ["2027-03-01", ""] {
    tab.type("Until", date)
    expect headline(tab) == "Choose a date after today." and tab.is_disabled("Defer it")
  }
}

test "an extension comes back on its morning, with its dates and its count" {
  tab = open_example()
  pick(tab, "D-081")
  expect tab.texts(css("#extension")) == ["This would be extension 3."]
  put_off(tab, "D-081", "2027-03-02")
  wait(21h + 59m)
  expect not tickets(tab, "queued").has("D-081")
  wait(2m)
  expect tickets(tab, "queued").has("D-081")

  tab.reload()
  pick(tab, "D-081")
  expect facts(tab)
    == "D-081 Deferral expired on 2 Mar · reported 26 Jan, first due 9 Feb, 3 extensions"
  expect tab.count(css(".history li")) == 4
}

test "deferrals expire while the page is closed" {
  first = open_example()
  first.close()
  wait(24h * 40)
  tab = open_tab("/")
  expect tickets(tab, "deferred").is_empty() and tickets(tab, "queued").size == 10
  expect tiles(tab)[2] == "no backup"
}

test "a double click finishes one repair, and Undo takes it back" {
  tab = open_example()
  for _ in 0..2 {
    tab.click("Fix today")
    tab.click("Add to today's repairs")
  }

  tab.double_click("Mark D-111 done")
  expect tickets(tab, "fixing") == ["D-112"]
  undo(tab)
  expect tickets(tab, "fixing") == ["D-111", "D-112"] and tiles(tab)[0] == "no backup"
}

test "a repair that didn't hold is reopened" {
  tab = open_example()
  finish(tab, "D-111")
  pick(tab, "D-111")
  tab.click("Reopen, the repair didn't hold")
  expect tickets(tab, "queued")[0] == "D-111" and tiles(tab)[0] == "no backup"
}

test "a deferral is tested against what another tab has done" {
  first = open_example()
  finish(first, "D-097")
  pick(first, "D-111")
  first.type("Reason", "No cable")
  expect first.is_enabled("Defer it") and first.is_enabled("Undo")

  second = open_tab("/")
  pick(second, "D-097")
  second.click("Reopen, the repair didn't hold")
  expect first.is_disabled("Defer it") and first.is_disabled("Undo")
}

test "a defect that's in the queue counts only on the ladder's last step" {
  tab = open_example()
  pick(tab, "D-097")
  expect tab.texts(css(".ladder strong")) == ["1 backup", "1 backup", "no backup"]
}

test "yesterday's repairs leave the queue screen and the handover" {
  tab = open_example()
  finish(tab, "D-111")
  expect tickets(tab, "repaired") == ["D-111"]
  wait(24h)
  expect tickets(tab, "repaired").is_empty()
  tab.click("Handover")
  expect not tab.has_text(css(".sheet"), "D-111") and tab.has_text(css(".sheet"), "D-112")
}

test "a decision goes by the real time, even before the page has noticed a new day" {
  tab = open_blank_tab()
  wait(2h - 10s)
  tab.visit("/")
  pick(tab, "D-115")
  tab.click("1 day")
  tab.type("Reason", "Later")
  wait(10s)
  tab.click("Defer it")
  expect tab.texts(css(".toast")).join("").contains("Choose a date after today.")
  expect tickets(tab, "queued").has("D-115")
}

test "each control changes the defect that's up, and no other" {
  set_time_limit(120s)
  presses = each(
    "Fix today|Add to today's repairs",
    "Fix today|Mark done",
    "Cover it",
    "Back to the queue",
    "Remove the measure",
  )
  tab = open_example()
  propose_cover(tab, "D-111", "Rope", ["Main shutter motor"])
  tab.click("Record the measure only")
  was = saved(tab).logbook.defects

  pick(tab, "D-108")
  for button in presses.split('|') { tab.click(button) }
  now = saved(tab).logbook.defects
  expect now.filter(defect => not was.has(defect)).map(defect => defect.report.ticket) == ["D-108"]
}

test "skipping days brings back unfinished repairs and expired measures" {
  tab = open_example()
  tab.click("Fix today")
  tab.click("Add to today's repairs")
  for _ in 0..3 { tab.click("Skip to tomorrow") }
  expect tickets(tab, "fixing").is_empty() and tickets(tab, "queued").has("D-108")
  pick(tab, "D-111")
  expect tab.has_text(css(".facts"), "Was to be fixed on 1 Mar, but wasn't marked done")

  start_empty_logbook(tab, "El Sauce")
  expect tab.texts(css("#today")) == ["El Sauce · Mon 1 Mar 2027"]
}
