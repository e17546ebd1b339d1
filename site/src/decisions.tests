import test_tabs { css, open_blank_tab, open_tab, wait }
import ./steps { add_chip, facts, field, finish, fix_today, headline, open_example, pick, put_off, saved_text, tickets, tiles, undo }

with test_tabs

test "a refused deferral can't be sent, by the button or by Enter" {
  tab = open_example()
  tab.type("Reason", "No time")
  tab.press("enter")
  expect tab.is_disabled("Defer it") and tickets(tab, "queued").has("D-111")
}

test "a planned repair changes nothing until it's marked done" {
  tab = open_example()
  fix_today(tab, "D-097")
  expect tiles(tab)[0] == "no backup" and headline(tab) == "No, it can't wait."
  expect tab.has_text(css(".reason"), "D-097 (Auxiliary shutter motor, not yet marked done)")

  tab.click("Mark D-097 done")
  expect tiles(tab)[0] == "1 backup" and headline(tab) == "Yes, it can wait until 8 Mar."
  put_off(tab, "D-111", "2027-03-04")
  expect tickets(tab, "deferred").has("D-111") and tickets(tab, "repaired") == ["D-097"]
}

test "a deferral needs a reason, and a date that's ahead" {
  tab = open_example()
  pick(tab, "D-115")
  tab.click("Defer it")
  expect tab.is_visible("Give a reason, for the handover.")
  for date in ["2027-03-01", ""] {
    tab.type("Until", date)
    expect headline(tab) == "Choose a date after today." and tab.is_disabled("Defer it")
  }
}

test "an extension comes back on its morning, with its dates and its count" {
  tab = open_example()
  pick(tab, "D-081")
  expect tab.texts(css("#extension")) == ["This would be extension 3."]
  put_off(tab, "D-081", "2027-03-02")
  wait(21h + 59m)
  expect not tickets(tab, "queued").has("D-081")
  wait(2m)
  expect tickets(tab, "queued").has("D-081")

  tab.reload()
  pick(tab, "D-081")
  expect facts(tab)
    == "D-081 Deferral expired on 2 Mar · reported 26 Jan, first due 9 Feb, 3 extensions"
  expect tab.count(css(".history li")) == 4
}

test "deferrals expire while the page is closed" {
  first = open_example()
  first.close()
  wait(24h * 40)
  tab = open_tab("/")
  expect tickets(tab, "deferred").is_empty() and tickets(tab, "queued").size == 10
  expect tiles(tab)[2] == "no backup"
}

test "a blank measure is asked for, and gets no yes" {
  tab = open_example()
  pick(tab, "D-111")
  tab.click("Cover")
  expect headline(tab) == "What is the temporary measure?"
  tab.type("Temporary measure", "   ")
  expect headline(tab) == "What is the temporary measure?"
  expect tab.texts(css(".answer p")) == ["Say what will do the job of Portable shutter winch."]
  expect tab.count(css(".answer:is(.level-ready, .level-short)")) == 0

  tab.type("Temporary measure", "Chain hoist")
  add_chip(tab, "It relies on", "Chain hoist")
  expect headline(tab) == "With this measure, it can wait until 8 Mar."
  expect tab.count(css(".answer.level-ready")) == 1
}

test "a measure is accepted only if it's independent of what it backs up" {
  tab = open_example()
  tab.click("Cover")
  tab.type("Temporary measure", "Chain hoist")
  add_chip(tab, "It relies on", "main shutter MOTOR")
  expect headline(tab) == "No, this measure isn't enough." and tab.is_disabled("Cover it")

  tab.press("backspace")
  tab.type(field("It relies on"), "Hoist")
  tab.press("enter")
  expect headline(tab) == "With this measure, it can wait until 8 Mar."
  tab.click("Cover it")
  expect tiles(tab)[0] == "1 backup"

  pick(tab, "D-111")
  expect tab.texts(css(".reliance")) == ["Its cover relies on Hoist"]
  tab.click("Remove the measure")
  expect tiles(tab)[0] == "no backup" and tickets(tab, "queued").has("D-111")
}

test "a deferral can't outlast the measure that makes it safe" {
  tab = open_example()
  tab.click("Cover")
  tab.click("3 days")
  tab.type("Temporary measure", "Chain hoist")
  add_chip(tab, "It relies on", "Chain hoist")
  tab.click("Cover it")
  pick(tab, "D-097")
  expect headline(tab) == "Only until 4 Mar."
  expect tab.texts(css(".working h3 small"))
    == ["requires 1 backup · as it would be on the night of 16 Mar"]
  expect tab.texts(css(".is-broken .label")).has("Portable shutter winch")

  tab.type("Until", "2027-03-04")
  expect headline(tab) == "Yes, it can wait until 4 Mar."
  expect tab.texts(css(".ladder strong")) == ["1 backup", "1 backup", "1 backup"]
  expect tab.texts(css(".is-covered .label")) == ["Portable shutter winch"]
}

test "a measure that isn't enough can be recorded, and the defect stays in the queue" {
  tab = open_example()
  tab.click("Cover")
  tab.type("Temporary measure", "Rope")
  add_chip(tab, "It relies on", "Main shutter motor")
  tab.click("Record the measure only")
  expect tab.texts(css(".measure p")) == ["Rope, until 8 Mar"]
    and tickets(tab, "queued").has("D-111")
}

test "a double click finishes one repair, and Undo takes it back" {
  tab = open_example()
  for _ in 0..2 {
    tab.click("Fix today")
    tab.click("Add to today's repairs")
  }

  tab.double_click("Mark D-111 done")
  expect tickets(tab, "fixing") == ["D-112"]
  undo(tab)
  expect tickets(tab, "fixing") == ["D-111", "D-112"] and tiles(tab)[0] == "no backup"
}

test "a repair that didn't hold is reopened" {
  tab = open_example()
  finish(tab, "D-111")
  pick(tab, "D-111")
  tab.click("Reopen, the repair didn't hold")
  expect tickets(tab, "queued")[0] == "D-111" and tiles(tab)[0] == "no backup"
}

test "a deferral is tested against what another tab has done" {
  first = open_example()
  finish(first, "D-097")
  pick(first, "D-111")
  first.type("Reason", "No cable")
  expect first.is_enabled("Defer it") and first.is_enabled("Undo")

  second = open_tab("/")
  pick(second, "D-097")
  second.click("Reopen, the repair didn't hold")
  expect first.is_disabled("Defer it") and first.is_disabled("Undo")
}

test "a defect that's in the queue counts only on the ladder's last step" {
  tab = open_example()
  pick(tab, "D-097")
  expect tab.texts(css(".ladder strong")) == ["1 backup", "1 backup", "no backup"]
}

test "yesterday's repairs leave the queue screen and the handover" {
  tab = open_example()
  finish(tab, "D-111")
  expect tickets(tab, "repaired") == ["D-111"]
  wait(24h)
  expect tickets(tab, "repaired").is_empty()
  tab.click("Handover")
  expect not tab.has_text(css(".sheet"), "D-111") and tab.has_text(css(".sheet"), "D-112")
}

test "a decision goes by the real time, even before the page has noticed a new day" {
  tab = open_blank_tab()
  wait(2h - 10s)
  tab.visit("/")
  pick(tab, "D-115")
  tab.click("1 day")
  tab.type("Reason", "Later")
  wait(10s)
  tab.click("Defer it")
  expect tab.texts(css(".toast")).join("").contains("Choose a date after today.")
  expect tickets(tab, "queued").has("D-115")
}

test "a blank measure can't be saved, as a cover or by itself" {
  tab = open_example()
  before = saved_text(tab)
  tab.click("Cover")
  if each(true, false) {
    tab.click("Cover it")
  } else {
    add_chip(tab, "It relies on", "Main shutter motor")
    tab.click("Record the measure only")
  }

  expect tab.is_visible("Say what the measure is.") and saved_text(tab) == before
}
