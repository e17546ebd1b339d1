// Today's plan.
import test_tabs { css, open_blank_tab, open_tab, wait }
import ./steps {
  end_work_at, estimate, facts, fix_today, open_example, overwrite, pick, plan_summary, proposed,
  question, repair_the_spares, report, saved_text, shortfalls, tickets, tiles, time_left,
}

with test_tabs

// What it proposes.

test "the example's plan leaves nothing short, and once it's done no repair is needed" {
  tab = open_example()
  expect tab.texts(css(".repairs li")) == [
    "D-111 2 h Portable shutter winch, for “Close the dome”",
    "D-112 3 h Nitrogen dewar, for “Keep the camera cold”",
    "D-113 30 min Satellite phone, for “Call for help”",
  ]
  expect plan_summary(tab) == "5 h 30 min in all, finishing at 15:30. It leaves nothing short."
  expect shortfalls(tab).is_empty() and tab.count(css(".caveat")) == 0

  repair_the_spares(tab)
  expect plan_summary(tab) == "No repair is needed." and tab.count(css(".repairs")) == 0
}

test "with less time, the plan goes by priority" {
  tab = open_example()
  end_work_at(tab, "15:30")
  expect proposed(tab) == ["D-111", "D-112", "D-113"]
  end_work_at(tab, "15:29")
  expect proposed(tab) == ["D-111", "D-112"]
  expect shortfalls(tab) == ["“Call for help” would have 1 backup, and requires 2 backups."]
  end_work_at(tab, "13:30")
  expect proposed(tab) == ["D-111", "D-113"]
  expect shortfalls(tab) == [
    "“Keep the camera cold” would have no backup, and requires 1 backup. Waiting: D-105 until 6 Mar.",
  ]

  for button in ["Functions", "Move Keep the camera cold up", "Queue"] { tab.click(button) }

  expect proposed(tab) == ["D-112", "D-113"]
  expect shortfalls(tab) == [
    "“Close the dome” would have no backup, and requires 1 backup. Waiting: D-097 until 10 Mar, D-105 until 6 Mar.",
  ]
}

test "the plan follows the clock, and no time is left from sunset until the morning" {
  set_time_limit(120s)
  tab = open_example()
  wait(91m + 2s)
  expect proposed(tab) == ["D-111", "D-112"]
    and plan_summary(tab) == "5 h in all, finishing at 16:31."
  end_work_at(tab, "23:00")
  for pause in [9h + 29m, 6h] {
    wait(pause)
    expect time_left(tab) == "No time is left today. Work ended at sunset, about 20:18."
    expect plan_summary(tab) == "No time is left, so nothing is proposed."
    expect proposed(tab).is_empty() and shortfalls(tab).size == 3
  }

  wait(5h)
  expect plan_summary(tab) == "5 h 30 min in all, finishing at 13:30. It leaves nothing short."
}

test "getting a function working comes before any backup" {
  tab = open_example()
  report(tab, "Ion pump", "Tripped")
  estimate(tab, "LOCAL-1", "4")
  report(tab, "Turbo pump", "Seized")
  estimate(tab, "LOCAL-2", "6")
  expect proposed(tab) == ["D-111", "LOCAL-1", "D-113"]
  expect plan_summary(tab) == "6 h 30 min in all, finishing at 16:30."
  expect shortfalls(tab).size == 1
    and shortfalls(tab)[0].starts_with("“Keep the camera cold” would have no backup,")

  end_work_at(tab, "14:00")
  expect proposed(tab) == ["LOCAL-1"]
  end_work_at(tab, "13:59")
  expect shortfalls(tab)[0].starts_with("“Keep the camera cold” would not be working,")
}

test "two defects in one part are proposed together or not at all" {
  tab = open_example()
  report(tab, "Portable shutter winch", "Handle is missing")
  expect proposed(tab) == ["D-112", "D-113"]
  expect shortfalls(tab) == [
    "“Close the dome” would have no backup, and requires 1 backup. No estimate: LOCAL-1. Waiting: D-097 until 10 Mar, D-105 until 6 Mar.",
  ]

  estimate(tab, "LOCAL-1", "1")
  expect proposed(tab) == ["D-111", "LOCAL-1", "D-112", "D-113"]
  expect plan_summary(tab) == "6 h 30 min in all, finishing at 16:30. It leaves nothing short."
}

test "repairing what a cover relies on brings the cover back" {
  tab = open_example()
  report(tab, "Handheld weather meter", "Cracked screen")
  estimate(tab, "LOCAL-1", "", minutes: "45")
  expect proposed(tab) == ["D-111", "D-112", "LOCAL-1", "D-113"]
  expect plan_summary(tab) == "6 h 15 min in all, finishing at 16:15. It leaves nothing short."
}

test "today's repairs come first, and need an estimate" {
  tab = open_example()
  fix_today(tab, "D-115")
  expect tab.texts(css(".plan .asking button")) == ["D-115"] and tab.count(css(".schedule")) == 0
  tab.click(css(".plan .asking button"))
  expect facts(tab).starts_with("D-115 ")

  estimate(tab, "D-115", "4")
  expect tab.texts(css(".repairs li"))[0] == "D-115 4 h Control room heater, under “Fixing today”"
  expect proposed(tab) == ["D-111", "D-113"]
  expect plan_summary(tab) == "6 h 30 min in all, finishing at 16:30."

  estimate(tab, "D-115", "8")
  expect proposed(tab).is_empty()
  expect plan_summary(tab)
    == "8 h in all, finishing at 18:00. Today's repairs overrun by 1 h, so nothing more is proposed."
}

test "a repair under way is in the plan, whatever its date" {
  tab = open_example()
  fix_today(tab, "D-097")
  expect tab.texts(css(".repairs button")) == ["D-097", "D-112"]
}

// The time that is left.

test "work ends at the saved time, or at sunset if that's blank or later" {
  tab = open_example()
  expect tab.value("Work ends") == "17:00" and time_left(tab) == "7 h left, until 17:00."
  for time in ["23:00", ""] {
    end_work_at(tab, time)
    tab.reload()
    expect tab.value("Work ends") == time
    expect time_left(tab) == "10 h 18 min left, until sunset, about 20:18."
  }

  end_work_at(tab, "15:30")
  tab.click("Undo")
  expect question(tab) == "Take back setting work to end at 15:30?"
  tab.click("Take it back")
  expect tab.value("Work ends") == ""
}

test "work can't end before 08:00" {
  tab = open_example()
  end_work_at(tab, "07:59")
  expect tab.is_visible("Work ends from 08:00 on. Leave it blank for sunset.")
  expect time_left(tab) == "7 h left, until 17:00."
  end_work_at(tab, "08:00")
  expect time_left(tab) == "No time is left today. Work ended at 08:00."
  expect tab.count(css(".work-ends [role=alert]")) == 0
}

test "the time left goes down on the minute, whenever the page was opened" {
  tab = open_blank_tab()
  wait(4h + 15s)
  tab.visit("/")
  wait(44s)
  expect time_left(tab) == "7 h left, until 17:00."
  wait(3s)
  expect time_left(tab) == "6 h 59 min left, until 17:00."
}

// Accepting it.

const accept = "Add these to today's repairs"

test "accepting the plan repairs nothing, and is one step for Undo" {
  tab = open_example()
  (before, counts) = (saved_text(tab), tiles(tab))
  tab.click(accept)
  expect tickets(tab, "fixing") == ["D-111", "D-112", "D-113"]
  expect proposed(tab).is_empty() and not tab.is_visible(accept)
  expect plan_summary(tab) == "5 h 30 min in all, finishing at 15:30. No other repair is needed."
  expect tiles(tab) == counts and tab.count(css(".tile.level-short")) == 3

  tab.click("Handover")
  expect tab.count(css(".handover-restrictions li")) == 3
  expect tab.count(css(".handover-deferred .badge")) == 3

  tab.click("Undo")
  expect question(tab) == "Take back adding 3 defects to today's repairs?"
  tab.click("Take it back")
  expect saved_text(tab) == before and tab.is_disabled("Undo")
}

test "a deferred defect keeps its dates through a plan, and a wait ends on its day" {
  tab = open_example()
  pick(tab, "D-113")
  tab.type("Not before", "2027-03-02")
  tab.click("Save the estimate")
  expect proposed(tab) == ["D-111", "D-112"]
  expect shortfalls(tab)
    == ["“Call for help” would have 1 backup, and requires 2 backups. Waiting: D-113 until 2 Mar."]

  end_work_at(tab, "18:00")
  expect proposed(tab) == ["D-111", "D-112", "D-102"]
  tab.click(accept)
  expect tickets(tab, "fixing").sorted() == ["D-102", "D-111", "D-112"]
  pick(tab, "D-102")
  expect facts(tab).ends_with("reported 23 Feb, first due 13 Mar, 0 extensions")

  tab.click("Skip to tomorrow")
  for (ticket, hours) in [("D-102", "3"), ("D-111", "2"), ("D-112", "3")] {
    pick(tab, ticket)
    expect tickets(tab, "queued").has(ticket) and tab.value("Work left, hours") == hours
  }

  expect proposed(tab) == ["D-111", "D-112", "D-113"]
  estimate(tab, "D-102", "", minutes: "30")
  expect proposed(tab) == ["D-111", "D-112", "D-102"]
}

test "two tabs work from one plan" {
  tab = open_example()
  other = open_tab("/")
  end_work_at(other, "13:30")
  tab.click(accept)
  expect tickets(other, "fixing") == ["D-111", "D-113"] and not other.is_visible(accept)
}

test "a plan that has changed since it was shown isn't accepted, and the page says so" {
  tab = open_example()
  changed = saved_text(tab).replace(`"work_ends":1020`, `"work_ends":810`)
  overwrite(tab, changed, is_heard: false)
  expect proposed(tab) == ["D-111", "D-112", "D-113"]

  tab.click(accept)
  expect tab.is_visible("The plan has changed, so nothing was added. Look at it again.")
  expect saved_text(tab) == changed and tab.is_disabled("Undo")
  expect proposed(tab) == ["D-111", "D-113"]
}

test "a plan that has just stopped fitting isn't accepted, even before the page has noticed" {
  tab = open_example()
  wait(91m)
  expect proposed(tab) == ["D-111", "D-112", "D-113"]
  tab.click(accept)
  expect tab.is_visible("The plan has changed, so nothing was added. Look at it again.")
  expect tickets(tab, "fixing").is_empty() and proposed(tab) == ["D-111", "D-112"]
}

test "an overrun reminds the crew to lower the work left on a repair that's under way" {
  tab = open_example()
  tab.click(accept)
  wait(90m + 2s)
  expect plan_summary(tab) == "5 h 30 min in all, finishing at 17:00. No other repair is needed."
  expect tab.count(css(".plan .reminder")) == 0

  wait(5m)
  expect plan_summary(tab)
    == "5 h 30 min in all, finishing at 17:05. Today's repairs overrun by 5 min, so nothing more is proposed."
  expect tab.texts(css(".plan .reminder")) == [
    "“Work left” doesn't count down by itself. Lower the work left on a repair that's under way.",
  ]

  estimate(tab, "D-111", "", minutes: "25")
  expect plan_summary(tab) == "3 h 55 min in all, finishing at 15:30. No other repair is needed."
  expect tab.count(css(".plan .reminder")) == 0
}
