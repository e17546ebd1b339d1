import test_tabs { css, wait }
import ./steps {
  end_work_at, estimate, facts, fix_today, open_example, plan_summary, proposed, repair_the_spares,
  report, shortfalls, time_left,
}

with test_tabs

test "the example's plan leaves nothing short, and once it's done no repair is needed" {
  tab = open_example()
  expect tab.texts(css(".repairs li")) == [
    "D-111 2 h Portable shutter winch, for “Close the dome”",
    "D-112 3 h Nitrogen dewar, for “Keep the camera cold”",
    "D-113 30 min Satellite phone, for “Call for help”",
  ]
  expect plan_summary(tab) == "5 h 30 min in all, finishing at 15:30. It leaves nothing short."
  expect shortfalls(tab).is_empty() and tab.count(css(".caveat")) == 0

  repair_the_spares(tab)
  expect plan_summary(tab) == "No repair is needed." and tab.count(css(".repairs")) == 0
}

test "with less time, the plan goes by priority" {
  tab = open_example()
  end_work_at(tab, "15:30")
  expect proposed(tab) == ["D-111", "D-112", "D-113"]
  end_work_at(tab, "15:29")
  expect proposed(tab) == ["D-111", "D-112"]
  expect shortfalls(tab) == ["“Call for help” would have 1 backup, and requires 2 backups."]
  end_work_at(tab, "13:30")
  expect proposed(tab) == ["D-111", "D-113"]
  expect shortfalls(tab) == [
    "“Keep the camera cold” would have no backup, and requires 1 backup. Waiting: D-105 until 6 Mar.",
  ]

  for button in ["Functions", "Move Keep the camera cold up", "Queue"] { tab.click(button) }

  expect proposed(tab) == ["D-112", "D-113"]
  expect shortfalls(tab) == [
    "“Close the dome” would have no backup, and requires 1 backup. Waiting: D-097 until 10 Mar, D-105 until 6 Mar.",
  ]
}

test "the plan follows the clock, and no time is left from sunset until the morning" {
  set_time_limit(120s)
  tab = open_example()
  wait(91m + 2s)
  expect proposed(tab) == ["D-111", "D-112"]
    and plan_summary(tab) == "5 h in all, finishing at 16:31."
  end_work_at(tab, "23:00")
  for pause in [9h + 29m, 6h] {
    wait(pause)
    expect time_left(tab) == "No time is left today. Work ended at sunset, about 20:18."
    expect plan_summary(tab) == "No time is left, so nothing is proposed."
    expect proposed(tab).is_empty() and shortfalls(tab).size == 3
  }

  wait(5h)
  expect plan_summary(tab) == "5 h 30 min in all, finishing at 13:30. It leaves nothing short."
}

test "getting a function working comes before any backup" {
  tab = open_example()
  report(tab, "Ion pump", "Tripped")
  estimate(tab, "LOCAL-1", "4")
  report(tab, "Turbo pump", "Seized")
  estimate(tab, "LOCAL-2", "6")
  expect proposed(tab) == ["D-111", "LOCAL-1", "D-113"]
  expect plan_summary(tab) == "6 h 30 min in all, finishing at 16:30."
  expect shortfalls(tab).size == 1
    and shortfalls(tab)[0].starts_with("“Keep the camera cold” would have no backup,")

  end_work_at(tab, "14:00")
  expect proposed(tab) == ["LOCAL-1"]
  end_work_at(tab, "13:59")
  expect shortfalls(tab)[0].starts_with("“Keep the camera cold” would not be working,")
}

test "two defects in one part are proposed together or not at all" {
  tab = open_example()
  report(tab, "Portable shutter winch", "Handle is missing")
  expect proposed(tab) == ["D-112", "D-113"]
  expect shortfalls(tab) == [
    "“Close the dome” would have no backup, and requires 1 backup. No estimate: LOCAL-1. Waiting: D-097 until 10 Mar, D-105 until 6 Mar.",
  ]

  estimate(tab, "LOCAL-1", "1")
  expect proposed(tab) == ["D-111", "LOCAL-1", "D-112", "D-113"]
  expect plan_summary(tab) == "6 h 30 min in all, finishing at 16:30. It leaves nothing short."
}

test "repairing what a cover relies on brings the cover back" {
  tab = open_example()
  report(tab, "Handheld weather meter", "Cracked screen")
  estimate(tab, "LOCAL-1", "", minutes: "45")
  expect proposed(tab) == ["D-111", "D-112", "LOCAL-1", "D-113"]
  expect plan_summary(tab) == "6 h 15 min in all, finishing at 16:15. It leaves nothing short."
}

test "today's repairs come first, and need an estimate" {
  tab = open_example()
  fix_today(tab, "D-115")
  expect tab.texts(css(".plan .asking button")) == ["D-115"] and tab.count(css(".schedule")) == 0
  tab.click(css(".plan .asking button"))
  expect facts(tab).starts_with("D-115 ")

  estimate(tab, "D-115", "4")
  expect tab.texts(css(".repairs li"))[0] == "D-115 4 h Control room heater, under “Fixing today”"
  expect proposed(tab) == ["D-111", "D-113"]
  expect plan_summary(tab) == "6 h 30 min in all, finishing at 16:30."

  estimate(tab, "D-115", "8")
  expect proposed(tab).is_empty()
  expect plan_summary(tab)
    == "8 h in all, finishing at 18:00. Today's repairs overrun by 1 h, so nothing more is proposed."
}

test "a repair under way is in the plan, whatever its date" {
  tab = open_example()
  fix_today(tab, "D-097")
  expect tab.texts(css(".repairs button")) == ["D-097", "D-112"]
}
