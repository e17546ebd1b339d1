import test_tabs { css, open_tab, wait }
import ./steps {
  end_work_at, estimate, facts, open_example, overwrite, pick, plan_summary, proposed, question,
  saved_text, shortfalls, tickets, tiles,
}

with test_tabs

const accept = "Add these to today's repairs"

test "accepting the plan repairs nothing, and is one step for Undo" {
  tab = open_example()
  (before, counts) = (saved_text(tab), tiles(tab))
  tab.click(accept)
  expect tickets(tab, "fixing") == ["D-111", "D-112", "D-113"]
  expect proposed(tab).is_empty() and not tab.is_visible(accept)
  expect plan_summary(tab) == "5 h 30 min in all, finishing at 15:30. No other repair is needed."
  expect tiles(tab) == counts and tab.count(css(".tile.level-short")) == 3

  tab.click("Handover")
  expect tab.count(css(".handover-restrictions li")) == 3
  expect tab.count(css(".handover-deferred .badge")) == 3

  tab.click("Undo")
  expect question(tab) == "Take back adding 3 defects to today's repairs?"
  tab.click("Take it back")
  expect saved_text(tab) == before and tab.is_disabled("Undo")
}

test "a deferred defect keeps its dates through a plan, and a wait ends on its day" {
  tab = open_example()
  pick(tab, "D-113")
  tab.type("Not before", "2027-03-02")
  tab.click("Save the estimate")
  expect proposed(tab) == ["D-111", "D-112"]
  expect shortfalls(tab)
    == ["“Call for help” would have 1 backup, and requires 2 backups. Waiting: D-113 until 2 Mar."]

  end_work_at(tab, "18:00")
  expect proposed(tab) == ["D-111", "D-112", "D-102"]
  tab.click(accept)
  expect tickets(tab, "fixing").sorted() == ["D-102", "D-111", "D-112"]
  pick(tab, "D-102")
  expect facts(tab).ends_with("reported 23 Feb, first due 13 Mar, 0 extensions")

  tab.click("Skip to tomorrow")
  for (ticket, hours) in [("D-102", "3"), ("D-111", "2"), ("D-112", "3")] {
    pick(tab, ticket)
    expect tickets(tab, "queued").has(ticket) and tab.value("Work left, hours") == hours
  }

  expect proposed(tab) == ["D-111", "D-112", "D-113"]
  estimate(tab, "D-102", "", minutes: "30")
  expect proposed(tab) == ["D-111", "D-112", "D-102"]
}

test "two tabs work from one plan" {
  tab = open_example()
  other = open_tab("/")
  end_work_at(other, "13:30")
  tab.click(accept)
  expect tickets(other, "fixing") == ["D-111", "D-113"] and not other.is_visible(accept)
}

test "a plan that has changed since it was shown isn't accepted, and the page says so" {
  tab = open_example()
  changed = saved_text(tab).replace(`"work_ends":1020`, `"work_ends":810`)
  overwrite(tab, changed, is_heard: false)
  expect proposed(tab) == ["D-111", "D-112", "D-113"]

  tab.click(accept)
  expect tab.is_visible("The plan has changed, so nothing was added. Look at it again.")
  expect saved_text(tab) == changed and tab.is_disabled("Undo")
  expect proposed(tab) == ["D-111", "D-113"]
}

test "a plan that has just stopped fitting isn't accepted, even before the page has noticed" {
  tab = open_example()
  wait(91m)
  expect proposed(tab) == ["D-111", "D-112", "D-113"]
  tab.click(accept)
  expect tab.is_visible("The plan has changed, so nothing was added. Look at it again.")
  expect tickets(tab, "fixing").is_empty() and proposed(tab) == ["D-111", "D-112"]
}

test "an overrun reminds the crew to lower the work left on a repair that's under way" {
  tab = open_example()
  tab.click(accept)
  wait(90m + 2s)
  expect plan_summary(tab) == "5 h 30 min in all, finishing at 17:00. No other repair is needed."
  expect tab.count(css(".plan .reminder")) == 0

  wait(5m)
  expect plan_summary(tab)
    == "5 h 30 min in all, finishing at 17:05. Today's repairs overrun by 5 min, so nothing more is proposed."
  expect tab.texts(css(".plan .reminder")) == [
    "“Work left” doesn't count down by itself. Lower the work left on a repair that's under way.",
  ]

  estimate(tab, "D-111", "", minutes: "25")
  expect plan_summary(tab) == "3 h 55 min in all, finishing at 15:30. No other repair is needed."
  expect tab.count(css(".plan .reminder")) == 0
}
