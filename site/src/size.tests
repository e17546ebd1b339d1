import json
import test_tabs { css, open_tab }
import ./rules/defects { Report }
import ./rules/example
import ./visits { tickets }

with test_tabs

const today = 20_877  // The tests' first working day, Sunday 28 February 2027.

test "a logbook with years of repairs and a long queue can still be worked through" {
  set_time_limit(120s)
  var site = example.observatory(today)
  for number in 0..1100 {
    part = if number % 20 == 0 {
      site.plant.parts[number % 27].id
    } else {
      site.plant.find_or_add_part("Lamp {number % 90}")
    }

    id = site.logbook.report(Report {
      ticket: "T-{number}",
      title: "Fault {number}",
      part,
      date: today - 400,
    })

    if number >= 100 { site.decide(id, :mark_done, today - 1) }
  }

  tab = open_tab("/")
  tab.store(:local, "observatory", json.encode(site))
  tab.reload()
  expect tickets(tab, "queued").size == 106
  for _ in 0..5 {
    tab.type("Reason", "No time")
    tab.click("Fix today")
    tab.click("Mark done")
  }

  expect tickets(tab, "queued").size == 101
  tab.click("Logbook")
  expect tab.count(css("tbody tr")) == 25
}
