// Large logbooks and tangled plans.
import json
import test_tabs { css }
import ./rules/defects { Report }
import ./rules/example
import ./rules/observatory { Observatory }
import ./rules/plant { Function, Need, Way }
import ./steps { first_day, open_example, open_with, proposed, reload_with, tickets }

with test_tabs

test "a logbook with years of repairs and a long queue can still be worked through" {
  set_time_limit(120s)
  var site = example.observatory(first_day)
  for number in 0..1100 {
    part = if number % 20 == 0 {
      site.plant.parts[number % 27].id
    } else {
      site.plant.find_or_add_part("Lamp {number % 90}")
    }

    id = site.logbook.report(Report {
      ticket: "T-{number}",
      title: "Fault {number}",
      part,
      date: first_day - 400,
    })

    if number >= 100 { site.decide(id, :mark_done, first_day - 1) }
  }

  tab = open_with(site)
  expect tickets(tab, "queued").size == 106
  for _ in 0..5 {
    tab.type("Reason", "No time")
    tab.click("Fix today")
    tab.click("Mark done")
  }

  expect tickets(tab, "queued").size == 101
  tab.click("Logbook")
  expect tab.count(css("tbody tr")) == 25
}

// Each of ten functions requires three backups, and each of its ways takes two of the broken parts.
fn tangled(parts: Int, defects_in_each: Int) -> Observatory {
  var site = Observatory("Tangled")
  for id in 0..parts * defects_in_each {
    part = site.plant.find_or_add_part("P{id % parts}")
    site.logbook.report(Report { ticket: "T-{id}", title: "Broken", part, date: first_day })
    site.decide(id, :estimate(1, none), first_day)
  }

  for step in 1..=10 {
    ways = List.filled_by(parts, at => Way { role: :backup, parts: [at, (at + step) % parts] })
    needs: List<Need> = [Need { name: "Line", ways }]
    id = site.plant.new_id()
    site.plant.functions.push(Function { id, name: "F{step}", required: 3, needs })
  }

  site
}

test "the page plans for 15 tangled defects exactly, and says so when there are more" {
  set_time_limit(120s)
  (parts, defects_in_each) = each((15, 1), (16, 1), (20, 10))
  tab = open_example()
  reload_with(tab, json.encode(tangled(parts, defects_in_each)))
  expect proposed(tab).size >= 8 * defects_in_each and tab.count(css(".shortfall")) == 0
  expect tab.texts(css(".caveat")).join("|")
    == if parts == 15 {
      ""
    } else {
      "Over 15 defects bear on short functions, so this plan may fall short of the best."
    }
}
