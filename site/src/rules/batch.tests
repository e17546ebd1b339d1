import random
import ./defects { Decision, Measure }
import ./fixtures {
  cooler, crank, drawn_logbook, grid, hoist, kettle, logbook_of, plant_requiring, today,
}
import ./plant { PartId }

fn site_with(parts: [PartId]) -> Observatory {
  Observatory { name: "Test", plant: plant_requiring(1), logbook: logbook_of(parts) }
}

fn everything(site: Observatory, day: Day, nights: Int = 7) -> Batch {
  queued = queue.entries(site.logbook, :queued, site.plant.functions, day)
  ticked = candidates(queued, day).map(entry => Sighting.of(entry.id, entry.defect, site.plant))
  Batch { ticked, until: days.date(day + nights), reason: " No  time " }
}

fn obstacles(outcome: Outcome) -> List<(DefectId, Obstacle)> {
  outcome.left.map(left => (left.seen.id, left.obstacle))
}

fn stand_in(nights: Int) -> Measure {
  Measure { what: "A hoist", relies_on: [hoist], until: today + nights }
}

test "only what can wait is listed, and only what's ticked is deferred" {
  var site = site_with([kettle, cooler, grid, kettle])
  var batch = everything(site, today)
  expect batch.ticked.map(seen => seen.id) == [0, 2, 3]

  _ = batch.ticked.remove(1)
  var expected = copy site
  for id in [0, 3] { expected.decide(id, :defer(today + 7, "No time"), today) }

  expect batch.defer_in(edit site, today) == Outcome { until: today + 7, deferred: [0, 3] }
  expect site == expected
}

test "a mistake in the form changes nothing" {
  var site = site_with([kettle])
  good = everything(site, today)
  (batch, mistake) = each(
    (Batch { ..good, reason: " \u{a0}\u{200b}" }, Mistake.no_reason),
    (Batch { ..good, until: none }, Mistake.date_not_ahead),
    (Batch { ..good, until: days.date(today) }, Mistake.date_not_ahead),
    (Batch { ..good, ticked: [] }, Mistake.nothing_ticked),
  )
  var found: Mistake? = none
  _ = batch.defer_in(edit site, today) catch it { found = it }
  expect found == mistake and site == site_with([kettle])
}

test "what can wait tonight is still refused if it would outlast a cover that it needs" {
  var site = site_with([crank, grid, kettle])
  site.decide(0, :cover(stand_in(3)), today)
  outcome = everything(site, today, nights: 4).defer_in(edit site, today)
  expect outcome.deferred == [2] and obstacles(outcome) == [(1, :leaves_short(["Close the dome"]))]
  expect everything(site, today, nights: 3).defer_in(edit site, today).deferred == [1]
}

test "a measure that's in force is kept, and one that has run out holds nothing up" {
  var site = site_with([kettle])
  site.decide(0, :record_measure(stand_in(1)), today)
  expect obstacles(everything(site, today).defer_in(edit site, today)) == [(0, :has_measure)]
  expect site.logbook.defects[0].measure == stand_in(1)
  expect everything(site, today + 1).defer_in(edit site, today + 1).deferred == [0]
}

test "a defect that has been decided or changed since it was listed is left as it is" {
  (meanwhile, obstacle) = each(
    (Decision.mark_done, Obstacle.decided(:repaired)),
    (Decision.fix_today, Obstacle.decided(:fixing)),
    (Decision.defer(today + 1, "Mine"), Obstacle.decided(:deferred)),
    (Decision.cover(stand_in(1)), Obstacle.decided(:deferred)),
    (Decision.record_measure(stand_in(1)), Obstacle.changed),
    (Decision.correct("Fault 0", grid), Obstacle.changed),
  )
  var site = site_with([kettle, kettle])
  batch = everything(site, today)
  site.decide(0, meanwhile, today)
  decided = copy site.logbook.defects[0]
  outcome = batch.defer_in(edit site, today)
  expect outcome.deferred == [1] and obstacles(outcome) == [(0, obstacle)]
  expect site.logbook.defects[0] == decided
}

test "an estimate that was given meanwhile is kept" {
  var site = site_with([kettle])
  batch = everything(site, today)
  site.decide(0, :estimate(45, today + 2), today)
  expect batch.defer_in(edit site, today).deferred == [0]
  expect site.logbook.defects[0].work_left == 45 and site.logbook.defects[0].not_before == today + 2
}

test "nothing is deferred in a logbook that has taken the listed one's place" {
  var other = site_with([grid])
  outcome = everything(site_with([kettle, kettle]), today).defer_in(edit other, today)
  expect obstacles(outcome) == [(0, :changed), (1, :changed)] and other == site_with([grid])
}

test "each defect gets the answer that it would get alone" (seed: Int) {
  var dice = random.new(seed)
  plant = plant_requiring(dice.below(2))
  was = Observatory { name: "Test", plant, logbook: drawn_logbook(edit dice, today) }
  day = today + dice.below(10)
  batch = everything(was, day, nights: 1 + dice.below(9))
  if batch.ticked.is_empty() { return }

  var site = copy was
  outcome = batch.defer_in(edit site, day)
  decision = Decision.defer(outcome.until, "No time")
  for id, defect in was.logbook.defects {
    is_due = batch.ticked.any(seen => seen.id == id)
      and defect.measure_on(day) is none
      and was.logbook.refusal(id, decision, plant.functions, day) is none
    expect outcome.deferred.has(id) == is_due
    expect site.logbook.defects[id] == if is_due { defect.after(decision, day) } else { defect }
  }

  expect outcome.deferred.size + outcome.left.size == batch.ticked.size
}

test "the report counts what was deferred, and names the rest with their reasons" {
  var site = site_with([crank, grid, kettle, kettle, kettle, kettle, kettle, kettle, kettle])
  site.decide(0, :cover(stand_in(3)), today)
  site.decide(2, :record_measure(stand_in(3)), today)
  batch = everything(site, today)
  for id in [3, 5] { site.decide(id, :mark_done, today) }

  site.decide(4, :fix_today, today)
  site.decide(6, :defer(today + 1, "Mine"), today)
  site.decide(7, :correct("Leaks", kettle), today)
  expect batch.defer_in(edit site, today).in_words(today)
    == [
      "Deferred 1 defect until 15 Jan.",
      "D-1 was skipped, since it would leave “Close the dome” with too few working backups before 15 Jan.",
      "D-2 was skipped, since it has a temporary measure, and has to be decided by itself.",
      "D-3 and D-5 were skipped, since each has been marked done meanwhile.",
      "D-4 was skipped, since it has been added to today's repairs meanwhile.",
      "D-6 was skipped, since it has been deferred or covered meanwhile.",
      "D-7 was skipped, since it has been changed meanwhile.",
    ].join(" ")
}
