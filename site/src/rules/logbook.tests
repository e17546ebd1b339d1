import ./defects { Measure }
import ./fixtures {
  battery, cooler, crank, functions, generator, grid, hoist, kettle, logbook_of, motor, rope, today,
}

fn defer(edit book: Logbook, id: DefectId, nights: Int) {
  book.decide(id, :defer(today + nights, "Waiting"), functions(), today)
}

fn stand_in(relies_on: [PartId], nights: Int) -> Measure {
  Measure { what: "A stand-in", relies_on, until: today + nights }
}

test "two deferrals that are harmless apart are refused together" {
  var book = logbook_of([grid])
  defer(edit book, 0, 7)
  book.report(Report { ticket: "D-9", title: "Won't start", part: generator, date: today })
  expect defer(edit book, 1, 7) fails Refusal.too_few_backups
  expect book.defects[1].standing(today) == :queued

  var alone = logbook_of([generator])
  defer(edit alone, 0, 7)
}

test "a repair counts only once it's marked done" {
  var book = logbook_of([grid, generator])
  expect defer(edit book, 1, 7) fails Refusal.too_few_backups
  book.decide(0, :fix_today, functions(), today)
  expect defer(edit book, 1, 7) fails Refusal.too_few_backups
  book.decide(0, :mark_done, functions(), today)
  defer(edit book, 1, 7)
}

test "two defects in one part can't each hide behind the other" {
  var book = logbook_of([crank, crank])
  expect defer(edit book, 0, 7) fails Refusal.too_few_backups
  book.decide(0, :mark_done, functions(), today)
  expect defer(edit book, 1, 7) fails Refusal.too_few_backups
}

test "a function that's short doesn't hold up a defect that it doesn't depend on" {
  var book = logbook_of([cooler, grid, kettle])
  defer(edit book, 1, 7)
  defer(edit book, 2, 7)
}

test "a measure is refused if it leans on what it backs up" {
  var book = logbook_of([crank])
  expect book.decide(
    0,
    :cover(stand_in([motor], 3)),
    functions(),
    today,
  ) fails Refusal.too_few_backups
  book.decide(0, :cover(stand_in([battery], 3)), functions(), today)
}

test "a deferral can't outlast a measure that it needs" {
  var book = logbook_of([crank, grid])
  book.decide(0, :cover(stand_in([hoist], 3)), functions(), today)
  expect defer(edit book, 1, 4) fails Refusal.too_few_backups
  defer(edit book, 1, 3)
}

test "a part that a measure relies on has become vital" {
  var book = logbook_of([crank])
  book.decide(0, :cover(stand_in([kettle], 3)), functions(), today)
  book.report(Report { ticket: "D-9", title: "Cold", part: kettle, date: today })
  expect defer(edit book, 1, 1) fails Refusal.too_few_backups
}

test "two measures that are both needed can be put in place one at a time" {
  var book = logbook_of([crank, motor])
  expect book.decide(
    0,
    :cover(stand_in([hoist], 3)),
    functions(),
    today,
  ) fails Refusal.too_few_backups
  book.decide(0, :record_measure(stand_in([hoist], 3)), functions(), today)
  expect book.defects[0].standing(today) == :queued
  book.decide(1, :cover(stand_in([rope], 3)), functions(), today)
  book.decide(0, :cover(stand_in([hoist], 3)), functions(), today)
}

test "mistakes are refused" {
  var book = logbook_of([kettle])
  expect defer(edit book, 0, 0) fails Refusal.date_not_ahead
  expect defer(edit book, 1, 1) fails Refusal.no_such_defect
  expect book.report(Report {
    ticket: "d-0",
    title: "Again",
    part: grid,
    date: today,
  }) fails Refusal.ticket_taken

  expect book.decide(0, :reopen, functions(), today) fails Refusal.still_open
  book.decide(0, :mark_done, functions(), today)
  expect defer(edit book, 0, 1) fails Refusal.already_done
}
