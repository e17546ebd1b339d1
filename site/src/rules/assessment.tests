import random
import ./defects { Report }
import ./fixtures {
  battery, cooler, crank, dome, drawn_logbook, functions, generator, grid, hoist, inherit, kettle,
  logbook_of, motor, plant_requiring, switch, today,
}

fn week(book: Logbook, id: DefectId) -> Assessment {
  assess(book, id, :defer(today + 7, ""), functions(), today)
}

fn ladder(impact: Impact) -> List<Backups> {
  [impact.alone, impact.with_deferred, impact.with_open]
}

test "a harmless defect names the deferral that it combines with" {
  var book = logbook_of([grid, kettle])
  book.decide(0, :defer(today + 7, "Later"), functions(), today)
  book.report(Report { ticket: "D-2", title: "Won't start", part: generator, date: today })

  found = week(book, 2)
  [impact] = found.impacts else panic("only the dome needs power")
  expect found.refusal == :too_few_backups and ladder(impact) == [1, 0, 0]
  expect impact.cause == :combined([0]) and impact.critical == [battery]
  expect found.unblocking_repairs == [0] and found.latest_date is none
}

test "a defect that's still in the queue counts on the last step only" {
  expect ladder(week(logbook_of([grid, generator]), 0).impacts[0]) == [1, 1, 0]
}

test "a defect isn't blamed for a shortage that it has no part in" {
  found = week(logbook_of([grid, crank, cooler]), 0)
  expect found.impacts.map(impact => impact.cause) == [some(Cause.others([1]))]
  expect found.unblocking_repairs == [1]
}

test "no other repair helps a defect that's harmful by itself" {
  found = week(logbook_of([battery, grid]), 0)
  expect found.impacts[0].cause == :alone and found.unblocking_repairs.is_empty()
  expect found.impacts[0].critical == [switch, generator]
}

test "a function may ask for more backups than it was built with" {
  found = assess(
    logbook_of([grid]),
    0,
    :defer(today + 1, ""),
    [Function { ..dome(), required: 2 }],
    today,
  )
  expect found.impacts[0].cause == :by_design
}

test "a deferral that outlasts a measure is offered the measure's date" {
  var book = logbook_of([motor, grid])
  book.decide(
    0,
    :cover(Measure { what: "Winch", relies_on: [hoist], until: today + 3 }),
    functions(),
    today,
  )
  expect week(book, 1).latest_date == today + 3
}

type SmallPart = Int where 0 <= it <= 8
type Nights = Int where 1 <= it <= 9
data Sample { part: SmallPart, measure: (List<SmallPart>, Nights)? }

test "the explanation always agrees with the logbook" (first: Sample, rest: List<Sample>) {
  samples = [first] + rest[..min(rest.size, 5)]
  var book = logbook_of(samples.map(sample => Int(sample.part)))
  for id, sample in samples {
    (parts, nights) = sample.measure else continue
    measure = Measure { what: "", relies_on: parts.map(part => Int(part)), until: today + nights }
    inherit(edit book, id, :record_measure(measure), today)
  }

  found = week(book, 0)
  expect (found.refusal is none) == found.impacts.all(impact => impact.cause is none)
  for impact in found.impacts {
    expect impact.alone >= impact.with_deferred >= impact.with_open
    expect (impact.cause is none) == (impact.with_open >= impact.function.required)
  }
}

fn is_accepted(take book: Logbook, until: Day, vital: [Function]) -> Bool {
  book.decide(0, :defer(until, "Later"), vital, today) catch _ { return false }
  true
}

test "the advice gives every repair that would help, and the latest date that would" (seed: u32) {
  var dice = random.new(seed)
  for _ in 0..20 {
    book = drawn_logbook(edit dice, today)
    vital = plant_requiring(dice.below(3)).functions
    until = today + 1 + dice.below(9)
    if is_accepted(book, until, vital) { continue }

    var repairs = List<DefectId>(), latest: Day? = none
    for id in 1..book.defects.size {
      var repaired = copy book
      repaired.decide(id, :mark_done, vital, today)
      if is_accepted(repaired, until, vital) { repairs.push(id) }
    }

    for day in today..until {
      if is_accepted(book, day, vital) { latest = day }
    }

    found = assess(book, 0, :defer(until, ""), vital, today)
    expect found.unblocking_repairs == repairs and found.latest_date == latest
  }
}
