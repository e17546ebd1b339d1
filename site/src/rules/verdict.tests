import random
import ./defects { Measure }
import ./faults { Fault }
import ./fixtures {
  battery, crank, dome, drawn_logbook, generator, grid, hoist, logbook_of, motor, plant_requiring,
  today,
}
import ./plant { Function, Part, Required }

// What the crew is told about deferring the first defect for a week.
fn told(book: Logbook, required: Required) -> List<Text> {
  functions = [Function { ..dome(), required }]
  names = Plant { parts: List.filled_by(9, id => Part { id, name: "P{id}" }), functions }
  week = Decision.defer(today + 7, "")
  said = verdict(assessment.assess(book, 0, week, functions, today), 0, week, book, names, today)
  [said.headline] + said.reasons + said.advice
}

test "a defect that's still in the queue is named as that" {
  expect told(logbook_of([grid, generator]), 1) == [
    "No, it can't wait.",
    "It's harmless on its own, but together with D-1 (P3, still in the queue) it leaves “Close the dome” with no backup. The crew requires 1 backup.",
    "It could wait once D-1 is repaired and marked done.",
  ]
}

test "a function that needs no backup still has to work" {
  expect told(logbook_of([motor]), 0)[0] == "Yes, it can wait until 15 Jan."
  expect told(logbook_of([motor, crank]), 0)[1].contains("it stops “Close the dome”.")
}

test "a function that's built with too few backups isn't blamed on the defect" {
  expect told(logbook_of([grid]), 2)[1..]
    == ["“Close the dome” has 1 backup even with nothing broken. The crew requires 2 backups."]
}

test "a function that's built with too few backups can still be made worse" {
  expect told(logbook_of([motor, crank]), 2)[1]
    == "“Close the dome” has 1 backup even with nothing broken. Together with D-1 (P1, still in the queue) it stops “Close the dome”. The crew requires 2 backups."
}

test "a defect that's harmful alone isn't blamed for the worse that others do" {
  expect told(logbook_of([battery, motor, crank]), 1)[1]
    == "On its own it leaves “Close the dome” with no backup. “Close the dome” depends on this, and would be stopped anyway because of D-1 (P0, still in the queue) and D-2 (P1, still in the queue). The crew requires 1 backup."
}

test "a measure that ends too soon is named, with both ways out" {
  var book = logbook_of([grid, crank])
  book.decide(
    1,
    :cover(Measure { what: "Winch", relies_on: [hoist], until: today + 3 }),
    [dome()],
    today,
  )
  expect told(book, 1) == [
    "Only until 11 Jan.",
    "“Close the dome” depends on this, and would have no backup anyway because of D-1 (P1, covered until 11 Jan). The crew requires 1 backup.",
    "It's safe only while a temporary measure lasts, and that ends on 11 Jan.",
    "It could wait once D-1 is repaired and marked done.",
  ]
}

// The defects that a sentence blames, and the state that it gives. D-0 is the one being decided.
fn read_back(sentence: Str) -> (List<DefectId>, Backups?) {
  is_about_own = sentence.contains("its own") or sentence.contains("Together with")
  ids = List
    .filled_by(9, id => id)
    .filter(id => if id == 0 { is_about_own } else { sentence.contains("D-{id} (") })
  states: List<(Str, Backups)> = [("stop", -1), ("no backup", 0), ("1 backup", 1), ("2 backups", 2)]
  (ids, states.first_where(state => sentence.contains(state.0))?.1)
}

fn left_by(function: Function, faults: [Fault], ids: [DefectId]) -> Backups {
  backups.count(function, ids.map(id => faults[id]))
}

// Holds one reason against what each set of defects would really do, if no others were open.
fn check_reason(reason: Str, function: Function, book: Logbook, night: Day) {
  faults = book.defects.map(defect => defect.fault(night))
  all = List.filled_by(faults.size, id => id)
  worst = left_by(function, faults, all)
  statements = reason.split_text(". ").list().filter(it => it.contains("“")).map(read_back)
  for (ids, state) in statements { expect state == left_by(function, faults, ids) }

  (first, _) = statements[0]
  if left_by(function, faults, []) < function.required {
    expect first.is_empty()
  } else if left_by(function, faults, [0]) < function.required {
    expect first == [0]
  }

  (blamed, state) = statements[statements.size - 1]
  expect state == worst and statements.count(it => it.1 == worst) == 1
  for spare in blamed {
    expect left_by(function, faults, blamed.filter(id => id != spare)) > worst
  }

  deferred = all.filter(id => id == 0 or book.defects[id].standing(today) == :deferred)
  if left_by(function, faults, deferred) == worst { expect blamed.all(id => deferred.has(id)) }
  if reason.contains("harmless") { expect left_by(function, faults, [0]) >= function.required }
  expect (reason.contains("anyway") or reason.contains("even without it"))
    == (left_by(function, faults, all[1..]) == worst and not blamed.is_empty())

  without_it =
    reason.split_text(". ").list().first_where(it => it.contains("even without it")) else return
  (others, _) = read_back(without_it)
  expect left_by(function, faults, others) == worst
  for spare in others {
    expect left_by(function, faults, others.filter(id => id != spare)) > worst
  }
}

test "each reason is true of just the defects that it names, and gives the worst" (seed: u32) {
  var dice = random.new(seed)
  for _ in 0..20 {
    book = drawn_logbook(edit dice, today)
    plant = plant_requiring(dice.below(4))
    until = today + 1 + dice.below(9)
    deferral = if dice.below(4) == 0 {
      Decision.cover(Measure { what: "Rope", relies_on: [dice.below(9)], until })
    } else {
      Decision.defer(until, "Later")
    }

    var decided = copy book
    decided.decide(0, deferral, [], today)
    short = decided.objections(book.defects[0].report.part, plant.functions, today, until)
    found = assessment.assess(book, 0, deferral, plant.functions, today)
    said = verdict(found, 0, deferral, book, plant, today)
    if short.is_empty() { continue }

    expect said.reasons.size == short.size
    for at, function in short { check_reason(said.reasons[at], function, decided, until - 1) }
  }
}
