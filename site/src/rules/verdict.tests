import ./defects { Measure }
import ./fixtures { crank, dome, generator, grid, logbook_of, motor, today }
import ./plant { Function, Part, Required }

// What the crew is told about deferring the first defect for a week.
fn told(book: Logbook, required: Required) -> List<Text> {
  functions = [Function { ..dome(), required }]
  names = Plant { parts: List.filled_by(9, id => Part { id, name: "P{id}" }), functions }
  week = Decision.defer(today + 7, "")
  said = verdict(assessment.assess(book, 0, week, functions, today), 0, week, book, names, today)
  [said.headline] + said.reasons + said.advice
}

test "a defect that's still in the queue is named as that" {
  expect told(logbook_of([grid, generator]), 1) == [
    "No, it can't wait.",
    "It's harmless on its own, but together with D-1 (P3, still in the queue) it leaves “Close the dome” with no backup. The crew requires 1 backup.",
    "It could wait once D-1 is repaired and marked done.",
  ]
}

test "a function that needs no backup still has to work" {
  expect told(logbook_of([motor]), 0)[0] == "Yes, it can wait until 15 Jan."
  expect told(logbook_of([motor, crank]), 0)[1].contains("it stops “Close the dome”.")
}

test "a function that's built with too few backups isn't blamed on the defect" {
  expect told(logbook_of([grid]), 2)[1..] == [
    "“Close the dome” has too few backups even with nothing broken. The crew requires 2 backups.",
  ]
}

test "a measure that ends too soon is named, with both ways out" {
  var book = logbook_of([grid, crank])
  book.decide(
    1,
    :cover(Measure { what: "Winch", relies_on: [], until: today + 3 }),
    [dome()],
    today,
  )
  expect told(book, 1) == [
    "Only until 11 Jan.",
    "“Close the dome” depends on this, and would be short anyway because of D-1 (P1, covered until 11 Jan). The crew requires 1 backup.",
    "It's safe only while a temporary measure lasts, and that ends on 11 Jan.",
    "It could wait once D-1 is repaired and marked done.",
  ]
}
