fn leak() -> Defect {
  Defect { report: Report { ticket: "D-1", title: "Leak", part: 7, date: 90 } }
}

fn tarp(until: Day) -> Measure { Measure { what: "Tarp", relies_on: [3], until } }

test "a deferral is back in the queue on its date, with its history" {
  first = leak().after(:defer(105, "No seal"), 100)
  expect first.standing(104) == :deferred and first.extensions == 0
  expect first.standing(105) == :queued and first.has_expired(105)
  expect first.standing(9000) == :queued

  second = first.after(:defer(112, "Still no seal"), 105)
  expect second.standing(111) == :deferred and second.extensions == 1
  expect second.report.date == 90 and second.deferrals[0].until == 105
}

test "bringing the date forward isn't an extension" {
  expect leak().after(:defer(110, ""), 100).after(:defer(105, ""), 101).extensions == 0
}

test "a repair that wasn't finished is in the queue the next day" {
  planned = leak().after(:fix_today, 100)
  expect planned.standing(100) == :fixing and planned.is_open()
  expect planned.standing(101) == :queued
}

test "a measure covers the nights before its date" {
  covered = leak().after(:cover(tarp(103)), 100)
  expect covered.fault(102) == Fault { part: 7, is_covered: true, relies_on: [3] }
  expect covered.fault(103) == Fault { part: 7 }
  expect covered.after(:fix_today, 101).fault(101).is_covered
  expect not covered.after(:defer(110, ""), 101).fault(101).is_covered
}

test "a deferral ends if its part or its measure changes" {
  covered = leak().after(:cover(tarp(103)), 100)
  expect covered.after(:correct("Drip", 7), 101).standing(101) == :deferred
  expect covered.after(:remove_measure, 101).standing(101) == :queued
  expect covered.after(:record_measure(tarp(102)), 101).standing(101) == :queued

  moved = covered.after(:correct("Leak", 8), 101)
  expect moved.standing(101) == :queued and moved.fault(101) == Fault { part: 8 }
}
