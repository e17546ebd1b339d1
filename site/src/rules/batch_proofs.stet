// Why one deferral in a batch can't change the answer for another.
part of batch

proof fn faults_go_by_defects(was: [Defect], now: [Defect], night: Day) {
  require now.size == was.size
  require every id, defect in was {
    now[id].is_open() == defect.is_open() and now[id].fault(night) == defect.fault(night)
  }

  claim now.filter(defect => defect.is_open()).map(defect => defect.fault(night))
    == was.filter(defect => defect.is_open()).map(defect => defect.fault(night))

  if was.size > 0 {
    faults_go_by_defects(was[..was.size - 1], now[..was.size - 1], night)
  }
}

spec fn differs_only_in_plan(was: Logbook, now: Logbook, id: DefectId) -> Bool {
  now.defects.size == was.defects.size and every other, defect in was.defects {
    after = now.defects[other]
    if other == id {
      after.report == defect.report and after.is_open() and after.measure is none
    } else {
      after == defect
    }
  }
}

// Without a measure to end, a plain deferral leaves the same things broken and covered.
proof fn deferring_changes_no_fault(
  was: Logbook,
  id: DefectId,
  functions: [Function],
  today: Day,
  until: Day,
) {
  require was.defects.get(id) is some(defect)
    and defect.is_open()
    and defect.measure_on(today) is none

  spec part = was.defects[id].report.part
  claim every now: Logbook {
    if differs_only_in_plan(was, now, id) {
      has_same_faults(was, now, today)
        and now.can_do_without(part, functions, today, until)
          == was.can_do_without(part, functions, today, until)
    }
  } by {
    prove every night: Day { night < today or now.faults(night) == was.faults(night) } by {
      faults_go_by_defects(was.defects, now.defects, night)
    }

    safety_goes_by_faults(was, now, part, functions, today, until)
  }
}

proof fn safety_goes_by_faults(
  was: Logbook,
  now: Logbook,
  part: PartId,
  functions: [Function],
  today: Day,
  until: Day,
) {
  require has_same_faults(was, now, today)
  claim now.can_do_without(part, functions, today, until)
    == was.can_do_without(part, functions, today, until)
}
