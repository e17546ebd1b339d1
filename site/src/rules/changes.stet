// What any change to the saved observatory has to keep to. These only compare it before and after,
// so they hold whatever a handler calls. app.stet claims them of every handler on the page.
import ./days { Day }
import ./defects { Decision, Defect, Deferral, keeps_history }
import ./logbook { DefectId }
import ./observatory { Observatory }
import ./sighting { Sighting }

// No defect is lost, and each keeps its dates, its deferrals and its extensions.
pub spec fn keeps_every_history(was: Observatory, now: Observatory) -> Bool {
  now.logbook.defects.size >= was.logbook.defects.size
    and every id, defect in was.logbook.defects { keeps_history(defect, now.logbook.defects[id]) }
}

// A deferral that's new, or is on new terms, is dated today. It's safe on every night until it
// ends, for all of the functions that were saved.
pub spec fn defers_only_safely(was: Observatory, now: Observatory, today: Day) -> Bool {
  every id, defect in now.logbook.defects {
    if defect.plan == :deferred
        and not (was.logbook.defects.get(id) is some(before) and has_same_terms(before, defect)) {
      defect.deferrals.last() is some(deferral)
        and deferral.made == today
        and today < deferral.until
        and now.plant.functions == was.plant.functions
        and now.logbook.can_do_without(
          defect.report.part, was.plant.functions, today, deferral.until,
        )
    }
  }
}

spec fn has_same_terms(was: Defect, now: Defect) -> Bool {
  was.plan == now.plan
    and was.deferrals == now.deferrals
    and was.measure == now.measure
    and was.report.part == now.report.part
}

// A new deferral has a reason. A measure that's new or renewed has words, and relies on something.
// Those that were saved before may not.
pub spec fn leaves_no_blanks(was: Observatory, now: Observatory) -> Bool {
  every id, defect in now.logbook.defects {
    before = was.logbook.defects.get(id) else Defect { report: defect.report }
    (every at, deferral in defect.deferrals {
      at < before.deferrals.size or not deferral.reason.is_blank()
    })
      and if defect.measure is some(measure)
          and (before.measure != measure or before.deferrals != defect.deferrals) {
            not measure.what.is_blank() and measure.relies_on.size > 0
          }
  }
}

// Each defect has the equipment and the measure that it had, and a new one has no measure. A
// done one may lose a measure that damaged data gave it.
pub spec fn keeps_equipment_and_measures(was: Observatory, now: Observatory) -> Bool {
  every id, defect in now.logbook.defects {
    before = was.logbook.defects.get(id) else Defect { report: defect.report }
    defect.report.part == before.report.part
      and (defect.measure == before.measure or (not before.is_open() and defect.measure is none))
  }
}

// No defect has a measure that it didn't have before.
pub spec fn sets_no_measure(was: Observatory, now: Observatory) -> Bool {
  every id, defect in now.logbook.defects { not has_new_measure(id, defect, was) }
}

// Only the defect that the crew saw has a new measure, and it was still as they saw it.
pub spec fn sets_measure_only_on(seen: Sighting, was: Observatory, now: Observatory) -> Bool {
  seen.is_true_of(was) and every id, defect in now.logbook.defects {
    id == seen.id or not has_new_measure(id, defect, was)
  }
}

spec fn has_new_measure(id: DefectId, defect: Defect, was: Observatory) -> Bool {
  defect.measure is not none and defect.measure != was.logbook.defects.get(id)?.measure
}

pub spec fn keeps_estimates(was: Observatory, now: Observatory) -> Bool {
  every id, defect in was.logbook.defects {
    now.logbook.defects.get(id) is some(after)
      and after.work_left == defect.work_left
      and after.not_before == defect.not_before
  }
}

// One decision on one defect is all that has happened to the logbook.
pub spec fn decides_only(
  decided: DefectId,
  decision: Decision,
  was: Observatory,
  now: Observatory,
  today: Day,
) -> Bool {
  now.logbook.defects.size == was.logbook.defects.size and every id, defect in was.logbook.defects {
    now.logbook.defects[id] == if id == decided { defect.after(decision, today) } else { defect }
  }
}

// All that has happened to the logbook is plain deferrals of defects in the queue, and none of them
// has ended a measure that was in force.
pub spec fn only_defers(was: Observatory, now: Observatory, today: Day) -> Bool {
  now.logbook.defects.size == was.logbook.defects.size and every id, defect in was.logbook.defects {
    after = now.logbook.defects[id]
    after == defect
      or (defect.standing(today) == :queued
        and defect.measure_on(today) is none
        and after.deferrals.last() is some(deferral)
        and is_plainly_deferred(defect, after, deferral))
  }
}

// The defect has this one deferral more, and no measure. It keeps its report and its estimate.
pub spec fn is_plainly_deferred(was: Defect, now: Defect, deferral: Deferral) -> Bool {
  now.plan == :deferred
    and now.measure is none
    and now.deferrals == was.deferrals + [deferral]
    and now.extensions == was.extensions + Int(was.is_extended_by(deferral.until))
    and now.report == was.report
    and now.work_left == was.work_left
    and now.not_before == was.not_before
}

pub spec fn closes_nothing(was: Observatory, now: Observatory) -> Bool {
  every id, defect in now.logbook.defects { defect.is_open() or was_closed(id, was) }
}

pub spec fn closes_only(repair: DefectId, was: Observatory, now: Observatory, today: Day) -> Bool {
  every id, defect in now.logbook.defects {
    if id == repair {
      defect.plan == :done_on(today)
    } else {
      defect.is_open() or was_closed(id, was)
    }
  }
}

// A defect that's reopened is back in the queue as it was reported, with its deferrals and its
// extensions. No deferral or measure comes back into force.
pub spec fn revives_nothing(was: Observatory, now: Observatory) -> Bool {
  every id, defect in now.logbook.defects {
    if defect.is_open() and was_closed(id, was) {
      defect == Defect { ..was.logbook.defects[id], plan: :undecided, measure: none }
    }
  }
}

spec fn was_closed(id: DefectId, was: Observatory) -> Bool {
  was.logbook.defects.get(id) is some(defect) and not defect.is_open()
}
