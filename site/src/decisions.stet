// Carries out the crew's decisions, and tells them what happened.
import widgets/toasts
import ./clock
import ./desk
import ./rules/batch { Batch, Outcome }
import ./rules/day_plan { DayPlan }
import ./rules/days
import ./rules/defects { Decision }
import ./rules/hours
import ./rules/intake { Slip }
import ./rules/logbook { DefectId, Logbook, Refusal }
import ./rules/plant { Plant }
import ./rules/proposal { Proposal }
import ./rules/sighting { Sighting }

// Returns false if the logbook refused.
pub fn make(id: DefectId, decision: Decision) -> Bool { make_with(id, (edit _, _) => decision) }

// With `measure_only`, a cover's measure is recorded and nothing is deferred.
pub fn defer(seen: Sighting, proposal: Proposal, measure_only: Bool = false) -> Bool {
  make_with(seen.id, (edit plant, book) => {
    if seen.has_changed(book) or seen.is_renamed(plant) { fail Refusal.changed }
    deferral = proposal.deferral(edit plant) else panic("the form isn't sent without a date")
    if measure_only and deferral is :cover(measure) { :record_measure(measure) } else { deferral }
  })
}

pub fn correct(id: DefectId, slip: Slip) -> Bool {
  make_with(id, (edit plant, _) => slip.correction(edit plant))
}

// A mistake in the form is left for the dialog to show.
pub fn defer_batch(batch: Batch) -> Outcome {
  done = desk.change(
    (edit site, today) => batch.defer_in(edit site, today),
    made => "the deferral of {made.deferred.size.with_noun("defect")}",
  )

  if done.left.is_empty() {
    toasts.show(done.in_words(desk.today), kind: :success)
  } else {
    toasts.show(done.in_words(desk.today), kind: :warning, duration: 0s)
  }

  done
}

// The plan is worked out again, since the clock or another tab may be ahead of what's shown.
pub fn accept(shown: DayPlan) {
  daylight = clock.read_daylight()
  count = shown.proposed.size.with_noun("defect")
  if desk.change(
    (edit site, today) => shown.accept(edit site, today, daylight.minutes_left(site.work_ends)),
    _ => "adding {count} to today's repairs",
  ) {
    toasts.show("Added {count} to today's repairs.", duration: 3s)
  } else {
    toasts.show("The plan has changed, so nothing was added. Look at it again.", kind: :error)
  }
}

fn make_with(id: DefectId, choose: pure fn(edit Plant, Logbook) -> Decision fails Refusal) -> Bool {
  decision = desk.change(
    (edit site, today) => {
      chosen = choose(edit site.plant, site.logbook)
      site.decide(id, chosen, today)
      chosen
    },
    made => step_name(id, made),
  ) catch refusal {
    toasts.show(refusal.message, kind: :error)
    return false
  }

  toasts.show("{desk.logbook.defects[id].report.ticket} {outcome(decision)}.", duration: 3s)
  true
}

fn step_name(id: DefectId, decision: Decision) -> Text {
  step = match decision {
    :fix_today => "the plan to fix"
    :defer(_, _) => "the deferral of"
    :cover(_) => "the cover for"
    :record_measure(_) => "the measure for"
    :remove_measure => "the removal of the measure for"
    :send_back => "the return to the queue of"
    :reopen => "the reopening of"
    :correct(_, _) => "the correction of"
    :estimate(_, _) => "the estimate for"
    :mark_done => "the repair of"
  }

  "{step} {desk.site.name_of(id)}"
}

fn outcome(decision: Decision) -> Text {
  match decision {
    :fix_today => "is to be fixed today"
    :defer(until, _) => "is deferred until {days.short(until, desk.today)}"
    :cover(measure) => "is covered until {days.short(measure.until, desk.today)}"
    :record_measure(_) => "has a measure, but isn't deferred"
    :remove_measure => "no longer has a measure"
    :send_back | :reopen => "is back in the queue"
    :correct(_, _) => "is corrected"
    :estimate(work_left, not_before) => {
      takes = work_left.map(work => "takes {hours.length(work)}") else "has no estimate"
      wait = not_before.map(day => ", not before {days.short(day, desk.today)}") else ""
      "{takes}{wait}"
    }
    :mark_done => "is done"
  }
}
