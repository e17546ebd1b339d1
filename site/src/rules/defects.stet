// One defect, and what each decision does to it. The logbook says whether a decision is allowed.
import json { Json }
import ./days { Day }
import ./faults { Fault }
import ./hours { Work }
import ./plant { PartId, Plant }

pub data Report { ticket: Text, title: Text, part: PartId, date: Day }

// A deferral or a measure lasts through the night before `until`, and has expired on that morning.
pub data Deferral { made: Day, until: Day, reason: Text }
pub data Measure { what: Text, relies_on: List<PartId>, until: Day }

pub type Plan = undecided | fix_on(Day) | deferred | done_on(Day)

pub data Defect {
  report: Report,
  plan: Plan = :undecided,
  measure: Measure? = none,
  deferrals: List<Deferral> = [],
  extensions: Int = 0,
  // Only the day's plan goes by these two.
  work_left: Work? = none,
  not_before: Day? = none,
}

pub Report is Json
pub Deferral is Json
pub Measure is Json
pub Plan is Json
pub Defect is Json

pub type Decision =
  | fix_today
  | defer(until: Day, reason: Text)
  | cover(Measure)
  | record_measure(Measure)  // The measure counts, but the defect stays in the queue.
  | remove_measure
  | send_back
  | correct(title: Text, part: PartId)
  | estimate(work_left: Work?, not_before: Day?)
  | mark_done
  | reopen

pub table Standing | label: Str {
  queued           | "To decide"
  fixing           | "Fixing today"
  deferred         | "Deferred"
  repaired         | "Repaired"
}

// The date that a decision puts the repair off to, if it's a deferral.
pub fn Decision.defers_until(self) -> Day? {
  match self {
    :defer(until, _) => until
    :cover(measure) => measure.until
    else => none
  }
}

pub fn Defect.is_open(self) -> Bool { @plan is not :done_on(_) }

// When the latest deferral ends, or ended.
pub fn Defect.due(self) -> Day? { @deferrals.last()?.until }

pub fn Defect.is_extended_by(self, until: Day) -> Bool { @due() is some(due) and until > due }

// This is worked out from the date, so an expired deferral is back in the queue without anything
// having to run, however long the page was closed.
pub fn Defect.standing(self, today: Day) -> Standing {
  claim (result == :repaired) == (@plan is :done_on(_))
  claim (result == :fixing) == (@plan == :fix_on(today))
  claim (result == :deferred) == (@plan == :deferred and @due() is some(due) and today < due)

  match @plan {
    :done_on(_) => :repaired
    :fix_on(day) if day == today => :fixing
    :deferred if @due() is some(due) and today < due => :deferred
    else => :queued
  }
}

pub fn Defect.has_expired(self, today: Day) -> Bool {
  @plan == :deferred and @standing(today) == :queued
}

pub fn Defect.measure_on(self, night: Day) -> read Measure? {
  if @measure is some(measure) and night < measure.until { measure } else { none }
}

pub fn Defect.fault(self, night: Day) -> Fault {
  claim result.part == @report.part
  claim result.is_covered == (@measure is some(measure) and night < measure.until)
  claim if result.is_covered {
    result.relies_on == @measure?.relies_on
  } else {
    result.relies_on.is_empty()
  }

  measure = @measure_on(night) else return Fault { part: @report.part }
  Fault { part: @report.part, is_covered: true, relies_on: measure.relies_on }
}

// How many of these deferrals moved the date later than the one before.
pub spec fn extensions_in(deferrals: [Deferral]) -> Int {
  if deferrals.size < 2 { return 0 }
  last = deferrals.size - 1
  extensions_in(deferrals[..last])
    + if deferrals[last].until > deferrals[last - 1].until { 1 } else { 0 }
}

// The count of extensions is the true one. A defect is only deferred by a deferral, which ends with
// its measure if it has one, and a repaired part needs no measure.
pub spec fn Defect.is_consistent(self) -> Bool {
  @extensions == extensions_in(@deferrals)
    and (every deferral in @deferrals { deferral.made < deferral.until })
    and (if @plan == :deferred {
      @due() is not none and (@measure is none or @measure?.until == @due())
    })
    and (@is_open() or @measure is none)
}

pub spec fn Defect.is_about_parts_of(self, plant: Plant) -> Bool {
  plant.has_part(@report.part)
    and if @measure is some(measure) {
      every part in measure.relies_on { plant.has_part(part) }
    }
}

pub spec fn Decision.is_about_parts_of(self, plant: Plant) -> Bool {
  match self {
    :cover(measure) | :record_measure(measure) => every part in measure.relies_on {
      plant.has_part(part)
    }
    :correct(_, part) => plant.has_part(part)
    else => true
  }
}

// Nothing rewrites when a defect was reported, or the deferrals that it has had.
pub spec fn keeps_history(was: Defect, now: Defect) -> Bool {
  now.report.ticket == was.report.ticket
    and now.report.date == was.report.date
    and now.extensions >= was.extensions
    and now.deferrals.size >= was.deferrals.size
    and now.deferrals[..was.deferrals.size] == was.deferrals
}

pub fn Defect.after(self, decision: Decision, today: Day) -> Defect {
  claim keeps_history(self, result)
  claim if @is_open() { result.is_open() == (decision != :mark_done) }
  claim if decision.defers_until() is some(until) {
    result.plan == :deferred
      and result.due() == until
      and result.deferrals.last()?.made == today
      and result.report == @report
      and result.extensions == @extensions + if @due() is some(due) and until > due { 1 } else { 0 }
  } else {
    result.extensions == @extensions and result.deferrals == @deferrals
  }

  claim if @is_consistent()
      and (@is_open() or decision == :reopen)
      and (decision.defers_until() else today + 1) > today {
    result.is_consistent()
  }

  // No decision makes up a measure, or keeps one that a plain deferral would outlast.
  claim match decision {
    :cover(measure) | :record_measure(measure) => result.measure == measure
    :defer(_, _) | :remove_measure | :reopen => result.measure is none
    else => result.measure is none or result.measure == @measure
  }

  // Only a deferral defers. Any other decision ends one, unless it just rewords the title or
  // gives an estimate.
  claim if result.plan == :deferred and decision.defers_until() is none {
    @plan == :deferred and result.report.part == @report.part and result.measure == @measure
  }

  // An estimate changes nothing else, and only another one or the repair itself changes it.
  claim match decision {
    :estimate(work_left, not_before) => result == Defect { ..self, work_left, not_before }
    :mark_done => result.work_left is none and result.not_before is none
    else => result.work_left == @work_left and result.not_before == @not_before
  }

  match decision {
    :fix_today => Defect { ..self, plan: :fix_on(today) }
    :defer(until, reason) => @deferred(Deferral { made: today, until, reason }, none)
    :cover(measure) =>
      @deferred(Deferral { made: today, until: measure.until, reason: measure.what }, measure)
    :record_measure(measure) => Defect { ..@undeferred(), measure }
    :remove_measure => Defect { ..@undeferred(), measure: none }
    :send_back => Defect { ..self, plan: :undecided }
    :reopen => Defect { ..self, plan: :undecided, measure: none }
    :correct(title, part) => @corrected(title, part)
    :estimate(work_left, not_before) => Defect { ..self, work_left, not_before }
    :mark_done => Defect { ..@without_estimate(), plan: :done_on(today), measure: none }
  }
}

pub fn Defect.without_estimate(self) -> Defect {
  Defect { ..self, work_left: none, not_before: none }
}

fn Defect.deferred(self, deferral: Deferral, take measure: Measure?) -> Defect {
  Defect {
    ..self,
    plan: :deferred,
    measure,
    deferrals: @deferrals + [deferral],
    extensions: if @is_extended_by(deferral.until) { @extensions + 1 } else { @extensions },
  }
}

// A deferral was tested for one part and one measure, so it ends when either changes.
fn Defect.undeferred(self) -> Defect {
  Defect { ..self, plan: if @plan == :deferred { :undecided } else { @plan } }
}

fn Defect.corrected(self, title: Str, part: PartId) -> Defect {
  report = Report { ..@report, title, part }
  if part == @report.part { return Defect { ..self, report } }
  Defect { ..@undeferred(), report, measure: none }
}
