// Every defect that has been reported. Only `report`, `decide`, `reopen` and `take_on` change it.
import json { Json }
import text_search
import ./backups { outlasts }
import ./days { Day }
import ./defects { Decision, Defect, Report, keeps_history }
import ./faults { Fault, depends_on, is_sound, others_are_unharmed, serves, works }
import ./plant { Function, PartId }

// A defect's position in the logbook. None is ever removed, so it doesn't change.
pub type DefectId = Int

pub type Logbook { pub readonly defects: List<Defect> }
  claim every method {
    @defects.size >= old @defects.size
      and every id, was in old @defects { keeps_history(was, @defects[id]) }
  }

pub Logbook is Json

pub table Refusal | message: Str {
  no_such_defect  | "That defect is no longer in the logbook."
  changed         | "That defect has changed, so nothing was saved. Look at it again."
  ticket_taken    | "That ticket is already in the logbook."
  already_done    | "That repair is already marked done."
  still_open      | "That defect is already open."
  date_not_ahead  | "Choose a date after today."
  no_reason       | "Give a reason, for the handover."
  no_words        | "Say what the measure is."
  no_reliance     | "Say what the measure relies on."
  renamed         | "Equipment that's named here has been renamed. Choose it again."
  too_few_backups | "That would leave a vital function with too few working backups."
}

pub fn Logbook.new() -> Logbook { Logbook { defects: [] } }

pub spec fn Logbook.is_consistent(self) -> Bool {
  every id, defect in @defects {
    defect.is_consistent()
      and every earlier in 0..id { @defects[earlier].report.ticket != defect.report.ticket }
  }
}

pub fn Logbook.with_ticket(self, ticket: Str) -> DefectId? {
  @defects.find_where(
    defect => defect.report.ticket == ticket
      or text_search.equals_no_case(defect.report.ticket, ticket)
  )
}

pub fn Logbook.report(edit self, report: Report) -> ignorable DefectId {
  claim if fails {
    identical(self, old self)
  } else {
    @defects == old @defects + [Defect { report }]
  }

  claim if (old self).is_consistent() { @is_consistent() }

  if @with_ticket(report.ticket) is not none { fail Refusal.ticket_taken }
  @defects.push(Defect { report })
  @defects.size - 1
}

// Puts those of these defects that are marked done back in the queue.
pub fn Logbook.reopen(edit self, ids: [DefectId]) {
  claim @defects.size == old @defects.size
  claim every id, was in old @defects {
    @defects[id]
      == if not was.is_open() and ids.has(id) {
        Defect { ..was, plan: :undecided, measure: none }
      } else {
        was
      }
  }

  for id, edit defect in @defects {
    if defect.is_open() or not ids.has(id) { continue }
    defect.plan = :undecided
    defect.measure = none
  }
}

// Puts those of these defects that are open under "Fixing today".
pub fn Logbook.take_on(edit self, ids: [DefectId], today: Day) {
  claim if (old self).is_consistent() { @is_consistent() }
  claim @defects.size == old @defects.size
  claim every id, was in old @defects {
    @defects[id]
      == if was.is_open() and ids.has(id) { Defect { ..was, plan: :fix_on(today) } } else { was }
  }

  for id, edit defect in @defects {
    if defect.is_open() and ids.has(id) { defect.plan = :fix_on(today) }
  }
}

// What's broken on a night, if nothing more is repaired. Every defect counts until it's marked
// done, whether it's deferred, waiting in the queue or being worked on.
pub fn Logbook.faults(self, night: Day) -> List<Fault> {
  claim every defect in @defects {
    defect.plan is :done_on(_) or result.has(defect.fault(night))
  }

  claim every fault in result {
    any defect in @defects {
      defect.plan is not :done_on(_) and fault == defect.fault(night)
    }
  }

  @defects.filter(defect => defect.is_open()).map(defect => defect.fault(night))
}

// Whether each function that depends on a part has its backups on every night before `until`.
pub spec fn Logbook.can_do_without(
  self,
  part: PartId,
  functions: [Function],
  today: Day,
  until: Day,
) -> Bool {
  every function in functions {
    if depends_on(function, part, @faults(today)) {
      every night: Day {
        if today <= night < until { outlasts(function, @faults(night), function.required) }
      }
    }
  }
}

// Any failures that a function is meant to outlast, and would with the part repaired, it outlasts
// with the part broken.
spec fn Logbook.is_harmless(
  self,
  part: PartId,
  functions: [Function],
  today: Day,
  until: Day,
) -> Bool {
  every function in functions {
    every night: Day {
      every failed: List<PartId> {
        if today <= night < until
            and failed.size <= function.required
            and works(function, @faults(night).filter(fault => fault.part != part), failed) {
          works(function, @faults(night), failed)
        }
      }
    }
  }
}

proof fn doing_without_is_harmless(
  book: Logbook,
  part: PartId,
  functions: [Function],
  today: Day,
  until: Day,
) {
  require book.can_do_without(part, functions, today, until)
  claim book.is_harmless(part, functions, today, until)

  prove every function in functions {
    every night: Day {
      every failed: List<PartId> {
        if today <= night and not depends_on(function, part, book.faults(today)) {
          works(function, book.faults(night), failed)
            == works(function, book.faults(night).filter(fault => fault.part != part), failed)
        }
      }
    }
  } by {
    others_are_unharmed(function, part, book.faults(night), failed)
  }
}

// The functions that stand in the way of doing without a part. Measures only run out as time
// passes, so the last night is the worst, and it's the only one to test.
pub fn Logbook.objections(
  self,
  part: PartId,
  functions: [Function],
  today: Day,
  until: Day,
) -> List<Function> {
  require today < until
  claim result.is_empty() == @can_do_without(part, functions, today, until)

  prove every function in functions {
    every night: Day {
      if night < until and outlasts(function, @faults(until - 1), function.required) {
        outlasts(function, @faults(night), function.required)
      }
    }
  } by {
    later_is_no_better(self, function, night, until - 1)
  }

  (now, at_worst) = (@faults(today), @faults(until - 1))
  functions.filter(
    function => depends_on(function, part, now) and not backups.has_enough(function, at_worst)
  )
}

proof fn later_is_no_better(book: Logbook, function: Function, night: Day, later: Day) {
  require night <= later and outlasts(function, book.faults(later), function.required)
  claim outlasts(function, book.faults(night), function.required)

  (now, then) = (book.faults(night), book.faults(later))
  prove every part: PartId { is_sound(part, then) == is_sound(part, now) }
  prove every failed: List<PartId> {
    if works(function, then, failed) { works(function, now, failed) }
  } by {
    prove every part: PartId {
      if serves(part, then, failed) { serves(part, now, failed) }
    }
  }
}

// The logbook as a decision would leave it, whether or not that's allowed. It's private, so that
// nothing can save a deferral that hasn't been tested.
fn supposing(book: Logbook, id: DefectId, decision: Decision, today: Day) -> Logbook {
  var defects = copy book.defects
  defects[id] = defects[id].after(decision, today)
  Logbook { defects }
}

// The same, for other modules' proofs, which can't save it.
pub spec fn Logbook.if_decided(self, id: DefectId, decision: Decision, today: Day) -> Logbook {
  supposing(self, id, decision, today)
}

// What the crew has yet to say. A measure that relied on nothing would share nothing with any
// other, so one stopgap could count as two.
pub fn omission(decision: Decision) -> Refusal? {
  claim (result is none) == match decision {
    :defer(_, reason) => not reason.is_blank()
    :cover(measure) | :record_measure(measure) =>
      not measure.what.is_blank() and measure.relies_on.size > 0
    else => true
  }

  match decision {
    :defer(_, reason) if reason.is_blank() => :no_reason
    :cover(measure) | :record_measure(measure) if measure.what.is_blank() => :no_words
    :cover(measure) | :record_measure(measure) if measure.relies_on.is_empty() => :no_reliance
    else => none
  }
}

// This overlooks omissions, so that a decision can be tried out before it's been filled in.
pub fn Logbook.refusal(
  self,
  id: DefectId,
  decision: Decision,
  functions: [Function],
  today: Day,
) -> Refusal? {
  claim if decision.defers_until() is some(until) and result is none | some(:too_few_backups) {
    @defects.get(id) is some(defect)
      and defect.is_open()
      and today < until
      and (result is none) == every function in functions {
        if depends_on(
          function,
          defect.report.part,
          @if_decided(id, decision, today).faults(today),
        ) {
          outlasts(function, @if_decided(id, decision, today).faults(until - 1), function.required)
        }
      }
  }

  defect = @defects.get(id) else return :no_such_defect
  if decision == :reopen {
    return if defect.is_open() { :still_open } else { none }
  }

  if not defect.is_open() { return :already_done }
  if decision is :record_measure(measure) and measure.until <= today { return :date_not_ahead }

  until = try decision.defers_until()
  if until <= today { return :date_not_ahead }
  objections =
    supposing(self, id, decision, today).objections(defect.report.part, functions, today, until)
  if objections.is_empty() { none } else { :too_few_backups }
}

pub fn Logbook.decide(
  edit self,
  id: DefectId,
  decision: Decision,
  functions: [Function],
  today: Day,
) {
  claim if fails {
    identical(self, old self)
  } else {
    @defects[id] == (old @defects)[id].after(decision, today)
  }

  claim @defects.size == old @defects.size
  claim every other, was in old @defects { other == id or @defects[other] == was }

  claim if (old self).is_consistent() { @is_consistent() }

  // A deferral of an open defect is accepted just when it's filled in, and safe.
  claim if decision.defers_until() is some(until) and (old @defects).get(id) is some(defect) {
    succeeds
      == (defect.is_open()
        and omission(decision) is none
        and today < until
        and supposing(old self, id, decision, today)
          .can_do_without(defect.report.part, functions, today, until))
  }

  // Nothing else depends on the backups, so a repair can always be planned and marked done.
  claim if decision.defers_until() is none {
    succeeds
      == ((old @defects).get(id) is some(defect)
        and defect.is_open() == (decision != :reopen)
        and omission(decision) is none
        and not (decision is :record_measure(measure) and measure.until <= today))
  }

  // The harm: the crew is told that a repair can wait, and before it's due a function that uses the
  // part stops working, after no more failures than the crew had planned for.
  claim if succeeds and decision.defers_until() is some(until) {
    every function in functions {
      every night: Day {
        every failed: List<PartId> {
          if function.uses(@defects[id].report.part)
              and today <= night < until
              and failed.size <= function.required {
            works(function, @faults(night), failed)
          }
        }
      }
    }
  }

  // Nor is any other function let down by it, whatever "depends on" is taken to mean.
  claim if succeeds and decision.defers_until() is some(until) {
    @is_harmless(@defects[id].report.part, functions, today, until)
  } by {
    doing_without_is_harmless(
      self,
      @defects[id].report.part,
      functions,
      today,
      decision.defers_until() else today,
    )
  }

  if omission(decision) is some(missing) { fail missing }
  if @refusal(id, decision, functions, today) is some(refusal) { fail refusal }
  self = supposing(self, id, decision, today)
}
