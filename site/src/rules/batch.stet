// Defers several defects at once, with one date and one reason. Each is tested as if alone.
import time
import ./changes
import ./days { Day }
import ./defects { Defect, Deferral, Standing }
import ./logbook { DefectId, Logbook, Refusal }
import ./observatory { Observatory }
import ./plant { Function, PartId }
import ./queue { Entry }
import ./sighting { Sighting }
import ./words { in_words, quoted, tidy }

part batch_proofs

// What the dialog holds. The ticked defects are as they were when it listed them.
pub data Batch { ticked: List<Sighting>, until: time.Date?, reason: Text }

pub table Mistake | message: Str {
  no_reason       | Refusal.no_reason.message
  date_not_ahead  | Refusal.date_not_ahead.message
  nothing_ticked  | "Tick at least one defect."
}

// Why a ticked defect wasn't deferred.
pub type Obstacle = decided(Standing) | changed | has_measure | leaves_short(functions: List<Text>)

pub data Left { seen: Sighting, obstacle: Obstacle }
pub data Outcome { until: Day, deferred: List<DefectId> = [], left: List<Left> = [] }

pub fn candidates(queued: [Entry], today: Day) -> List<Entry> {
  claim result == queued.filter(entry => entry.can_wait and entry.defect.standing(today) == :queued)

  queued.filter(entry => entry.badge(today) == :can_wait)
}

// The defect is in the queue as it was listed, apart from its estimate. It has no measure to lose,
// and each function that depends on it keeps its backups until the date.
spec fn can_be_deferred(seen: Sighting, site: Observatory, today: Day, until: Day) -> Bool {
  seen.is_recorded_in(site.logbook)
    and site.logbook.defects.get(seen.id) is some(defect)
    and defect.standing(today) == :queued
    and defect.measure_on(today) is none
    and site.logbook.can_do_without(defect.report.part, site.plant.functions, today, until)
}

spec fn defers_just(ids: [DefectId], deferral: Deferral, was: Logbook, now: Logbook) -> Bool {
  now.defects.size == was.defects.size and every id, defect in was.defects {
    if ids.has(id) {
      changes.is_plainly_deferred(defect, now.defects[id], deferral)
    } else {
      now.defects[id] == defect
    }
  }
}

spec fn has_same_faults(was: Logbook, now: Logbook, today: Day) -> Bool {
  every night: Day { night < today or now.faults(night) == was.faults(night) }
}

pub fn Batch.defer_in(self, edit site: Observatory, today: Day) -> Outcome {
  claim succeeds
    == (not tidy(@reason).is_blank()
      and @until is some(date)
      and today < date.day_number()
      and @ticked.size > 0)
  claim if fails { identical(site, old site) }
  claim identical(site, Observatory { ..old site, logbook: site.logbook })
  claim if succeeds {
    result.until == @until?.day_number()
      and defers_just(
        result.deferred,
        Deferral { made: today, until: result.until, reason: tidy(@reason) },
        (old site).logbook,
        site.logbook,
      )
  }

  // So no defect's answer depends on the order, or on which others are ticked.
  claim if succeeds {
    every id: DefectId {
      result.deferred.has(id) == any seen in @ticked {
        seen.id == id and can_be_deferred(seen, old site, today, result.until)
      }
    }
  }

  // The harm: the crew is told a number that isn't how many changed, or isn't told of one that was
  // left.
  claim if succeeds {
    result.deferred.size == range_list(0, site.logbook.defects.size)
      .count(id => site.logbook.defects[id] != (old site).logbook.defects[id])
  }

  claim if succeeds {
    result.deferred.size + result.left.size == @ticked.size and every seen in @ticked {
      result.deferred.has(seen.id) or result.left.any(left => left.seen == seen)
    }
  }

  // Or putting off the small stuff takes a cover away from the night operator.
  claim has_same_faults((old site).logbook, site.logbook, today)

  claim changes.only_defers(old site, site, today)
  claim changes.defers_only_safely(old site, site, today)
  claim if (old site).is_consistent() { site.is_consistent() }

  reason = tidy(@reason)
  if reason.is_blank() { fail Mistake.no_reason }
  until = @until?.day_number() else fail Mistake.date_not_ahead
  if until <= today { fail Mistake.date_not_ahead }
  if @ticked.is_empty() { fail Mistake.nothing_ticked }

  var outcome = Outcome { until }
  for at, seen in @ticked {
    invariant outcome.until == until and outcome.deferred.size + outcome.left.size == at
    invariant identical(site, Observatory { ..old site, logbook: site.logbook })
    invariant defers_just(
      outcome.deferred,
      Deferral { made: today, until, reason },
      (old site).logbook,
      site.logbook,
    )
    invariant has_same_faults((old site).logbook, site.logbook, today)
    invariant every id: DefectId {
      outcome.deferred.has(id) == any done in @ticked[..at] {
        done.id == id and can_be_deferred(done, old site, today, until)
      }
    }

    invariant outcome.deferred.size
      == range_list(0, site.logbook.defects.size).count(id => outcome.deferred.has(id))
    invariant every done in @ticked[..at] {
      outcome.deferred.has(done.id) or outcome.left.any(left => left.seen == done)
    }

    proof safety_goes_by_faults(
      (old site).logbook,
      site.logbook,
      seen.defect.report.part,
      site.plant.functions,
      today,
      until,
    )
    match defer_one(seen, edit site, reason, today, until) {
      none => {
        proof count_differs_at(
          range_list(0, site.logbook.defects.size),
          seen.id,
          id => outcome.deferred.has(id),
          id => (outcome.deferred + [seen.id]).has(id),
        )
        outcome.deferred.push(seen.id)
      }
      some(obstacle) => outcome.left.push(Left { seen, obstacle })
    }
  }

  outcome
}

fn defer_one(
  seen: Sighting,
  edit site: Observatory,
  reason: Str,
  today: Day,
  until: Day,
) -> Obstacle? {
  proved require today < until and not reason.is_blank()
  claim (result is none) == can_be_deferred(seen, old site, today, until)
  claim identical(site, Observatory { ..old site, logbook: site.logbook })
  claim if result is none {
    defers_just(
      [seen.id],
      Deferral { made: today, until, reason },
      (old site).logbook,
      site.logbook,
    )
  } else {
    identical(site, old site)
  }

  claim has_same_faults((old site).logbook, site.logbook, today)
  claim if (old site).is_consistent() { site.is_consistent() }

  // Unlike a cover, this doesn't ask whether the equipment `is_renamed`.
  defect = seen.find_in(site.logbook) else return :changed
  if defect.standing(today) != :queued { return :decided(defect.standing(today)) }
  if seen.has_changed(site.logbook) { return :changed }

  // A plain deferral would end the measure, and only a decision on this one defect may do that.
  if defect.measure_on(today) is not none { return :has_measure }

  proof deferring_changes_no_fault(site.logbook, seen.id, site.plant.functions, today, until)
  site.decide(seen.id, :defer(until, reason), today) catch _ {
    short = site.logbook.objections(seen.defect.report.part, site.plant.functions, today, until)
    return :leaves_short(short.map(function => function.name))
  }

  none
}

// Defects that were left for the same reason share a sentence, since there may be hundreds.
pub fn Outcome.in_words(self, today: Day) -> Text {
  var tickets_by_obstacle = Map<Obstacle, List<Text>>()
  for left in @left {
    tickets_by_obstacle.get_or_insert(left.obstacle, []).push(left.seen.defect.report.ticket)
  }

  until = days.short(@until, today)
  var words = "Deferred {@deferred.size.with_noun("defect")} until {until}."
  if @deferred.is_empty() { words = "No defects were deferred." }
  for obstacle, tickets in tickets_by_obstacle {
    (was, it) = if tickets.size == 1 { ("was", "it") } else { ("were", "each") }
    words.add(" {in_words(tickets)} {was} skipped, since {it} {obstacle.in_words(until)}.")
  }

  words
}

fn Obstacle.in_words(self, until: Str) -> Text {
  match self {
    :decided(:repaired) => "has been marked done meanwhile"
    :decided(:fixing) => "has been added to today's repairs meanwhile"
    :decided(_) => "has been deferred or covered meanwhile"
    :changed => "has been changed meanwhile"
    :has_measure => "has a temporary measure, and has to be decided by itself"
    :leaves_short(functions) =>
      "would leave {in_words(quoted(functions))} with too few working backups before {until}"
  }
}
