// Defers several defects at once, with one date and one reason. Each is tested as it would be
// alone.
import time
import ./days { Day }
import ./defects { Standing }
import ./logbook { DefectId, Refusal }
import ./observatory { Observatory }
import ./plant { tidy }
import ./queue { Entry }
import ./readiness

// What the dialog holds. The ticked defects are as they were when it listed them.
pub data Batch { ticked: List<Entry>, until: time.Date?, reason: Text }

pub table Mistake | message: Str {
  no_reason       | Refusal.no_reason.message
  date_not_ahead  | Refusal.date_not_ahead.message
  nothing_ticked  | "Tick at least one defect."
}

// Why a ticked defect wasn't deferred.
pub type Obstacle = decided(Standing) | changed | has_measure | leaves_short(functions: List<Text>)

pub data Left { entry: Entry, obstacle: Obstacle }
pub data Outcome { until: Day, deferred: List<DefectId> = [], left: List<Left> = [] }

pub fn candidates(queued: [Entry], today: Day) -> List<Entry> {
  queued.filter(entry => entry.badge(today) == :can_wait)
}

pub fn Batch.defer_in(self, edit site: Observatory, today: Day) -> Outcome {
  reason = tidy(@reason)
  if reason.is_blank() { fail Mistake.no_reason }
  until = @until?.day_number() else fail Mistake.date_not_ahead
  if until <= today { fail Mistake.date_not_ahead }
  if @ticked.is_empty() { fail Mistake.nothing_ticked }

  var outcome = Outcome { until }
  for entry in @ticked {
    match defer_one(entry, edit site, reason, today, until) {
      none => outcome.deferred.push(entry.id)
      some(obstacle) => outcome.left.push(Left { entry, obstacle })
    }
  }

  outcome
}

fn defer_one(
  entry: Entry,
  edit site: Observatory,
  reason: Str,
  today: Day,
  until: Day,
) -> Obstacle? {
  // Another tab may have undone its report, or replaced the logbook, and given its id to another.
  defect = site.logbook.defects.get(entry.id) else return :changed
  if defect.report != entry.defect.report { return :changed }
  if defect.standing(today) != :queued { return :decided(defect.standing(today)) }
  if defect.unestimated() != entry.defect.unestimated() { return :changed }

  // A plain deferral would end the measure, and only a decision on this one defect may do that.
  if defect.measure_on(today) is not none { return :has_measure }

  site.decide(entry.id, :defer(until, reason), today) catch _ {
    short = site.logbook.objections(entry.defect.report.part, site.plant.functions, today, until)
    return :leaves_short(short.map(function => function.name))
  }

  none
}

// Defects that were left for the same reason share a sentence, since there may be hundreds.
pub fn Outcome.in_words(self, today: Day) -> Text {
  var tickets_by_obstacle = Map<Obstacle, List<Text>>()
  for left in @left {
    tickets_by_obstacle.get_or_insert(left.obstacle, []).push(left.entry.defect.report.ticket)
  }

  until = days.short(@until, today)
  var words = "Deferred {@deferred.size.with_noun("defect")} until {until}."
  if @deferred.is_empty() { words = "No defects were deferred." }
  for obstacle, tickets in tickets_by_obstacle {
    (was, it) = if tickets.size == 1 { ("was", "it") } else { ("were", "each") }
    words.add(
      " {readiness.in_words(tickets)} {was} skipped, since {it} {obstacle.in_words(until)}."
    )
  }

  words
}

fn Obstacle.in_words(self, until: Str) -> Text {
  match self {
    :decided(:repaired) => "has been marked done meanwhile"
    :decided(:fixing) => "has been added to today's repairs meanwhile"
    :decided(_) => "has been deferred or covered meanwhile"
    :changed => "has been changed meanwhile"
    :has_measure => "has a temporary measure, and has to be decided by itself"
    :leaves_short(functions) => {
      names = readiness.in_words(functions.map(name => "“{name}”"))
      "would leave {names} with too few working backups before {until}"
    }
  }
}
