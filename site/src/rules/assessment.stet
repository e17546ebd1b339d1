// Explains the logbook's answer to a proposed deferral: which defects combine, and what would help.
// The answer itself always comes from the logbook.
import ./backups { Backups, fewer_is_no_worse, only_dependencies_matter, outlasts }
import ./days { Day }
import ./defects { Decision, Measure }
import ./faults { Fault, depends_on, works }
import ./logbook { DefectId, Logbook, Refusal }
import ./plant { Function, PartId, most_backups }

part assessment_proofs

// What it takes to bring a function down to the state that it would be in with everything open.
pub type Cause =
  | by_design                 // It's in that state even with nothing broken.
  | alone                     // This defect is enough.
  | combined(List<DefectId>)  // It takes this defect and all of these.
  | others(List<DefectId>)    // These are enough without it.

// One function's backups as more and more defects are counted. It has a cause if it's left short.
pub data Impact {
  function: Function,
  unbroken: Backups,
  alone: Backups,
  with_deferred: Backups,
  with_open: Backups,
  // With every open defect but this one.
  with_others: Backups,
  cause: Cause?,
  // If this defect is among the causes, a set of others that does as much without it.
  enough_without: List<DefectId>?,
  critical: List<PartId>,
}

pub data Assessment {
  refusal: Refusal?,
  // What would be broken on the deferral's last night.
  faults: List<Fault> = [],
  // Those that are left short come first.
  impacts: List<Impact> = [],
  // Finishing any one of these repairs would allow the deferral.
  unblocking_repairs: List<DefectId> = [],
  // So would ending it by this date.
  latest_date: Day? = none,
}

data Other { id: DefectId, fault: Fault, is_deferred: Bool }

pub fn assess(
  book: Logbook,
  id: DefectId,
  decision: Decision,
  functions: [Function],
  today: Day,
) -> Assessment {
  claim result.refusal == book.refusal(id, decision, functions, today)
  claim if decision.defers_until() is some(until)
      and result.refusal is none | some(:too_few_backups) {
    own = book.defects[id].after(decision, today).fault(until - 1)
    others = other_open_defects(book, id, until - 1, today)
    result.faults == faults_in(others) + [own]
      and (every impact in result.impacts {
        functions.has(impact.function) and impact.is_true_of(own, others)
      })
      and every function in functions {
        if function.uses(own.part) { result.impacts.any(impact => impact.function == function) }
      }
  }

  // The harm: a refusal comes with nothing to blame, or a yes with a function that's shown as
  // short.
  claim (result.refusal == :too_few_backups)
    == result.impacts.any(impact => impact.cause is not none)

  refusal = book.refusal(id, decision, functions, today)
  until = decision.defers_until() else return Assessment { refusal }
  if refusal is some(why) and why != :too_few_backups { return Assessment { refusal } }

  own = book.defects[id].after(decision, today).fault(until - 1)
  others = others_on(book, id, until - 1, today)
  tonight = faults_of(others_on(book, id, today, today))
  impacts = impacts_on(functions, own, others, tonight)
  proof the_logbook_agrees(
    book,
    book.if_decided(id, decision, today),
    id,
    functions,
    today,
    until - 1,
  )

  var assessment = Assessment { refusal, faults: faults_of(others) + [own], impacts }
  if refusal is none { return assessment }
  assessment.unblocking_repairs = others
    .map(other => other.id)
    .filter(other => would_unblock(book, other, id, decision, functions, today))
  assessment.latest_date = latest_date(book, id, decision, functions, today)
  assessment
}

fn impacts_on(
  functions: [Function],
  own: Fault,
  others: [Other],
  tonight: [Fault],
) -> List<Impact> {
  proved require are_distinct(others)
  claim every impact in result {
    functions.has(impact.function) and impact.is_true_of(own, others)
  }

  claim every function in functions {
    if depends_on(function, own.part, tonight) { result.any(impact => impact.function == function) }
  }

  claim result.any(impact => impact.cause is not none)
    == is_any_short(functions, own, others, tonight)

  functions
    .filter(function => depends_on(function, own.part, tonight))
    .map(function => impact_on(function, own, others))
    .sorted_by(impact => impact.cause is none)
}

spec fn is_any_short(functions: [Function], own: Fault, others: [Other], tonight: [Fault]) -> Bool {
  any function in functions {
    depends_on(function, own.part, tonight)
      and not outlasts(function, faults_in(others) + [own], function.required)
  }
}

spec fn faults_in(others: [Other]) -> [Fault] { others.map(other => other.fault) }

// All of the open defects but one, as they would be on a night.
spec fn other_open_defects(book: Logbook, id: DefectId, night: Day, today: Day) -> [Other] {
  open_among(book, book.defects.size, id, night, today)
}

spec fn open_among(book: Logbook, count: Int, id: DefectId, night: Day, today: Day) -> [Other] {
  require 0 <= count <= book.defects.size

  range_list(0, count)
    .filter(other => other != id and book.defects[other].plan is not :done_on(_))
    .map(other => Other {
      id: other,
      fault: book.defects[other].fault(night),
      is_deferred: book.defects[other].standing(today) == :deferred,
    })
}

spec fn Impact.is_true_of(self, own: Fault, others: [Other]) -> Bool {
  opaque
  rest = faults_in(others)
  deferred = faults_in(others.filter(other => other.is_deferred))
  is_count(@unbroken, @function, [])
    and is_count(@alone, @function, [own])
    and is_count(@with_deferred, @function, deferred + [own])
    and is_count(@with_open, @function, rest + [own])
    and is_count(@with_others, @function, rest)
    and (@cause is none) == (@with_open >= @function.required)
    and (if @cause is some(cause) { accounts_for(cause, @function, @with_open, own, others) })
    and (@enough_without is not none)
      == (@cause is some(:alone | :combined(_)) and @with_others == @with_open)
    and (if @enough_without is some(ids) {
      are_just_enough(ids, @function, @with_open, [], others)
    })
    and every part: PartId {
      @critical.has(part)
        == (works(@function, rest + [own], []) and not works(@function, rest + [own], [part]))
    }
}

spec fn is_count(count: Backups, function: Function, faults: [Fault]) -> Bool {
  every failures in 0..=most_backups { (count >= failures) == outlasts(function, faults, failures) }
}

fn others_on(book: Logbook, id: DefectId, night: Day, today: Day) -> List<Other> {
  claim result == other_open_defects(book, id, night, today)
  claim are_distinct(result)

  var others = List<Other>()
  for other, defect in book.defects {
    invariant others == open_among(book, other, id, night, today)

    if other == id or not defect.is_open() { continue }
    others.push(Other {
      id: other,
      fault: defect.fault(night),
      is_deferred: defect.standing(today) == :deferred,
    })
  }

  others
}

fn faults_of(others: [Other]) -> List<Fault> { others.map(other => other.fault) }

spec fn faults_named(ids: [DefectId], others: [Other]) -> [Fault] {
  others.filter(other => ids.has(other.id)).map(other => other.fault)
}

spec fn leaves(function: Function, faults: [Fault], state: Backups) -> Bool {
  outlasts(function, faults, state) and not outlasts(function, faults, state + 1)
}

// Just the defects that a cause names would leave the function in this state, and it would be
// better off without any one of them.
spec fn accounts_for(
  cause: Cause,
  function: Function,
  state: Backups,
  own: Fault,
  others: [Other],
) -> Bool {
  ids = match cause {
    :by_design | :alone => []
    :combined(named) | :others(named) => named
  }

  own_if_named = if cause is :alone | :combined(_) { [own] } else { [] }
  leaves(function, faults_named(ids, others) + own_if_named, state)
    and (own_if_named.is_empty() or outlasts(function, faults_named(ids, others), state + 1))
    and every spare in ids {
      outlasts(
        function,
        faults_named(ids.filter(id => id != spare), others) + own_if_named,
        state + 1,
      )
    }
}

// With just these defects and the given faults, the function would be in this state, and it would
// be better off without any one of the defects.
spec fn are_just_enough(
  ids: [DefectId],
  function: Function,
  state: Backups,
  given: [Fault],
  others: [Other],
) -> Bool {
  leaves(function, faults_named(ids, others) + given, state) and every spare in ids {
    outlasts(function, faults_named(ids.filter(id => id != spare), others) + given, state + 1)
  }
}

fn impact_on(function: Function, own: Fault, others: [Other]) -> Impact {
  proved require are_distinct(others)
  claim result.function == function and result.is_true_of(own, others)
  claim (result.cause is none) == outlasts(function, faults_in(others) + [own], function.required)

  all = faults_of(others) + [own]
  with_open = backups.count(function, all)
  with_others = backups.count(function, faults_of(others))
  cause: Cause? = if with_open < function.required {
    cause_of(function, with_open, own, others)
  } else {
    none
  }

  Impact {
    function,
    unbroken: backups.count(function, []),
    alone: backups.count(function, [own]),
    with_deferred: backups.count(
      function,
      faults_of(others.filter(other => other.is_deferred)) + [own],
    ),
    with_open,
    with_others,
    cause,
    enough_without: if cause is some(:alone | :combined(_)) and with_others == with_open {
      just_enough(function, with_open, [], others)
    } else {
      none
    },
    critical: backups.critical_parts(function, all),
  }
}

fn cause_of(function: Function, state: Backups, own: Fault, others: [Other]) -> Cause {
  proved require are_distinct(others) and others.size < Size.max_items()
  proved require leaves(function, faults_of(others) + [own], state)
  claim accounts_for(result, function, state, own, others)

  all = faults_of(others) + [own]
  better = state + 1
  proof fewer_is_no_worse(function, [], all, state)
  if not backups.withstands(function, [], better) { return :by_design }
  if not backups.withstands(function, [own], better) { return :alone }

  ids = just_enough(function, state, [own], others)
  named = faults_of(others.filter(other => ids.has(other.id)))
  if backups.withstands(function, named, better) { return :combined(ids) }
  proof enough_by_themselves(ids, function, state, own, others)
  :others(ids)
}

// Drops each defect that the function would be no better off without. Those that aren't deferred
// are dropped first, so that a combination of deferrals is named whenever there is one.
fn just_enough(
  function: Function,
  state: Backups,
  given: [Fault],
  others: [Other],
) -> List<DefectId> {
  proved require are_distinct(others) and others.size + given.size <= Size.max_items()
  proved require leaves(function, faults_of(others) + given, state)
  claim are_just_enough(result, function, state, given, others)

  all = faults_of(others) + given
  better = state + 1
  var needed = others.filter(other => depends_on(function, other.fault.part, all))
  proof only_dependencies_matter(function, faults_of(needed) + given, all, better)
  candidates = needed.sorted_by(other => other.is_deferred)
  for at, candidate in candidates {
    invariant needed.size <= others.size
    invariant every kept in needed { others.has(kept) and candidates.has(kept) }
    invariant not outlasts(function, faults_of(needed) + given, better)
    invariant every tried in candidates[..at] {
      if needed.has(tried) {
        outlasts(function, without(tried.id, needed) + given, better)
      }
    }

    rest = needed.filter(other => other.id != candidate.id)
    proof what_was_needed_still_is(function, better, given, needed, rest)
    if not backups.withstands(function, faults_of(rest) + given, better) { needed = rest }
  }

  proof naming_loses_nothing(function, state, given, others, needed)
  needed.map(other => other.id)
}

fn would_unblock(
  book: Logbook,
  repair: DefectId,
  id: DefectId,
  decision: Decision,
  functions: [Function],
  today: Day,
) -> Bool {
  var repaired = copy book
  repaired.decide(repair, :mark_done, functions, today) catch _ {
    panic("an open defect can be marked done")
  }

  repaired.refusal(id, decision, functions, today) is none
}

// The answer can only change on a day when a measure runs out, so those are the dates to try.
fn latest_date(
  book: Logbook,
  id: DefectId,
  decision: Decision,
  functions: [Function],
  today: Day,
) -> Day? {
  wanted = try decision.defers_until()
  book.defects
    .filter_map(defect => defect.measure_on(today)?.until)
    .filter(
      day => day < wanted and book.refusal(id, ending(decision, day), functions, today) is none
    )
    .max()
}

fn ending(decision: Decision, until: Day) -> Decision {
  if decision is :cover(measure) { :cover(Measure { ..measure, until }) } else { :defer(until, "") }
}
