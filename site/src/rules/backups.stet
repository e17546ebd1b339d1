// Counts working backups. A function has N of them if it would still work after any N more
// failures, so two ways that share a part don't back each other up.
import ./faults { Fault, depends_on, is_met, is_working, works }
import ./plant { Function, Need, PartId, Way, most_backups }

// The count is `lost` if the function doesn't work at all, and it stops at `most_backups`.
pub const lost = -1
pub type Backups = Int where lost <= it <= most_backups

pub spec fn outlasts(function: Function, faults: [Fault], failures: Int) -> Bool {
  every failed: List<PartId> { failed.size > failures or works(function, faults, failed) }
}

pub fn count(function: Function, faults: [Fault]) -> Backups {
  claim every failures in 0..=most_backups {
    (result >= failures) == outlasts(function, faults, failures)
  }

  for failures in 0..=most_backups {
    if not withstands(function, faults, failures) { return failures - 1 }
  }

  most_backups
}

pub fn has_enough(function: Function, faults: [Fault]) -> Bool {
  claim result == outlasts(function, faults, function.required)

  withstands(function, faults, function.required)
}

pub fn short_among(functions: [Function], faults: [Fault]) -> List<Function> {
  claim result == functions.filter(function => not outlasts(function, faults, function.required))

  functions.filter(function => not has_enough(function, faults))
}

// The parts whose failure alone would stop a function that's still working.
pub fn critical_parts(function: Function, faults: [Fault]) -> List<PartId> {
  claim every part: PartId {
    result.has(part) == (works(function, faults, []) and not works(function, faults, [part]))
  }

  if not works(function, faults, []) { return [] }
  suspects = Set.of(
    function.needs.flat_map(need => need.ways.flat_map(way => way.parts))
      + faults.flat_map(fault => fault.relies_on)
  )
  suspects.keys().filter(part => not works(function, faults, [part]))
}

pub fn withstands(function: Function, faults: [Fault], failures: Size) -> Bool {
  claim result == outlasts(function, faults, failures)

  for need in function.needs {
    if find_break(need, faults, [], failures) is not none { return false }
  }

  true
}

// Mending a fault never costs a function a backup.
pub proof fn fewer_is_no_worse(function: Function, fewer: [Fault], more: [Fault], failures: Int) {
  require fewer.size <= Size.max_items() and more.size <= Size.max_items()
  require every fault in fewer { more.has(fault) }
  claim if outlasts(function, more, failures) { outlasts(function, fewer, failures) }
}

// Nor does it gain one, if the function doesn't depend on the part.
pub proof fn only_dependencies_matter(
  function: Function,
  fewer: [Fault],
  more: [Fault],
  failures: Int,
) {
  require fewer.size <= Size.max_items() and more.size <= Size.max_items()
  require every fault in more {
    fewer.has(fault) or not depends_on(function, fault.part, more)
  }

  claim if outlasts(function, fewer, failures) { outlasts(function, more, failures) }

  prove every failed: List<PartId> {
    if works(function, fewer, failed) { works(function, more, failed) }
  }
}

// Looks for up to `more` failures that, added to `failed`, would leave a need unmet. They would
// have to stop every working way, so it's enough to try the weak points of just one.
fn find_break(need: Need, faults: [Fault], failed: [PartId], more: Size) -> List<PartId>? {
  claim if result is some(found) {
    found.size <= failed.size + more and not is_met(need, faults, found)
  }

  claim if result is none {
    every worse: List<PartId> {
      if is_within(worse, failed, more) { is_met(need, faults, worse) }
    }
  }

  way = need.ways.first_where(way => is_working(way, faults, failed)) else return copy failed
  points = weak_points(way, faults)
  if more > 0 {
    for at, part in points {
      invariant every tried in points[..at] {
        every worse: List<PartId> {
          if is_within(worse, failed + [tried], more - 1) { is_met(need, faults, worse) }
        }
      }

      if find_break(need, faults, failed + [part], more - 1) is some(found) { return found }
    }
  }

  prove every worse: List<PartId> {
    if is_within(worse, failed, more) { is_met(need, faults, worse) }
  } by {
    only_weak_points_matter(way, faults, failed, worse)
  }

  none
}

spec fn is_within(worse: [PartId], failed: [PartId], more: Int) -> Bool {
  worse.count(part => not failed.has(part)) <= more
}

// The parts whose failure would stop a way: its own, and those that its measures rely on.
fn weak_points(way: Way, faults: [Fault]) -> List<PartId> {
  way.parts + faults
    .filter(fault => fault.is_covered and way.parts.has(fault.part))
    .flat_map(fault => fault.relies_on)
}

proof fn only_weak_points_matter(way: Way, faults: [Fault], failed: [PartId], worse: [PartId]) {
  require is_working(way, faults, failed)
  claim every part in weak_points(way, faults) { not failed.has(part) }
  claim is_working(way, faults, worse) or weak_points(way, faults).any(part => worse.has(part))
}
