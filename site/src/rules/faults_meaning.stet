// Every other claim takes "working" and "depends on" on trust. These say what they mean, in the
// crew's terms and without the helpers that work them out, so a slip in one of those shows up here.
part of faults

spec fn is_intact(part: PartId, faults: [Fault], failed: [PartId]) -> Bool {
  not failed.has(part) and not any fault in faults { fault.part == part }
}

// Each of the part's defects has a measure in place, and all that those rely on is intact.
spec fn is_stood_in_for(part: PartId, faults: [Fault], failed: [PartId]) -> Bool {
  not failed.has(part) and every fault in faults {
    if fault.part == part {
      fault.is_covered and every helper in fault.relies_on { is_intact(helper, faults, failed) }
    }
  }
}

spec fn lists(function: Function, part: PartId) -> Bool {
  any need in function.needs {
    any way in need.ways { way.parts.has(part) }
  }
}

// A function takes all of its needs, any one way meets a need, and a way takes all of its parts.
pub proof fn what_working_means(function: Function, faults: [Fault], failed: [PartId]) {
  claim works(function, faults, failed) == every need in function.needs {
    any way in need.ways {
      every part in way.parts {
        is_intact(part, faults, failed) or is_stood_in_for(part, faults, failed)
      }
    }
  }
}

pub proof fn what_depending_means(function: Function, part: PartId, faults: [Fault]) {
  claim function.uses(part) == lists(function, part)
  claim depends_on(function, part, faults)
    == (lists(function, part)
      or any fault in faults { lists(function, fault.part) and fault.relies_on.has(part) })
}

// The rest are what would hurt the crew if those definitions were wrong.

// No function is said to have stopped while none of its own equipment is out.
pub proof fn whole_equipment_works(function: Function, faults: [Fault], failed: [PartId]) {
  require every part: PartId {
    if lists(function, part) { is_intact(part, faults, failed) }
  }

  claim works(function, faults, failed)

  prove every need in function.needs { is_working(need.ways[0], faults, failed) }
}

// No function is said to work while every way to meet one of its needs has a part that's out, with
// no measure or with one that leans on a broken part. So measures can't vouch for each other.
pub proof fn broken_equipment_does_not(function: Function, faults: [Fault], failed: [PartId]) {
  require any need in function.needs {
    every way in need.ways {
      way.parts.any(part => failed.has(part)) or any fault in faults {
        way.parts.has(fault.part)
          and (not fault.is_covered or any other in faults { fault.relies_on.has(other.part) })
      }
    }
  }

  claim not works(function, faults, failed)
}

// Measures that rely on the same thing never back each other up. If each way to meet a need takes
// one of them, that thing's failure stops the function.
pub proof fn one_stopgap_counts_once(function: Function, faults: [Fault], stopgap: PartId) {
  require any need in function.needs {
    every way in need.ways {
      any fault in faults {
        way.parts.has(fault.part) and (not fault.is_covered or fault.relies_on.has(stopgap))
      }
    }
  }

  claim not works(function, faults, [stopgap])
}

// Another defect or another failure never brings a function back. So a repair never does harm, and
// the order of the defects doesn't matter.
pub proof fn trouble_never_helps(
  function: Function,
  faults: [Fault],
  failed: [PartId],
  more_faults: [Fault],
  more_failed: [PartId],
) {
  require every fault in faults { more_faults.has(fault) }
  require every part in failed { more_failed.has(part) }
  claim if works(function, more_faults, more_failed) { works(function, faults, failed) }
}

// A part that's imagined to fail does just what a real defect in it would do.
pub proof fn failing_is_breaking(
  function: Function,
  part: PartId,
  faults: [Fault],
  with_it: [Fault],
) {
  require with_it == faults + [Fault { part }]
  claim works(function, faults, [part]) == works(function, with_it, [])
}

// Failing does no harm either, to a function that doesn't depend on the part.
pub proof fn only_dependencies_are_critical(function: Function, part: PartId, faults: [Fault]) {
  require not depends_on(function, part, faults)
  claim works(function, faults, [part]) == works(function, faults, [])
}

// And no function is said to depend on a part without cause: losing it stops one of its ways.
pub proof fn dependencies_are_real(function: Function, part: PartId, faults: [Fault]) {
  require depends_on(function, part, faults)
  claim any need in function.needs {
    any way in need.ways { not is_working(way, faults, [part]) }
  }
}
