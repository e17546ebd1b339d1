// What still works when some parts are broken. These few definitions are what "working" means in
// every claim. In each, `failed` lists further parts that are imagined to fail tonight.
import ./plant { Function, Need, PartId, Way }

part faults_meaning

// A broken part. If it's covered, a temporary measure does its job, with the help of `relies_on`.
pub data Fault { part: PartId, is_covered: Bool = false, relies_on: List<PartId> = [] }

pub fn is_sound(part: PartId, faults: [Fault]) -> Bool { faults.all(fault => fault.part != part) }

// A measure can't lean on a part that has a fault, even a covered one. Otherwise two measures could
// vouch for each other while nothing worked.
pub fn Fault.is_bridged(self, faults: [Fault], failed: [PartId]) -> Bool {
  @is_covered and @relies_on.all(part => is_sound(part, faults) and not failed.has(part))
}

// Whether a part's job gets done. If a covered part is in `failed`, it's the measure that has
// failed.
pub fn serves(part: PartId, faults: [Fault], failed: [PartId]) -> Bool {
  not failed.has(part)
    and faults.all(fault => fault.part != part or fault.is_bridged(faults, failed))
}

pub fn is_working(way: Way, faults: [Fault], failed: [PartId]) -> Bool {
  way.parts.all(part => serves(part, faults, failed))
}

pub fn is_met(need: Need, faults: [Fault], failed: [PartId]) -> Bool {
  need.ways.any(way => is_working(way, faults, failed))
}

pub fn works(function: Function, faults: [Fault], failed: [PartId]) -> Bool {
  function.needs.all(need => is_met(need, faults, failed))
}

// Whether a function uses a part, either itself or through a temporary measure.
pub fn depends_on(function: Function, part: PartId, faults: [Fault]) -> Bool {
  function.uses(part)
    or faults.any(fault => function.uses(fault.part) and fault.relies_on.has(part))
}

// All that `depends_on` needs to be given, which saves time when there are many faults.
pub fn covers_in(faults: [Fault]) -> List<Fault> {
  claim every function: Function {
    every part: PartId {
      depends_on(function, part, result) == depends_on(function, part, faults)
    }
  }

  faults.filter(fault => not fault.relies_on.is_empty())
}

// A deferral is only tested against the functions that depend on its part. This shows that the
// others can't be hurt by it.
pub proof fn others_are_unharmed(
  function: Function,
  part: PartId,
  faults: [Fault],
  failed: [PartId],
) {
  require not depends_on(function, part, faults)
  claim works(function, faults, failed)
    == works(function, faults.filter(fault => fault.part != part), failed)

  rest = faults.filter(fault => fault.part != part)
  prove every other: PartId {
    other == part or is_sound(other, faults) == is_sound(other, rest)
  }

  prove every used: PartId {
    if function.uses(used) { serves(used, faults, failed) == serves(used, rest, failed) }
  }

  prove every need in function.needs {
    every way in need.ways {
      is_working(way, faults, failed) == is_working(way, rest, failed)
    }
  }
}
