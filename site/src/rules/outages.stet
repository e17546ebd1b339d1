// What a set of repairs would do for tonight, and which of two sets is better.
import ./backups { Backups, outlasts }
import ./faults { Fault, depends_on, works }
import ./hours { Work }
import ./logbook { DefectId }
import ./plant { Function, Required }

pub data Repair { id: DefectId, work: Work }

// An open defect, with its repair if that can be proposed.
pub data Outage { fault: Fault, repair: Repair? }

pub fn total(repairs: [Repair]) -> Int { repairs.sum(repair => Int(repair.work)) }

pub spec fn left_by(repairs: [Repair], outages: [Outage]) -> [Fault] {
  outages
    .filter(outage => not (outage.repair is some(repair) and repairs.has(repair)))
    .map(outage => outage.fault)
}

pub fn faults_after(repairs: [Repair], outages: [Outage]) -> List<Fault> {
  claim result == left_by(repairs, outages)

  // A set only pays for itself when there are many.
  left = if repairs.size < 16 {
    outages.filter(outage => not (outage.repair is some(repair) and repairs.has(repair)))
  } else {
    done = Set.of(repairs)
    outages.filter(outage => not (outage.repair is some(repair) and done.has(repair)))
  }

  left.map(outage => outage.fault)
}

// A function, and just those outages that it depends on. That's all it takes to judge it.
pub data Stake { function: Function, outages: List<Outage> }

pub fn Stake.new(function: Function, outages: [Outage]) -> Stake {
  covers =
    outages.filter(outage => not outage.fault.relies_on.is_empty()).map(outage => outage.fault)
  Stake {
    function,
    outages: outages.filter(outage => depends_on(function, outage.fault.part, covers)),
  }
}

pub fn Stake.repairs(self) -> List<Repair> { @outages.filter_map(outage => outage.repair) }

pub fn Stake.withstands(self, failures: Required, repairs: [Repair]) -> Bool {
  backups.withstands(@function, faults_after(repairs, @outages), failures)
}

// If `more` were added in order, the position of the one that would first make it withstand.
pub fn Stake.tipping_point(self, failures: Required, repairs: [Repair], more: [Repair]) -> Int? {
  if more.is_empty() or not @withstands(failures, repairs + more) { return none }
  List
    .filled_by(more.size - 1, at => at)
    .partition_point(at => not @withstands(failures, repairs + more[..at + 1]))
}

// Whether it would have fewer of its required backups, or stop, if one of the repairs were left
// out.
pub fn Stake.misses(self, repair: Repair, repairs: [Repair]) -> Bool {
  if not @outages.any(outage => outage.repair == repair) { return false }
  without = faults_after(repairs.filter(other => other != repair), @outages)
  for failures in 0..=@function.required {
    if not backups.withstands(@function, without, failures) {
      return @withstands(failures, repairs)
    }
  }

  false
}

// Less work, then fewer repairs, then the earliest-logged defect that the other set lacks.
pub fn is_lighter(these: [Repair], those: [Repair]) -> Bool {
  if total(these) != total(those) { return total(these) < total(those) }
  if these.size != those.size { return these.size < those.size }
  these.any(
    first => not those.has(first) and those.all(other => other.id > first.id or these.has(other))
  )
}
