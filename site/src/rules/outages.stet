// What a set of repairs would do for tonight.
import ./backups { only_dependencies_matter }
import ./faults { Fault, covers_in, depends_on }
import ./hours { Work }
import ./logbook { DefectId }
import ./plant { Function, Required }
import ./ranking { is_worse_without, repairs_never_hurt, stands, takes_less, work_in }

pub data Repair { id: DefectId, work: Work }

// An open defect, with its repair if that can be proposed.
pub data Outage { fault: Fault, repair: Repair? }

pub fn total(repairs: [Repair]) -> Int {
  claim result == work_in(repairs)

  repairs.sum(repair => Int(repair.work))
}

pub spec fn left_by(repairs: [Repair], outages: [Outage]) -> [Fault] {
  outages
    .filter(outage => not (outage.repair is some(repair) and repairs.has(repair)))
    .map(outage => outage.fault)
}

pub fn faults_after(repairs: [Repair], outages: [Outage]) -> List<Fault> {
  claim result == left_by(repairs, outages)

  // A set only pays for itself when there are many.
  left = if repairs.size < 16 {
    outages.filter(outage => not (outage.repair is some(repair) and repairs.has(repair)))
  } else {
    done = Set.of(repairs)
    outages.filter(outage => not (outage.repair is some(repair) and done.has(repair)))
  }

  left.map(outage => outage.fault)
}

// A function, and just those outages that it depends on. That's all it takes to judge it.
pub data Stake { function: Function, outages: List<Outage> }

pub spec fn Stake.is_true_to(self, all: [Outage]) -> Bool {
  (every outage in @outages { all.has(outage) }) and every outage in all {
    @outages.has(outage) == depends_on(@function, outage.fault.part, left_by([], all))
  }
}

pub proof fn the_stake_is_enough(stake: Stake, all: [Outage], failures: Int, repairs: [Repair]) {
  require stake.is_true_to(all) and all.size <= Size.max_items()
  claim stands(stake.function, failures, repairs, stake.outages)
    == stands(stake.function, failures, repairs, all)

  (fewer, more) = (left_by(repairs, stake.outages), left_by(repairs, all))
  backups.fewer_is_no_worse(stake.function, fewer, more, failures)
  only_dependencies_matter(stake.function, fewer, more, failures)
}

pub proof fn the_stake_misses_as_much(
  stake: Stake,
  all: [Outage],
  repair: Repair,
  repairs: [Repair],
) {
  require stake.is_true_to(all) and all.size <= Size.max_items()
  claim is_worse_without(stake.function, repair, repairs, stake.outages)
    == is_worse_without(stake.function, repair, repairs, all)

  rest = repairs.filter(it => it != repair)
  prove every failures in 0..=stake.function.required {
    stands(stake.function, failures, repairs, stake.outages)
        == stands(stake.function, failures, repairs, all)
      and stands(stake.function, failures, rest, stake.outages)
        == stands(stake.function, failures, rest, all)
  } by {
    the_stake_is_enough(stake, all, failures, repairs)
    the_stake_is_enough(stake, all, failures, rest)
  }
}

pub fn Stake.new(function: Function, outages: [Outage]) -> Stake {
  claim result.function == function and result.is_true_to(outages)

  covers = covers_in(faults_after([], outages))
  Stake {
    function,
    outages: outages.filter(outage => depends_on(function, outage.fault.part, covers)),
  }
}

pub fn Stake.repairs(self) -> List<Repair> { @outages.filter_map(outage => outage.repair) }

pub fn Stake.withstands(self, failures: Required, repairs: [Repair]) -> Bool {
  claim result == stands(@function, failures, repairs, @outages)

  backups.withstands(@function, faults_after(repairs, @outages), failures)
}

// If `more` were added in order, the position of the one that would first make it withstand.
pub fn Stake.tipping_point(self, failures: Required, repairs: [Repair], more: [Repair]) -> Int? {
  claim if result is some(at) {
    0 <= at < more.size
  } else {
    more.is_empty() or not stands(@function, failures, repairs + more, @outages)
  }

  if more.is_empty() or not @withstands(failures, repairs + more) { return none }
  List
    .filled_by(more.size - 1, at => at)
    .partition_point(at => not @withstands(failures, repairs + more[..at + 1]))
}

// Whether it would have fewer of its required backups, or stop, if one of the repairs were left
// out.
pub fn Stake.misses(self, repair: Repair, repairs: [Repair]) -> Bool {
  claim result == is_worse_without(@function, repair, repairs, @outages)

  if not @outages.any(outage => outage.repair == repair) {
    prove left_by(repairs.filter(it => it != repair), @outages) == left_by(repairs, @outages)
    return false
  }

  without = faults_after(repairs.filter(other => other != repair), @outages)
  for failures in 0..=@function.required {
    if not backups.withstands(@function, without, failures) {
      return @withstands(failures, repairs)
    }
  }

  false
}

pub fn is_lighter(these: [Repair], those: [Repair]) -> Bool {
  claim result == takes_less(these, those)

  if total(these) != total(those) { return total(these) < total(those) }
  if these.size != those.size { return these.size < those.size }
  these.any(
    first => not those.has(first) and those.all(other => other.id > first.id or these.has(other))
  )
}
