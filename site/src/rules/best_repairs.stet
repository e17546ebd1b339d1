// Finds the best set of repairs. Fifteen defects make 32,768 sets, which is too many to test one by
// one, so they're kept in branches. Each function in turn prunes those that let it down, and splits
// a branch only where the sets in it differ for that function.
import ./outages { Outage, Repair, Stake, is_lighter, the_stake_is_enough, total }
import ./plant { Function, Required }
import ./ranking {
  are_distinct, does_more_for, fewer_take_less, is_better, is_feasible, less_than_less,
  needs_stand_alone, repairs_never_hurt, stands, takes_less, ties, wins, work_in,
}

// Every set that fits the time, and has all of `chosen` and none of `barred`.
data Branch { chosen: List<Repair> = [], barred: List<Repair> = [] }

spec fn Branch.has(self, set: [Repair], minutes: Int) -> Bool {
  work_in(set) <= minutes
    and (every repair in @chosen { set.has(repair) })
    and every repair in @barred { not set.has(repair) }
}

spec fn holds(branches: [Branch], set: [Repair], minutes: Int) -> Bool {
  any branch in branches { branch.has(set, minutes) }
}

// What was chosen is itself one of a branch's sets, so no branch is empty.
spec fn are_sound(branches: [Branch], outages: [Outage], minutes: Int) -> Bool {
  every branch in branches {
    is_feasible(branch.chosen, outages, minutes) and branch.has(branch.chosen, minutes)
  }
}

pub fn best(functions: [Function], outages: [Outage], minutes: Size) -> List<Repair> {
  claim is_feasible(result, outages, minutes)
  claim every rival: List<Repair> {
    work_in(rival) > minutes or not is_better(rival, result, functions, outages)
  }

  working = favor([Branch {}], functions, false, outages, minutes)
  backed_up = favor(working, functions, true, outages, minutes)
  lightest_in(backed_up, minutes)
}

// A branch's lightest set has no more than was chosen.
fn lightest_in(branches: [Branch], minutes: Size) -> List<Repair> {
  proved require branches.size > 0 and every branch in branches { are_distinct(branch.chosen) }
  claim any branch in branches { branch.chosen == result }
  claim every rival: List<Repair> {
    not (holds(branches, rival, minutes) and takes_less(rival, result))
  }

  var lightest = copy branches[0].chosen
  for at, branch in branches {
    invariant every tried in branches[..at] { not takes_less(tried.chosen, lightest) }

    prove every tried in branches {
      if takes_less(tried.chosen, branch.chosen) and takes_less(branch.chosen, lightest) {
        takes_less(tried.chosen, lightest)
      }
    } by {
      less_than_less(tried.chosen, branch.chosen, lightest)
    }

    if is_lighter(branch.chosen, lightest) { lightest = branch.chosen }
  }

  prove every rival: List<Repair> {
    every branch in branches {
      if branch.has(rival, minutes) { not takes_less(rival, lightest) }
    }
  } by {
    fewer_take_less(branch.chosen, rival)
  }

  lightest
}

// No set among `all` wins against one that's kept, and each that ties with one is kept too.
spec fn are_best_of(
  kept: [Branch],
  all: [Branch],
  functions: [Function],
  counts_backups: Bool,
  outages: [Outage],
  minutes: Int,
) -> Bool {
  every set: List<Repair> {
    if holds(kept, set, minutes) {
      holds(all, set, minutes) and every rival: List<Repair> {
        if holds(all, rival, minutes) {
          not wins(rival, set, functions, counts_backups, outages)
            and if ties(rival, set, functions, counts_backups, outages) {
              holds(kept, rival, minutes)
            }
        }
      }
    }
  }
}

spec fn are_best_for(
  kept: [Branch],
  all: [Branch],
  function: Function,
  most: Int,
  outages: [Outage],
  minutes: Int,
) -> Bool {
  every set: List<Repair> {
    if holds(kept, set, minutes) {
      holds(all, set, minutes) and every rival: List<Repair> {
        if holds(all, rival, minutes) {
          not does_more_for(function, most, rival, set, outages)
            and (does_more_for(function, most, set, rival, outages) or holds(kept, rival, minutes))
        }
      }
    }
  }
}

// Goes down the functions, keeping the sets that do best by each.
fn favor(
  branches: [Branch],
  functions: [Function],
  counts_backups: Bool,
  outages: [Outage],
  minutes: Size,
) -> List<Branch> {
  proved require branches.size > 0 and are_sound(branches, outages, minutes)
  claim result.size > 0 and are_sound(result, outages, minutes)
  claim are_best_of(result, branches, functions, counts_backups, outages, minutes)

  var kept = branches.list()
  for at, function in functions {
    invariant are_best_of(kept, branches, functions[..at], counts_backups, outages, minutes)

    kept =
      best_for(function, if counts_backups { function.required } else { 0 }, kept, outages, minutes)
  }

  kept
}

fn best_for(
  function: Function,
  most: Required,
  branches: [Branch],
  outages: [Outage],
  minutes: Size,
) -> List<Branch> {
  proved require branches.size > 0 and are_sound(branches, outages, minutes)
  claim result.size > 0 and are_sound(result, outages, minutes)
  claim are_best_for(result, branches, function, most, outages, minutes)

  var kept = branches.list()
  for failures in 0..most + 1 {
    invariant every set: List<Repair> {
      holds(kept, set, minutes)
        == (holds(branches, set, minutes)
          and every fewer in 0..failures { stands(function, fewer, set, outages) })
    }

    better = withstanding(function, failures, kept, outages, minutes)
    if better.is_empty() { break }
    kept = better
  }

  kept
}

// The sets with which a function withstands this many failures. Its needs are taken one at a time,
// so that no branch is split over a need that it already meets.
fn withstanding(
  function: Function,
  failures: Required,
  branches: [Branch],
  outages: [Outage],
  minutes: Size,
) -> List<Branch> {
  proved require are_sound(branches, outages, minutes)
  claim are_sound(result, outages, minutes)
  claim every set: List<Repair> {
    holds(result, set, minutes)
      == (holds(branches, set, minutes) and stands(function, failures, set, outages))
  }

  var kept = branches.list()
  for at, need in function.needs {
    invariant every set: List<Repair> {
      holds(kept, set, minutes)
        == (holds(branches, set, minutes) and every met in function.needs[..at] {
          stands(Function { ..function, needs: [met] }, failures, set, outages)
        })
    }

    stake = Stake(Function { ..function, needs: [need] }, outages)
    kept = split_all(kept, stake, failures, outages, minutes)
  }

  prove every set: List<Repair> {
    stands(function, failures, set, outages) == every need in function.needs {
      stands(Function { ..function, needs: [need] }, failures, set, outages)
    }
  } by {
    needs_stand_alone(function, failures, set, outages)
  }

  kept
}

fn split_all(
  take branches: List<Branch>,
  stake: Stake,
  failures: Required,
  outages: [Outage],
  minutes: Size,
) -> List<Branch> {
  proved require are_sound(branches, outages, minutes) and stake.is_true_to(outages)
  claim are_sound(result, outages, minutes)
  claim every set: List<Repair> {
    holds(result, set, minutes)
      == (holds(old branches, set, minutes) and stands(stake.function, failures, set, outages))
  }

  prove every set: List<Repair> {
    stands(stake.function, failures, set, stake.outages)
        == stands(stake.function, failures, set, outages)
      and if stands(stake.function, failures, [], stake.outages) {
        stands(stake.function, failures, set, stake.outages)
      }
  } by {
    the_stake_is_enough(stake, outages, failures, set)
    repairs_never_hurt(stake.function, failures, [], set, stake.outages)
  }

  if stake.withstands(failures, []) { return branches }
  var kept = List<Branch>()
  for branch in branches { kept.append(split(branch, stake, failures, minutes)) }

  kept
}

fn split(branch: Branch, stake: Stake, failures: Required, minutes: Size) -> List<Branch> {
  proved require are_distinct(branch.chosen) and branch.has(branch.chosen, minutes)
  claim every twig in result {
    are_distinct(twig.chosen) and twig.has(twig.chosen, minutes) and every repair in twig.chosen {
      branch.chosen.has(repair) or any outage in stake.outages { outage.repair == repair }
    }
  }

  claim every set: List<Repair> {
    holds(result, set, minutes)
      == (branch.has(set, minutes) and stands(stake.function, failures, set, stake.outages))
  }

  // Every set in the branch does at least as much as what's been chosen.
  prove every set: List<Repair> {
    if branch.has(set, minutes) and stands(stake.function, failures, branch.chosen, stake.outages) {
      stands(stake.function, failures, set, stake.outages)
    }
  } by {
    repairs_never_hurt(stake.function, failures, branch.chosen, set, stake.outages)
  }

  if stake.withstands(failures, branch.chosen) { return [branch] }
  time_left = minutes - total(branch.chosen)
  open = stake.repairs()
    .filter(it => it.work <= time_left and not branch.chosen.has(it) and not branch.barred.has(it))

  // No set in the branch does more than all that's open would.
  prove every set: List<Repair> {
    if branch.has(set, minutes) and stands(stake.function, failures, set, stake.outages) {
      stands(stake.function, failures, branch.chosen + open, stake.outages)
    }
  } by {
    fewer_take_less(branch.chosen, set)
    repairs_never_hurt(stake.function, failures, set, branch.chosen + open, stake.outages)
  }

  next = open[stake.tipping_point(failures, branch.chosen, open) else return []]
  var with_it = copy branch, without_it = copy branch
  with_it.chosen.push(next)
  without_it.barred.push(next)
  split(with_it, stake, failures, minutes) + split(without_it, stake, failures, minutes)
}
