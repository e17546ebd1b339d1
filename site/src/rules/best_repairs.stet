// Finds the best set of repairs. Fifteen defects make 32,768 sets, which is too many to test one by
// one, so they're kept in branches. Each function in turn prunes those that let it down, and splits
// a branch only where the sets in it differ for that function.
import ./outages { Outage, Repair, Stake, is_lighter, total }
import ./plant { Function, Required }

// Every set that fits the time, and has all of `chosen` and none of `barred`.
data Branch { chosen: List<Repair> = [], barred: List<Repair> = [] }

pub fn best(functions: [Function], outages: [Outage], minutes: Size) -> List<Repair> {
  working = favor([Branch {}], functions, false, outages, minutes)
  backed_up = favor(working, functions, true, outages, minutes)

  // Only the work differs now, and a branch's lightest set has no more than was chosen.
  var lightest = copy backed_up[0].chosen
  for branch in backed_up {
    if is_lighter(branch.chosen, lightest) { lightest = branch.chosen }
  }

  lightest
}

// Goes down the functions, keeping the sets that do best by each.
fn favor(
  branches: [Branch],
  functions: [Function],
  counts_backups: Bool,
  outages: [Outage],
  minutes: Size,
) -> List<Branch> {
  var kept = branches.list()
  for function in functions {
    kept =
      best_for(function, if counts_backups { function.required } else { 0 }, kept, outages, minutes)
  }

  kept
}

fn best_for(
  function: Function,
  most: Required,
  branches: [Branch],
  outages: [Outage],
  minutes: Size,
) -> List<Branch> {
  var kept = branches.list()
  for failures in 0..=most {
    better = withstanding(function, failures, kept, outages, minutes)
    if better.is_empty() { break }
    kept = better
  }

  kept
}

// The sets with which a function withstands this many failures. Its needs are taken one at a time,
// so that no branch is split over a need that it already meets.
fn withstanding(
  function: Function,
  failures: Required,
  branches: [Branch],
  outages: [Outage],
  minutes: Size,
) -> List<Branch> {
  var kept = branches.list()
  for need in function.needs {
    stake = Stake(Function { ..function, needs: [need] }, outages)
    if stake.withstands(failures, []) { continue }
    kept = kept.flat_map(branch => split(branch, stake, failures, minutes))
  }

  kept
}

fn split(branch: Branch, stake: Stake, failures: Required, minutes: Size) -> List<Branch> {
  if stake.withstands(failures, branch.chosen) { return [branch] }
  time_left = minutes - total(branch.chosen)
  open = stake.repairs()
    .filter(it => it.work <= time_left and not branch.chosen.has(it) and not branch.barred.has(it))
  next = open[stake.tipping_point(failures, branch.chosen, open) else return []]
  var with_it = copy branch, without_it = copy branch
  with_it.chosen.push(next)
  without_it.barred.push(next)
  split(with_it, stake, failures, minutes) + split(without_it, stake, failures, minutes)
}
