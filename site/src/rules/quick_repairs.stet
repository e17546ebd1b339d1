// Finds a good set of repairs, when there are too many defects to look for the best. It takes the
// functions in the same order, but settles on each one's repairs before it looks at the next.
import ./outages { Outage, Repair, Stake, total }
import ./plant { Function, Required }

pub fn good_enough(functions: [Function], outages: [Outage], minutes: Size) -> List<Repair> {
  var chosen = List<Repair>()
  for function in functions { _ = strengthen(edit chosen, function, 0, outages, minutes) }

  for function in functions {
    for failures in 0..=function.required {
      if not strengthen(edit chosen, function, failures, outages, minutes) { break }
    }
  }

  drop_spares(edit chosen, functions.map(function => Stake(function, outages)))
  chosen
}

// Adds what a function takes to withstand this many failures. Returns false, and adds nothing, if
// it finds no way to in the time.
fn strengthen(
  edit chosen: List<Repair>,
  function: Function,
  failures: Required,
  outages: [Outage],
  minutes: Size,
) -> Bool {
  var trial = copy chosen
  for need in function.needs {
    stake = Stake(Function { ..function, needs: [need] }, outages)
    var open = stake.repairs().filter(it => not trial.has(it)).sorted_by(it => it.work)

    // Each turn takes the longest repair that's needed, and leaves only shorter ones to choose
    // from.
    while not stake.withstands(failures, trial) {
      at = stake.tipping_point(failures, trial, open) else return false
      trial.push(open[at])
      if total(trial) > minutes { return false }
      open.truncate(at)
    }
  }

  chosen = trial
  true
}

// A later function's repairs may do the job of an earlier one's.
fn drop_spares(edit chosen: List<Repair>, stakes: [Stake]) {
  loop {
    spares = chosen.filter(repair => not stakes.any(stake => stake.misses(repair, chosen)))
    if spares.is_empty() { return }
    for spare in spares {
      if not stakes.any(stake => stake.misses(spare, chosen)) {
        chosen.retain(repair => repair != spare)
      }
    }
  }
}
