// Finds a good set of repairs, when there are too many defects to look for the best. It takes the
// functions in the same order, but settles on each one's repairs before it looks at the next.
import ./outages { Outage, Repair, Stake, the_stake_misses_as_much, total }
import ./plant { Function, Required }
import ./ranking {
  are_distinct, fewer_take_less, has_none_to_spare, is_feasible, is_worse_without, work_in,
}

pub fn good_enough(functions: [Function], outages: [Outage], minutes: Size) -> List<Repair> {
  claim is_feasible(result, outages, minutes) and has_none_to_spare(result, functions, outages)

  var chosen = List<Repair>()
  for function in functions { _ = strengthen(edit chosen, function, 0, outages, minutes) }

  for function in functions {
    for failures in 0..=function.required {
      if not strengthen(edit chosen, function, failures, outages, minutes) { break }
    }
  }

  stakes = functions.map(function => Stake(function, outages))
  spec found = chosen
  drop_spares(edit chosen, stakes)
  proof fewer_take_less(chosen, found)
  prove every repair in chosen {
    every stake in stakes {
      is_worse_without(stake.function, repair, chosen, stake.outages)
        == is_worse_without(stake.function, repair, chosen, outages)
    }
  } by {
    the_stake_misses_as_much(stake, outages, repair, chosen)
  }

  chosen
}

// Adds what a function takes to withstand this many failures. Returns false, and adds nothing, if
// it finds no way to in the time.
fn strengthen(
  edit chosen: List<Repair>,
  function: Function,
  failures: Required,
  outages: [Outage],
  minutes: Size,
) -> Bool {
  proved require is_feasible(chosen, outages, minutes)
  claim is_feasible(chosen, outages, minutes)

  var trial = copy chosen
  for need in function.needs {
    invariant is_feasible(trial, outages, minutes)

    stake = Stake(Function { ..function, needs: [need] }, outages)
    var open = stake.repairs().filter(it => not trial.has(it)).sorted_by(it => it.work)

    // Each turn takes the longest repair that's needed, and leaves only shorter ones to choose
    // from.
    while not stake.withstands(failures, trial) {
      invariant every repair in open {
        not trial.has(repair) and any outage in outages { outage.repair == repair }
      }

      at = stake.tipping_point(failures, trial, open) else return false
      next = copy open[at]
      trial.push(next)
      if total(trial) > minutes { return false }
      open = open[..at].filter(it => it != next)
    }
  }

  chosen = trial
  true
}

// A later function's repairs may do the job of an earlier one's.
fn drop_spares(edit chosen: List<Repair>, stakes: [Stake]) {
  claim every repair in chosen { (old chosen).has(repair) }
  claim if are_distinct(old chosen) { are_distinct(chosen) }
  claim every repair in chosen {
    any stake in stakes {
      is_worse_without(stake.function, repair, chosen, stake.outages)
    }
  }

  loop {
    spares = chosen.filter(repair => not stakes.any(stake => stake.misses(repair, chosen)))
    if spares.is_empty() { return }
    for spare in spares {
      if not stakes.any(stake => stake.misses(spare, chosen)) {
        chosen.retain(repair => repair != spare)
      }
    }
  }
}
