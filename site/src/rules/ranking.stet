// When one set of repairs is better than another, in the crew's words. The searches are held to
// this, and share no code with it.
import ./backups { fewer_is_no_worse, outlasts }
import ./outages { Outage, Repair, left_by }
import ./plant { Function }

// Whether a function would withstand this many failures tonight, with these repairs done.
pub spec fn stands(
  function: Function,
  failures: Int,
  repairs: [Repair],
  outages: [Outage],
) -> Bool {
  opaque

  // No real list is longer than this, but one in a proof could be.
  outages.size <= Size.max_items() and outlasts(function, left_by(repairs, outages), failures)
}

// How many backups count. At first none do, and all that matters is whether a function works.
pub spec fn counted(function: Function, with_backups: Bool) -> Int {
  if with_backups { function.required } else { 0 }
}

pub spec fn does_more_for(
  function: Function,
  most: Int,
  these: [Repair],
  those: [Repair],
  outages: [Outage],
) -> Bool {
  any failures in 0..=most {
    stands(function, failures, these, outages) and not stands(function, failures, those, outages)
  }
}

pub spec fn ties(
  these: [Repair],
  those: [Repair],
  functions: [Function],
  with_backups: Bool,
  outages: [Outage],
) -> Bool {
  every function in functions {
    not does_more_for(function, counted(function, with_backups), these, those, outages)
      and not does_more_for(function, counted(function, with_backups), those, these, outages)
  }
}

// Going down the functions, the first that differs is better off with `these`.
pub spec fn wins(
  these: [Repair],
  those: [Repair],
  functions: [Function],
  with_backups: Bool,
  outages: [Outage],
) -> Bool {
  any at, function in functions {
    does_more_for(function, counted(function, with_backups), these, those, outages)
      and ties(these, those, functions[..at], with_backups, outages)
  }
}

pub spec fn work_in(repairs: [Repair]) -> Int { repairs.sum(repair => Int(repair.work)) }

// Less work, then fewer repairs, then the earliest-logged defect that the other set lacks.
pub spec fn takes_less(these: [Repair], those: [Repair]) -> Bool {
  opaque
  if work_in(these) != work_in(those) { return work_in(these) < work_in(those) }
  if these.size != those.size { return these.size < those.size }
  any first in these {
    not those.has(first) and every other in those { these.has(other) or first.id < other.id }
  }
}

pub spec fn is_better(
  these: [Repair],
  those: [Repair],
  functions: [Function],
  outages: [Outage],
) -> Bool {
  if not ties(these, those, functions, false, outages) {
    wins(these, those, functions, false, outages)
  } else if not ties(these, those, functions, true, outages) {
    wins(these, those, functions, true, outages)
  } else {
    takes_less(these, those)
  }
}

pub spec fn are_distinct(repairs: [Repair]) -> Bool {
  every later in 0..repairs.size {
    every earlier in 0..later { repairs[earlier] != repairs[later] }
  }
}

// Each of the repairs can be proposed, none is there twice, and they fit the time.
pub spec fn is_feasible(repairs: [Repair], outages: [Outage], minutes: Int) -> Bool {
  work_in(repairs) <= minutes and are_distinct(repairs) and every repair in repairs {
    any outage in outages { outage.repair == repair }
  }
}

pub spec fn is_worse_without(
  function: Function,
  repair: Repair,
  repairs: [Repair],
  outages: [Outage],
) -> Bool {
  does_more_for(function, function.required, repairs, repairs.filter(it => it != repair), outages)
}

pub spec fn has_none_to_spare(repairs: [Repair], functions: [Function], outages: [Outage]) -> Bool {
  every repair in repairs {
    any function in functions { is_worse_without(function, repair, repairs, outages) }
  }
}

pub proof fn repairs_never_hurt(
  function: Function,
  failures: Int,
  fewer: [Repair],
  more: [Repair],
  outages: [Outage],
) {
  require outages.size <= Size.max_items()
  require every outage in outages {
    if outage.repair is some(repair) and fewer.has(repair) { more.has(repair) }
  }

  claim if stands(function, failures, fewer, outages) { stands(function, failures, more, outages) }

  fewer_is_no_worse(function, left_by(more, outages), left_by(fewer, outages), failures)
}

pub proof fn fewer_take_less(fewer: [Repair], more: [Repair]) {
  require are_distinct(fewer) and every repair in fewer { more.has(repair) }
  claim work_in(fewer) <= work_in(more) and fewer.size <= more.size
  claim every extra in more {
    fewer.has(extra) or work_in(fewer) + extra.work <= work_in(more)
  }

  if fewer.last() is some(last) and more.find(last) is some(at) {
    fewer_take_less(fewer[..fewer.size - 1], more.without(at))
  }
}

pub proof fn needs_stand_alone(
  function: Function,
  failures: Int,
  repairs: [Repair],
  outages: [Outage],
) {
  require outages.size <= Size.max_items()
  claim stands(function, failures, repairs, outages) == every need in function.needs {
    stands(Function { ..function, needs: [need] }, failures, repairs, outages)
  }
}

pub proof fn less_than_less(first: [Repair], second: [Repair], third: [Repair]) {
  require takes_less(first, second) and takes_less(second, third)
  claim takes_less(first, third)
}

// Otherwise the same set without its spare would be better.
pub proof fn the_best_has_none_to_spare(
  best: [Repair],
  functions: [Function],
  outages: [Outage],
  minutes: Int,
) {
  require outages.size <= Size.max_items() and best.size <= Size.max_items()
  require is_feasible(best, outages, minutes)
  require every rival: List<Repair> {
    work_in(rival) > minutes or not is_better(rival, best, functions, outages)
  }

  claim has_none_to_spare(best, functions, outages)

  prove every spare in best {
    any function in functions { is_worse_without(function, spare, best, outages) }
  } by {
    rest = best.filter(it => it != spare)
    prove every function in functions {
      every failures in 0..=function.required {
        if stands(function, failures, rest, outages) { stands(function, failures, best, outages) }
      }
    } by {
      repairs_never_hurt(function, failures, rest, best, outages)
    }
  }
}

pub proof fn order_is_ignored(
  these: [Repair],
  those: [Repair],
  functions: [Function],
  outages: [Outage],
  minutes: Int,
) {
  require is_permutation(these, those) and outages.size <= Size.max_items()
  claim is_feasible(these, outages, minutes) == is_feasible(those, outages, minutes)
  claim every repair in these {
    every function in functions {
      is_worse_without(function, repair, these, outages)
        == is_worse_without(function, repair, those, outages)
    }
  } by {
    same_repairs(these.filter(it => it != repair), those.filter(it => it != repair), outages)
  }

  claim every rival: List<Repair> {
    is_better(rival, these, functions, outages) == is_better(rival, those, functions, outages)
  }

  same_repairs(these, those, outages)
  prove every rival: List<Repair> { takes_less(rival, these) == takes_less(rival, those) }
}

proof fn same_repairs(these: [Repair], those: [Repair], outages: [Outage]) {
  require outages.size <= Size.max_items()
  require (every it in these { those.has(it) }) and every it in those { these.has(it) }
  claim every function: Function {
    every failures: Int {
      stands(function, failures, these, outages) == stands(function, failures, those, outages)
    }
  } by {
    // Each set has all of the other's.
    repairs_never_hurt(function, failures, these, those, outages)
    repairs_never_hurt(function, failures, those, these, outages)
  }
}
