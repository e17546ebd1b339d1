// Drawn functions and outages that share a few parts, for testing the day's plan.
import random
import ./backups
import ./faults { Fault }
import ./hours { Work }
import ./outages { Outage, Repair }
import ./plant { Function, Need, Required, Way }

pub fn drawn_functions(
  edit dice: random.Rng,
  count: Int,
  parts: Int,
  most_ways: Int,
) -> List<Function> {
  List.filled_by(count, id => {
    needs = List.filled_by(1 + dice.below(3), _ => drawn_need(edit dice, parts, most_ways))
    Function { id, name: "F{id}", required: Required(dice.below(4)), needs }
  })
}

fn drawn_need(edit dice: random.Rng, parts: Int, most_ways: Int) -> Need {
  ways = List.filled_by(1 + dice.below(most_ways), _ => Way {
    role: :backup,
    parts: List.filled_by(1 + dice.below(2), _ => dice.below(parts)),
  })

  Need { name: "Need", ways }
}

// A repair takes 1 to 4 minutes, so ties are common. Some outages have a cover, and some no repair.
pub fn drawn_outages(edit dice: random.Rng, count: Int, parts: Int) -> List<Outage> {
  List.filled_by(count, id => {
    is_covered = dice.below(4) == 0
    relies_on = List.filled_by(if is_covered { dice.below(3) } else { 0 }, _ => dice.below(parts))
    repair: Repair? = if dice.below(8) > 0 {
      Repair { id, work: Work(1 + dice.below(4)) }
    } else {
      none
    }

    Outage { fault: Fault { part: dice.below(parts), is_covered, relies_on }, repair }
  })
}

// Whether each function works with these repairs done, and then how many of its required backups
// each has. Between two such lists the first difference decides, and more is better.
pub fn tonight(functions: [Function], outages: [Outage], ids: [Int]) -> List<Int> {
  var faults = List<Fault>()
  for id, outage in outages {
    if not ids.has(id) { faults.push(outage.fault) }
  }

  counts = functions.map(function => min(Int(backups.count(function, faults)), function.required))
  counts.map(count => min(count, 0)) + counts
}
