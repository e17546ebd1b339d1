import random
import ./faults { Fault }
import ./plant { Need, Way }
import ./tangles { drawn_functions, drawn_outages, tonight }

// Tries every set that fits. The best leaves the functions in the best state tonight, and a tie
// goes to less work, then fewer repairs, then the earliest defect.
fn best_by_trying_all(functions: [Function], outages: [Outage], minutes: Int) -> List<Int> {
  var sets: List<List<Repair>> = [[]]
  for repair in outages.filter_map(outage => outage.repair) {
    sets += sets.map(set => set + [repair])
  }

  ranked = sets.filter(set => set.sum(repair => Int(repair.work)) <= minutes).map(set => {
    ids = set.map(repair => repair.id)
    state = tonight(functions, outages, ids).map(count => -count)
    (state, set.sum(repair => Int(repair.work)), set.size, ids)
  })

  (ranked.min() else panic("the empty set fits")).3
}

test "the search finds what trying every set does" {
  set_time_limit(120s)
  for seed in 0..1500 {
    var dice = random.new(seed)
    parts = 3 + dice.below(8)
    functions = drawn_functions(edit dice, dice.below(5), parts, 5)
    outages = drawn_outages(edit dice, dice.below(9), parts)
    minutes = Size(dice.below(14))
    found = best(functions, outages, minutes).map(repair => repair.id).sorted()
    expect (seed, found) == (seed, best_by_trying_all(functions, outages, minutes))
  }
}

// A function that works once any one of these groups of defects is repaired.
fn chosen_among(ways: [List<Int>], work: [Int]) -> List<Int> {
  need = Need { name: "Need", ways: ways.map(parts => Way { role: :backup, parts }) }
  outages = List.filled_by(work.size, id => Outage {
    fault: Fault { part: id },
    repair: Repair { id, work: work[id] },
  })

  best([Function { id: 9, name: "F", required: 0, needs: [need] }], outages, 60)
    .map(repair => repair.id)
    .sorted()
}

test "a tie goes to less work, then fewer repairs, then the earliest defect" {
  expect chosen_among([[0], [1, 2]], [30, 10, 10]) == [1, 2]
  expect chosen_among([[0, 1], [2]], [10, 10, 20]) == [2]
  expect chosen_among([[1, 2], [0, 3]], [10, 10, 10, 10]) == [0, 3]
  expect chosen_among([[0, 3], [0, 2]], [10, 10, 10, 10]) == [0, 2]
}
