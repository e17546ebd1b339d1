import random
import ./faults { Fault }
import ./plant { Need, Way }
import ./tangles { drawn_functions, drawn_outages, tonight }

test "a quick plan fits, has nothing to spare, and with time for everything does as much" {
  set_time_limit(120s)
  for seed in 0..300 {
    var dice = random.new(seed)
    parts = 5 + dice.below(40)
    functions = drawn_functions(edit dice, 1 + dice.below(6), parts, 6)
    outages = drawn_outages(edit dice, dice.below(40), parts)
    minutes = Size(dice.below(30))
    found = good_enough(functions, outages, minutes)
    ids = found.map(repair => repair.id)
    expect total(found) <= minutes and found.all(repair => outages[repair.id].repair == repair)
    for id in ids {
      without = ids.filter(other => other != id)
      expect tonight(functions, outages, without) < tonight(functions, outages, ids)
    }

    everything = outages.filter_map(outage => outage.repair?.id)
    unhurried = good_enough(functions, outages, 160).map(repair => repair.id)
    expect tonight(functions, outages, unhurried) == tonight(functions, outages, everything)
  }
}

fn function_of(ways: [List<Int>], required: Required) -> Function {
  need = Need { name: "Need", ways: ways.map(parts => Way { role: :backup, parts }) }
  Function { id: 9, name: "F", required, needs: [need] }
}

fn quick(functions: [Function], minutes: Size) -> List<Int> {
  outages = List.filled_by(4, id => Outage {
    fault: Fault { part: id },
    repair: Repair { id, work: 40 - 10 * id },
  })

  good_enough(functions, outages, minutes).map(repair => repair.id).sorted()
}

test "a quick plan takes short repairs, and gets each function working before any has a backup" {
  functions = [function_of([[0], [1], [2]], 1), function_of([[3]], 0)]
  expect quick(functions, 20) == [2] and quick(functions, 50) == [2, 3]
  expect quick(functions, 60) == [1, 2, 3]
}

test "a repair is dropped once a later one does its job" {
  expect quick([function_of([[0], [3]], 0), function_of([[0]], 0)], 60) == [0]
}
