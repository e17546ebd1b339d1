import ./plant { Role }

const grid = 1
const generator = 2
const battery = 3
const switch = 4
const motor = 5
const crank = 6

fn need_of(ways: [List<PartId>]) -> Need {
  Need { name: "Need", ways: ways.map(parts => Way { role: Role.main, parts }) }
}

fn function_of(needs: [Need]) -> Function { Function { id: 1, name: "Close", required: 1, needs } }

fn power() -> Need { need_of([[grid, switch], [generator, switch], [battery]]) }

fn broken(parts: [PartId]) -> List<Fault> { parts.map(part => Fault { part }) }

fn covered(part: PartId, relies_on: [PartId]) -> Fault {
  Fault { part, is_covered: true, relies_on }
}

test "two ways that share a part don't back each other up" {
  dome = function_of([power()])
  expect count(dome, []) == 1
  expect count(dome, broken([grid])) == 1
  expect count(dome, broken([battery])) == 0
  expect critical_parts(dome, broken([battery])) == [switch]
}

test "a function is as weak as its weakest need" {
  dome = function_of([power(), need_of([[motor], [crank]])])
  expect critical_parts(dome, []).is_empty()
  expect count(dome, broken([crank])) == 0
  expect critical_parts(dome, broken([crank])) == [motor]
  expect count(dome, broken([crank, motor])) == lost
  expect critical_parts(dome, broken([crank, motor])).is_empty()
}

test "a measure is a backup only if it doesn't lean on the way that it backs up" {
  drive = function_of([need_of([[motor], [crank]])])
  expect count(drive, [covered(crank, [battery])]) == 1
  expect count(drive, [covered(crank, [motor])]) == 0
  expect critical_parts(drive, [covered(crank, [battery]), Fault { part: motor }])
    == [crank, battery]
}

test "measures can't vouch for each other, or for a part's other fault" {
  drive = function_of([need_of([[motor], [crank]])])
  expect count(drive, [covered(crank, [motor]), covered(motor, [crank])]) == lost
  expect count(drive, [covered(crank, []), Fault { part: crank }]) == 0
}

test "the count stops at three" {
  expect count(function_of([need_of([[1], [2], [3]])]), []) == 2
  expect count(function_of([need_of([[1], [2], [3], [4], [5]])]), []) == 3
}
