// A small observatory for tests. The dome has two motors and three sources of power, two of which
// share a switch. The camera has two coolers, and nothing depends on the kettle.
import ./days { Day }
import ./defects { Report }
import ./logbook { Logbook }
import ./plant { Function, Need, PartId, Way }

pub const today: Day = 20_826  // Friday 8 January 2027.

pub const motor = 0
pub const crank = 1
pub const grid = 2
pub const generator = 3
pub const battery = 4
pub const switch = 5
pub const cooler = 6
pub const spare_cooler = 7
pub const kettle = 8

fn need_of(name: Str, ways: [List<PartId>]) -> Need {
  Need { name, ways: ways.map(parts => Way { role: :backup, parts }) }
}

pub fn dome() -> Function {
  drive = need_of("Drive", [[motor], [crank]])
  power = need_of("Power", [[grid, switch], [generator, switch], [battery]])
  Function { id: 0, name: "Close the dome", required: 1, needs: [drive, power] }
}

pub fn camera() -> Function {
  Function {
    id: 1,
    name: "Cool the camera",
    required: 1,
    needs: [need_of("Cold", [[cooler], [spare_cooler]])],
  }
}

pub fn functions() -> List<Function> { [dome(), camera()] }

// A logbook with a new defect in each of these parts, in order.
pub fn logbook_of(parts: [PartId]) -> Logbook {
  var book = Logbook()
  for id, part in parts {
    book.report(Report { ticket: "D-{id}", title: "Fault {id}", part, date: today - 3 })
  }

  book
}
