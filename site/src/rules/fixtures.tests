// A small observatory for tests. The dome has two motors and three sources of power, two of which
// share a switch. The camera has two coolers, and nothing depends on the kettle.
import json
import random
import ./days { Day }
import ./defects { Decision, Measure, Report }
import ./intake { Slip }
import ./logbook { Logbook }
import ./mentions { Mention }
import ./observatory { Observatory }
import ./plant { Function, Need, Part, PartId, Plant, Required, Way }

pub const today: Day = 20_826  // Friday 8 January 2027.

pub const motor = 0
pub const crank = 1
pub const grid = 2
pub const generator = 3
pub const battery = 4
pub const switch = 5
pub const cooler = 6
pub const spare_cooler = 7
pub const kettle = 8

// Only measures rely on these.
pub const hoist = 9
pub const rope = 10

fn need_of(name: Str, ways: [List<PartId>]) -> Need {
  Need { name, ways: ways.map(parts => Way { role: :backup, parts }) }
}

pub fn dome() -> Function {
  drive = need_of("Drive", [[motor], [crank]])
  power = need_of("Power", [[grid, switch], [generator, switch], [battery]])
  Function { id: 0, name: "Close the dome", required: 1, needs: [drive, power] }
}

pub fn camera() -> Function {
  Function {
    id: 1,
    name: "Cool the camera",
    required: 1,
    needs: [need_of("Cold", [[cooler], [spare_cooler]])],
  }
}

pub fn functions() -> List<Function> { [dome(), camera()] }

// A logbook with a new defect in each of these parts, in order.
pub fn logbook_of(parts: [PartId]) -> Logbook {
  var book = Logbook()
  for id, part in parts {
    book.report(Report { ticket: "D-{id}", title: "Fault {id}", part, date: today - 3 })
  }

  book
}

// The parts are named P0 to P8. A third function shares some of them, and has three backups.
pub fn plant_requiring(required: Required) -> Plant {
  lines = need_of("Line", [[grid, switch], [battery], [crank], [cooler]])
  help = Function { id: 2, name: "Call for help", required, needs: [lines] }
  Plant {
    parts: List.filled_by(9, id => Part { id, name: "P{id}" }),
    functions: (functions() + [help]).map(function => Function { ..function, required }),
    next_id: 9,
  }
}

// Reports a defect with no ticket. The equipment may be new.
pub fn file_report(edit site: Observatory, equipment: Str, title: Str, day: Day) {
  Slip { equipment: Mention { name: equipment }, title, date: days.date(day) }.file_in(edit site)
}

// Puts a decision in the logbook unchecked, as saved data may have it. That can hold a measure
// which relies on nothing.
pub fn inherit(edit book: Logbook, id: Int, decision: Decision, day: Day) {
  var defects = copy book.defects
  defects[id] = defects[id].after(decision, day)
  book = json.decode<Logbook>("\{\"defects\":{json.encode(defects)}}")
}

// A logbook of up to seven open defects. Some are deferred, and some have a measure that lasts up
// to nine nights. The deferrals aren't tested, so any mixture can come up.
pub fn drawn_logbook(edit dice: random.Rng, day: Day) -> Logbook {
  var book = logbook_of(List.filled_by(1 + dice.below(7), _ => dice.below(9)))
  for id in 0..book.defects.size {
    relies_on = List.filled_by(dice.below(3), _ => dice.below(9))
    measure = Measure { what: "Rope", relies_on, until: day + 1 + dice.below(9) }
    match dice.below(4) {
      0 => book.decide(id, :defer(day + 9, "Later"), [], day)
      1 => inherit(edit book, id, :cover(measure), day)
      2 if id % 2 == 0 => inherit(edit book, id, :record_measure(measure), day)
      else => {}
    }
  }

  book
}
