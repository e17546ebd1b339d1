// A function as it's being described. Unlike a Function it may have gaps, and it holds parts by
// name.
import ./plant { Function, FunctionId, Need, Plant, Required, Role, Way, name_key, tidy }

// A row's number tells it from the others while rows are added and removed.
pub data WayRow { key row: Int, role: Role, parts: List<Text> = [], note: Text = "" }
pub data NeedRow { key row: Int, name: Text = "", ways: List<WayRow> = [] }

pub data Outline {
  id: FunctionId? = none,
  name: Text = "",
  required: Required = 1,
  needs: List<NeedRow> = [],
}

pub data Incomplete { message: Text }

pub fn Outline.blank() -> Outline {
  var outline = Outline {}
  outline.add_need()
  outline
}

pub fn Outline.of(function: Function, plant: Plant) -> Outline {
  needs = List.filled_by(function.needs.size, row => need_row(row, function.needs[row], plant))
  Outline { id: function.id, name: function.name, required: function.required, needs }
}

fn need_row(row: Int, need: Need, plant: Plant) -> NeedRow {
  var ways = List<WayRow>()
  for at, way in need.ways {
    ways.push(WayRow {
      row: at,
      role: way.role,
      parts: way.parts.map(part => plant.part_name(part)),
      note: way.note,
    })
  }

  NeedRow { row, name: need.name, ways }
}

pub fn Outline.add_need(edit self) {
  var need = NeedRow { row: (@needs.last()?.row else 0) + 1 }
  need.add_way()
  need.add_way()
  @needs.push(need)
}

pub fn NeedRow.add_way(edit self) {
  @ways.push(WayRow {
    row: (@ways.last()?.row else 0) + 1,
    role: if @ways.is_empty() { :main } else { :backup },
  })
}

// A way that was left wholly blank is dropped. New names become new parts of the plant.
pub fn Outline.build(self, edit plant: Plant) -> Function {
  if @name.is_blank() { fail Incomplete { message: "Name the function." } }
  if plant.functions.any(other => other.id != @id and name_key(other.name) == name_key(@name)) {
    fail Incomplete { message: "There's already a function called “{tidy(@name)}”." }
  }

  if @needs.is_empty() { fail Incomplete { message: "Add something that it needs." } }
  needs = @needs.map(need => need.build(edit plant))
  Function { id: @id else plant.new_id(), name: tidy(@name), required: @required, needs }
}

fn NeedRow.build(self, edit plant: Plant) -> Need {
  if @name.is_blank() {
    fail Incomplete { message: "Name each need, such as Power or Drive." }
  }

  filled = @ways.filter(way => not way.parts.is_empty() or not way.note.is_blank())
  if filled.is_empty() or filled.any(way => way.parts.is_empty()) {
    fail Incomplete { message: "List the equipment for each way to meet “{tidy(@name)}”." }
  }

  ways = filled.map(way => Way {
    role: way.role,
    parts: way.parts.map(name => plant.find_or_add_part(name)),
    note: tidy(way.note),
  })

  Need { name: tidy(@name), ways }
}

pub fn Outline.save_in(self, edit plant: Plant) {
  function = @build(edit plant)
  match plant.functions.find_where(other => other.id == function.id) {
    some(at) => plant.functions[at] = function
    none => plant.functions.push(function)
  }
}
