// A function as it's being described. Unlike a Function it may have gaps, and it holds parts by
// name.
import ./logbook { Refusal }
import ./mentions { Mention }
import ./plant { Function, Need, Plant, Required, Role, Way }
import ./words { name_key, tidy }

// A row's number tells it from the others while rows are added and removed.
pub data WayRow { key row: Int, role: Role, parts: List<Mention> = [], note: Text = "" }
pub data NeedRow { key row: Int, name: Text = "", ways: List<WayRow> = [] }

pub data Outline {
  // The function as it was when the editor opened, unless it's a new one.
  original: Function? = none,
  name: Text = "",
  required: Required = 1,
  needs: List<NeedRow> = [],
  restriction: Text = "",
}

pub data Incomplete { message: Text }

pub fn Outline.blank() -> Outline {
  var outline = Outline {}
  outline.add_need()
  outline
}

pub fn Outline.of(function: Function, plant: Plant) -> Outline {
  needs = List.filled_by(function.needs.size, row => need_row(row, function.needs[row], plant))
  Outline {
    original: function,
    name: function.name,
    required: function.required,
    needs,
    restriction: function.restriction,
  }
}

fn need_row(row: Int, need: Need, plant: Plant) -> NeedRow {
  var ways = List<WayRow>()
  for at, way in need.ways {
    ways.push(WayRow {
      row: at,
      role: way.role,
      parts: way.parts.map(part => Mention.of(part, plant)),
      note: way.note,
    })
  }

  NeedRow { row, name: need.name, ways }
}

pub fn Outline.add_need(edit self) {
  var need = NeedRow { row: (@needs.last()?.row else 0) + 1 }
  need.add_way()
  need.add_way()
  @needs.push(need)
}

pub fn NeedRow.add_way(edit self) {
  @ways.push(WayRow {
    row: (@ways.last()?.row else 0) + 1,
    role: if @ways.is_empty() { :main } else { :backup },
  })
}

pub fn Outline.mentions(self) -> List<Mention> {
  @needs.flat_map(need => need.ways.flat_map(way => way.parts))
}

// A way that was left wholly blank is dropped. New names become new parts of the plant.
pub fn Outline.build(self, edit plant: Plant) -> Function {
  claim plant.extends(old plant)
  claim if (old plant).is_consistent() { plant.is_consistent() }
  claim if succeeds {
    @describes(result, plant) and not @has_renamed_part(old plant)
  }

  claim if succeeds and (old plant).is_consistent() {
    result.id < plant.next_id and not plant.has_part(result.id)
  }

  claim if succeeds and (old plant).is_consistent() {
    every other in plant.functions { (other.id == result.id) == (other == @original) }
  }

  if @name.is_blank() { fail Incomplete { message: "Name the function." } }
  if @clash_in(plant) is some(message) { fail Incomplete { message } }

  if @has_renamed_part(plant) { fail Incomplete { message: Refusal.renamed.message } }
  if @needs.is_empty() { fail Incomplete { message: "Add something that it needs." } }
  var needs = List<Need>()
  for at, need in @needs {
    invariant if (old plant).is_consistent() { plant.is_consistent() }
    invariant needs.size == at
      and every done, built in needs { @needs[done].describes(built, plant) }

    needs.push(need.build(edit plant))
  }

  // Another tab may have changed or deleted the function, or given its id to another.
  id = plant.functions.first_where(other => other == @original)?.id else plant.new_id()
  Function { id, name: tidy(@name), required: @required, needs, restriction: tidy(@restriction) }
}

fn Outline.clash_in(self, plant: Plant) -> Text? {
  namesake = try plant.functions.first_where(
    other => other != @original and name_key(other.name) == name_key(@name)
  )
  if namesake.id == @original?.id {
    "Another tab has changed “{namesake.name}”. Cancel to see that, or save this under another name."
  } else {
    "There's already a function called “{tidy(@name)}”."
  }
}

fn Outline.has_renamed_part(self, plant: Plant) -> Bool {
  @needs.any(need => need.ways.any(way => way.parts.any(part => part.is_renamed(plant))))
}

// The function has the required backups, the restriction, and each need, way and part, that the
// crew described.
spec fn Outline.describes(self, function: Function, plant: Plant) -> Bool {
  function.required == @required
    and function.restriction == tidy(@restriction)
    and function.needs.size == @needs.size
    and every at, need in function.needs { @needs[at].describes(need, plant) }
}

spec fn NeedRow.describes(self, need: Need, plant: Plant) -> Bool {
  rows = @ways.filter(way => way.parts.size > 0)
  need.ways.size == rows.size and every at, way in need.ways { rows[at].describes(way, plant) }
}

spec fn WayRow.describes(self, way: Way, plant: Plant) -> Bool {
  way.parts.size == @parts.size
    and every at, part in way.parts { plant.is_called(part, @parts[at].name) }
}

fn NeedRow.build(self, edit plant: Plant) -> Need {
  claim plant.extends(old plant)
  claim if (old plant).is_consistent() { plant.is_consistent() }
  claim if succeeds { @describes(result, plant) }

  if @name.is_blank() {
    fail Incomplete { message: "Name each need, such as Power or Drive." }
  }

  filled = @ways.filter(way => way.parts.size > 0)
  if filled.is_empty() or @ways.any(way => way.parts.is_empty() and not way.note.is_blank()) {
    fail Incomplete { message: "List the equipment for each way to meet “{tidy(@name)}”." }
  }

  var ways = List<Way>()
  for at, way in filled {
    invariant ways.size == at and every done, built in ways { filled[done].describes(built, plant) }

    ways.push(Way {
      role: way.role,
      parts: plant.find_or_add_parts(way.parts.map(part => part.name)),
      note: tidy(way.note),
    })
  }

  Need { name: tidy(@name), ways }
}

pub fn Outline.save_in(self, edit plant: Plant) {
  claim every part in (old plant).parts { plant.parts.has(part) }
  claim if (old plant).is_consistent() { plant.is_consistent() }
  claim if succeeds {
    not @has_renamed_part(old plant)
      and any function in plant.functions { @describes(function, plant) }
  }

  // The harm: saving one function overwrites another, or a version that the editor never showed,
  // which then objects to no deferral.
  claim if (old plant).is_consistent() {
    every other in (old plant).functions { other == @original or plant.functions.has(other) }
  }

  function = @build(edit plant)
  match plant.functions.find_where(other => other.id == function.id) {
    some(at) => plant.functions[at] = function
    none => plant.functions.push(function)
  }
}
