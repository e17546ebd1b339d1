// What the observatory's vital functions depend on. A function has several needs, each of which can
// be met in one or more ways, and a way takes all of its parts. Ways may share parts.
import json { Json }
import ./words { in_words, name_key, quoted, tidy, tidying_keeps_the_key }

pub const most_backups = 3

pub type PartId = Int
pub type FunctionId = Int
pub type Required = Int where 0 <= it <= most_backups

pub table Role | label: Str {
  main         | "Main"
  backup       | "Backup"
  spare        | "Spare"
}

// The note tells the night operator how to switch to this way.
pub data Way { role: Role, parts: List<PartId>, note: Text = "" } where parts.size > 0
pub data Need { name: Text, ways: List<Way> } where ways.size > 0

// The restriction, unless it's blank, is the operator's order for a night when the function is
// short.
pub data Function {
  key id: FunctionId,
  name: Text,
  required: Required,
  needs: List<Need>,
  restriction: Text = "",
} where needs.size > 0

pub Role is Json
pub Way is Json
pub Need is Json
pub Function is Json

pub fn Need.uses(self, part: PartId) -> Bool { @ways.any(way => way.parts.has(part)) }

pub fn Function.uses(self, part: PartId) -> Bool { @needs.any(need => need.uses(part)) }

// As in: “Close the dome” and “Call for help”.
pub fn quoted_names(functions: [Function]) -> Text {
  in_words(quoted(functions.map(function => function.name)))
}

pub data Part { key id: PartId, name: Text }

// A plant never uses an id twice, so an old defect can't come to stand for a new part. But Undo and
// a restored copy replace the whole plant, so a form can't rely on an id alone.
pub data Plant { parts: List<Part> = [], functions: List<Function> = [], next_id: Int = 0 }

pub Part is Json
pub Plant is Json

pub spec fn Plant.has_part(self, id: PartId) -> Bool {
  any part in @parts { part.id == id }
}

// An id or a name stands for just one thing, and a function only uses equipment that's listed.
// Otherwise a defect could be reported against one part while a function counted on its twin.
pub spec fn Plant.is_consistent(self) -> Bool {
  (every at, part in @parts {
    part.id < @next_id and every earlier in 0..at {
      @parts[earlier].id != part.id and name_key(@parts[earlier].name) != name_key(part.name)
    }
  })
    and every at, function in @functions {
      function.id < @next_id
        and not @has_part(function.id)
        and (every earlier in 0..at { @functions[earlier].id != function.id })
        and every need in function.needs { @lists_parts_for(need) }
    }
}

pub spec fn Plant.lists_parts_for(self, need: Need) -> Bool {
  every way in need.ways {
    every part in way.parts { @has_part(part) }
  }
}

pub fn Plant.part_name(self, id: PartId) -> Text {
  @parts.first_where(part => part.id == id)?.name else "Unknown equipment"
}

pub spec fn Plant.is_called(self, id: PartId, name: Str) -> Bool {
  any part in @parts { part.id == id and name_key(part.name) == name_key(name) }
}

pub spec fn Plant.has_name(self, name: Str) -> Bool {
  any part in @parts { name_key(part.name) == name_key(name) }
}

pub fn Plant.find_part(self, name: Str) -> PartId? {
  claim if result is some(id) { @is_called(id, name) } else { not @has_name(name) }

  wanted = name_key(name)
  @parts.first_where(part => name_key(part.name) == wanted)?.id
}

// Nothing has changed, except that parts may have been added.
pub spec fn Plant.extends(self, was: Plant) -> Bool {
  @functions == was.functions
    and @parts.size >= was.parts.size
    and @parts[..was.parts.size] == was.parts
}

pub fn Plant.find_or_add_part(edit self, name: Str) -> PartId {
  claim @is_called(result, name) and @extends(old self)
  claim if (old self).has_name(name) { identical(self, old self) }
  claim if (old self).is_consistent() { @is_consistent() }

  if @find_part(name) is some(id) { return id }
  id = @new_id()
  @parts.push(Part { id, name: tidy(name) })
  id
}

pub fn Plant.find_or_add_parts(edit self, names: [Text]) -> List<PartId> {
  claim result.size == names.size and every at, id in result { @is_called(id, names[at]) }
  claim @extends(old self)
  claim if (old self).is_consistent() { @is_consistent() }

  var ids = List<PartId>()
  for name in names { ids.push(@find_or_add_part(name)) }

  ids
}

// Returns false if the name is blank or is another part's, or if the part is no longer as shown.
pub fn Plant.rename_part(edit self, shown: Part, name: Str) -> Bool {
  claim if (old self).is_consistent() {
    result
      == (old @parts.has(shown)
        and not name.is_blank()
        and every other in old @parts { other == shown or name_key(other.name) != name_key(name) })
  }

  claim every at, was in old @parts {
    @parts[at].name == if result and was == shown { tidy(name) } else { was.name }
  }

  claim @functions == old @functions
    and @parts.map(part => part.id) == old @parts.map(part => part.id)
  claim if (old self).is_consistent() { @is_consistent() }

  if name.is_blank() or not @parts.has(shown) { return false }
  if @find_part(name) is some(other) and other != shown.id { return false }
  proof tidying_keeps_the_key(name)
  for edit part in @parts {
    if part == shown { part.name = tidy(name) }
  }

  true
}

// The order of the functions is their priority. This puts one just above another, or else last.
// Nothing happens if either of them has gone.
pub fn Plant.move_function(edit self, id: FunctionId, above: FunctionId?) {
  claim is_permutation(@functions, old @functions)
  claim self == Plant { ..old self, functions: @functions }
  claim if (old self).is_consistent() { @is_consistent() }

  from = @functions.find_where(function => function.id == id) else return
  gap = match above {
    some(next) => @functions.find_where(function => function.id == next) else return
    none => @functions.size
  }

  for at in from + 1..gap { @functions.swap(at - 1, at) }
  for at in reverse gap..from { @functions.swap(at, at + 1) }
}

pub fn Plant.new_id(edit self) -> Int {
  @next_id += 1
  @next_id - 1
}

test "a part is found however its name is typed" {
  var plant = Plant {}
  id = plant.find_or_add_part(" Cúpula  motor ")
  expect plant.find_or_add_part("cupula MOTOR") == id and plant.part_name(id) == "Cúpula motor"
  expect plant.find_or_add_part("Cúpula motor 2") != id
}

test "a function moves to just above another, and the rest keep their order" {
  needs: List<Need> = [Need { name: "Power", ways: [Way { role: :main, parts: [9] }] }]
  var plant = Plant {
    functions: List.filled_by(4, id => Function { id, name: "F", required: 1, needs }),
  }

  (id, above, order) = each(
    (3, some(1), "0312"),
    (0, some(3), "1203"),
    (1, none, "0231"),
    (1, some(1), "0123"),
    (1, some(2), "0123"),
    (1, some(7), "0123"),
    (7, some(1), "0123"),
  )
  plant.move_function(id, above)
  expect plant.functions.map(function => "{function.id}").join("") == order
}
