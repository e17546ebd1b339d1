// Equipment as a form holds it. That's by name, since it may be new. But a part can be renamed
// while the form is open, and its old name would then pass for new equipment, with nothing wrong
// with it.
import text_search
import ./plant { Part, PartId, Plant }
import ./words { name_key }

// `meant` is the part that had the name when it was entered.
pub data Mention { name: Text, meant: PartId? = none }

pub fn Mention.of(id: PartId, plant: Plant) -> Mention {
  Mention { name: plant.part_name(id), meant: id }
}

pub fn Mention.is_renamed(self, plant: Plant) -> Bool {
  plant.parts.any(part => part.id == @meant and name_key(part.name) != name_key(@name))
}

// Forms refuse a mention that's renamed. Any other is saved as the part that the crew chose, so
// long as the plant still has that.
pub proof fn the_name_finds_what_was_meant(mention: Mention, id: PartId, was: Plant, now: Plant) {
  require not mention.is_renamed(was) and now.extends(was) and now.is_consistent()
  require now.is_called(id, mention.name)
  claim if mention.meant is some(meant) and was.has_part(meant) { id == meant }
}

// What a field suggests for the words that are in it. Enter takes the first.
pub fn suggestions(typed: Str, except: Str, plant: Plant) -> List<Part> {
  claim every part in result { plant.parts.has(part) }

  // The harm: the crew names one part in full, and gets another.
  claim if plant.has_name(typed) {
    result.first() is some(part) and name_key(part.name) == name_key(typed)
  }

  // Any other part with those words in its name can still be picked.
  claim every part in plant.parts {
    if part.name != except and text_search.contains(part.name, typed) { result.has(part) }
  }

  alike = plant.parts.filter(part => part.name != except and text_search.contains(part.name, typed))
  wanted = name_key(typed)
  named = plant.parts.first_where(part => name_key(part.name) == wanted) else return alike
  [named] + alike.filter(part => part != named)
}

// Whether these words have a comma or a semicolon that may belong to a listed name.
pub fn is_within_a_name(typed: Str, plant: Plant) -> Bool {
  begun = name_key(typed)
  (typed.has(',') or typed.has(';'))
    and plant.parts.any(part => name_key(part.name).starts_with(begun))
}
