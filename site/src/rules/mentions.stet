// Equipment as a form holds it. That's by name, since it may be new. But a part can be renamed
// while the form is open, and its old name would then pass for new equipment, with nothing wrong
// with it.
import ./plant { PartId, Plant, name_key }

// `meant` is the part that had the name when it was entered.
pub data Mention { name: Text, meant: PartId? = none }

pub fn Mention.of(id: PartId, plant: Plant) -> Mention {
  Mention { name: plant.part_name(id), meant: id }
}

pub fn Mention.is_renamed(self, plant: Plant) -> Bool {
  plant.parts.any(part => part.id == @meant and name_key(part.name) != name_key(@name))
}

// Forms refuse a mention that's renamed. Any other is saved as the part that the crew chose, so
// long as the plant still has that.
pub proof fn the_name_finds_what_was_meant(mention: Mention, id: PartId, was: Plant, now: Plant) {
  require not mention.is_renamed(was) and now.extends(was) and now.is_consistent()
  require now.is_called(id, mention.name)
  claim if mention.meant is some(meant) and was.has_part(meant) { id == meant }
}
