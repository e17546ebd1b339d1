// How a function stands against what the crew requires of it, and the words for that.
import ./backups { Backups }
import ./faults { Fault }
import ./plant { PartId, Plant, Required }

pub table Level | label: Str    | tone: Literal {
  lost          | "Not working" | "danger"
  short         | "Short"       | "danger"
  ready         | "Ready"       | "success"
}

pub fn level(count: Backups, required: Required) -> Level {
  claim (result == :ready) == (count >= required)

  if count == backups.lost { :lost } else if count < required { :short } else { :ready }
}

pub table describe(count: Backups) -> Str {
  -1   => "not working"
  0    => "no backup"
  1    => "1 backup"
  2    => "2 backups"
  else => "3+ backups"
}

// What does a part's job, and so could fail next. A covered part is already out, so that's its
// cover.
pub fn serving_name(part: PartId, plant: Plant, faults: [Fault], article: Str = "the") -> Text {
  name = plant.part_name(part)
  if has_cover(part, faults) { "{article} cover for {name}" } else { name }
}

// Covers come last, since "the cover for A or B" would read as if B had one too.
pub fn serving_names(parts: [PartId], plant: Plant, faults: [Fault]) -> List<Text> {
  parts.sorted_by(part => has_cover(part, faults)).map(part => serving_name(part, plant, faults))
}

fn has_cover(part: PartId, faults: [Fault]) -> Bool {
  faults.any(fault => fault.part == part and fault.is_covered)
}

expect level(0, 0) == :ready and level(-1, 0) == :lost and level(1, 2) == :short
