// What the observatory's vital functions depend on. A function has several needs, each of which can
// be met in one or more ways, and a way takes all of its parts. Ways may share parts.
import json { Json }

pub const most_backups = 3

pub type PartId = Int
pub type FunctionId = Int
pub type Required = Int where 0 <= it <= most_backups

pub table Role | label: Str {
  main         | "Main"
  backup       | "Backup"
  spare        | "Spare"
}

// The note tells the night operator how to switch to this way.
pub data Way { role: Role, parts: List<PartId>, note: Text = "" } where parts.size > 0
pub data Need { name: Text, ways: List<Way> } where ways.size > 0

pub data Function { key id: FunctionId, name: Text, required: Required, needs: List<Need> }
  where needs.size > 0

pub Role is Json
pub Way is Json
pub Need is Json
pub Function is Json

pub fn Need.uses(self, part: PartId) -> Bool { @ways.any(way => way.parts.has(part)) }

pub fn Function.uses(self, part: PartId) -> Bool { @needs.any(need => need.uses(part)) }
