// Everything that the crew keeps.
import json { Json }
import ./changes
import ./days { Day }
import ./defects { Decision, Defect }
import ./hours { WorkEnd }
import ./logbook { DefectId, Logbook }
import ./plant { Function, PartId, Plant }

// The day crew's own words in the handover. They're for one night only.
pub data Note { night: Day, text: Text = "", author: Text = "" }

pub type DaysSkipped = Int where 0 <= it <= 9999

pub data Observatory {
  name: Text,
  plant: Plant,
  logbook: Logbook,
  note: Note? = none,
  work_ends: WorkEnd? = none,
  // Only the example's calendar can be moved on, to watch deferrals expire.
  is_example: Bool = false,
  days_skipped: DaysSkipped = 0,
}

pub Note is Json
pub Observatory is Json

pub fn Observatory.new(name: Str, plant: Plant = Plant {}) -> Observatory {
  Observatory { name, plant, logbook: Logbook() }
}

// What the page keeps true of everything that it saves, and asks of a copy that it restores.
pub spec fn Observatory.is_consistent(self) -> Bool {
  @plant.is_consistent()
    and @logbook.is_consistent()
    and (every defect in @logbook.defects { defect.is_about_parts_of(@plant) })
    and (@is_example or @days_skipped == 0)
}

// Nothing has changed, except that parts and new defects may have been added.
pub spec fn Observatory.extends(self, was: Observatory) -> Bool {
  self == Observatory { ..was, plant: @plant, logbook: @logbook }
    and @plant.extends(was.plant)
    and @logbook.defects.size >= was.logbook.defects.size
    and every id, defect in @logbook.defects {
      defect == (was.logbook.defects.get(id) else Defect { report: defect.report })
    }
}

pub fn Observatory.decide(edit self, id: DefectId, decision: Decision, today: Day) {
  claim identical(self, Observatory { ..old self, logbook: @logbook })
  claim changes.keeps_every_history(old self, self)
  claim changes.defers_only_safely(old self, self, today)
  claim if succeeds { changes.decides_only(id, decision, old self, self, today) }
  claim if succeeds and decision == :mark_done {
    changes.closes_only(id, old self, self, today)
  } else {
    changes.closes_nothing(old self, self)
  }

  claim if (old self).is_consistent() and decision.is_about_parts_of(@plant) { @is_consistent() }

  @logbook.decide(id, decision, @plant.functions, today)
}

pub fn Observatory.name_of(self, id: DefectId) -> Text {
  report = @logbook.defects[id].report
  "{report.ticket}, {@plant.part_name(report.part)}"
}

pub fn Observatory.refers_to(self, part: PartId) -> Bool {
  @plant.functions.any(function => function.uses(part))
    or @logbook.defects.any(
      defect => defect.report.part == part or (defect.measure?.relies_on.has(part) else false)
    )
}

pub fn Observatory.remove_part(edit self, id: PartId) {
  claim every part in old @plant.parts {
    @plant.parts.has(part) == (part.id != id or (old self).refers_to(id))
  }

  claim self == Observatory { ..old self, plant: Plant { ..old @plant, parts: @plant.parts } }
  claim if (old self).is_consistent() { @is_consistent() }

  if not @refers_to(id) { @plant.parts.retain(part => part.id != id) }
}

// Returns false if the plant no longer has the function, just as it's given.
pub fn Observatory.remove_function(edit self, function: Function) -> Bool {
  claim result == old @plant.functions.has(function)
  claim every other in old @plant.functions { @plant.functions.has(other) == (other != function) }
  claim self
    == Observatory { ..old self, plant: Plant { ..old @plant, functions: @plant.functions } }
  claim if (old self).is_consistent() { @is_consistent() }

  is_there = @plant.functions.has(function)
  @plant.functions.retain(other => other != function)
  is_there
}

pub fn Observatory.skip_a_day(edit self) {
  if @is_example {
    @days_skipped = DaysSkipped.of(@days_skipped + 1) else @days_skipped
  }
}
