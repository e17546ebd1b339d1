// Everything that the crew keeps.
import json { Json }
import ./days { Day }
import ./defects { Decision }
import ./logbook { DefectId, Logbook }
import ./plant { Plant }

// The day crew's own words in the handover. They're for one night only.
pub data Note { night: Day, text: Text = "", author: Text = "" }

pub data Observatory {
  name: Text,
  plant: Plant = Plant {},
  logbook: Logbook = Logbook(),
  note: Note? = none,
  // Only the example's calendar can be moved on, to watch deferrals expire.
  is_example: Bool = false,
  days_skipped: Size = 0,
}

pub Note is Json
pub Observatory is Json

pub fn Observatory.decide(edit self, id: DefectId, decision: Decision, today: Day) {
  @logbook.decide(id, decision, @plant.functions, today)
}
