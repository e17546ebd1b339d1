// A defect as the crew saw it, when they sent a cover or opened the list for a batch. Its id alone
// won't do, since another tab may correct the defect, or undo its report and give the id to
// another.
//
// Neither a cover nor a batch is saved on a defect that `has_changed`. They differ over the name of
// its equipment. A cover is also refused if that `is_renamed`, since the part's id may have been
// given to another too. A batch goes by the id alone, and tests the deferral afresh.
import ./defects { Defect }
import ./logbook { DefectId, Logbook }
import ./observatory { Observatory }
import ./plant { Plant }
import ./words { name_key }

pub data Sighting { id: DefectId, defect: Defect, equipment: Text }

pub fn Sighting.of(id: DefectId, defect: Defect, plant: Plant) -> Sighting {
  Sighting { id, defect, equipment: plant.part_name(defect.report.part) }
}

// The logbook has this defect as it was seen, though its estimate may have changed.
pub spec fn Sighting.is_recorded_in(self, book: Logbook) -> Bool {
  book.defects.get(@id) is some(now)
    and Defect { ..now, work_left: @defect.work_left, not_before: @defect.not_before } == @defect
}

// And its equipment still has the name that was seen.
pub spec fn Sighting.is_true_of(self, site: Observatory) -> Bool {
  @is_recorded_in(site.logbook)
    and name_key(site.plant.part_name(@defect.report.part)) == name_key(@equipment)
}

// The defect as it is now, if it still has the report that was seen.
pub fn Sighting.find_in(self, book: Logbook) -> read Defect? {
  if book.defects.get(@id) is some(now) and now.report == @defect.report { now } else { none }
}

pub fn Sighting.has_changed(self, book: Logbook) -> Bool {
  claim result == not @is_recorded_in(book)

  now = book.defects.get(@id) else return true
  now.without_estimate() != @defect.without_estimate()
}

pub fn Sighting.is_renamed(self, plant: Plant) -> Bool {
  name_key(plant.part_name(@defect.report.part)) != name_key(@equipment)
}
