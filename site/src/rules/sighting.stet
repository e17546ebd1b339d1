// A defect as the crew saw it when they pressed a button. Its id alone won't do, since another tab
// may correct the defect, or undo its report and give the id to another. That goes for its part's
// id too, so the part's name is kept.
import ./defects { Defect }
import ./logbook { DefectId, Logbook }
import ./observatory { Observatory }
import ./plant { Plant }
import ./words { name_key }

pub data Sighting { id: DefectId, defect: Defect, equipment: Text }

pub fn Sighting.of(id: DefectId, defect: Defect, plant: Plant) -> Sighting {
  Sighting { id, defect, equipment: plant.part_name(defect.report.part) }
}

// The observatory has this very defect, though its estimate may have changed.
pub spec fn Sighting.is_true_of(self, site: Observatory) -> Bool {
  site.logbook.defects.get(@id) is some(now)
    and Defect { ..now, work_left: @defect.work_left, not_before: @defect.not_before } == @defect
    and name_key(site.plant.part_name(now.report.part)) == name_key(@equipment)
}

pub fn Sighting.is_outdated(self, book: Logbook, plant: Plant) -> Bool {
  now = book.defects.get(@id) else return true
  now.without_estimate() != @defect.without_estimate()
    or name_key(plant.part_name(now.report.part)) != name_key(@equipment)
}
