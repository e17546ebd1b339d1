// What it means for a row to be accounted for, in the claims about judging and loading a list.
part of list_review

// The logbook has the slip's defect, and it's open.
pub spec fn is_on_record(slip: Slip, site: Observatory) -> Bool {
  any defect in site.logbook.defects { defect.is_open() and is_record_of(slip, defect, site.plant) }
}

// The defect is on the slip's equipment. It has the slip's ticket, or else it's open and in the
// same words.
pub spec fn is_record_of(slip: Slip, defect: Defect, plant: Plant) -> Bool {
  opaque
  slip.is_filed_as(defect, plant)
    or (plant.is_called(defect.report.part, slip.equipment.name)
      and if slip.ticket.is_empty() {
        defect.is_open() and name_key(defect.report.title) == name_key(slip.title)
      } else {
        defect.report.ticket == slip.ticket
          or text_search.equals_no_case(defect.report.ticket, slip.ticket)
      })
}

// A finding that lets a row be loaded has a record behind it.
spec fn is_borne_out(finding: Finding, slip: Slip, site: Observatory) -> Bool {
  match finding {
    :fresh | :known => is_on_record(slip, site)
    :marked_done(id, _) =>
      site.logbook.defects.get(id) is some(defect) and is_record_of(slip, defect, site.plant)
    else => true
  }
}

proof fn records_are_kept(finding: Finding, slip: Slip, was: Observatory, now: Observatory) {
  require now.extends(was) and is_borne_out(finding, slip, was)
  claim is_borne_out(finding, slip, now)
}

// The plant has the equipment that the slip stands for, or the crew has said that it's new.
pub spec fn is_vouched_for(slip: Slip, matches: Matches, plant: Plant) -> Bool {
  plant.has_name(with_match(slip, matches).equipment.name)
    or (matches.get(name_key(slip.equipment.name)) is some(chosen)
      and name_key(chosen) == name_key(slip.equipment.name))
}

pub spec fn gives_each_defect_its_own_ticket(rows: [Row]) -> Bool {
  opaque
  every at, row in rows {
    every earlier in rows[..at] { not are_at_odds(earlier.slip, row.slip) }
  }
}
