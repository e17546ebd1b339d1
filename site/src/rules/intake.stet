// A defect as someone writes it down, before it's in the logbook.
import text_search
import time
import ./days { Day }
import ./defects { Decision, Defect, Report }
import ./logbook { DefectId, Logbook, Refusal }
import ./mentions { Mention }
import ./observatory { Observatory }
import ./plant { PartId, Plant }
import ./words { tidy }

// The ticket may be left blank.
pub data Slip {
  ticket: Text = "",
  equipment: Mention = Mention { name: "" },
  title: Text = "",
  date: time.Date?,
}

pub fn Slip.of(defect: Defect, plant: Plant) -> Slip {
  report = defect.report
  Slip {
    ticket: report.ticket,
    equipment: Mention.of(report.part, plant),
    title: report.title,
    date: days.date(report.date),
  }
}

pub fn Slip.correction(self, edit plant: Plant) -> Decision {
  claim plant.extends(old plant)
  claim if (old plant).is_consistent() { plant.is_consistent() }
  claim fails == @equipment.is_renamed(old plant)
  claim if succeeds {
    result is :correct(_, part) and plant.is_called(part, @equipment.name)
  }

  if @equipment.is_renamed(plant) { fail Refusal.renamed }
  :correct(tidy(@title), plant.find_or_add_part(@equipment.name))
}

pub fn Slip.problem(self, today: Day) -> Str? {
  if @equipment.name.is_blank() { return "Say which equipment is out." }
  if @title.is_blank() { return "Say what's wrong with it." }
  date = @date else return "Give the date it was reported, as in 2027-01-08."

  // Before 08:00 the calendar is a day ahead of the working day.
  if date.day_number() > today + 1 { "The date it was reported is in the future." } else { none }
}

pub spec fn Slip.is_filed_as(self, defect: Defect, plant: Plant) -> Bool {
  defect == Defect { report: defect.report }
    and plant.is_called(defect.report.part, @equipment.name)
    and defect.report.title == tidy(@title)
    and @date?.day_number() == defect.report.date
    and (@ticket.is_blank() or defect.report.ticket == tidy(@ticket))
}

// If the slip has no ticket, it's given one that isn't in the logbook or in `reserved`.
pub fn Slip.file_in(self, edit site: Observatory, reserved: [Text] = []) -> ignorable DefectId {
  claim site.extends(old site)
  claim if (old site).is_consistent() { site.is_consistent() }
  claim if (old site).plant.has_name(@equipment.name) { site.plant == (old site).plant }
  claim site.logbook.defects.size == (old site).logbook.defects.size + if succeeds { 1 } else { 0 }
  claim if succeeds {
    result == (old site).logbook.defects.size
      and @is_filed_as(site.logbook.defects[result], site.plant)
  }

  claim if @equipment.is_renamed((old site).plant) { fails }

  if @equipment.is_renamed(site.plant) { fail Refusal.renamed }
  date = @date else panic("a slip is checked before it's filed")
  ticket = if @ticket.is_blank() { local_ticket(site.logbook, reserved) } else { tidy(@ticket) }
  part = site.plant.find_or_add_part(@equipment.name)
  site.logbook.report(Report { ticket, title: tidy(@title), part, date: date.day_number() })
}

// These have a prefix of their own, so that they don't take a number that a tracker will use later.
fn local_ticket(book: Logbook, reserved: [Text]) -> Text {
  var number = 1 + book.defects.count(defect => defect.report.ticket.starts_with("LOCAL-"))
  while book.with_ticket("LOCAL-{number}") is not none
      or reserved.any(ticket => text_search.equals_no_case(ticket, "LOCAL-{number}")) {
    number += 1
  }

  "LOCAL-{number}"
}
