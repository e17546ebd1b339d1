// Today's plan: the repairs that are under way, and the best of the rest that fit the time left.
import ./backups { Backups }
import ./best_repairs
import ./days { Day }
import ./defects { Defect, Report }
import ./faults { Fault, depends_on }
import ./logbook { DefectId, Logbook }
import ./observatory { Observatory }
import ./outages { Outage, Repair, Stake, faults_after, total }
import ./plant { Function }
import ./quick_repairs

pub const most_searched = 15

// `helps` has the functions that would be worse off without the repair, in their order.
pub data Proposed { repair: Repair, report: Report, helps: List<Function> }

// A function that would stay short, and those of its defects that couldn't be proposed.
pub data Shortfall {
  function: Function,
  backups: Backups,
  unestimated: List<DefectId>,
  waiting: List<DefectId>,
}

// It has no times of day, so it's the same plan from one minute to the next while it still fits.
pub data DayPlan {
  fixing: List<Repair>,
  proposed: List<Proposed>,
  may_fall_short: Bool,
  shortfalls: List<Shortfall>,
}

pub fn DayPlan.repairs(self) -> List<Repair> { @proposed.map(it => it.repair) }

pub fn DayPlan.work(self) -> Int { total(@fixing) + total(@repairs()) }

// The repairs under "Fixing today" that have no estimate. There's no plan until they do.
pub fn unestimated(book: Logbook, today: Day) -> List<DefectId> {
  ids_where(book, defect => defect.standing(today) == :fixing and defect.work_left is none)
}

pub fn plan(site: Observatory, today: Day, minutes: Size) -> DayPlan? {
  (book, functions) = (site.logbook, site.plant.functions)
  if not unestimated(book, today).is_empty() { return none }
  fixing = ids_where(book, defect => defect.standing(today) == :fixing)
    .filter_map(id => Repair { id, work: try book.defects[id].work_left })
  outages = outages_in(book, today)
  time_left = minutes - total(fixing)

  stakes = backups.short_among(functions, faults_after([], outages)).map(it => Stake(it, outages))
  may_fall_short =
    time_left > 0 and Set.of(stakes.flat_map(it => it.repairs())).size > most_searched
  chosen: List<Repair> = if time_left <= 0 {
    []
  } else if may_fall_short {
    quick_repairs.good_enough(functions, outages, time_left)
  } else {
    best_repairs.best(functions, outages, time_left)
  }

  DayPlan {
    fixing,
    proposed: explained(chosen, stakes, book),
    may_fall_short,
    shortfalls: shortfalls(site, today, faults_after(chosen, outages)),
  }
}

// Returns false, and changes nothing, unless this is still the plan.
pub fn DayPlan.accept(self, edit site: Observatory, today: Day, minutes: Size) -> Bool {
  if plan(site, today, minutes) != self { return false }
  site.logbook.take_on(@proposed.map(it => it.repair.id), today)
  true
}

fn ids_where(book: Logbook, is_wanted: fn(Defect) -> Bool) -> List<DefectId> {
  List.filled_by(book.defects.size, id => id).filter(id => is_wanted(book.defects[id]))
}

fn is_unplanned(defect: Defect, today: Day) -> Bool {
  defect.standing(today) is :queued | :deferred
}

fn is_waiting(defect: Defect, today: Day) -> Bool { defect.not_before is some(day) and day > today }

// What would be out tonight, once the repairs under "Fixing today" are done.
fn outages_in(book: Logbook, today: Day) -> List<Outage> {
  ids_where(book, defect => is_unplanned(defect, today)).map(id => {
    defect = book.defects[id]
    repair: Repair? = if defect.work_left is some(work) and not is_waiting(defect, today) {
      Repair { id, work }
    } else {
      none
    }

    Outage { fault: defect.fault(today), repair }
  })
}

// The repairs for the first function come first.
fn explained(chosen: [Repair], stakes: [Stake], book: Logbook) -> List<Proposed> {
  chosen
    .map(repair => Proposed {
      repair,
      report: book.defects[repair.id].report,
      helps: stakes.filter(stake => stake.misses(repair, chosen)).map(stake => stake.function),
    })
    .sorted_by(
      it => (
        stakes.find_where(stake => it.helps.has(stake.function)) else stakes.size,
        it.repair.id,
      )
    )
}

fn shortfalls(site: Observatory, today: Day, faults: [Fault]) -> List<Shortfall> {
  book = site.logbook
  left = ids_where(book, defect => is_unplanned(defect, today))
  covers = faults.filter(fault => not fault.relies_on.is_empty())
  backups.short_among(site.plant.functions, faults).map(function => {
    ids = left.filter(id => depends_on(function, book.defects[id].report.part, covers))
    Shortfall {
      function,
      backups: backups.count(function, faults),
      unestimated: ids.filter(id => book.defects[id].work_left is none),
      waiting: ids.filter(id => is_waiting(book.defects[id], today)),
    }
  })
}
