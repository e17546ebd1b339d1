// Today's plan: the repairs that are under way, and the best of the rest that fit the time left.
import ./backups { Backups }
import ./best_repairs
import ./days { Day }
import ./defects { Defect, Report }
import ./faults { Fault, covers_in, depends_on }
import ./logbook { DefectId, Logbook }
import ./observatory { Observatory }
import ./outages { Outage, Repair, Stake, faults_after, left_by, the_stake_misses_as_much, total }
import ./plant { Function }
import ./quick_repairs
import ./ranking {
  are_distinct, has_none_to_spare, is_better, is_feasible, is_worse_without, order_is_ignored,
  stands, the_best_has_none_to_spare, work_in,
}

part day_plan_meaning

pub const most_searched = 15

// `helps` has the functions that would be worse off without the repair, in their order.
pub data Proposed { repair: Repair, report: Report, helps: List<Function> }

// A function that would stay short, and those of its defects that couldn't be proposed.
pub data Shortfall {
  function: Function,
  backups: Backups,
  unestimated: List<DefectId>,
  waiting: List<DefectId>,
}

// It has no times of day, so it's the same plan from one minute to the next while it still fits.
pub data DayPlan {
  fixing: List<Repair>,
  proposed: List<Proposed>,
  may_fall_short: Bool,
  shortfalls: List<Shortfall>,
}

pub fn DayPlan.repairs(self) -> List<Repair> { @proposed.map(it => it.repair) }

pub fn DayPlan.work(self) -> Int { total(@fixing) + total(@repairs()) }

// The repairs under "Fixing today" that have no estimate. There's no plan until they do.
pub fn unestimated(book: Logbook, today: Day) -> List<DefectId> {
  ids_in(book).filter(
    id => book.defects[id].standing(today) == :fixing and book.defects[id].work_left is none
  )
}

pub fn plan(site: Observatory, today: Day, minutes: Size) -> DayPlan? {
  spec out = open_besides_fixing(site.logbook, today)
  claim (result is none) == any defect in site.logbook.defects {
    defect.plan == :fix_on(today) and defect.work_left is none
  }

  claim if result is some(day) {
    day.fixing == under_way(site.logbook, today)
      and are_well_proposed(
        day.proposed,
        day.may_fall_short,
        site.plant.functions,
        out,
        minutes - work_in(day.fixing),
      )
      and day.shortfalls.map(it => it.function) == site.plant.functions.filter(
        it => not stands(it, it.required, repairs_in(day.proposed), out)
      )
  }

  // The harm: the crew is sent to work past the end of the day, or on a repair that's done, under
  // way, waiting or longer than the plan says.
  claim if result is some(day) and day.proposed.size > 0 {
    work_in(day.fixing) + work_in(repairs_in(day.proposed)) <= minutes
      and every it in day.proposed {
        site.logbook.defects.get(it.repair.id) is some(defect)
          and defect.is_open()
          and defect.plan != :fix_on(today)
          and defect.work_left == it.repair.work
          and (defect.not_before else today) <= today
      }
  }

  (book, functions) = (site.logbook, site.plant.functions)
  if not unestimated(book, today).is_empty() { return none }
  fixing = fixing_in(book, today)
  outages = outages_in(book, today)
  (proposed, may_fall_short) = propose(book, functions, outages, minutes - total(fixing))
  left = faults_after(proposed.map(it => it.repair), outages)
  DayPlan { fixing, proposed, may_fall_short, shortfalls: shortfalls(site, today, left) }
}

// Also says whether there were too many defects to look for the best.
fn propose(
  book: Logbook,
  functions: [Function],
  outages: [Outage],
  minutes: Int,
) -> (List<Proposed>, Bool) {
  claim are_well_proposed(result.0, result.1, functions, outages, minutes)

  if minutes < 0 { return ([], false) }
  may_fall_short = minutes > 0 and count_bearing(functions, outages) > most_searched
  chosen = if may_fall_short {
    quick_repairs.good_enough(functions, outages, minutes)
  } else {
    best_repairs.best(functions, outages, minutes)
  }

  if not may_fall_short {
    proof the_best_has_none_to_spare(chosen, functions, outages, minutes)
  }

  proposed = explained(chosen, functions, outages, book)
  proof order_is_ignored(chosen, repairs_in(proposed), functions, outages, minutes)
  prove every it in proposed {
    it.helps == functions.filter(
      function => is_worse_without(function, it.repair, repairs_in(proposed), outages)
    )
  } by {
    prove chosen.has(it.repair)
    filter_same(
      functions,
      function => is_worse_without(function, it.repair, chosen, outages),
      function => is_worse_without(function, it.repair, repairs_in(proposed), outages),
    )
  }

  (proposed, may_fall_short)
}

fn count_bearing(functions: [Function], outages: [Outage]) -> Int {
  claim result == bearing_on_short(functions, outages)

  faults = faults_after([], outages)
  (short, covers) = (backups.short_among(functions, faults), covers_in(faults))
  prove every outage in outages {
    short.any(it => depends_on(it, outage.fault.part, covers))
      == bears_on_short(outage, functions, outages)
  }

  outages.count(
    outage => outage.repair is not none
      and short.any(it => depends_on(it, outage.fault.part, covers))
  )
}

// Returns false, and changes nothing, unless this is still the plan.
pub fn DayPlan.accept(self, edit site: Observatory, today: Day, minutes: Size) -> Bool {
  claim result == (plan(old site, today, minutes) == self)
  claim site == Observatory { ..old site, logbook: site.logbook }
  claim if (old site).is_consistent() { site.is_consistent() }
  claim site.logbook.defects.size == (old site).logbook.defects.size
  claim every id, was in (old site).logbook.defects {
    site.logbook.defects[id]
      == if result and @proposed.any(it => it.repair.id == id) {
        Defect { ..was, plan: :fix_on(today) }
      } else {
        was
      }
  }

  // The harm: a part passes for repaired because it's in a plan.
  claim every id, was in (old site).logbook.defects {
    site.logbook.defects[id].is_open() == was.is_open()
      and every night: Day { site.logbook.defects[id].fault(night) == was.fault(night) }
  }

  if plan(site, today, minutes) != self { return false }
  site.logbook.take_on(@proposed.map(it => it.repair.id), today)
  true
}

fn ids_in(book: Logbook) -> List<DefectId> {
  claim result == range_list(0, book.defects.size)

  List.filled_by(book.defects.size, id => id)
}

fn is_unplanned(defect: Defect, today: Day) -> Bool {
  defect.standing(today) is :queued | :deferred
}

fn is_waiting(defect: Defect, today: Day) -> Bool { defect.not_before is some(day) and day > today }

fn fixing_in(book: Logbook, today: Day) -> List<Repair> {
  claim result == under_way(book, today)

  ids_in(book)
    .filter(id => book.defects[id].standing(today) == :fixing)
    .filter_map(id => book.defects[id].work_left.map(work => Repair { id, work }))
}

// What would be out tonight, once the repairs under "Fixing today" are done.
fn outages_in(book: Logbook, today: Day) -> List<Outage> {
  claim result == open_besides_fixing(book, today)

  ids_in(book).filter(id => is_unplanned(book.defects[id], today)).map(id => {
    defect = book.defects[id]
    repair: Repair? = if defect.work_left is some(work) and not is_waiting(defect, today) {
      Repair { id, work }
    } else {
      none
    }

    Outage { fault: defect.fault(today), repair }
  })
}

// The repairs for the first function come first.
fn explained(
  chosen: [Repair],
  functions: [Function],
  outages: [Outage],
  book: Logbook,
) -> List<Proposed> {
  claim is_permutation(repairs_in(result), chosen)
  claim every it in result {
    it.helps == functions.filter(function => is_worse_without(function, it.repair, chosen, outages))
  }

  stakes = functions.map(function => Stake(function, outages))
  chosen
    .map(repair => Proposed {
      repair,
      report: book.defects[repair.id].report,
      helps: helped_by(repair, chosen, stakes, outages),
    })
    .sorted_by(
      it => (
        functions.find_where(function => it.helps.has(function)) else functions.size,
        it.repair.id,
      )
    )
}

fn helped_by(
  repair: Repair,
  chosen: [Repair],
  stakes: [Stake],
  outages: [Outage],
) -> List<Function> {
  proved require every stake in stakes { stake.is_true_to(outages) }
  claim result == stakes
    .map(stake => stake.function)
    .filter(function => is_worse_without(function, repair, chosen, outages))

  var helped = List<Function>()
  for stake in stakes {
    proof the_stake_misses_as_much(stake, outages, repair, chosen)
    if stake.misses(repair, chosen) { helped.push(stake.function) }
  }

  helped
}

fn shortfalls(site: Observatory, today: Day, faults: [Fault]) -> List<Shortfall> {
  claim result.map(it => it.function)
    == site.plant.functions.filter(it => not backups.outlasts(it, faults, it.required))

  book = site.logbook
  left = ids_in(book).filter(id => is_unplanned(book.defects[id], today))
  covers = covers_in(faults)
  backups.short_among(site.plant.functions, faults).map(function => {
    ids = left.filter(id => depends_on(function, book.defects[id].report.part, covers))
    Shortfall {
      function,
      backups: backups.count(function, faults),
      unestimated: ids.filter(id => book.defects[id].work_left is none),
      waiting: ids.filter(id => is_waiting(book.defects[id], today)),
    }
  })
}
