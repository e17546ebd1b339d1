// What the claims about the day's plan mean, read straight from the logbook.
part of day_plan

spec fn under_way(book: Logbook, today: Day) -> [Repair] {
  range_list(0, book.defects.size)
    .filter(id => book.defects[id].plan == :fix_on(today))
    .filter_map(id => book.defects[id].work_left.map(work => Repair { id, work }))
}

// A repair can be proposed if it has an estimate, and no "Not before" after today.
spec fn open_besides_fixing(book: Logbook, today: Day) -> [Outage] {
  claim result.size <= book.defects.size

  range_list(0, book.defects.size)
    .filter(id => book.defects[id].is_open() and book.defects[id].plan != :fix_on(today))
    .map(id => Outage {
      fault: book.defects[id].fault(today),
      repair: if book.defects[id].work_left is some(work)
          and (book.defects[id].not_before else today) <= today {
        Repair { id, work }
      } else {
        none
      },
    })
}

spec fn bears_on_short(outage: Outage, functions: [Function], outages: [Outage]) -> Bool {
  outages.size <= Size.max_items() and any function in functions {
    not stands(function, function.required, [], outages)
      and depends_on(function, outage.fault.part, left_by([], outages))
  }
}

// How many of the defects that could be proposed a short function depends on.
spec fn bearing_on_short(functions: [Function], outages: [Outage]) -> Int {
  outages.count(outage => outage.repair is not none and bears_on_short(outage, functions, outages))
}

spec fn repairs_in(proposed: [Proposed]) -> [Repair] { proposed.map(it => it.repair) }

spec fn are_well_proposed(
  proposed: [Proposed],
  may_fall_short: Bool,
  functions: [Function],
  outages: [Outage],
  minutes: Int,
) -> Bool {
  repairs = repairs_in(proposed)
  (if minutes < 0 { proposed.is_empty() } else { is_feasible(repairs, outages, minutes) })
    and (every it in proposed {
      it.helps.size > 0
        and it.helps
          == functions.filter(function => is_worse_without(function, it.repair, repairs, outages))
    })
    and may_fall_short == (minutes > 0 and bearing_on_short(functions, outages) > 15)
    and (may_fall_short or every rival: List<Repair> {
      work_in(rival) > minutes or not is_better(rival, repairs, functions, outages)
    })
}
