// Sorts the open defects into the lists that the crew works through.
import ./backups { outlasts }
import ./days { Day }
import ./defects { Defect, Standing }
import ./faults { Fault, is_sound, serves, works }
import ./logbook { DefectId, Logbook }
import ./plant { Function, PartId }

// For a deferred defect, `can_wait` says whether its deferral is still safe tonight. For the
// others, it says whether a plain deferral until tomorrow would be accepted.
pub data Entry { key id: DefectId, defect: Defect, can_wait: Bool }

pub table Badge | label: Str   | tone: Literal {
  can_wait      | "Can wait"   | "success"
  cannot_wait   | "Can't wait" | "danger"
  at_risk       | "At risk"    | "warning"
}

pub fn Entry.badge(self, today: Day) -> Badge? {
  spec standing = @defect.standing(today)
  claim (result == :can_wait) == (@can_wait and standing == :queued)
  claim (result == :cannot_wait) == (not @can_wait and standing is :queued | :fixing)
  claim (result == :at_risk) == (not @can_wait and standing == :deferred)

  match @defect.standing(today) {
    :queued if @can_wait => :can_wait
    :queued | :fixing if not @can_wait => :cannot_wait
    :deferred if not @can_wait => :at_risk
    else => none
  }
}

// What can't wait comes first, and then what's been due the longest, or will be due soonest.
pub fn entries(
  book: Logbook,
  standing: Standing,
  functions: [Function],
  today: Day,
) -> List<Entry> {
  claim every id, defect in book.defects {
    result.any(entry => entry.id == id) == (defect.standing(today) == standing)
  }

  claim every entry in result { entry.is_true_of(book, functions, today) }
  claim every at in 1..result.size { result[at].can_wait or not result[at - 1].can_wait }

  // The harm: a function is short tonight, and a defect in one of its parts carries no warning.
  claim every entry in result {
    if entry.defect.is_open() and is_in_a_short_function(entry.defect, book, functions, today) {
      entry.badge(today) is some(:cannot_wait | :at_risk)
    }
  }

  var found = List<Entry>()
  for id, defect in book.defects {
    // Without this, the first claim takes a long search.
    invariant every done in 0..id {
      book.defects[done].standing(today) != standing or found.any(entry => entry.id == done)
    }

    if defect.standing(today) == standing {
      found.push(Entry { id, defect, can_wait: can_wait(book, id, functions, today) })
    }
  }

  spec unsorted = found
  found.sort_by(entry => (entry.can_wait, entry.defect.due() else today))

  // Sorting loses no entry.
  prove every entry in unsorted { found.has(entry) }
  found
}

spec fn Entry.is_true_of(self, book: Logbook, functions: [Function], today: Day) -> Bool {
  book.defects.get(@id) == @defect and @can_wait == is_safe_tonight(book, @id, functions, today)
}

spec fn is_safe_tonight(book: Logbook, id: DefectId, functions: [Function], today: Day) -> Bool {
  opaque
  defect = book.defects.get(id) else return false
  tomorrow = Day.of(today + 1) else return false
  match defect.standing(today) {
    :repaired => false
    :deferred => book.can_do_without(defect.report.part, functions, today, tomorrow)
    :queued | :fixing => book.if_decided(id, :defer(tomorrow, ""), today)
      .can_do_without(defect.report.part, functions, today, tomorrow)
  }
}

spec fn is_in_a_short_function(
  defect: Defect,
  book: Logbook,
  functions: [Function],
  today: Day,
) -> Bool {
  opaque
  any function in functions {
    function.uses(defect.report.part)
      and not outlasts(function, book.faults(today), function.required)
  }
}

fn can_wait(book: Logbook, id: DefectId, functions: [Function], today: Day) -> Bool {
  claim result == is_safe_tonight(book, id, functions, today)
  claim if result {
    not is_in_a_short_function(book.defects[id], book, functions, today)
  }

  defect = book.defects[id]
  if defect.standing(today) == :deferred {
    book.objections(defect.report.part, functions, today, today + 1).is_empty()
  } else {
    refusal = book.refusal(id, :defer(today + 1, ""), functions, today)
    if refusal is none {
      proof ending_a_measure_never_helps(
        book,
        book.if_decided(id, :defer(today + 1, ""), today),
        id,
        functions,
        today,
      )
    }

    refusal is none
  }
}

// A plain deferral ends the defect's measure, so what's safe with that deferral is safe as it is.
proof fn ending_a_measure_never_helps(
  book: Logbook,
  decided: Logbook,
  id: DefectId,
  functions: [Function],
  night: Day,
) {
  require 0 <= id < book.defects.size and decided.defects.size == book.defects.size
  require every other in 0..book.defects.size {
    other == id or decided.defects[other] == book.defects[other]
  }

  require decided.defects[id].is_open()
    and decided.defects[id].fault(night) == Fault { part: book.defects[id].report.part }
  claim every function in functions {
    if outlasts(function, decided.faults(night), function.required) {
      outlasts(function, book.faults(night), function.required)
    }
  }

  (now, then) = (book.faults(night), decided.faults(night))
  prove then.has(Fault { part: book.defects[id].report.part })
  prove every fault in now {
    then.has(fault) or fault.part == book.defects[id].report.part
  }

  prove every part: PartId {
    if is_sound(part, then) { is_sound(part, now) }
  }

  prove every function in functions {
    every failed: List<PartId> {
      if works(function, then, failed) { works(function, now, failed) }
    }
  } by {
    prove every part: PartId {
      if serves(part, then, failed) { serves(part, now, failed) }
    }
  }
}
