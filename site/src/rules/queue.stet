// Sorts the open defects into the lists that the crew works through.
import ./days { Day }
import ./defects { Defect, Standing }
import ./logbook { DefectId, Logbook }
import ./plant { Function }

// For a deferred defect, `can_wait` says whether its deferral is still safe tonight. For the
// others, it says whether a plain deferral until tomorrow would be accepted.
pub data Entry { key id: DefectId, defect: Defect, can_wait: Bool }

// What can't wait comes first, and then what's been due the longest, or will be due soonest.
pub fn entries(
  book: Logbook,
  standing: Standing,
  functions: [Function],
  today: Day,
) -> List<Entry> {
  claim every id, defect in book.defects {
    result.any(entry => entry.id == id) == (defect.standing(today) == standing)
  }

  var found = List<Entry>()
  for id, defect in book.defects {
    if defect.standing(today) == standing {
      found.push(Entry { id, defect, can_wait: can_wait(book, id, functions, today) })
    }
  }

  found.sort_by(entry => (entry.can_wait, entry.defect.due() else today))
  found
}

fn can_wait(book: Logbook, id: DefectId, functions: [Function], today: Day) -> Bool {
  defect = book.defects[id]
  if defect.standing(today) == :deferred {
    book.objections(defect.report.part, functions, today, today + 1).is_empty()
  } else {
    book.refusal(id, :defer(today + 1, ""), functions, today) is none
  }
}
