// The saved observatory, and what follows from it.
import storage
import extra/undo
import ./clock
import ./rules/days { Day }
import ./rules/example
import ./rules/observatory { Note, Observatory }

var history = undo.History<Observatory>.new(max_steps: 50)

live saved =
  storage.slot("observatory", example.observatory(clock.today), on.outside_change: @history.clear())

pub live site = @saved.value
pub live plant = @site.plant
pub live logbook = @site.logbook
pub live today: Day = clock.today + @site.days_skipped
pub live faults = @logbook.faults(@today)

pub live is_unreadable = @saved.is_unreadable
pub live can_undo = @history.can_undo()

// Every change goes through here. It's given the day as it is at this moment, since the last tick
// may have been before a computer slept.
pub fn change<R: Owned, E>(make_change: pure fn(edit Observatory, Day) -> R fails E) -> R {
  clock.refresh()
  real_today = clock.today
  (before, outcome) = @saved.change(it => {
    was = copy it
    outcome = make_change(edit it, real_today + was.days_skipped)
    (was, outcome)
  })

  if before != @site { @history.record(before) }
  outcome
}

pub fn undo_last() {
  var restored = copy @site
  if not @history.undo(edit restored) { return }
  if @site.note is not none { restored.note = @site.note }
  @saved.set(restored)
}

// The note is saved at every key, so it stays out of Undo's history.
pub fn write_note(note: Note) { @saved.change(it => it.note = copy note) }

// The example is saved at once, or its dates would slide along with the calendar.
task keep_example {
  if @saved.found is none and not @saved.is_unreadable { @saved.set(@site) }
}
