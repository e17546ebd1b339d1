// The saved observatory, and what follows from it.
import storage
import extra/undo
import ./clock
import ./rules/copies
import ./rules/days { Day }
import ./rules/example
import ./rules/observatory { Note, Observatory }

// The note isn't part of a step, unless the step replaced the whole observatory.
data Step { before: Observatory, earlier_name: Text, is_replacement: Bool = false }

var history = undo.History<Step>.new(max_steps: 50)

// What Undo would take back, as in "the report of D-1, Ion pump".
pub var last_step_name = ""

live saved =
  storage.slot("observatory", example.observatory(clock.today), on.outside_change: @history.clear())

pub live site = @saved.value
pub live plant = @site.plant
pub live logbook = @site.logbook
pub live today: Day = clock.today + @site.days_skipped
pub live faults = @logbook.faults(@today)

pub live is_unreadable = @saved.is_unreadable

// Damaged data is still shown, since it may be all that the crew has.
pub live flaw = copies.flaw_in(@site)
pub live can_undo = @history.can_undo()

// Makes a change, as one step for Undo. The step is named once it's been made.
pub fn change<R: Owned, E>(
  make_change: pure fn(edit Observatory, Day) -> R fails E,
  name_step: fn(R) -> Text,
) -> R {
  (before, outcome) = save(make_change)
  if before != @site { record(before, name_step(outcome)) }
  outcome
}

fn record(take before: Observatory, name: Str, is_replacement: Bool = false) {
  @history.record(Step { before, earlier_name: @last_step_name, is_replacement })
  @last_step_name = name
}

// Every edit to the observatory goes through here, and so meets the claims in app.stet.
// `replace_all` and `undo_last` don't, since they put a whole observatory in its place. The edit is
// given the day as it is at this moment, since the last tick may have been before a computer slept.
fn save<R: Owned, E>(make_change: pure fn(edit Observatory, Day) -> R fails E) -> (Observatory, R) {
  real_today = clock.read_today()
  @saved.change(it => {
    was = copy it
    day = real_today + was.days_skipped
    outcome = make_change(edit it, day)
    about_to_save(was, it, day)
    (was, outcome)
  })
}

// This does nothing. It's the point that the claims in app.stet are about.
fn about_to_save(_was: Observatory, _now: Observatory, _today: Day) {}

// Puts another observatory in this one's place, as one step for Undo. Returns false if this one is
// no longer the one that the crew was asked about.
pub fn replace_all(asked_about: Observatory, next: Observatory) -> Bool {
  before =
    @saved.change(it => if it == asked_about { replace(edit it, copy next) } else { copy it })
  if before != asked_about { return false }
  name = "replacing {summary(before)} with {summary(next)}"
  if before != @site { record(before, name, is_replacement: true) }
  true
}

fn summary(of: Observatory) -> Text { "{of.name} ({of.logbook.defects.size.with_noun("defect")})" }

pub fn undo_last() {
  var step = Step { before: @site, earlier_name: @last_step_name }
  if not @history.undo(edit step) { return }
  if not step.is_replacement { step.before.note = @site.note }
  @last_step_name = step.earlier_name
  @saved.set(step.before)
}

// The note is saved at every key, so it stays out of Undo's history.
pub fn write_note(note: Note) { _ = save((edit site, _) => site.note = copy note) }

// The saved text, while it can't be read.
pub fn unreadable_text() -> Text? {
  if @is_unreadable { Storage.get(:local, "observatory") } else { none }
}

// That, and each earlier one. At the next save the slot sets such a text aside, as
// "observatory.unread", then "observatory.unread.2" and so on.
pub fn all_unreadable_texts() -> List<Text> {
  var texts = Storage.keys(:local)
    .filter(name => name.starts_with("observatory.unread"))
    .sorted_by(name => name.size)
    .filter_map(name => Storage.get(:local, name))
  if unreadable_text() is some(text) and not texts.has(text) { texts.push(text) }
  texts
}

// The example is saved at once, or its dates would slide along with the calendar.
task keep_example {
  if @saved.found is none and not @saved.is_unreadable { @saved.set(@site) }
}
