import icons { Icon }
import site
import widgets/dialog
import widgets/toasts
import ./clock
import ./decisions
import ./desk
import ./rules/batch { Batch }
import ./rules/changes
import ./rules/copies
import ./rules/day_plan { DayPlan }
import ./rules/example
import ./rules/logbook { Logbook }
import ./rules/observatory { Observatory }
import ./rules/outline { Outline }
import ./rules/plant { Plant }
import ./rules/sighting { Sighting }
import ./screens { Screen }
import ./views/batch_dialog
import ./views/decision_form
import ./views/defect_case
import ./views/estimate_form
import ./views/functions_screen { FunctionsScreen }
import ./views/handover_screen { HandoverScreen }
import ./views/logbook_screen { LogbookScreen }
import ./views/masthead { Masthead }
import ./views/queue_list
import ./views/queue_screen { QueueScreen }
import ./views/setup { ExampleNotice, Setup, SetupButton }
import ./views/slip_dialog
import ./views/tonight { Tonight }
import ./views/unreadable { UnreadableWarning }

const config = site.Config { base: "./" }

// These claims cover every handler on the page, including any that's added later. The first three
// groups say what every saved edit keeps to, and the last two say where an edit may come from.

// The observatory as a whole.

// It stays consistent, so the page can always restore its own copy, and a real observatory keeps
// the real calendar.
claim before desk.about_to_save(was, now, _) {
  if was.is_consistent() { now.is_consistent() }
}

claim before desk.about_to_save(was, now, _) { now.is_example == was.is_example }

// The day in the claims below is the one that the clock gave as the change was made.
claim before desk.about_to_save(was, _, today) {
  any clock.read_today() returned real_today { today == real_today + was.days_skipped }
}

// A function is changed or dropped only by saving or deleting one. Moving one only changes their
// order.
claim before desk.about_to_save(was, now, _) {
  now.plant.functions == was.plant.functions
    or Outline.save_in returned _
    or Observatory.remove_function returned _
    or (Plant.move_function returned _ and is_permutation(now.plant.functions, was.plant.functions))
}

// A defect's record.

claim before desk.about_to_save(was, now, _) { changes.keeps_every_history(was, now) }
claim before desk.about_to_save(was, now, _) { changes.revives_nothing(was, now) }

// A defect is closed only by marking that very defect done.
claim before desk.about_to_save(was, now, today) {
  changes.closes_nothing(was, now)
    or any Observatory.decide(_, id, decision, _) returned _ {
      decision == :mark_done and changes.closes_only(id, was, now, today)
    }
}

// A defect's measure, equipment and estimate change only by a decision on that very defect. A batch
// may only drop a measure that has already run out.
claim before desk.about_to_save(was, now, today) {
  (changes.keeps_equipment_and_measures(was, now) and changes.keeps_estimates(was, now))
    or (Batch.defer_in returned _ and changes.only_defers(was, now, today))
    or any Observatory.decide(_, id, decision, _) returned _ {
      changes.decides_only(id, decision, was, now, today)
    }
}

// Deferrals and measures.

claim before desk.about_to_save(was, now, today) { changes.defers_only_safely(was, now, today) }
claim before desk.about_to_save(was, now, _) { changes.leaves_no_blanks(was, now) }

// A measure never stands in for a defect that nobody wrote it for.
claim before desk.about_to_save(was, now, _) {
  changes.sets_no_measure(was, now)
    or any Sighting.of(_, _, _) returned seen { changes.sets_measure_only_on(seen, was, now) }
}

// Who may decide.

// A decision comes from one of the crew's controls, and only the form for a measure or for a
// correction can give it a measure or equipment.
claim never uses Observatory.decide except [
  decisions.make_with,
  Batch.defer_in,
  example.observatory,
]

claim never uses decisions.make_with except [decisions.make, decisions.defer, decisions.correct]
claim never uses Batch.defer_in except [decisions.defer_batch]
claim never uses decisions.defer_batch except [batch_dialog.BatchDialog]
claim never uses decisions.defer except [decision_form.PutOff]
claim never uses decisions.correct except [slip_dialog.CorrectionDialog]

claim never uses decisions.make except [
  decision_form.Fix,
  defect_case.Amendments,
  estimate_form.EstimateForm,
  queue_list.finish,
]

claim before decisions.make(_, decision) {
  decision is :fix_today | :mark_done | :reopen | :send_back | :remove_measure | :estimate(_, _)
}

// Several defects are taken on at once only by accepting a plan.
claim never uses Logbook.take_on except [DayPlan.accept]

// Who may save in any other way.

// The logbook is replaced only with the crew's consent, and only by a copy that has been checked,
// the example or an empty one.
claim before desk.replace_all(_, next) {
  dialog.confirm returned true
    and (copies.restore returned next
      or example.observatory returned next
      or next.logbook.defects.is_empty())
}

// Nor is a step undone without their consent.
claim before desk.undo_last() { dialog.confirm returned true }

// Nothing else writes to the browser's storage.
claim never uses Storage.set except [desk.save, desk.replace_all, desk.undo_last, desk.keep_example]

action ask_to_undo() {
  skip if running

  if not await dialog.confirm(
    "Take back {desk.last_step_name}?",
    detail: "There's no Redo.",
    accept: "Take it back",
    decline: "Keep it",
    is_destructive: true,
  ) {
    return
  }

  if not desk.can_undo {
    return toasts.show("Another tab has made a change, so nothing was taken back.", kind: :error)
  }

  desk.undo_last()
}

view Page() {
  <div>
    <Masthead>
      <Navigation/>
      <div class="tools">
        <button class="ghost small" disabled={not desk.can_undo} on.click={ask_to_undo()}>
          <Icon name={icons.undo_2}/>"Undo"
        </button>
        <SetupButton/>
      </div>
    </Masthead>
    <main>
      if desk.is_unreadable { <UnreadableWarning/> }
      if desk.flaw is some(flaw) {
        <p class="alert danger" role="alert">
          "What this browser has saved is damaged: {flaw.problem} Answers may be wrong, and a copy of it can't be restored."
        </p>
      }
      if desk.site.is_example { <ExampleNotice/> }
      match screens.current {
        :queue => {
          <Tonight/>
          <QueueScreen/>
        }
        :functions => <FunctionsScreen/>
        :logbook => <LogbookScreen/>
        :handover => <HandoverScreen/>
      }
    </main>
    <Setup/>
    <dialog.ConfirmDialog/>
    <toasts.ToastList/>
  </div>
}

view Navigation() {
  <nav aria-label="Screens">
    for screen in Screen.all {
      <a href="?screen={screen.name}" aria-current={if screen == screens.current { "page" }}>
        {screen.label}
      </a>
    }
  </nav>
}
