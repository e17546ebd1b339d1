// A chart of the next two weeks: when each deferral ends, and what's left as measures run out.
import ../desk
import ../rules/backups
import ../rules/days
import ../rules/defects { Defect }
import ../rules/logbook { DefectId }
import ../rules/plant { Function }
import ../rules/queue
import ../rules/readiness
import ../rules/verdict

const nights = 14

pub view Outlook(on.pick: DefectId) {
  live deferred = queue.entries(desk.logbook, :deferred, desk.plant.functions, desk.today)
    .sorted_by(entry => entry.defect.due() else desk.today)

  <div class="panel outlook">
    <div class="line dates" aria-hidden="true">
      <span></span>
      for ahead in 0..nights {
        <span>
          <small>
            if ahead == 0 { "Tonight" } else { {days.weekday(desk.today + ahead)} }
          </small>
          "{days.date(desk.today + ahead).day}"
        </span>
      }
    </div>
    if not desk.plant.functions.is_empty() {
      <h3>"Working backups, if nothing more is repaired"</h3>
    }
    for function in desk.plant.functions { <Nights function={function}/> }
    <h3>"Deferrals"</h3>
    if @deferred.is_empty() { <p class="muted">"Nothing is deferred."</p> }
    for entry in @deferred {
      <Bar defect={entry.defect} is_safe={entry.can_wait} on.pick={on.pick(entry.id)}/>
    }
  </div>
}

view Nights(function: Function) {
  <div class="line nights" role="group" aria-label={function.name}>
    <span>{function.name} <small class="muted">" requires {function.required}"</small></span>
    for ahead in 0..nights {
      count = backups.count(function, desk.logbook.faults(desk.today + ahead))
      <span
        class="night level-{readiness.level(count, function.required).name}"
        role="img"
        aria-label="{days.short(desk.today + ahead, desk.today)}: {readiness.describe(count)}"
      >
        if count == backups.lost { "✕" } else if count == 3 { "3+" } else { "{count}" }
      </span>
    }
  </div>
}

view Bar(defect: Defect, is_safe: Bool, on.pick) {
  live length = min((defect.due() else desk.today) - desk.today, nights)

  <div class="line">
    <button class="link" on.click={on.pick()}>
      "{defect.report.ticket} {desk.plant.part_name(defect.report.part)}"
    </button>
    <span
      class="bar"
      class.covered={defect.measure is not none}
      style.grid-column-end="span {@length}"
    ></span>
    <small class="caption" class.inside={@length > 8}>
      {verdict.status(defect, desk.today)}
      if not is_safe { <strong>" · at risk"</strong> }
    </small>
  </div>
}
