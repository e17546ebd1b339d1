// The lists down the side of the queue screen.
import icons { Icon }
import ../decisions
import ../desk
import ../rules/defects { Standing }
import ../rules/logbook { DefectId }
import ../rules/queue { Entry }
import ../rules/verdict

fn finish(id: DefectId) { _ = decisions.make(id, :mark_done) }

pub view QueueList(
  standing: Standing,
  entries: [Entry],
  current: DefectId?,
  actions: view() = view() {},
  on.pick: DefectId,
) {
  <section class="queue-{standing.name}">
    <h2>{standing.label} <span class="badge">"{entries.size}"</span></h2>
    if entries.is_empty() { <p class="muted">"Nothing is waiting."</p> }
    if standing == :deferred and entries.any(entry => not entry.can_wait) {
      <p class="hint">
        "At risk means that a function which depends on it has since become short of backups."
      </p>
    }
    actions()
    <ul>
      for entry in entries {
        <li>
          <button
            class="plain entry"
            aria-current={if current == entry.id { "true" }}
            on.click={on.pick(entry.id)}
          >
            <Summary entry={entry} standing={standing}/>
          </button>
          if standing == :fixing {
            <button
              class="small done"
              aria-label="Mark {entry.defect.report.ticket} done"
              on.click={finish(entry.id)}
            >
              <Icon name={icons.check}/>"Mark done"
            </button>
          }
        </li>
      }
    </ul>
  </section>
}

view Summary(entry: Entry, standing: Standing) {
  live report = entry.defect.report

  <span class="top">
    <strong>{desk.plant.part_name(@report.part)}</strong>
    if entry.badge(desk.today) is some(badge) {
      <span class="badge {badge.tone}">{badge.label}</span>
    }
  </span>
  <small><span class="ticket">{@report.ticket}</span>" {@report.title}"</small>
  if entry.defect.plan != :undecided and standing is :queued | :deferred {
    <small class="state" class.returned={standing == :queued}>
      {verdict.status(entry.defect, desk.today)}
      if entry.defect.extensions > 0 {
        " · " <span>{entry.defect.extensions.with_noun("extension")}</span>
      }
    </small>
  }
}
