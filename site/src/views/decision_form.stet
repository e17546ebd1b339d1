// The three things that the crew can do with a defect.
import icons { Icon }
import widgets/tabs
import ./part_picker { PartPicker, confirm_new_names }
import ../decisions
import ../desk
import ../rules/days
import ../rules/defects { Decision, Defect }
import ../rules/logbook { DefectId, Refusal }
import ../rules/proposal { Choice, Proposal }
import ../rules/sighting { Sighting }

pub view DecisionForm(
  id: DefectId,
  defect: Defect,
  edit proposal: Proposal,
  refusal: Refusal?,
  on.settle,
) {
  <tabs.Tabs
    id="choice"
    aria-label="Decision"
    items={Choice.all}
    selected={@proposal.choice}
    on.select={@proposal.choice = value}
  >
    view label(choice) { {choice.label} }
  </tabs.Tabs>
  <tabs.Panel id="choice">
    if @proposal.choice == :fix {
      <Fix id={id} defect={defect} on.settle={on.settle()}/>
    } else {
      <PutOff
        id={id}
        defect={defect}
        proposal={edit @proposal}
        refusal={refusal}
        on.settle={on.settle()}
      />
    }
  </tabs.Panel>
}

view Fix(id: DefectId, defect: Defect, on.settle) {
  fn settle(decision: Decision) {
    if decisions.make(id, decision) { on.settle() }
  }

  <div class="fields">
    <p class="muted">"The part counts as out until its repair is marked done."</p>
    if defect.standing(desk.today) != :fixing {
      <button class="primary" on.click={settle(:fix_today)}>
        <Icon name={icons.wrench}/>"Add to today's repairs"
      </button>
    }
    <button on.click={settle(:mark_done)}><Icon name={icons.check}/>"Mark done"</button>
  </div>
}

view PutOff(id: DefectId, defect: Defect, edit proposal: Proposal, refusal: Refusal?, on.settle) {
  claim never uses decisions.defer except [send]

  var is_hinting = false
  live is_cover = @proposal.choice == :cover
  live is_extension = @proposal.until is some(until) and defect.is_extended_by(until.day_number())

  action send(measure_only: Bool) {
    skip if running

    missing = @proposal.omission()
    @is_hinting = missing is not none
    if missing == :no_reliance { return Window.focus("reliance") }
    if @is_hinting { return Window.focus("explanation") }

    // Another tab may change the defect while a question is open.
    seen = Sighting.of(id, defect, desk.plant)
    if @is_cover and not await confirm_new_names(copy @proposal.relies_on) { return }
    if decisions.defer(seen, copy @proposal, measure_only: measure_only) and not measure_only {
      await on.settle()
    }
  }

  <form class="fields" novalidate on.submit={if refusal is none { send(false) }}>
    <Until proposal={edit @proposal}/>
    if @is_cover {
      <label>
        "Temporary measure"
        <textarea
          id="explanation"
          rows="2"
          placeholder="What will do this part's job?"
          value={edit @proposal.measure}
        ></textarea>
      </label>
      <div class="field">
        <span>"It relies on"</span>
        <PartPicker
          id="reliance"
          label="It relies on"
          placeholder="Equipment or a person"
          chosen={edit @proposal.relies_on}
          except={desk.plant.part_name(defect.report.part)}
        />
        <small class="muted">
          "Name its equipment or people. The measure stands in for the part for as long as these work."
        </small>
      </div>
    } else {
      <label>
        "Reason"
        <input id="explanation" placeholder="Why it has to wait" value={edit @proposal.reason}/>
      </label>
      if defect.measure_on(desk.today) is not none {
        <small class="muted">"This would end its temporary measure."</small>
      }
    }
    if @is_hinting and @proposal.omission() is some(missing) {
      <p class="danger" role="alert">{missing.message}</p>
    }
    if refusal is none and @is_extension {
      <p class="warning" id="extension">"This would be extension {defect.extensions + 1}."</p>
    }
    <button class="primary" disabled={refusal is not none}>
      if @is_cover { "Cover it" } else { "Defer it" }
    </button>
    if refusal == :too_few_backups {
      if @is_cover {
        <p class="muted">
          "Refused. If the measure helps anyway, you can record it without deferring the repair."
        </p>
        <button type="button" on.click={send(true)}>"Record the measure only"</button>
      } else {
        <p class="muted">"Refused. Fix it today, or cover it with a temporary measure."</p>
      }
    }
  </form>
}

view Until(edit proposal: Proposal) {
  <label>
    "Until" <input type="date" min="{days.date(desk.today + 1)}" value={edit @proposal.until}/>
  </label>
  <div class="segmented" role="group" aria-label="How long">
    for (label, nights) in [("1 day", 1), ("3 days", 3), ("1 week", 7), ("30 days", 30)]
        key nights {
      date = days.date(desk.today + nights)
      <button
        type="button"
        class="small"
        aria-pressed={@proposal.until == date}
        on.click={@proposal.until = date}
      >
        {label}
      </button>
    }
  </div>
}
