// One defect, as it comes up for a decision. The answer follows the form as it's filled in.
import ./circuit { Circuit }
import ./decision_form { DecisionForm }
import ./estimate_form { EstimateForm }
import ./evidence { Answer, Working }
import ./slip_dialog { CorrectionDialog }
import ../decisions
import ../desk
import ../rules/assessment { Assessment }
import ../rules/days
import ../rules/defects { Defect }
import ../rules/intake { Slip }
import ../rules/logbook { DefectId, omission }
import ../rules/plant { Plant }
import ../rules/proposal { Proposal }
import ../rules/verdict { Verdict }

// The plant includes any new equipment that the form names. A measure that's unfinished covers
// nothing, so the working that's shown is then `without_measure`.
data Trial {
  plant: Plant,
  found: Assessment,
  verdict: Verdict,
  without_measure: Assessment? = none,
}

fn try_out(id: DefectId, proposal: Proposal) -> Trial {
  var plant = copy desk.plant
  proposed = proposal.deferral(edit plant) catch refusal {
    return Trial { plant, found: Assessment { refusal }, verdict: verdict.refused(refusal) }
  }

  deferral = proposed else :defer(desk.today, "")
  found = assessment.assess(desk.logbook, id, deferral, plant.functions, desk.today)
  without_measure: Assessment? = if deferral is :cover(measure) and omission(deferral) is not none {
    assessment.assess(desk.logbook, id, :defer(measure.until, ""), plant.functions, desk.today)
  } else {
    none
  }

  Trial {
    plant,
    found,
    without_measure,
    verdict: verdict.verdict(found, id, deferral, desk.logbook, plant, desk.today),
  }
}

pub view Case(id: DefectId, defect: Defect, on.settle) {
  var proposal = Proposal(defect, desk.plant, desk.today)
  live trial = try_out(id, @proposal)
  live working = @trial.without_measure else @trial.found
  live last_night =
    days.short(max((@proposal.until?.day_number() else desk.today) - 1, desk.today), desk.today)

  <article class="case">
    <div class="panel summary">
      <header>
        <h2 id="case" tabindex="-1">
          "{desk.plant.part_name(defect.report.part)}: {defect.report.title}"
        </h2>
        <p class="facts">
          <span class="ticket">{defect.report.ticket}</span>
          " {verdict.status(defect, desk.today)} · {verdict.past(defect, desk.today)}"
        </p>
      </header>
      if defect.is_open() { <Answer verdict={@trial.verdict}/> }
    </div>
    <aside class="panel choices">
      if defect.is_open() {
        <DecisionForm
          id={id}
          defect={defect}
          proposal={edit @proposal}
          refusal={@trial.found.refusal}
          on.settle={on.settle()}
        />
        <EstimateForm id={id} defect={defect}/>
      }
      <History defect={defect}/>
      <Amendments id={id} defect={defect}/>
    </aside>
    if not @working.impacts.is_empty() {
      <div class="panel impacts">
        if @trial.without_measure is not none {
          <p class="muted">"The measure isn't counted here until it's filled in."</p>
        }
        for impact in @working.impacts key impact.function.id {
          <Working
            impact={impact}
            night={@last_night}
            faults={@working.faults}
            plant={@trial.plant}
          >
            <Circuit
              function={impact.function}
              faults={@working.faults}
              plant={@trial.plant}
              focus={[defect.report.part]}
            />
          </Working>
        }
      </div>
    }
  </article>
}

view History(defect: Defect) {
  if defect.measure_on(desk.today) is some(measure) {
    <section class="measure">
      <h3>"Measure in place"</h3>
      <p>"{measure.what}, until {days.short(measure.until, desk.today)}"</p>
    </section>
  }
  if not defect.deferrals.is_empty() {
    <section>
      <h3>"Deferrals"</h3>
      <ol class="history">
        for i, deferral in defect.deferrals key i {
          <li>
            <strong>
              "{days.short(deferral.made, desk.today)} to {days.short(deferral.until, desk.today)}"
            </strong>
            " {deferral.reason}"
          </li>
        }
      </ol>
    </section>
  }
}

view Amendments(id: DefectId, defect: Defect) {
  var is_correcting = false
  live standing = defect.standing(desk.today)

  <div class="amendments">
    if @standing == :repaired {
      <button on.click={_ = decisions.make(id, :reopen)}>"Reopen, the repair didn't hold"</button>
    }
    if @standing is :fixing | :deferred {
      <button class="link" on.click={_ = decisions.make(id, :send_back)}>
        "Back to the queue"
      </button>
    }
    if defect.measure_on(desk.today) is not none {
      <button class="link" on.click={_ = decisions.make(id, :remove_measure)}>
        "Remove the measure"
      </button>
    }
    if defect.is_open() {
      <button class="link" on.click={@is_correcting = true}>"Correct the report"</button>
    }
  </div>
  if @is_correcting {
    <CorrectionDialog
      id={id}
      initial={Slip.of(defect, desk.plant)}
      on.close={@is_correcting = false}
    />
  }
}
