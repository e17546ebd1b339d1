// One defect, as it comes up for a decision.
import ./circuit { Circuit }
import ./evidence { Answer, Working }
import ../desk
import ../rules/assessment
import ../rules/defects { Defect }
import ../rules/logbook { DefectId }
import ../rules/verdict

pub view Case(id: DefectId, defect: Defect) {
  live until = desk.today + 7
  live found =
    assessment.assess(desk.logbook, id, :defer(@until, ""), desk.plant.functions, desk.today)

  <article class="case panel" id="case" tabindex="-1">
    <header>
      <h2>"{desk.plant.part_name(defect.report.part)}: {defect.report.title}"</h2>
      <p class="facts">
        <span class="ticket">{defect.report.ticket}</span>
        " {verdict.status(defect, desk.today)} · {verdict.past(defect, desk.today)}"
      </p>
    </header>
    <Answer verdict={verdict.verdict(@found, id, @until, desk.logbook, desk.plant, desk.today)}/>
    for impact in @found.impacts key impact.function.id {
      <Working impact={impact} plant={desk.plant}>
        <Circuit
          function={impact.function}
          faults={@found.faults}
          plant={desk.plant}
          focus={[defect.report.part]}
        />
      </Working>
    }
  </article>
}
