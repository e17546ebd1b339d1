// The answer for one defect, and the working behind it.
import icons { Icon }
import ./tonight { Lamps }
import ../rules/assessment { Impact }
import ../rules/backups { Backups }
import ../rules/faults { Fault }
import ../rules/plant { Plant, Required }
import ../rules/readiness
import ../rules/verdict { Verdict }
import ../rules/words { in_words }

pub view Answer(verdict: Verdict) {
  <div
    class="answer"
    class.level-ready={verdict.reply == :yes}
    class.level-short={verdict.reply == :no}
    class.question={verdict.reply == :question}
    role="status"
  >
    <Icon
      name={match verdict.reply {
        :yes => icons.circle_check
        :no => icons.octagon_x
        :question => icons.circle_question_mark
      }}
    />
    <div>
      <h3>{verdict.headline}</h3>
      for i, reason in verdict.reasons key i { <p class="reason">{reason}</p> }
      for i, line in verdict.advice key i { <p class="advice">{line}</p> }
    </div>
  </div>
}

pub view Working(impact: Impact, night: Str, faults: [Fault], plant: Plant, children: view()) {
  live required = impact.function.required

  <section class="working">
    <h3>
      {impact.function.name} <small>
        "requires {@required.with_noun("backup")} · as it would be on the night of {night}"
      </small>
    </h3>
    <ol class="ladder">
      <Step label="This defect alone" count={impact.alone} required={@required}/>
      <Step label="With what's deferred" count={impact.with_deferred} required={@required}/>
      <Step label="With everything open" count={impact.with_open} required={@required}/>
    </ol>
    children()
    <p class="critical">
      if impact.critical.is_empty() {
        if impact.with_open >= 0 { "No single failure would stop it." }
      } else {
        "One more failure would stop it: "
        <strong>
          {in_words(readiness.serving_names(impact.critical, plant, faults), last_word: "or")}
        </strong>
        "."
      }
    </p>
  </section>
}

view Step(label: Str, count: Backups, required: Required) {
  <li class="level-{readiness.level(count, required).name}">
    <small>{label}</small>
    <span class="reading">
      <Lamps count={count} required={required}/><strong>{readiness.describe(count)}</strong>
    </span>
  </li>
}
