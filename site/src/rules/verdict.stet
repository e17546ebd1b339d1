// Puts an assessment into the sentences that the crew reads.
import ./assessment { Assessment, Cause, Impact }
import ./backups { Backups }
import ./days { Day }
import ./defects { Decision, Defect }
import ./logbook { DefectId, Logbook, Refusal, omission }
import ./plant { Plant }
import ./readiness { describe }
import ./words { in_words }

pub type Reply = yes | no | question
pub data Verdict { reply: Reply, headline: Text, reasons: List<Text>, advice: List<Text> = [] }

pub fn verdict(
  found: Assessment,
  id: DefectId,
  deferral: Decision,
  book: Logbook,
  plant: Plant,
  today: Day,
) -> Verdict {
  // A yes takes the logbook's consent, and for a cover, a measure that has words and relies on
  // something.
  claim (result.reply == :yes)
    == (found.refusal is none
      and if deferral is :cover(measure) | :record_measure(measure) {
        not measure.what.is_blank() and measure.relies_on.size > 0
      })

  claim (result.reply == :no) == (found.refusal is not none)

  until = days.short(deferral.defers_until() else today, today)
  yes = if deferral is :cover(_) { "With this measure, it can wait" } else { "Yes, it can wait" }
  part = plant.part_name(book.defects[id].report.part)
  refusal = found.refusal else {
    missing = omission(deferral)
    if missing == :no_words {
      return Verdict {
        reply: :question,
        headline: "What is the temporary measure?",
        reasons: ["Say what will do the job of {part}."],
      }
    }

    if missing == :no_reliance {
      return Verdict {
        reply: :question,
        headline: "What does the measure rely on?",
        reasons: ["Name the equipment or the person that it takes, so that nothing counts twice."],
      }
    }

    reason = if found.impacts.is_empty() {
      "No vital function depends on {part}."
    } else {
      "Every function that depends on {part} keeps its backups, with all open defects counted."
    }

    return Verdict { reply: :yes, headline: "{yes} until {until}.", reasons: [reason] }
  }

  if refusal != :too_few_backups { return refused(refusal) }

  Verdict {
    reply: :no,
    headline: if found.latest_date is some(day) {
      "Only until {days.short(day, today)}."
    } else if deferral is :cover(_) {
      "No, this measure isn't enough."
    } else {
      "No, it can't wait."
    },
    reasons: found.impacts.filter_map(
      impact => explain(impact, try impact.cause, book, plant, today)
    ),
    advice: advice(found, book, today),
  }
}

pub fn refused(refusal: Refusal) -> Verdict {
  Verdict { reply: :no, headline: refusal.message, reasons: [] }
}

// Says first whether the function is short before any other defect is counted, and then what brings
// it to its worst.
fn explain(impact: Impact, cause: Cause, book: Logbook, plant: Plant, today: Day) -> Text {
  (name, required) = ("“{impact.function.name}”", impact.function.required)
  worst = effect(impact.with_open, name)

  var sentences = List<Text>()
  if impact.unbroken < required {
    sentences.push("{name} has {describe(impact.unbroken)} even with nothing broken.")
  } else if impact.alone < required and cause != :alone {
    sentences.push("On its own it {effect(impact.alone, name)}.")
  }

  match cause {
    :by_design => {}
    :alone => sentences.push("On its own it {worst}.")
    :combined(ids) => {
      lead = if sentences.is_empty() {
        "It's harmless on its own, but together"
      } else {
        "Together"
      }

      sentences.push("{lead} with {named(ids, book, plant, today)} it {worst}.")
    }
    :others(ids) => {
      left = if impact.with_open == backups.lost {
        "be stopped"
      } else {
        "have {describe(impact.with_open)}"
      }

      sentences.push(
        "{name} depends on this, and would {left} anyway because of {named(ids, book, plant, today)}."
      )
    }
  }

  if impact.enough_without is some(ids) {
    sentences.push("{named(ids, book, plant, today)} would do that even without it.")
  }

  "{sentences.join(" ")} The crew requires {required.with_noun("backup")}."
}

fn effect(state: Backups, name: Str) -> Text {
  if state == backups.lost { "stops {name}" } else { "leaves {name} with {describe(state)}" }
}

fn named(ids: [DefectId], book: Logbook, plant: Plant, today: Day) -> Text {
  in_words(ids.map(id => {
    defect = book.defects[id]
    "{defect.report.ticket} ({plant.part_name(defect.report.part)}, {state(defect, today)})"
  }))
}

fn state(defect: Defect, today: Day) -> Text {
  if defect.measure_on(today) is some(measure) {
    return "covered until {days.short(measure.until, today)}"
  }

  match defect.standing(today) {
    :deferred => "already deferred"
    :fixing => "not yet marked done"
    else => "still in the queue"
  }
}

fn advice(found: Assessment, book: Logbook, today: Day) -> List<Text> {
  var lines = List<Text>()
  if found.latest_date is some(day) {
    lines.push(
      "It's safe only while a temporary measure lasts, and that ends on {days.short(day, today)}."
    )
  }

  tickets = found.unblocking_repairs.map(id => book.defects[id].report.ticket)
  if not tickets.is_empty() {
    lines.push(
      "It could wait once {in_words(tickets, last_word: "or")} is repaired and marked done."
    )
  }

  lines
}

// One line on where a defect stands, and why.
pub fn status(defect: Defect, today: Day) -> Text {
  due = days.short(defect.due() else today, today)
  match defect.plan {
    :done_on(day) => "Repaired on {days.short(day, today)}"
    :fix_on(day) if day == today => "Being fixed today, and not yet done"
    :fix_on(day) => "Was to be fixed on {days.short(day, today)}, but wasn't marked done"
    :deferred if defect.has_expired(today) => "Deferral expired on {due}"
    :deferred if defect.measure is not none => "Covered until {due}"
    :deferred => "Deferred until {due}"
    :undecided => "Waiting for a decision"
  }
}

// What a defect carries with it each time that it comes back.
pub fn past(defect: Defect, today: Day) -> Text {
  var facts = List<Text>()
  facts.push("reported {days.short(defect.report.date, today)}")
  if defect.deferrals.first() is some(first) {
    facts.push("first due {days.short(first.until, today)}")
    facts.push(defect.extensions.with_noun("extension"))
  }

  facts.join(", ")
}
