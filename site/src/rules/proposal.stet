// What the decision form holds, which may be only half filled in.
import time
import ./days { Day }
import ./defects { Decision, Defect, Measure }
import ./logbook { Refusal }
import ./mentions { Mention }
import ./plant { Plant }
import ./words { tidy }

pub table Choice | label: Str {
  fix            | "Fix today"
  defer          | "Defer"
  cover          | "Cover"
}

pub data Proposal {
  choice: Choice,
  until: time.Date?,
  reason: Text = "",
  measure: Text = "",
  relies_on: List<Mention> = [],
}

// A week more than the defect already has, with the measure that it last had.
pub fn Proposal.new(defect: Defect, plant: Plant, today: Day) -> Proposal {
  from = if defect.standing(today) == :deferred { defect.due() else today } else { today }
  until = days.date(from).plus_days(7)
  measure = defect.measure else return Proposal { choice: :defer, until }
  Proposal {
    choice: :cover,
    until,
    measure: measure.what,
    relies_on: measure.relies_on.map(part => Mention.of(part, plant)),
  }
}

// The deferral to test. While "Fix today" is chosen it's a plain one, to show why that's needed.
pub fn Proposal.deferral(self, edit plant: Plant) -> Decision? {
  claim plant.extends(old plant)
  claim if (old plant).is_consistent() { plant.is_consistent() }
  claim fails
    == (@until is not none and @choice == :cover and @relies_on.any(it => it.is_renamed(old plant)))
  claim if succeeds { (result is none) == (@until is none) }
  claim if succeeds and result is some(decision) {
    decision.defers_until() == @until?.day_number() and decision.is_about_parts_of(plant)
  }

  // The measure relies on all that the crew listed.
  claim if succeeds and result is some(:cover(measure)) {
    measure.relies_on.size == @relies_on.size
      and every at, part in measure.relies_on { plant.is_called(part, @relies_on[at].name) }
  }

  until = (try @until).day_number()
  if @choice != :cover { return :defer(until, tidy(@reason)) }
  if @relies_on.any(it => it.is_renamed(plant)) { fail Refusal.renamed }
  relies_on = plant.find_or_add_parts(@relies_on.map(it => it.name))
  :cover(Measure { what: tidy(@measure), relies_on, until })
}

// The field that the form has to ask for, since the logbook would refuse it.
pub fn Proposal.omission(self) -> Refusal? {
  if @choice != :cover {
    return if @reason.is_blank() { :no_reason } else { none }
  }

  if @measure.is_blank() { return :no_words }
  if @relies_on.is_empty() { :no_reliance } else { none }
}
