import ./example
import ./fixtures { today }

test "a proposal that's sent past the form is still refused if it has a blank" {
  week = days.date(today + 7)
  hoist: List<Mention> = [Mention { name: "Chain hoist" }]
  (id, proposal, missing) = each(
    (5, Proposal { choice: :cover, until: week, measure: "Chain hoist" }, Refusal.no_reliance),
    (5, Proposal { choice: :cover, until: week, measure: " ", relies_on: hoist }, Refusal.no_words),
    (9, Proposal { choice: :defer, until: week, reason: " " }, Refusal.no_reason),
  )
  var site = example.observatory(today)
  decision = proposal.deferral(edit site.plant) else panic("it has a date")
  expect proposal.omission() == missing and logbook.omission(decision) == missing
  expect site.decide(id, decision, today) fails _
  expect site.logbook == example.observatory(today).logbook
}
