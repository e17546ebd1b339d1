import ./days { Day }
import ./defects { Decision, Measure }
import ./example
import ./fixtures { file_report, today }
import ./hours { Work }

fn saved() -> Text { json.encode(example.observatory(today)) }

test "the example's copy is restored as it was" {
  expect restore(saved()) == example.observatory(today)
}

// What's wrong with the example's copy, once one piece of its text has been edited by hand.
fn flaw_after(from: Str, to: Str) -> Flaw? {
  (before, some(after)) = saved().cut_text(from) else panic("the copy has no such text")
  _ = restore("{before}{to}{after}") catch flaw { return flaw }
  none
}

test flaw_after {
  `"Cerro Vizcacha"`, `"El Sauce"`                  => none
  `"functions"`, `"funtions"`                       => :not_a_copy
  `"required":1`, `"required":4`                    => :not_a_copy
  `"work_ends":1020`, `"work_ends":479`             => :not_a_copy
  `"work_left":180`, `"work_left":0`                => :not_a_copy
  `"work_left":180`, `"work_left":12001`            => :not_a_copy
  `"parts":[3]`, `"parts":[]`                       => :not_a_copy
  `"id":1,`, `"id":0,`                              => :shared_id
  `"id":10,"name":"Close`, `"id":9,"name":"Close`   => :shared_id
  `"id":18,"name":"Keep`, `"id":10,"name":"Keep`    => :shared_id
  `"next_id":36`, `"next_id":35`                    => :shared_id
  `"Dome UPS"`, `" GRID  féed"`                     => :shared_name
  `"D-097"`, `"D-081"`                              => :shared_ticket
  `"parts":[3]`, `"parts":[99]`                     => :missing_equipment
  `"part":35`, `"part":10`                          => :missing_equipment
  `"relies_on":[21]`, `"relies_on":[21,99]`         => :missing_equipment
  `"extensions":2`, `"extensions":1`                => :broken_history
  `"extensions":0`, `"extensions":1`                => :broken_history
  `"plan":"undecided"`, `"plan":"deferred"`         => :broken_history
  `"made":20792`, `"made":20806`                    => :broken_history
  `"relies_on":[21],"until":20829`, `"relies_on":[21],"until":20828` => :broken_history
  `"plan":"deferred","measure"`, `"plan":{"done_on":20826},"measure"` => :broken_history
  `true,"days_skipped":0`, `true,"days_skipped":3`  => none
  `true,"days_skipped":0`, `false,"days_skipped":3` => :moved_calendar
}

type Ticket = Int where 0 <= it < 12
type Nights = Int where 0 <= it <= 4

type Step =
  | wait(Nights)
  | report(equipment: Text, title: Text)
  | defer(Ticket, Nights, reason: Text)
  | cover(Ticket, Nights, is_measure_only: Bool)
  | estimate(Ticket, Work?, Nights?)
  | fix(Ticket)
  | finish(Ticket)
  | reopen(Ticket)

fn carry_out(step: Step, edit site: Observatory, edit day: Day) {
  match step {
    :wait(nights) => day += nights
    :report(equipment, title) => file_report(edit site, equipment, title, day)
    :defer(id, nights, reason) => site.decide(id, :defer(day + nights, reason), day)
    :cover(id, nights, is_measure_only) => {
      measure = Measure { what: "Rope", relies_on: [site.plant.parts[id].id], until: day + nights }
      site.decide(id, if is_measure_only { :record_measure(measure) } else { :cover(measure) }, day)
    }
    :estimate(id, work, nights) => site.decide(id, :estimate(work, nights.map(it => day + it)), day)
    :fix(id) => site.decide(id, :fix_today, day)
    :finish(id) => site.decide(id, :mark_done, day)
    :reopen(id) => site.decide(id, :reopen, day)
  }
}

// The proofs say that the page's observatory passes the checks, but not that it survives as JSON.
test "whatever the crew has done, their copy is restored as it was" (steps: List<Step>) {
  var site = example.observatory(today), day: Day = today
  for step in steps {
    carry_out(step, edit site, edit day) catch _ { continue }
  }

  expect restore(json.encode(site)) == site
}
