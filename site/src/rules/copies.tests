import ./days { Day }
import ./defects { Decision, Measure }
import ./example
import ./fixtures { file_report, today }
import ./hours { Work }

fn saved() -> Text { json.encode(example.observatory(today)) }

test "the example's copy is restored as it was" {
  expect restore(saved()) == example.observatory(today)
}

// What's wrong with the example's copy, once one piece of its text has been edited by hand.
fn flaw_after(from: Str, to: Str) -> Flaw? {
  (before, some(after)) = saved().cut_text(from) else panic("the copy has no such text")
  _ = restore("{before}{to}{after}") catch flaw { return flaw }
  none
}

test flaw_after {
  `"Cerro Vizcacha"`, `"El Sauce"`                  => none
  `"functions"`, `"funtions"`                       => :not_a_copy
  `"required":1`, `"required":4`                    => :not_a_copy
  `"work_ends":1020`, `"work_ends":479`             => :not_a_copy
  `"work_left":180`, `"work_left":0`                => :not_a_copy
  `"work_left":180`, `"work_left":12001`            => :not_a_copy
  `"parts":[3]`, `"parts":[]`                       => :not_a_copy
  `"id":1,`, `"id":0,`                              => :shared_id
  `"id":10,"name":"Close`, `"id":9,"name":"Close`   => :shared_id
  `"id":18,"name":"Keep`, `"id":10,"name":"Keep`    => :shared_id
  `"next_id":36`, `"next_id":35`                    => :shared_id
  `"Dome UPS"`, `" GRID  féed"`                     => :shared_name
  `"D-097"`, `"D-081"`                              => :shared_ticket
  `"parts":[3]`, `"parts":[99]`                     => :missing_equipment
  `"part":35`, `"part":10`                          => :missing_equipment
  `"relies_on":[21]`, `"relies_on":[21,99]`         => :missing_equipment
  `"extensions":2`, `"extensions":1`                => :broken_history
  `"extensions":0`, `"extensions":1`                => :broken_history
  `"plan":"undecided"`, `"plan":"deferred"`         => :broken_history
  `"made":20792`, `"made":20806`                    => :broken_history
  `"relies_on":[21],"until":20829`, `"relies_on":[21],"until":20828` => :broken_history
  `"plan":"deferred","measure"`, `"plan":{"done_on":20826},"measure"` => :broken_history
  `true,"days_skipped":0`, `true,"days_skipped":3`  => none
  `true,"days_skipped":0`, `false,"days_skipped":3` => :moved_calendar
}

test "a newer copy sets nothing back, and an empty one sets back everything" {
  here = example.observatory(today)
  var newer = copy here
  newer.decide(0, :defer(today + 3, "Still in customs"), today)
  newer.decide(1, :send_back, today)
  expect losses(here, newer).warnings().is_empty()
  expect losses(newer, here) == Losses { forgotten: ["D-081"], changed: ["D-097"] }
  expect losses(here, Observatory("Empty", plant: here.plant)).warnings() == [
    "The copy lacks some or all of the record of D-081, D-097, D-102, D-105, D-108 and 5 more.",
    "It would change when work ends.",
  ]
}

test "an old copy names the estimates, restrictions, order and hours that it would set back" {
  copied = example.observatory(today)
  var here = copy copied
  here.decide(5, :estimate(120, today + 1), today)
  here.decide(9, :estimate(15, none), today)
  here.plant.functions[4].restriction = "Nobody works alone"
  here.plant.move_function(here.plant.functions[0].id, none)
  here.work_ends = none
  expect restore(json.encode(here)) == here
  expect losses(here, copied).warnings() == [
    "It would change the “Work left” or “Not before” of D-111 and D-115.",
    "It would drop or change “Call for help”.",
    "It has the functions in another order.",
    "It would change when work ends.",
  ]
  expect losses(copied, here).estimates.is_empty()
}

test "an old copy names a repair and a new name that it lacks" {
  copied = example.observatory(today)
  var here = copy copied
  here.decide(5, :mark_done, today)
  expect here.plant.rename_part(copied.plant.parts[0], "Mains")
  expect losses(here, copied).warnings() == [
    "It would change the equipment, measure or plan of D-111.",
    "It has another name for Mains.",
  ]
}

fn with_reports(reports: [(Str, Str)]) -> Observatory {
  var site = example.observatory(today)
  for (equipment, title) in reports { file_report(edit site, equipment, title, today) }

  site
}

test "equipment that two computers have each added is compared by its name, and not its id" {
  here = with_reports([("Boiler", "Dead"), ("Kettle", "Dead"), ("Fan", "Dead")])
  copied = with_reports([("Sump pump", "Dead"), ("Sump pump", "Dead"), ("FAN", "Dead")])
  expect losses(here, copied).displaced.map(wording => wording.in_words())
    == ["LOCAL-1, Boiler, “Dead”", "LOCAL-2, Kettle, “Dead”"]
}

test "five lost reports are named, and the rest are counted" {
  here = with_reports(List.filled(each(5, 7), ("Ion pump", "Noisy")))
  copied = with_reports(List.filled(7, ("Ion pump", "Leaks")))
  named = List.filled_by(5, at => "LOCAL-{at + 1}, Ion pump, “Noisy”")
  rest = if here.logbook.defects.size == 17 { "; {named[4]} and 2 more" } else { " and {named[4]}" }
  expect losses(here, copied).warnings() == [
    "The copy has another title or other equipment under their tickets, so these reports would be lost: {named[..4].join("; ")}{rest}.",
  ]
}

test "a lost report is named even if it's repaired, or the copy's has another date" {
  var here = with_reports([("Ion pump", "Noisy")])
  here.decide(10, :mark_done, today)
  var copied = example.observatory(today)
  file_report(edit copied, "Ion pump", "Leaks", today - 1)
  expect losses(here, copied).displaced
    == [Wording { ticket: "LOCAL-1", equipment: "Ion pump", title: "Noisy" }]
}

type Ticket = Int where 0 <= it < 12
type Nights = Int where 0 <= it <= 4

type Step =
  | wait(Nights)
  | report(equipment: Text, title: Text)
  | defer(Ticket, Nights, reason: Text)
  | cover(Ticket, Nights, is_measure_only: Bool)
  | estimate(Ticket, Work?, Nights?)
  | fix(Ticket)
  | finish(Ticket)
  | reopen(Ticket)

fn carry_out(step: Step, edit site: Observatory, edit day: Day) {
  match step {
    :wait(nights) => day += nights
    :report(equipment, title) => file_report(edit site, equipment, title, day)
    :defer(id, nights, reason) => site.decide(id, :defer(day + nights, reason), day)
    :cover(id, nights, is_measure_only) => {
      measure = Measure { what: "Rope", relies_on: [site.plant.parts[id].id], until: day + nights }
      site.decide(id, if is_measure_only { :record_measure(measure) } else { :cover(measure) }, day)
    }
    :estimate(id, work, nights) => site.decide(id, :estimate(work, nights.map(it => day + it)), day)
    :fix(id) => site.decide(id, :fix_today, day)
    :finish(id) => site.decide(id, :mark_done, day)
    :reopen(id) => site.decide(id, :reopen, day)
  }
}

// The proofs say that the page's observatory passes the checks, but not that it survives as JSON.
test "whatever the crew has done, their copy is restored as it was" (steps: List<Step>) {
  var site = example.observatory(today), day: Day = today
  for step in steps {
    carry_out(step, edit site, edit day) catch _ { continue }
  }

  expect restore(json.encode(site)) == site
}
