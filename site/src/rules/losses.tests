import json
import ./copies { restore }
import ./example
import ./fixtures { file_report, today }

test "a newer copy sets nothing back, and an empty one sets back everything" {
  here = example.observatory(today)
  var newer = copy here
  newer.decide(0, :defer(today + 3, "Still in customs"), today)
  newer.decide(1, :send_back, today)
  expect Losses.of(here, newer).warnings().is_empty()
  expect Losses.of(newer, here) == Losses { forgotten: ["D-081"], changed: ["D-097"] }
  expect Losses.of(here, Observatory("Empty", plant: here.plant)).warnings() == [
    "The copy lacks some or all of the record of D-081, D-097, D-102, D-105, D-108 and 5 more.",
    "It would change when work ends.",
  ]
}

test "an old copy names the estimates, restrictions, order and hours that it would set back" {
  copied = example.observatory(today)
  var here = copy copied
  here.decide(5, :estimate(120, today + 1), today)
  here.decide(9, :estimate(15, none), today)
  here.plant.functions[4].restriction = "Nobody works alone"
  here.plant.move_function(here.plant.functions[0].id, none)
  here.work_ends = none
  expect restore(json.encode(here)) == here
  expect Losses.of(here, copied).warnings() == [
    "It would change the “Work left” or “Not before” of D-111 and D-115.",
    "It would drop or change “Call for help”.",
    "It has the functions in another order.",
    "It would change when work ends.",
  ]
  expect Losses.of(copied, here).estimates.is_empty()
}

test "an old copy names a repair and a new name that it lacks" {
  copied = example.observatory(today)
  var here = copy copied
  here.decide(5, :mark_done, today)
  expect here.plant.rename_part(copied.plant.parts[0], "Mains")
  expect Losses.of(here, copied).warnings() == [
    "It would change the equipment, measure or plan of D-111.",
    "It has another name for Mains.",
  ]
}

fn with_reports(reports: [(Str, Str)]) -> Observatory {
  var site = example.observatory(today)
  for (equipment, title) in reports { file_report(edit site, equipment, title, today) }

  site
}

test "equipment that two computers have each added is compared by its name, and not its id" {
  here = with_reports([("Boiler", "Dead"), ("Kettle", "Dead"), ("Fan", "Dead")])
  copied = with_reports([("Sump pump", "Dead"), ("Sump pump", "Dead"), ("FAN", "Dead")])
  expect Losses.of(here, copied).displaced.map(wording => wording.in_words())
    == ["LOCAL-1, Boiler, “Dead”", "LOCAL-2, Kettle, “Dead”"]
}

test "five lost reports are named, and the rest are counted" {
  here = with_reports(List.filled(each(5, 7), ("Ion pump", "Noisy")))
  copied = with_reports(List.filled(7, ("Ion pump", "Leaks")))
  named = List.filled_by(5, at => "LOCAL-{at + 1}, Ion pump, “Noisy”")
  rest = if here.logbook.defects.size == 17 { "; {named[4]} and 2 more" } else { " and {named[4]}" }
  expect Losses.of(here, copied).warnings() == [
    "The copy has another title or other equipment under their tickets, so these reports would be lost: {named[..4].join("; ")}{rest}.",
  ]
}

test "a lost report is named even if it's repaired, or the copy's has another date" {
  var here = with_reports([("Ion pump", "Noisy")])
  here.decide(10, :mark_done, today)
  var copied = example.observatory(today)
  file_report(edit copied, "Ion pump", "Leaks", today - 1)
  expect Losses.of(here, copied).displaced
    == [Wording { ticket: "LOCAL-1", equipment: "Ion pump", title: "Noisy" }]
}
