// A listed name that's typed in full means that part, whatever else is listed.
import test_tabs { BrowserTab }
import ./rules/days
import ./rules/intake { Slip }
import ./rules/observatory { Observatory }
import ./steps { add_chip, begin_function, chips, field, first_day, open_with, saved }

with test_tabs

// Each name is listed after one that it could be taken for.
const listed: [Str; 10] = [
  "Dome UPS", "UPS", "Oil pump 10", "Oil pump 1", "Cupula fan", "Cúpula", "Hoist 2", "5 t",
  "Hoist 2,5 t", "Fan; north",
]

// What's typed, and the part that it means.
const spellings: [(Str, Str); 6] = [
  ("UPS", "UPS"),
  (" ups", "UPS"),
  ("Oil\u{a0}pump  1", "Oil pump 1"),
  ("CUPULA", "Cúpula"),
  ("hoist 2,5 t", "Hoist 2,5 t"),
  ("Fan; north", "Fan; north"),
]

// The one defect is in this equipment.
fn open_with_defect_in(equipment: Str) -> BrowserTab {
  var site = Observatory("Alike")
  _ = site.plant.find_or_add_parts(listed.map(name => Text(name)))
  Slip { equipment, title: "Dead", date: days.date(first_day) }.file_in(edit site)
  open_with(site)
}

type Ending = enter | tab | leaving

fn enter(tab: BrowserTab, label: Str, text: Str, ending: Ending, other_field: Str) {
  tab.type(field(label), text)
  if ending == :leaving { tab.focus(other_field) } else { tab.press(ending.name) }
}

test "a way or a cover gets just the part that's named, even if it has it already" {
  set_time_limit(120s)
  (is_cover, ending) = (each(true, false), each(Ending.enter, Ending.tab, Ending.leaving))

  // A cover isn't offered its own part until that's named.
  tab = open_with_defect_in("UPS")
  (label, other_field) = if is_cover {
    tab.click("Cover")
    ("It relies on", "Temporary measure")
  } else {
    begin_function(tab)
    ("Equipment for way 1.1", "Function")
  }

  var named = Set<Text>()
  for (typed, meant) in spellings {
    enter(tab, label, typed, ending, other_field)
    named.add("{meant} ×")
    expect chips(tab) == named.keys()
  }
}

test "a name that's taken back into the field and entered again is still that part" {
  tab = open_with_defect_in("5 t")
  tab.click("Cover")
  name = each("UPS", "Hoist 2,5 t")
  add_chip(tab, "It relies on", name)
  tab.press("backspace")
  tab.press("enter")
  expect chips(tab) == ["{name} ×"]
}

test "a key that changes nothing doesn't stop a name with a comma from being entered" {
  tab = open_with_defect_in("5 t")
  tab.click("Cover")
  tab.type(field("It relies on"), "Hoist 2,5 t")
  tab.press("delete")
  tab.press("tab")
  expect chips(tab) == ["Hoist 2,5 t ×"]
}

test "a comma still ends any other name" {
  tab = open_with_defect_in("5 t")
  tab.click("Cover")
  add_chip(tab, "It relies on", "Hoist 2, Rope;UPS")
  expect chips(tab) == ["Hoist 2 ×", "Rope (new) ×", "UPS ×"]
}

test "a report or a correction is saved on the part that's named" {
  set_time_limit(120s)
  (is_report, ending) = (each(true, false), each(Ending.enter, Ending.tab, Ending.leaving))
  tab = open_with_defect_in("5 t")
  for (typed, meant) in spellings {
    tab.press_in(if is_report { "Report a defect" } else { "Correct the report" }, "enter")
    tab.type("What's wrong", "Hot")
    enter(tab, "Equipment", typed, ending, "What's wrong")
    if ending != :enter { tab.press_in("What's wrong", "enter") }
    site = saved(tab)
    expect site.logbook.defects.last().map(it => site.plant.part_name(it.report.part)) == meant
  }
}
