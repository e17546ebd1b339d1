// Typing the name of equipment, in any field.
import test_tabs { BrowserTab, css }
import ./rules/fixtures { file_report }
import ./rules/observatory { Observatory }
import ./steps {
  add_chip, begin_function, chips, edit_function, field, first_day, headline, open_example,
  open_with, pick, propose_cover, question, report, saved, saved_text, tiles,
}

with test_tabs

// A name that passes for new equipment takes none of the real part's defects with it.

test "a cover isn't accepted on the strength of a name that was only half typed" {
  tab = open_example()
  tab.click("Cover")
  tab.type("Temporary measure", "Rope")
  tab.type(field("It relies on"), "main shutter")
  expect tab.texts(css("[role=option]")) == ["Main shutter motor"]
  tab.click("Cover it")
  expect tiles(tab)[0] == "no backup"
}

test "wherever equipment is picked, part of a listed name is new only if the crew says so" {
  set_time_limit(120s)
  (is_cover, fragment) = (each(true, false), each("main shut", "SHUTTER MOTOR", "ups"))
  tab = open_example()
  if is_cover {
    tab.click("Cover")
    tab.type("Temporary measure", "Rope")
  } else {
    edit_function(tab, "Close the dome")
  }

  (label, button) = if is_cover {
    ("It relies on", "Cover it")
  } else {
    ("Equipment for way 1.3", "Save")
  }

  before = saved_text(tab)
  tab.type(field(label), fragment)
  tab.click(button)
  expect saved_text(tab) == before

  tab.click("Go back")
  expect saved_text(tab) == before
  expect tab.texts(css(".chip:has(em)")) == ["{fragment} (new) ×"]
  tab.click(button)
  tab.click("Add it")
  expect saved_text(tab).contains("\"name\":\"{fragment}\"")
}

test "once the crew has said that a name is new, the cover is saved and the next defect comes up" {
  tab = open_example()
  tab.click("Cover")
  tab.type("Temporary measure", "Chain hoist")
  add_chip(tab, "It relies on", "Winch")
  tab.click("Cover it")
  tab.click("Add it")
  expect tiles(tab)[0] == "1 backup" and tab.texts(css(".facts .ticket")) == ["D-112"]
}

test "a name that's pasted with a no-break space after it is still the same part" {
  tab = open_example()
  report(tab, "Main shutter motor\u{a0}", "Smoke")
  expect tiles(tab)[0] == "not working"
}

test "the picker doesn't call a person equipment" {
  tab = open_example()
  tab.click("Cover")
  tab.type("Temporary measure", "Close it by hand")
  tab.type(field("It relies on"), "Night assistant")
  expect tab.is_visible("Press Enter to add this name")

  // This name is part of "Diesel generator", so the page asks about it.
  tab.type(field("It relies on"), "Gene")
  tab.click("Cover it")
  expect question(tab) == "Add “Gene” as a new name?"
}

// A listed name that's typed in full means that part, whatever else is listed.

test "a way that's given the UPS doesn't get the dome's, so the dead one can't wait" {
  tab = open_example()
  report(tab, "UPS", "Dead")
  begin_function(tab)
  tab.type("Function", "Keep time")
  tab.type("Name of need 1", "Power")
  add_chip(tab, "Equipment for way 1.1", "UPS")
  add_chip(tab, "Equipment for way 1.2", "Grid feed")
  tab.click("Save")
  plant = saved(tab).plant
  expect plant.functions[5].needs[0].ways[0].parts.map(part => plant.part_name(part)) == ["UPS"]

  tab.click("Queue")
  pick(tab, "LOCAL-1")
  expect tiles(tab)[5] == "no backup" and headline(tab) == "No, it can't wait."
}

test "in a cover, a whole name is that part, and a partial one is the first suggestion" {
  tab = open_example()
  report(tab, "UPS", "Dead")
  propose_cover(tab, "D-115", "Fan heater", ["ups", "Dome P"])
  expect chips(tab) == ["UPS ×", "Dome PLC ×"]
}

test "another part can still be clicked, or reached by the arrow keys" {
  tab = open_example()
  report(tab, "UPS", "Dead")
  propose_cover(tab, "D-115", "Fan heater", [])
  tab.type(field("It relies on"), "UPS")
  if each(true, false) {
    tab.click(css("[role=option]", text: "Dome UPS"))
  } else {
    tab.press("down")
    tab.press("enter")
  }

  expect chips(tab) == ["Dome UPS ×"]
}

// Each name is listed after one that it could be taken for.
const alike_names: [Str; 10] = [
  "Dome UPS", "UPS", "Oil pump 10", "Oil pump 1", "Cupula fan", "Cúpula", "Hoist 2", "5 t",
  "Hoist 2,5 t", "Fan; north",
]

// What's typed, and the part that it means.
const spellings: [(Str, Str); 6] = [
  ("UPS", "UPS"),
  (" ups", "UPS"),
  ("Oil\u{a0}pump  1", "Oil pump 1"),
  ("CUPULA", "Cúpula"),
  ("hoist 2,5 t", "Hoist 2,5 t"),
  ("Fan; north", "Fan; north"),
]

// The one defect is in this equipment.
fn open_with_defect_in(equipment: Str) -> BrowserTab {
  var site = Observatory("Alike")
  _ = site.plant.find_or_add_parts(alike_names.map(name => Text(name)))
  file_report(edit site, equipment, "Dead", first_day)
  open_with(site)
}

type Ending = enter | tab | leaving

fn enter(tab: BrowserTab, label: Str, text: Str, ending: Ending, other_field: Str) {
  tab.type(field(label), text)
  if ending == :leaving { tab.focus(other_field) } else { tab.press(ending.name) }
}

test "a way or a cover gets just the part that's named, even if it has it already" {
  set_time_limit(120s)
  (is_cover, ending) = (each(true, false), each(Ending.enter, Ending.tab, Ending.leaving))

  // A cover isn't offered its own part until that's named.
  tab = open_with_defect_in("UPS")
  (label, other_field) = if is_cover {
    tab.click("Cover")
    ("It relies on", "Temporary measure")
  } else {
    begin_function(tab)
    ("Equipment for way 1.1", "Function")
  }

  var named = Set<Text>()
  for (typed, meant) in spellings {
    enter(tab, label, typed, ending, other_field)
    named.add("{meant} ×")
    expect chips(tab) == named.keys()
  }
}

test "a name that's taken back into the field and entered again is still that part" {
  tab = open_with_defect_in("5 t")
  tab.click("Cover")
  name = each("UPS", "Hoist 2,5 t")
  add_chip(tab, "It relies on", name)
  tab.press("backspace")
  tab.press("enter")
  expect chips(tab) == ["{name} ×"]
}

test "a key that changes nothing doesn't stop a name with a comma from being entered" {
  tab = open_with_defect_in("5 t")
  tab.click("Cover")
  tab.type(field("It relies on"), "Hoist 2,5 t")
  tab.press("delete")
  tab.press("tab")
  expect chips(tab) == ["Hoist 2,5 t ×"]
}

test "a comma still ends any other name" {
  tab = open_with_defect_in("5 t")
  tab.click("Cover")
  add_chip(tab, "It relies on", "Hoist 2, Rope;UPS")
  expect chips(tab) == ["Hoist 2 ×", "Rope (new) ×", "UPS ×"]
}

test "a report or a correction is saved on the part that's named" {
  set_time_limit(120s)
  (is_report, ending) = (each(true, false), each(Ending.enter, Ending.tab, Ending.leaving))
  tab = open_with_defect_in("5 t")
  for (typed, meant) in spellings {
    tab.press_in(if is_report { "Report a defect" } else { "Correct the report" }, "enter")
    tab.type("What's wrong", "Hot")
    enter(tab, "Equipment", typed, ending, "What's wrong")
    if ending != :enter { tab.press_in("What's wrong", "enter") }
    site = saved(tab)
    expect site.logbook.defects.last().map(it => site.plant.part_name(it.report.part)) == meant
  }
}
