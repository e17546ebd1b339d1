// The Functions screen.
import test_tabs { BrowserTab, css }
import ./steps {
  add_chip, begin_function, edit_function, headline, open_example, pick, question, saved, tickets,
  tiles, undo,
}

with test_tabs

fn counts(tab: BrowserTab) -> List<Text> { tab.texts(css(".function .count")) }

fn press_part(tab: BrowserTab, function: Str, part: Str) {
  tab.click(css("section[aria-label='{function}'] .label", text: part))
}

test "an imagined failure reaches every function that shares the part, and isn't saved" {
  tab = open_example()
  tab.click("Functions")
  expect counts(tab) == ["no backup", "no backup", "1 backup", "1 backup", "1 backup"]
  press_part(tab, "Call for help", "Summit network")
  expect counts(tab) == ["no backup", "no backup", "no backup", "no backup", "no backup"]

  // The meter is a spare for the wind, and the cover for the rain sensor relies on it too.
  press_part(tab, "Watch the weather", "Handheld weather meter")
  expect counts(tab)[2] == "not working"
  expect tab.count(css("section[aria-label='Watch the weather'] .way.live")) == 0
  expect tab.is_visible("Imagining the loss of Summit network and Handheld weather meter")

  press_part(tab, "Call for help", "Summit network")
  expect counts(tab) == ["no backup", "no backup", "no backup", "1 backup", "1 backup"]
  tab.click("Queue")
  expect tiles(tab)[2] == "1 backup"
}

test "a new function is described, and deferrals are then tested against it" {
  tab = open_example()
  begin_function(tab)
  tab.click("Save")
  expect tab.texts(css(".preview")) == ["Name the function."]
  tab.type("Function", "Keep the crew warm")
  tab.type("Name of need 1", "Heat")
  expect tab.texts(css(".preview")) == ["List the equipment for each way to meet “Heat”."]

  add_chip(tab, "Equipment for way 1.1", "control room heater")
  expect tab.texts(css(".preview"))
    == ["With nothing broken, it has no backup. It can't do without Control room heater."]
  add_chip(tab, "Equipment for way 1.2", "Paraffin stove")
  expect tab.texts(css(".preview")) == ["With nothing broken, it has 1 backup."]
  tab.click("Save")

  tab.click("Queue")
  pick(tab, "D-115")
  expect tiles(tab)[5] == "no backup" and headline(tab) == "No, it can't wait."
}

test "a function isn't saved with another's name, an unnamed need or no need" {
  tab = open_example()
  begin_function(tab)
  tab.type("Function", "close the DOME")
  tab.click("Save")
  expect tab.texts(css(".preview")) == ["There's already a function called “close the DOME”."]
  tab.type("Function", "Keep time")
  expect tab.texts(css(".preview")) == ["Name each need, such as Power or Drive."]
  tab.click("Remove need 1")
  expect tab.texts(css(".preview")) == ["Add something that it needs."]
  tab.click("Save")
  expect saved(tab).plant.functions.size == 5
}

test "the crew decides how many backups are required" {
  tab = open_example()
  edit_function(tab, "Call for help")
  tab.type("Backups required", "1")
  tab.click("Save")
  tab.click("Queue")
  pick(tab, "D-113")
  expect headline(tab) == "Yes, it can wait until 8 Mar."
}

test "removing a way leaves the others as they were, and Escape asks before it discards" {
  tab = open_example()
  edit_function(tab, "Close the dome")
  tab.click("Remove way 1.2")
  expect tab.value("Note on way 1.2") == "Holds enough for two closings"
  tab.press_in("Function", "escape")
  tab.click("Keep editing")
  expect not tab.is_visible("Remove way 1.3")
  tab.click("Cancel")
  tab.click("Discard")
  tab.click("Edit Close the dome")
  expect tab.is_visible("Remove way 1.3")
}

test "deleting a function keeps its defects" {
  tab = open_example()
  edit_function(tab, "Close the dome")
  tab.click("Delete function")
  tab.click("Delete")
  tab.click("Queue")
  expect tiles(tab).size == 4 and tickets(tab, "queued").has("D-111")
}

// Their order of priority.

fn order(tab: BrowserTab) -> Text {
  tab.texts(css(".function h3")).map(name => name.cut(' ').0).join(" ")
}

test "functions move up and down, and the handover follows their order" {
  tab = open_example()
  tab.click("Functions")
  expect tab.is_disabled("Move Close the dome up") and tab.is_disabled("Move Call for help down")
  tab.click("Move Keep the camera cold up")
  expect order(tab) == "Keep Close Watch Park Call"
  tab.click("Move Park the telescope down")
  expect order(tab) == "Keep Close Watch Call Park"
  expect tab.texts(css(".rank .words > *"))[2..4]
    == ["2. Close the dome", "When it's short: Keep the dome closed"]

  tab.click("Undo")
  expect question(tab) == "Take back moving the function “Park the telescope”?"
  tab.click("Take it back")
  tab.reload()
  expect order(tab) == "Keep Close Watch Park Call"
  tab.click("Handover")
  expect tab.texts(css(".handover-restrictions strong"))
    == ["Keep the camera cold:", "Close the dome:", "Call for help:"]
}

test "a function can be dragged to its place, as one step" {
  tab = open_example()
  tab.click("Functions")
  tab.drag(
    css(".rank strong", text: "4. Park the telescope"),
    css(".screen-header h2", text: "Priority"),
  )
  expect order(tab) == "Park Close Keep Watch Call"
  undo(tab)
  expect order(tab) == "Close Keep Watch Park Call"
}

// Equipment.

test "renamed equipment keeps its defects, and can't take another's name" {
  tab = open_example()
  tab.click("Functions")
  expect tab.texts(css("tbody tr:first-child td"))[..3]
    == ["Auxiliary shutter motor", "Close the dome", "D-097"]
  tab.click("Rename Auxiliary shutter motor")
  tab.type("New name", "dome ups")
  expect tab.is_disabled("Rename")
  tab.type("New name", "Motor B")
  tab.click("Rename")
  tab.click("Queue")
  expect tab.has_text(css(".reason"), "D-097 (Motor B, already deferred)")
}

test "equipment can be removed only when nothing refers to it" {
  tab = open_example()
  tab.click("Functions")
  expect not tab.is_visible("Remove Dome PLC")
  tab.click("Edit Close the dome")
  tab.click("Remove need 3")
  tab.click("Save")
  tab.click("Remove Dome PLC")
  expect not tab.is_visible("Rename Dome PLC") and tab.is_visible("Rename Dome UPS")
}
