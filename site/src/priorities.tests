import test_tabs { BrowserTab, css }
import ./steps { open_example, question, undo }

with test_tabs

fn order(tab: BrowserTab) -> Text {
  tab.texts(css(".function h3")).map(name => name.cut(' ').0).join(" ")
}

test "functions move up and down, and the handover follows their order" {
  tab = open_example()
  tab.click("Functions")
  expect tab.is_disabled("Move Close the dome up") and tab.is_disabled("Move Call for help down")
  tab.click("Move Keep the camera cold up")
  expect order(tab) == "Keep Close Watch Park Call"
  tab.click("Move Park the telescope down")
  expect order(tab) == "Keep Close Watch Call Park"
  expect tab.texts(css(".rank .words > *"))[2..4]
    == ["2. Close the dome", "When it's short: Keep the dome closed"]

  tab.click("Undo")
  expect question(tab) == "Take back moving the function “Park the telescope”?"
  tab.click("Take it back")
  tab.reload()
  expect order(tab) == "Keep Close Watch Park Call"
  tab.click("Handover")
  expect tab.texts(css(".handover-restrictions strong"))
    == ["Keep the camera cold:", "Close the dome:", "Call for help:"]
}

test "a function can be dragged to its place, as one step" {
  tab = open_example()
  tab.click("Functions")
  tab.drag(
    css(".rank strong", text: "4. Park the telescope"),
    css(".screen-header h2", text: "Priority"),
  )
  expect order(tab) == "Park Close Keep Watch Call"
  undo(tab)
  expect order(tab) == "Close Keep Watch Park Call"
}
