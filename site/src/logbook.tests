// The Logbook screen.
import test_tabs { css }
import ./steps { facts, finish, open_example }

with test_tabs

test "the chart shows a backup going on the night that its measure ends" {
  tab = open_example()
  tab.click("Logbook")
  expect tab.texts(css("[aria-label='Watch the weather'] .night")).join("") == "11100000000000"
  expect tab.count(css("[aria-label='Watch the weather'] .level-short")) == 11
  expect tab.texts(css(".caption")) == [
    "Covered until 4 Mar",
    "Deferred until 6 Mar · at risk",
    "Deferred until 10 Mar · at risk",
    "Deferred until 13 Mar · at risk",
  ]

  // The measure's bar ends with the last night that it covers.
  bar = tab.bounding_boxes(css(".bar"))[0]
  third = tab.bounding_boxes(css(".night"))[2]
  expect (bar.x + bar.width - third.x - third.width).abs() < 1.0
}

test "the table has each defect's dates, and leads to the defect" {
  tab = open_example()
  finish(tab, "D-111")
  tab.click("Logbook")
  expect tab.texts(css("tbody tr:first-child td")) == [
    "D-081",
    "Oil pump 2",
    "Shaft seal is weeping oil",
    "To decide",
    "26 Jan",
    "9 Feb",
    "1 Mar",
    "2",
  ]

  tab.click("Download CSV")
  lines = tab.downloads()[0].text().lines()
  expect lines.size == 11
  expect lines[1]
    == "D-081,Oil pump 2,Shaft seal is weeping oil,To decide,2027-01-26,2027-02-09,2027-03-01,2"
  expect lines[6] == "D-111,Portable shutter winch,Winch cable is frayed,Repaired,2027-03-01,,,0"

  tab.click("D-111")
  expect facts(tab) == "D-111 Repaired on 1 Mar · reported 1 Mar"
}

test "the CSV is marked as UTF-8, so that Excel keeps its accents" {
  tab = open_example()
  tab.click("Logbook")
  tab.click("Download CSV")
  expect tab.downloads()[0].body.starts_with("\u{feff}ticket,")
}
