import test_tabs { css, open_blank_tab, wait }
import ./steps { end_work_at, open_example, question, time_left }

with test_tabs

test "work ends at the saved time, or at sunset if that's blank or later" {
  tab = open_example()
  expect tab.value("Work ends") == "17:00" and time_left(tab) == "7 h left, until 17:00."
  for time in ["23:00", ""] {
    end_work_at(tab, time)
    tab.reload()
    expect tab.value("Work ends") == time
    expect time_left(tab) == "10 h 18 min left, until sunset, about 20:18."
  }

  end_work_at(tab, "15:30")
  tab.click("Undo")
  expect question(tab) == "Take back setting work to end at 15:30?"
  tab.click("Take it back")
  expect tab.value("Work ends") == ""
}

test "work can't end before 08:00" {
  tab = open_example()
  end_work_at(tab, "07:59")
  expect tab.is_visible("Work ends from 08:00 on. Leave it blank for sunset.")
  expect time_left(tab) == "7 h left, until 17:00."
  end_work_at(tab, "08:00")
  expect time_left(tab) == "No time is left today. Work ended at 08:00."
  expect tab.count(css(".work-ends [role=alert]")) == 0
}

test "the time left goes down on the minute, whenever the page was opened" {
  tab = open_blank_tab()
  wait(4h + 15s)
  tab.visit("/")
  wait(44s)
  expect time_left(tab) == "7 h left, until 17:00."
  wait(3s)
  expect time_left(tab) == "6 h 59 min left, until 17:00."
}
