// The frame of the page: its tiles, its masthead and how it fits a phone.
import test_tabs { css, open_tab, wait }
import ./steps { open_example }

with test_tabs

test "each function shows its backups against what's required" {
  tab = open_tab("/")
  expect tab.texts(css(".tile strong")) == [
    "Close the dome",
    "Keep the camera cold",
    "Watch the weather",
    "Park the telescope",
    "Call for help",
  ]
  expect tab.texts(css(".tile .count"))
    == ["no backup", "no backup", "1 backup", "1 backup", "1 backup"]
  expect tab.texts(css(".tile.level-short small")) == ["requires 1", "requires 1", "requires 2"]
}

test "every screen, and the editor, fits a phone" {
  tab = open_tab("/")
  tab.resize(360, 740)
  for screen in ["Queue", "Logbook", "Handover", "Functions"] {
    tab.click(screen)
    expect not tab.overflows_horizontally(css("html"))
  }

  tab.click("Edit Close the dome")
  expect not tab.overflows_horizontally(css("dialog"))
}

test "random use never breaks the page" {
  set_time_limit(120s)
  tab = open_tab("/")
  tab.run_random_steps(150)
}

test "the lamps show each working backup, and each that's missing" {
  tab = open_tab("/")
  expect tab.count(css(".tile:last-child i")) == 3 and tab.count(css(".tile:last-child i.lit")) == 2
}

test "the masthead counts down to sunset, and keeps the date all night" {
  tab = open_example()
  expect tab.texts(css(".countdown > *")) == ["10 h 18 min to sunset", "about 20:18 in Chile"]
  wait(16h)
  expect tab.texts(css(".countdown strong, #today"))
    == ["Cerro Vizcacha · Mon 1 Mar 2027", "The sun has set"]
}
