import test_tabs { css, open_tab }

with test_tabs

test "each function shows its backups against what's required" {
  tab = open_tab("/")
  expect tab.texts(css(".tile strong")) == [
    "Close the dome",
    "Keep the camera cold",
    "Watch the weather",
    "Park the telescope",
    "Call for help",
  ]
  expect tab.texts(css(".tile .count"))
    == ["no backup", "no backup", "1 backup", "1 backup", "1 backup"]
  expect tab.texts(css(".tile.level-short small")) == ["needs 1", "needs 1", "needs 2"]
}

test "every screen, and the editor, fits a phone" {
  tab = open_tab("/")
  tab.resize(360, 740)
  for screen in ["Queue", "Logbook", "Handover", "Functions"] {
    tab.click(screen)
    expect not tab.overflows_horizontally(css("html"))
  }

  tab.click("Edit Close the dome")
  expect not tab.overflows_horizontally(css("dialog"))
}

test "random use never breaks the page" {
  set_time_limit(120s)
  tab = open_tab("/")
  tab.run_random_steps(150)
}
