import test_tabs { css, open_tab }

with test_tabs

test "each function shows its backups against what's required" {
  tab = open_tab("/")
  expect tab.texts(css(".tile strong")) == [
    "Close the dome",
    "Keep the camera cold",
    "Watch the weather",
    "Park the telescope",
    "Call for help",
  ]
  expect tab.texts(css(".tile .count"))
    == ["no backup", "no backup", "1 backup", "1 backup", "1 backup"]
  expect tab.texts(css(".tile.level-short small")) == ["needs 1", "needs 1", "needs 2"]
}
