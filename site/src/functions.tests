import test_tabs { BrowserTab, css }
import ./visits { open_example, tiles }

with test_tabs

fn counts(tab: BrowserTab) -> List<Text> { tab.texts(css(".function .count")) }

fn press(tab: BrowserTab, function: Str, part: Str) {
  tab.click(css("section[aria-label='{function}'] .label", text: part))
}

test "an imagined failure reaches every function that shares the part, and isn't saved" {
  tab = open_example()
  tab.click("Functions")
  expect counts(tab) == ["no backup", "no backup", "1 backup", "1 backup", "1 backup"]
  press(tab, "Call for help", "Summit network")
  expect counts(tab) == ["no backup", "no backup", "no backup", "no backup", "no backup"]

  // The meter is a spare for the wind, and the cover for the rain sensor relies on it too.
  press(tab, "Watch the weather", "Handheld weather meter")
  expect counts(tab)[2] == "not working"
  expect tab.count(css("section[aria-label='Watch the weather'] .way.live")) == 0
  expect tab.is_visible("Imagining the loss of Summit network and Handheld weather meter")

  press(tab, "Call for help", "Summit network")
  expect counts(tab) == ["no backup", "no backup", "no backup", "1 backup", "1 backup"]
  tab.click("Queue")
  expect tiles(tab)[2] == "1 backup"
}
