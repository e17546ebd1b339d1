// A covered part is already out, so what can fail next is its cover.
import test_tabs { css }
import ./visits { open_example, report }

with test_tabs

test "a cover that's critical is named as the cover" {
  tab = open_example()
  report(tab, "Weather mast", "Blown over")
  tab.click("1 day")
  expect tab.texts(css(".critical"))
    == ["One more failure would stop it: Handheld weather meter or the cover for Roof rain sensor."]
  expect tab.texts(css(".is-covered_critical > :is(.label, small)"))
    == ["Roof rain sensor", "cover is critical"]
}

test "pressing a covered part imagines the loss of its cover" {
  tab = open_example()
  tab.click("Functions")
  tab.click(css("button.is-covered"))
  expect tab.texts(css(".pretending span"))
    == ["Imagining the loss of the cover for Roof rain sensor"]
}
