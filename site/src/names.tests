// A name that passes for new equipment takes none of the real part's defects with it.
import test_tabs { css }
import ./visits { open_example, tiles }

with test_tabs

test "a cover isn't accepted on the strength of a name that was only half typed" {
  tab = open_example()
  tab.click("Cover")
  tab.type("Temporary measure", "Rope")
  tab.type(css("input[aria-label='It relies on']"), "main shutter")
  expect tab.texts(css("[role=option]")) == ["Main shutter motor"]
  tab.click("Cover it")
  expect tiles(tab)[0] == "no backup"
}
