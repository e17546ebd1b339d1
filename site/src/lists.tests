// A list is held up until the crew has answered what the page can't tell from it.
import test_tabs { BrowserTab, css }
import ./visits { finish, headline, open_example, pick, tickets, tiles }

with test_tabs

fn paste(tab: BrowserTab, list: Str) {
  tab.click("Load a list")
  tab.type(css("dialog textarea"), list)
}

fn load_button() -> Text { css("dialog footer .primary") }

test "a ticket that's marked done here holds up the list" {
  tab = open_example()
  finish(tab, "D-097")
  paste(tab, "ticket,equipment,defect\nD-097,Auxiliary shutter motor,Trips\nD-130,Ion pump,Noisy")
  expect tab.is_disabled(load_button())
}
