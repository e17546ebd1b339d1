// Saved data that can't be read may be all that the crew has, so it stays within their reach.
import test_tabs { BrowserTab, css }
import ./visits { finish, open_example }

with test_tabs

fn spoil(tab: BrowserTab, text: Str) {
  tab.store(:local, "observatory", text)
  tab.reload()
}

test "unreadable data is offered in the warning, and afterwards under Observatory" {
  tab = open_example()
  spoil(tab, "garbage")
  tab.click(css(".alert button", text: "Download the unreadable data"))

  finish(tab, "D-115")
  tab.reload()
  tab.click("Observatory")
  tab.click("Download the unreadable data")
  expect tab.downloads().map(file => file.text()) == ["garbage", "garbage"]
}
