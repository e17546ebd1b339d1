// Saved data that can't be read may be all that the crew has, so it stays within their reach.
import test_tabs { css, open_tab }
import ./steps { finish, open_example, reload_with, start_empty_logbook }

with test_tabs

test "unreadable data is offered in the warning, and afterwards under Observatory" {
  tab = open_example()
  tab.click("Observatory")
  expect not tab.is_visible("Download the unreadable data")
  reload_with(tab, "garbage")
  tab.click(css(".alert button", text: "Download the unreadable data"))

  finish(tab, "D-115")
  tab.reload()
  tab.click("Observatory")
  tab.click("Download the unreadable data")
  expect tab.downloads().map(file => file.text()) == ["garbage", "garbage"]
}

type Save = decision | note | replacement | other_tab

test "every unreadable text can be had exactly as it was, whatever is saved next" {
  set_time_limit(120s)
  next = each(Save.decision, Save.note, Save.replacement, Save.other_tab)
  text = each("", "\u{feff} \{\"name\": \"Cúpula\",\r\n")
  tab = open_example()
  reload_with(tab, "earlier")
  tab.click("Skip to tomorrow")
  reload_with(tab, text)
  tab.click(css(".alert button"))

  match next {
    :decision => finish(tab, "D-115")
    :other_tab => finish(open_tab("/"), "D-115")
    :note => {
      tab.click("Handover")
      tab.type("A note for tonight", "Ice.")
    }
    :replacement => start_empty_logbook(tab, "El Sauce")
  }

  tab.click("Observatory")
  for number in 1..=2 { tab.click("Download the unreadable data ({number} of 2)") }
  expect tab.downloads().map(file => file.body) == [text.bytes, "earlier".bytes, text.bytes]
}
