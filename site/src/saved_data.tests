// Saved data that is old, damaged or unreadable.
import test_tabs { css, open_tab }
import ./steps {
  bring_in, finish, open_example, plan_summary, proposed, reload_with, restrictions, saved_text,
  shortfalls, start_empty_logbook, time_left,
}

with test_tabs

// The example of 1 March 2027, as the page saved it before it had a plan for the day.
const before_plans: [u8] = embed "before_plans.json"

test "data or a copy from before the day's plan opens undamaged, with nothing to propose" {
  tab = open_example()
  bring_in(tab, before_plans.utf8_lossy(), each(true, false))
  expect tab.count(css(".alert")) == 0 and tab.value("Work ends") == ""
  expect time_left(tab) == "10 h 18 min left, until sunset, about 20:18."
  expect proposed(tab).is_empty()
  expect plan_summary(tab) == "No repair was found that would help in the time left."
  expect shortfalls(tab).map(text => text.cut_text("No estimate: ").1 else "")
    == ["D-097, D-105, D-111.", "D-105, D-112.", "D-102, D-113."]

  expect restrictions(tab)[0] == "Close the dome: No restriction is set for it."
}

test "saved data that can be read, but would be refused as a copy, is reported and kept" {
  (from, to, problem) = each(
    (`"next_id":36`, `"next_id":5`, "aren't numbered properly"),
    (`"Dome UPS"`, `"Grid feed"`, "two pieces of equipment have one name"),
    (`"D-097"`, `"D-081"`, "two defects have one ticket"),
    (`"parts":[3]`, `"parts":[99]`, "equipment that it doesn't list"),
    (`"extensions":2`, `"extensions":1`, "deferrals don't agree"),
    (`true,"days_skipped":0`, `false,"days_skipped":3`, "its calendar runs ahead"),
  )
  tab = open_example()
  expect tab.count(css(".alert")) == 0
  damaged = saved_text(tab).replace(from, to)
  reload_with(tab, damaged)
  expect tab.texts(css(".alert")).any(text => text.contains(problem))
  expect saved_text(tab) == damaged
}

// Data that can't be read may be all that the crew has, so it stays within their reach.

test "saved data that can't be read is reported, and isn't overwritten" {
  tab = open_example()
  reload_with(tab, "damaged")
  expect tab.has_text(css(".alert"), "can't be read") and saved_text(tab) == "damaged"
}

test "unreadable data is offered in the warning, and afterwards under Observatory" {
  tab = open_example()
  tab.click("Observatory")
  expect not tab.is_visible("Download the unreadable data")
  reload_with(tab, "garbage")
  tab.click(css(".alert button", text: "Download the unreadable data"))

  finish(tab, "D-115")
  tab.reload()
  tab.click("Observatory")
  tab.click("Download the unreadable data")
  expect tab.downloads().map(file => file.text()) == ["garbage", "garbage"]
}

type Save = decision | note | replacement | other_tab

test "every unreadable text can be had exactly as it was, whatever is saved next" {
  set_time_limit(120s)
  next = each(Save.decision, Save.note, Save.replacement, Save.other_tab)
  text = each("", "\u{feff} \{\"name\": \"Cúpula\",\r\n")
  tab = open_example()
  reload_with(tab, "earlier")
  tab.click("Skip to tomorrow")
  reload_with(tab, text)
  tab.click(css(".alert button"))

  match next {
    :decision => finish(tab, "D-115")
    :other_tab => finish(open_tab("/"), "D-115")
    :note => {
      tab.click("Handover")
      tab.type("A note for tonight", "Ice.")
    }
    :replacement => start_empty_logbook(tab, "El Sauce")
  }

  tab.click("Observatory")
  for number in 1..=2 { tab.click("Download the unreadable data ({number} of 2)") }
  expect tab.downloads().map(file => file.body) == [text.bytes, "earlier".bytes, text.bytes]
}
