import test_tabs { css }
import ./steps { bring_in, open_example, plan_summary, proposed, shortfalls, time_left }

with test_tabs

// The example of 1 March 2027, as the page saved it before it had a plan for the day.
const before_plans: [u8] = embed "before_plans.json"

test "data or a copy from before the day's plan opens undamaged, with nothing to propose" {
  tab = open_example()
  bring_in(tab, before_plans.utf8_lossy(), each(true, false))
  expect tab.count(css(".alert")) == 0 and tab.value("Work ends") == ""
  expect time_left(tab) == "10 h 18 min left, until sunset, about 20:18."
  expect proposed(tab).is_empty()
  expect plan_summary(tab) == "No repair was found that would help in the time left."
  expect shortfalls(tab).map(text => text.cut_text("No estimate: ").1 else "")
    == ["D-097, D-105, D-111.", "D-105, D-112.", "D-102, D-113."]

  tab.click("Handover")
  expect tab.texts(css(".handover-restrictions li"))[0]
    == "Close the dome: No restriction is set for it."
}
