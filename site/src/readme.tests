// The worked example in README.md, step by step.
import test_tabs { css, open_blank_tab, open_tab, wait }
import ./steps { add_chip, facts, handover_lines, headline, offer_replacement, tickets }

with test_tabs

test "README.md's example runs as shown, on any day and at any hour" {
  set_time_limit(120s)

  // In Chile these are 06:00, 08:00, 10:00 and 22:00 on 1 March, a winter's noon, and just after
  // midnight on New Year's Day.
  delay = each(0h, 2h, 4h, 16h, 24h * 112 + 7h, 24h * 305 + 18h)
  was_opened_before = each(false, true)
  if was_opened_before { open_tab("/").close() }
  tab = open_blank_tab()
  wait(delay)
  tab.visit("/")
  if was_opened_before {
    offer_replacement(tab, :example, "")
    tab.click("Replace")
  }

  expect facts(tab).starts_with("D-111 ") and tab.is_disabled("Defer it")
  expect tab.texts(css(".answer h3, .reason")) == [
    "No, it can't wait.",
    "It's harmless on its own, but together with D-097 (Auxiliary shutter motor, already deferred) it leaves “Close the dome” with no backup. The crew requires 1 backup.",
  ]

  tab.click("Cover")
  tab.type("Temporary measure", "Close it with the chain hoist")
  add_chip(tab, "It relies on", "Chain hoist")
  expect headline(tab).starts_with("With this measure, it can wait")
  tab.click("Cover it")

  for ticket in ["D-112", "D-113"] {
    expect facts(tab).starts_with("{ticket} ") and headline(tab) == "No, it can't wait."
    tab.click("Fix today")
    tab.click("Mark done")
  }

  expect tickets(tab, "queued").size == 3
  tab.click("Defer all that can wait")
  tab.type(css("dialog input[placeholder]"), "Parts on order")
  tab.click("Defer these")
  expect tab.is_visible("Nothing left to decide")

  tab.click("Read the handover")
  expect tab.is_visible("Every vital function has the backups that the crew requires.")
  expect handover_lines(tab, "measures").any(line => line.contains("Close it with the chain hoist"))
}
