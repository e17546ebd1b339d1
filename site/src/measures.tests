// A measure has to say what it relies on, or one stopgap could count as two.
import test_tabs { BrowserTab, css }
import ./steps { add_chip, bring_in, facts, field, headline, open_example, pick, propose_cover, report, saved, saved_text, tiles }

with test_tabs

const asks_for_reliance = "What does the measure rely on?"

test "a measure that relies on nothing gets no yes, and isn't saved" {
  tab = open_example()
  before = saved_text(tab)
  propose_cover(tab, "D-111", "Chain hoist", [])
  expect headline(tab) == asks_for_reliance

  tab.click("Cover it")
  expect tab.is_focused(field("It relies on"))
  tab.press_in("Until", "enter")
  tab.press_in(field("It relies on"), "enter")
  expect tab.texts(css(".choices [role=alert]")) == ["Say what the measure relies on."]
  expect saved_text(tab) == before

  add_chip(tab, "It relies on", "Chain hoist")
  expect headline(tab) == "With this measure, it can wait until 8 Mar."
  expect tab.count(css(".choices [role=alert]")) == 0
}

test "a measure that relies on nothing can't be recorded" {
  tab = open_example()
  report(tab, "Main shutter motor", "Seized")
  before = saved_text(tab)
  propose_cover(tab, "D-111", "Chain hoist", [])
  tab.click("Record the measure only")
  expect tab.is_visible("Say what the measure relies on.")
  expect saved_text(tab) == before
}

test "one hoist can't be both the dome's drive and its backup" {
  tab = open_example()
  report(tab, "Main shutter motor", "Seized")
  propose_cover(tab, "D-111", "Chain hoist", ["Chain hoist"])
  tab.click("Record the measure only")

  propose_cover(tab, "LOCAL-1", "Chain hoist", [])
  expect headline(tab) == asks_for_reliance
  add_chip(tab, "It relies on", "Chain hoist")
  expect headline(tab) == "No, this measure isn't enough." and tiles(tab)[0] == "no backup"

  tab.click(css(".chip-remove"))
  add_chip(tab, "It relies on", "Hand crank")
  expect headline(tab) == "With this measure, it can wait until 8 Mar."
}

// The example as the page used to save it, with D-111 covered until 8 Mar by a measure that relies
// on nothing.
fn with_old_cover(tab: BrowserTab) -> Text {
  queued = `"plan":"undecided","deferrals":[]`
  covered = `"plan":"deferred","measure":{"what":"Chain hoist","relies_on":[],"until":20885},"deferrals":[{"made":20878,"until":20885,"reason":"Chain hoist"}]`
  text = saved_text(tab)
  (before, some(after)) = text.cut_text(queued) else panic("D-111 is the first that's undecided")
  "{before}{covered}{after}"
}

test "an old measure that relies on nothing still counts, but can't be renewed as it is" {
  tab = open_example()
  bring_in(tab, with_old_cover(tab), each(true, false))
  expect tab.count(css(".alert")) == 0 and tiles(tab)[0] == "1 backup"
  pick(tab, "D-111")
  tab.type("Until", "2027-03-15")
  expect headline(tab) == asks_for_reliance

  add_chip(tab, "It relies on", "Chain hoist")
  expect tab.texts(css("#extension")) == ["This would be extension 1."]
  tab.click("Cover it")
  pick(tab, "D-111")
  expect facts(tab)
    == "D-111 Covered until 15 Mar · reported 1 Mar, first due 8 Mar, 1 extension"
}

test "a queued defect's measure ends on its date, though a note has been typed since" {
  tab = open_example()
  propose_cover(tab, "D-111", "Chain hoist", ["Chain hoist"])
  tab.click("1 day")
  tab.click("Cover it")
  pick(tab, "D-111")
  tab.click("Back to the queue")
  expect tiles(tab)[0] == "1 backup"

  tab.click("Handover")
  tab.type("A note for tonight", "Ice.")
  tab.click("Skip to tomorrow")
  tab.click("Queue")
  expect tiles(tab)[0] == "no backup"
}

test "each control changes the defect that's up, and no other" {
  set_time_limit(120s)
  presses = each(
    "Fix today|Add to today's repairs",
    "Fix today|Mark done",
    "Cover it",
    "Back to the queue",
    "Remove the measure",
  )
  tab = open_example()
  propose_cover(tab, "D-111", "Rope", ["Main shutter motor"])
  tab.click("Record the measure only")
  was = saved(tab).logbook.defects

  pick(tab, "D-108")
  for button in presses.split('|') { tab.click(button) }
  now = saved(tab).logbook.defects
  expect now.filter(defect => not was.has(defect)).map(defect => defect.report.ticket) == ["D-108"]
}

test "the counts and the circuit don't show a part as covered until its measure is finished" {
  (words, relies_on) = each(("", ""), ("Chain hoist", ""), (" ", "Chain hoist"))
  caution = "The measure isn't counted here until it's filled in."
  tab = open_example()
  propose_cover(tab, "D-111", words, relies_on.split('|').list().filter(name => name != ""))
  expect tab.texts(css(".ladder strong")) == ["1 backup", "no backup", "no backup"]
  expect tab.texts(css(".is-broken.focus .label")) == ["Portable shutter winch"]
  expect tab.count(css(".is-covered, .reliance")) == 0 and tab.is_visible(caution)

  tab.type("Temporary measure", "Chain hoist")
  if relies_on == "" { add_chip(tab, "It relies on", "Chain hoist") }
  expect tab.texts(css(".ladder strong")) == ["1 backup", "1 backup", "1 backup"]
  expect tab.texts(css(".is-covered .label")) == ["Portable shutter winch"]
  expect not tab.is_visible(caution)
}
