// The queue's lists and badges, and what's shown of the defect that's up.
import test_tabs { css }
import ./steps { facts, fix_today, headline, open_example, pick, tickets }

with test_tabs

test "what can't wait heads the queue" {
  tab = open_example()
  expect tickets(tab, "queued") == ["D-111", "D-112", "D-113", "D-081", "D-114", "D-115"]
  expect tab.texts(css(".queue-queued .entry .badge"))
    == ["Can't wait", "Can't wait", "Can't wait", "Can wait", "Can wait", "Can wait"]
  expect tickets(tab, "deferred") == ["D-105", "D-097", "D-102", "D-108"]
  expect tab.count(css(".queue-deferred .badge", text: "At risk")) == 3
}

test "the first defect is harmless alone, but not with what's deferred" {
  tab = open_example()
  expect headline(tab) == "No, it can't wait."
  expect tab.texts(css(".answer p")) == [
    "It's harmless on its own, but together with D-097 (Auxiliary shutter motor, already deferred) it leaves “Close the dome” with no backup. The crew requires 1 backup.",
    "It could wait once D-097 is repaired and marked done.",
  ]
  expect tab.texts(css(".ladder strong")) == ["1 backup", "no backup", "no backup"]
  expect tab.texts(css(".critical")) == ["One more failure would stop it: Main shutter motor."]
}

test "a part that two ways share is named as critical" {
  tab = open_example()
  pick(tab, "D-112")
  expect tab.texts(css(".reason"))
    == ["On its own it leaves “Keep the camera cold” with no backup. The crew requires 1 backup."]
  expect tab.texts(css(".critical strong")) == ["Glycol chiller"]
}

test "an expired deferral shows its original dates and its extensions" {
  tab = open_example()
  pick(tab, "D-081")
  expect facts(tab)
    == "D-081 Deferral expired on 1 Mar · reported 26 Jan, first due 9 Feb, 2 extensions"
  expect headline(tab) == "Yes, it can wait until 8 Mar."
}

test "a defect that nothing depends on says so" {
  tab = open_example()
  pick(tab, "D-115")
  expect tab.texts(css(".reason")) == ["No vital function depends on Control room heater."]
}

test "the circuit shows which parts are out, and which ways still work" {
  tab = open_example()
  expect tab.texts(css(".is-broken .label"))
    == ["Diesel generator", "Auxiliary shutter motor", "Portable shutter winch"]
  expect tab.texts(css(".is-critical .label")) == ["Main shutter motor"]
  expect tab.texts(css(".focus .label")) == ["Portable shutter winch"]
  expect tab.texts(css(".way.live .label")) == [
    "Grid feed", "Transfer switch", "Dome UPS", "Main shutter motor", "Dome PLC", "Summit network",
    "Wired pendant",
  ]
}

test "a repair for today is flagged only if it can't wait, and a safe deferral isn't flagged" {
  tab = open_example()
  for ticket in ["D-112", "D-115"] { fix_today(tab, ticket) }

  expect tab.texts(css(".queue-fixing .top > *"))
    == ["Nitrogen dewar", "Can't wait", "Control room heater"]
  expect tab.texts(css(".queue-deferred .top > *"))[4..]
    == ["VHF repeater", "At risk", "Roof rain sensor"]
  expect ["danger", "warning", "success"].map(tone => tab.count(css(".entry .badge.{tone}")))
    == [3, 3, 2]
}
