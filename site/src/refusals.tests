// What a refusal says about the example's defects.
import test_tabs { BrowserTab, css }
import ./steps { finish, open_example, pick, report }

with test_tabs

fn reasons(tab: BrowserTab) -> List<Text> { tab.texts(css(".reason")) }

test "every defect that it takes to stop a function is named" {
  tab = open_example()
  report(tab, "Main shutter motor", "Seized")
  expect reasons(tab) == [
    "It's harmless on its own, but together with D-097 (Auxiliary shutter motor, already deferred) and D-111 (Portable shutter winch, still in the queue) it stops “Close the dome”. The crew requires 1 backup.",
  ]
}

test "a repair that's done is left out of the explanation" {
  tab = open_example()
  finish(tab, "D-111")
  report(tab, "Main shutter motor", "Seized")
  expect tab.texts(css(".answer p")) == [
    "It's harmless on its own, but together with D-097 (Auxiliary shutter motor, already deferred) it leaves “Close the dome” with no backup. The crew requires 1 backup.",
    "It could wait once D-097 is repaired and marked done.",
  ]
}

test "every defect that it takes to use up the backups is named" {
  tab = open_example()
  report(tab, "Mobile phone mast", "No signal")
  expect reasons(tab) == [
    "It's harmless on its own, but together with D-102 (VHF repeater, already deferred) and D-113 (Satellite phone, still in the queue) it leaves “Call for help” with no backup. The crew requires 2 backups.",
  ]
}

test "what a defect does alone is followed by the worse that it does with others" {
  tab = open_example()
  report(tab, "Glycol chiller", "Leaking")
  expect reasons(tab) == [
    "On its own it leaves “Keep the camera cold” with no backup. Together with D-112 (Nitrogen dewar, still in the queue) it stops “Keep the camera cold”. The crew requires 1 backup.",
  ]
}

test "a covered defect is named only if the deferral would outlast its cover" {
  tab = open_example()
  report(tab, "Weather mast", "Blown over")
  expect reasons(tab) == [
    "On its own it leaves “Watch the weather” with no backup. Together with D-108 (Roof rain sensor, covered until 4 Mar) it stops “Watch the weather”. The crew requires 1 backup.",
  ]

  tab.click("1 day")
  expect reasons(tab)
    == ["On its own it leaves “Watch the weather” with no backup. The crew requires 1 backup."]
}

test "a function that's short anyway is given its state, and the defects that do it" {
  tab = open_example()
  report(tab, "Main shutter motor", "Seized")
  pick(tab, "D-105")
  expect reasons(tab) == [
    "“Close the dome” depends on this, and would be stopped anyway because of D-097 (Auxiliary shutter motor, already deferred), D-111 (Portable shutter winch, still in the queue) and LOCAL-1 (Main shutter motor, still in the queue). The crew requires 1 backup.",
    "“Keep the camera cold” depends on this, and would have no backup anyway because of D-112 (Nitrogen dewar, still in the queue). The crew requires 1 backup.",
  ]
}

test "a deferral is named before the queue's defects, though they'd do as much without it" {
  tab = open_example()
  report(tab, "Grid feed", "Pole down")
  expect reasons(tab) == [
    "It's harmless on its own, but together with D-105 (Diesel generator, already deferred) it leaves “Close the dome” with no backup. D-097 (Auxiliary shutter motor, already deferred) and D-111 (Portable shutter winch, still in the queue) would do that even without it. The crew requires 1 backup.",
    "It's harmless on its own, but together with D-105 (Diesel generator, already deferred) it leaves “Keep the camera cold” with no backup. D-112 (Nitrogen dewar, still in the queue) would do that even without it. The crew requires 1 backup.",
  ]
}
