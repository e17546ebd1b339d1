// The night operator's handover, and its note.
import test_tabs { BrowserTab, css, wait }
import ./steps { finish, fix_today, handover_lines, open_example, restrictions, undo }

with test_tabs

test "the handover names what's short, what's critical and what's left" {
  tab = open_example()
  tab.click("Handover")
  expect tab.texts(css(".headline.level-short")) == [
    "“Close the dome”, “Keep the camera cold” and “Call for help” have fewer working backups than the crew requires.",
  ]
  expect tab.texts(css(".handover-functions .flagged")) == [
    "Close the dome: no backup, 1 required",
    "Keep the camera cold: no backup, 1 required",
    "Call for help: 1 backup, 2 required",
  ]
  expect handover_lines(tab, "critical") == [
    "Main shutter motor: would stop “Close the dome”",
    "Glycol chiller: would stop “Keep the camera cold”",
  ]
  expect handover_lines(tab, "left")[..2] == [
    "Close the dome / Power: Grid feed + Transfer switch, then Dome UPS (Holds enough for two closings)",
    "Close the dome / Drive: only Main shutter motor",
  ]
  expect handover_lines(tab, "left")[4]
    == "Watch the weather / Rain: Weather mast + Summit network, then the cover for Roof rain sensor"
  expect handover_lines(tab, "measures") == [
    "D-108 Roof rain sensor: Night assistant checks outside every 20 minutes, until 4 Mar. Relies on Handheld weather meter.",
  ]
  expect handover_lines(tab, "unsettled").size == 6 and handover_lines(tab, "deferred").size == 4
  expect handover_lines(tab, "deferred")[0]
    == "D-097 Auxiliary shutter motor: At risk Motor trips on overload. Deferred until 10 Mar (Being rewound in La Serena); reported 17 Feb, first due 10 Mar, 0 extensions."
}

test "the handover is clear only when the last repair is marked done" {
  tab = open_example()
  finish(tab, "D-111")
  finish(tab, "D-112")
  fix_today(tab, "D-113")
  tab.click("Handover")
  expect tab.texts(css(".headline"))
    == ["“Call for help” has fewer working backups than the crew requires."]
  expect tab.has_text(css(".handover-unsettled"), "Being fixed today, and not yet done")

  tab.back()
  tab.click("Mark D-113 done")
  tab.click("Handover")
  expect tab.texts(css(".headline.level-ready"))
    == ["Every vital function has the backups that the crew requires."]
  expect handover_lines(tab, "critical")
    == ["None: no single failure would stop a function that's working"]
  expect handover_lines(tab, "repaired").size == 3
}

fn at_risk(tab: BrowserTab) -> List<Text> {
  tab.texts(css(".sheet li:has(.badge) strong")).map(lead => lead.cut(' ').0)
}

test "the handover opens with each short function's restriction, and marks what's at risk" {
  tab = open_example()
  expect restrictions(tab) == [
    "Close the dome: Keep the dome closed",
    "Keep the camera cold: Check the camera's temperature every hour",
    "Call for help: No restriction is set for it.",
  ]
  expect at_risk(tab) == ["D-097", "D-102", "D-105"]
  tab.click("Copy")
  copied = (tab.copied() else "").lines()
  expect copied[3] == "RESTRICTIONS TONIGHT"
  expect copied[4..7].join("|")
    == handover_lines(tab, "restrictions").map(line => "! {line}").join("|")
  expect copied.filter(line => line.contains("[At risk]")).map(line => line[2..7])
    == ["D-097", "D-102", "D-105"]

  tab.click("Queue")
  finish(tab, "D-111")
  finish(tab, "D-113")
  tab.click("Handover")
  expect handover_lines(tab, "restrictions")
    == ["Keep the camera cold: Check the camera's temperature every hour"]
  expect at_risk(tab) == ["D-105"]

  tab.click("Queue")
  finish(tab, "D-112")
  tab.click("Handover")
  expect tab.count(css(".handover-restrictions")) == 0 and at_risk(tab).is_empty()
}

test "a restriction is set in the function's editor, and can be cleared or undone" {
  tab = open_example()
  tab.click("Functions")
  for (function, restriction) in [
    ("Call for help", " Nobody  works alone"),
    ("Close the dome", " "),
  ] {
    tab.click("Edit {function}")
    tab.type("Restriction when it's short", restriction)
    tab.click("Save")
  }

  tab.click("Edit Call for help")
  expect tab.value("Restriction when it's short") == "Nobody works alone"
  tab.click("Cancel")
  tab.click("Handover")
  expect handover_lines(tab, "restrictions")[0] == "Close the dome: No restriction is set for it."
  expect handover_lines(tab, "restrictions")[2] == "Call for help: Nobody works alone"
  undo(tab)
  expect handover_lines(tab, "restrictions")[0] == "Close the dome: Keep the dome closed"
}

test "the copied and downloaded text has the crew's note" {
  tab = open_example()
  tab.click("Handover")
  tab.type("A note for tonight", "Ice on the catwalk.")
  tab.type("From", "Inés")
  tab.click("Copy")
  tab.click("Download")
  text = tab.copied() else ""
  expect text.starts_with("NIGHT HANDOVER\nCerro Vizcacha, night of Mon 1 Mar 2027\n")
  expect text.contains("\n- Inés: Ice on the catwalk.\n")
  expect text.contains("\n! Main shutter motor: would stop “Close the dome”\n")
  expect tab.downloads().map(file => (file.name, file.text()))
    == [("handover-2027-03-01.txt", text)]
}

test "the note outlasts Undo, a reload and midnight, but not the night" {
  tab = open_example()
  finish(tab, "D-111")
  tab.click("Handover")
  tab.type("A note for tonight", "Ice.")
  undo(tab)
  tab.reload()
  wait(18h)
  expect handover_lines(tab, "note") == ["Note: Ice."]
  wait(5h)
  expect handover_lines(tab, "note").is_empty() and tab.value("A note for tonight") == ""
}
