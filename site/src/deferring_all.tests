// Deferring all that can wait, in one go.
import json
import test_tabs { BrowserTab, css, open_tab, wait }
import ./rules/defect_list
import ./rules/list_review { Answers }
import ./rules/words { name_key }
import ./steps {
  example_day, facts, finish, fix_today, handover_lines, open_example, overwrite, pick,
  propose_cover, question, rename_part, repair_the_spares, report, saved, saved_text, tickets,
  tiles, undo,
}

with test_tabs

const button = "Defer all that can wait"
const truck = "Waiting for the supply truck"

fn date_field() -> Text { css("dialog input[type=date]") }
fn reason_field() -> Text { css("dialog input[placeholder]") }
fn listed(tab: BrowserTab) -> List<Text> { tab.texts(css("dialog tbody td:nth-child(2)")) }
fn ticked(tab: BrowserTab) -> Int { tab.count(css("dialog tbody input:checked")) }

fn begin(tab: BrowserTab) {
  tab.click(button)
  tab.type(reason_field(), truck)
}

fn defer_all(tab: BrowserTab) {
  begin(tab)
  tab.click("Defer these")
}

test "all that can wait is deferred with one date and one reason" {
  tab = open_example()
  (counts, plan) = (tiles(tab), tab.texts(css(".plan")))
  begin(tab)
  expect tab.texts(css("dialog tbody td:not(:first-child)")) == [
    "D-081", "Oil pump 2", "Shaft seal is weeping oil",
    "D-114", "Engineering laptop", "Laptop won't boot",
    "D-115", "Control room heater", "Heater fan rattles",
  ]
  expect ticked(tab) == 3 and tab.value(date_field()) == "2027-03-08"

  tab.click("Defer these")
  expect tab.is_visible("Deferred 3 defects until 8 Mar.") and tab.count(css("dialog")) == 0
  expect tickets(tab, "queued") == ["D-111", "D-112", "D-113"] and not tab.is_visible(button)
  expect tiles(tab) == counts and tab.texts(css(".plan")) == plan
  expect facts(tab).starts_with("D-111 ") and tab.is_focused(css("#case"))

  pick(tab, "D-081")
  expect tab.value("Work left, hours") == "3" and tab.value("Not before") == "2027-03-04"
  tab.click("Handover")
  expect handover_lines(tab, "deferred").filter(line => line.contains(truck)) == [
    "D-081 Oil pump 2: Shaft seal is weeping oil. Deferred until 8 Mar ({truck}); reported 26 Jan, first due 9 Feb, 3 extensions.",
    "D-114 Engineering laptop: Laptop won't boot. Deferred until 8 Mar ({truck}); reported 1 Mar, first due 8 Mar, 0 extensions.",
    "D-115 Control room heater: Heater fan rattles. Deferred until 8 Mar ({truck}); reported 1 Mar, first due 8 Mar, 0 extensions.",
  ]
}

test "once the spares are repaired and the rest is deferred, the handover gives the all clear" {
  tab = open_example()
  repair_the_spares(tab)
  tab.click(button)
  tab.type(reason_field(), "Parts on order")
  tab.click("Defer these")
  expect tab.is_visible("Nothing left to decide")

  tab.click("Read the handover")
  expect tab.texts(css(".headline"))
    == ["Every vital function has the backups that the crew requires."]
  expect handover_lines(tab, "restrictions").is_empty() and not tab.screen().contains("At risk")
  expect handover_lines(tab, "deferred").map(line => line[..5])
    == ["D-081", "D-097", "D-102", "D-105", "D-108", "D-114", "D-115"]
  expect handover_lines(tab, "repaired").map(line => line[..5]) == ["D-111", "D-112", "D-113"]
}

test "one Undo takes back all of them" {
  tab = open_example()
  before = saved_text(tab)
  defer_all(tab)
  tab.click("Undo")
  expect question(tab) == "Take back the deferral of 3 defects?"
  tab.click("Take it back")
  expect tickets(tab, "queued")[3..] == ["D-081", "D-114", "D-115"]
  pick(tab, "D-081")
  expect facts(tab).ends_with(", 2 extensions")
    and saved_text(tab) == before
    and tab.is_disabled("Undo")
}

test "an unticked defect stays in the queue, and the dialog starts afresh each time" {
  tab = open_example()
  pick(tab, "D-114")
  begin(tab)
  tab.click("Select D-081")
  tab.type(date_field(), "2027-03-02")
  tab.click("Defer these")
  expect tab.is_visible("Deferred 2 defects until 2 Mar.") and tab.is_visible(button)
  expect tickets(tab, "queued") == ["D-111", "D-112", "D-113", "D-081"]
  expect facts(tab).starts_with("D-111 ")

  tab.click("Skip to tomorrow")
  for ticket in ["D-114", "D-115"] {
    pick(tab, ticket)
    expect tickets(tab, "queued").has(ticket) and facts(tab).contains("first due 2 Mar")
  }

  tab.click(button)
  expect listed(tab) == ["D-081", "D-114", "D-115"] and ticked(tab) == 3
  expect tab.value(date_field()) == "2027-03-09" and tab.value(reason_field()) == ""
}

test "the dialog stays open and says what's wrong, and cancelling changes nothing" {
  tab = open_example()
  (before, queued) = (saved_text(tab), tickets(tab, "queued"))
  tab.click(button)
  for (reason, date, message) in [
    ("   ", "2027-03-08", "Give a reason, for the handover."),
    (truck, "2027-03-01", "Choose a date after today."),
    (truck, "", "Choose a date after today."),
  ] {
    tab.type(reason_field(), reason)
    tab.type(date_field(), date)
    tab.click("Defer these")
    expect tab.texts(css("dialog [role=alert]")) == [message]
  }

  tab.type(date_field(), "2027-03-08")
  for ticket in listed(tab) { tab.click("Select {ticket}") }

  tab.click("Defer these")
  expect tab.texts(css("dialog [role=alert]")) == ["Tick at least one defect."]
  tab.click("Cancel")
  expect tab.count(css("dialog")) == 0 and tickets(tab, "queued") == queued
  expect saved_text(tab) == before and tab.is_disabled("Undo")
}

test "a repair for today isn't listed" {
  tab = open_example()
  fix_today(tab, "D-115")
  begin(tab)
  expect listed(tab) == ["D-081", "D-114"]
  tab.click("Defer these")
  expect tickets(tab, "fixing") == ["D-115"] and tickets(tab, "queued").size == 3
}

test "a defect that another tab has marked done is left, and one that it reported isn't added" {
  tab = open_example()
  begin(tab)
  other = open_tab("/")
  finish(other, "D-114")
  report(other, "Kettle", "Leaks")
  tab.click("Defer these")
  expect tab.is_visible(
    "Deferred 2 defects until 8 Mar. D-114 was skipped, since it has been marked done meanwhile."
  )
  expect tickets(tab, "deferred").has("D-081") and tickets(tab, "deferred").has("D-115")
  expect tickets(tab, "queued") == ["D-111", "D-112", "D-113", "LOCAL-1"]
  pick(tab, "D-114")
  expect facts(tab) == "D-114 Repaired on 1 Mar · reported 1 Mar"
  tab.click("Undo")
  expect question(tab) == "Take back the deferral of 2 defects?"
}

test "a defect is still deferred after another tab has renamed its equipment" {
  tab = open_example()
  begin(tab)
  rename_part(open_tab("/"), "Control room heater", "Office heater")
  tab.click("Defer these")
  expect tab.is_visible("Deferred 3 defects until 8 Mar.")
}

// This is a limit that README.md gives.
test "a report in the same words on other new equipment passes for the ticked one" {
  (tab, other) = (open_example(), open_tab("/"))
  report(other, "Kettle", "Dead")
  begin(tab)
  undo(other)
  report(other, "Sump pump", "Dead")
  expect tab.has_text(css("dialog tbody"), "Kettle")
  tab.click("Defer these")
  expect tab.is_visible("Deferred 4 defects until 8 Mar.")
  expect tab.has_text(css(".queue-deferred"), "Sump pump")
}

test "if two tabs defer the same defects, the second defers none" {
  tab = open_example()
  begin(tab)
  defer_all(open_tab("/"))
  before = saved_text(tab)
  tab.click("Defer these")
  expect tab.is_visible(
    "No defects were deferred. D-081, D-114 and D-115 were skipped, since each has been deferred or covered meanwhile."
  )
  expect saved_text(tab) == before and tab.is_disabled("Undo")
}

test "a defect that can wait tonight, but not until the date, is refused and named" {
  tab = open_example()
  report(tab, "Turbo pump", "Seized")
  finish(tab, "D-112")
  propose_cover(tab, "LOCAL-1", "Borrowed pump", ["Handheld weather meter"])
  tab.type("Until", "2027-03-03")
  tab.click("Cover it")
  report(tab, "Cryocooler B", "Noisy")
  begin(tab)
  expect listed(tab) == ["D-081", "D-114", "D-115", "LOCAL-2"]
  tab.click("Defer these")
  wait(1m)
  expect tab.is_visible(
    "Deferred 3 defects until 8 Mar. LOCAL-2 was skipped, since it would leave “Keep the camera cold” with too few working backups before 8 Mar."
  )
  expect tickets(tab, "queued") == ["D-111", "D-113", "LOCAL-2"]
}

test "a defect's measure isn't ended along with the rest, and the dialog says so" {
  tab = open_example()
  propose_cover(tab, "D-115", "Fan heater", ["Grid feed"])
  tab.click("Cover it")
  pick(tab, "D-115")
  tab.click("Back to the queue")
  begin(tab)
  expect tab.texts(css("dialog tr:has(.warning) td:nth-child(2)")) == ["D-115"]
  tab.click("Defer these")
  expect tab.is_visible(
    "Deferred 2 defects until 8 Mar. D-115 was skipped, since it has a temporary measure, and has to be decided by itself."
  )
  tab.click("Handover")
  expect tab.has_text(css(".handover-measures"), "Fan heater")
}

test "a date that has arrived while the dialog was open is refused" {
  set_time_limit(120s)
  tab = open_example()
  begin(tab)
  tab.type(date_field(), "2027-03-02")
  wait(22h)
  tab.click("Defer these")
  expect tab.texts(css("dialog [role=alert]")) == ["Choose a date after today."]
}

// The list is loaded by the rules, since the dialog for that takes an answer for each new name.
fn open_with_lamps(count: Int) -> BrowserTab {
  tab = open_example()
  var site = saved(tab), answers = Answers {}
  var list = "ticket,equipment,defect"
  for at in 0..count {
    list.add("\nL-{at},Lamp {at},Flickers")
    answers.matches[name_key("Lamp {at}")] = "Lamp {at}"
  }

  _ = defect_list.load(list, answers, edit site, example_day)
  overwrite(tab, json.encode(site))
  tab
}

test "200 defects are deferred with one press, on a phone" {
  set_time_limit(120s)
  tab = open_with_lamps(200)
  tab.resize(360, 640)
  begin(tab)
  expect listed(tab).size == 203 and ticked(tab) == 203
  expect not tab.overflows_horizontally(css("dialog"))
  expect tab.bounding_box(css("dialog table")).width < 360.0
  for target in [date_field(), reason_field(), css("dialog .primary")] {
    box = tab.bounding_box(target)
    expect box.y >= 0.0 and box.y + box.height <= 640.0 and box.x + box.width <= 360.0
  }

  tab.click("Defer these")
  expect tab.is_visible("Deferred 203 defects until 8 Mar.")
  tab.reload()
  expect tickets(tab, "deferred").size == 207 and tickets(tab, "queued").size == 3
}

test "a message that names hundreds of defects starts at its top, and fits a phone" {
  set_time_limit(120s)
  tab = open_with_lamps(200)
  tab.resize(360, 640)
  begin(tab)
  defer_all(open_tab("/"))
  tab.click("Defer these")
  (toast, words) = (
    tab.bounding_box(css(".toast")),
    tab.bounding_box(css(".toast > *", showing: "No defects were deferred.")),
  )
  expect 0.0 <= toast.y <= words.y and toast.height < 320.0
}
