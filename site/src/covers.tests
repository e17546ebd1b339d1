// A covered part is already out, so what can fail next is its cover.
import random
import test_tabs { css }
import ./rules/fixtures { drawn_logbook, plant_requiring }
import ./rules/logbook { Logbook }
import ./rules/observatory { Observatory }
import ./steps { first_day, open_example, open_with, pick, report }

with test_tabs

test "a cover that's critical is named as the cover" {
  tab = open_example()
  report(tab, "Weather mast", "Blown over")
  tab.click("1 day")
  expect tab.texts(css(".critical"))
    == ["One more failure would stop it: Handheld weather meter or the cover for Roof rain sensor."]
  expect tab.texts(css(".is-covered_critical > :is(.label, small)"))
    == ["Roof rain sensor", "critical cover"]
}

test "pressing a covered part imagines the loss of its cover" {
  tab = open_example()
  tab.click("Functions")
  tab.click(css("button.is-covered"))
  expect tab.texts(css(".pretending span"))
    == ["Imagining the loss of the cover for Roof rain sensor"]
}

// Each part that's named as a next failure is called a cover if it has a defect, and only then.
fn check_names(failures: [Text], book: Logbook) {
  for text in failures {
    for part in 0..9 {
      if not text.contains("P{part}") { continue }
      is_out = book.defects.any(defect => defect.report.part == part)
      expect text.contains("cover for P{part}") == is_out
    }
  }
}

test "no screen names a part that's already out as the next failure" {
  set_time_limit(120s)
  var dice = random.new(each(0..30))
  book = drawn_logbook(edit dice, first_day)
  site = Observatory { name: "Drawn", plant: plant_requiring(1), logbook: book }
  tab = open_with(site)
  for defect in book.defects {
    pick(tab, defect.report.ticket)
    tab.click("1 day")
    check_names(tab.texts(css(".critical")), book)
  }

  tab.click("Handover")
  check_names(tab.texts(css(".handover-critical li")), book)

  tab.click("Functions")
  parts = "[aria-label='Call for help'] .label"
  for name in tab.texts(css(parts)) {
    tab.click(css(parts, text: name))
    check_names(tab.texts(css(".pretending")), book)
  }
}
