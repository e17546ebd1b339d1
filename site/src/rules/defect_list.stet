// Loads a list of open defects from a tracker or a spreadsheet. A defect that's left out would make
// a broken part look sound, so a list is loaded only when every row of it is understood.
// sheet.stet reads the rows, and list_review.stet judges them.
import ./days { Day }
import ./defects { Defect }
import ./intake { Slip }
import ./list_review {
  Answers, Judgment, Ruling, file_rows, gives_each_defect_its_own_ticket, is_on_record,
  is_record_of, is_vouched_for, review, with_match,
}
import ./logbook { DefectId }
import ./observatory { Observatory }
import ./plant { Plant }
import ./sheet { Sheet, Unreadable }

// How many defects a list brings to the queue.
pub data Tally { added: Int = 0, reopened: Int = 0 }

pub fn Tally.of(judgments: [Judgment]) -> Tally {
  Tally {
    added: judgments.count(it => it.finding == :fresh),
    reopened: Set.of(to_reopen(judgments)).size,
  }
}

pub fn Tally.total(self) -> Int { @added + @reopened }

pub fn Tally.in_words(self, place: Str = "") -> Text {
  added = "{@added.with_noun("defect")} added{place}"
  if @reopened > 0 { "{added}, and {@reopened} reopened" } else { added }
}

fn to_reopen(judgments: [Judgment]) -> List<DefectId> {
  judgments.filter_map(it => if it.finding is :marked_done(id, some(:reopen)) {
    some(id)
  } else {
    none
  })
}

// The crew has given this ruling on a row that stands for the defect.
spec fn is_ruled(
  defect: Defect,
  ruling: Ruling,
  slip: Slip,
  answers: Answers,
  plant: Plant,
) -> Bool {
  answers.ruling_on(slip) == ruling
    and is_record_of(with_match(slip, answers.matches), defect, plant)
}

pub fn load(text: Str, answers: Answers, edit site: Observatory, today: Day) -> Tally {
  claim if fails { identical(site, old site) }
  claim site == Observatory { ..old site, plant: site.plant, logbook: site.logbook }
    and site.plant.extends((old site).plant)
  claim if (old site).is_consistent() { site.is_consistent() }
  claim if succeeds {
    site.logbook.defects.size == (old site).logbook.defects.size + result.added
      and result.added >= 0
  }

  // No defect changes, unless it was done and the crew chose to reopen it.
  claim every id, defect in site.logbook.defects {
    was = (old site).logbook.defects.get(id) else Defect { report: defect.report }
    defect == was
      or (not was.is_open()
        and defect == was.after(:reopen, today)
        and any row in sheet.read(text, answers.dates, today).rows {
          is_ruled(was, :reopen, row.slip, answers, site.plant)
        })
  }

  claim if review(text, answers, old site, today) returns reviewed {
    succeeds == reviewed.is_ready()
  }

  // The harm: a part that the list says is broken counts as sound, though the crew hasn't said that
  // it's repaired. Its row is left out or stays done, or a misspelled name passes for new
  // equipment.
  claim if succeeds {
    every row in sheet.read(text, answers.dates, today).rows {
      is_vouched_for(row.slip, answers.matches, (old site).plant)
        and (is_on_record(with_match(row.slip, answers.matches), site)
          or any defect in site.logbook.defects {
            is_ruled(defect, :repaired, row.slip, answers, site.plant)
          })
    }
  }

  // Nor do two different defects share one record, where a single repair would close both.
  claim if succeeds {
    gives_each_defect_its_own_ticket(sheet.read(text, answers.dates, today).rows)
  }

  Sheet { layout, rows } = sheet.read(text, answers.dates, today)
  if not layout.is_settled() {
    fail Unreadable { message: "Choose the column with the dates first." }
  }

  var trial = copy site
  judgments = file_rows(rows, answers, edit trial, today)
  if not judgments.all(it => it.is_understood()) {
    fail Unreadable { message: "Some rows still need attention." }
  }

  ids = to_reopen(judgments)
  prove every id, was in (old site).logbook.defects {
    if ids.has(id) {
      any row in rows { is_ruled(was, :reopen, row.slip, answers, trial.plant) }
    }
  }

  trial.logbook.reopen(ids)

  prove every at, judgment in judgments {
    if judgment.finding is :marked_done(id, some(:repaired)) {
      is_ruled(trial.logbook.defects[id], :repaired, rows[at].slip, answers, trial.plant)
    } else {
      is_on_record(with_match(rows[at].slip, answers.matches), trial)
    }
  }

  site = trial
  Tally.of(judgments)
}
