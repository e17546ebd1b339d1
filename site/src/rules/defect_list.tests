import ./columns { DateChoice }
import ./example
import ./fixtures { today }
import ./list_review { Finding, Matches }
import ./plant { Part }
import ./words { name_key, tidy }

test "a Spanish spreadsheet is read, with its dates" {
  var site = example.observatory(today)
  text = "\u{feff}Folio;Equipo;Descripción;Fecha;Notas\r\nOT-1;ion PUMP;\"Ruido; leve\";2026-12-30;x\r\n;;;;\r\n"
  expect load(text, Answers {}, edit site, today) == Tally { added: 1 }
  report = site.logbook.defects[10].report
  expect (report.ticket, report.title, report.date) == ("OT-1", "Ruido; leve", today - 9)
  expect site.plant.part_name(report.part) == "Ion pump"
}

test "loading a list again changes nothing, so no deferral loses its history" {
  var site = example.observatory(today)
  text = "ticket,equipment,defect\nD-081,Oil pump 2,Reworded\n,Ion pump,Noisy\n,Ion pump,Noisy\n"
  expect load(text, Answers {}, edit site, today) == Tally { added: 1 }
  once = copy site
  expect load(text, Answers {}, edit site, today) == Tally { added: 0 } and site == once
  expect site.logbook.defects[0] == example.observatory(today).logbook.defects[0]
}

type Ticket = blank | new | taken
type Equipment = known | unknown | matched

test "a list is loaded whole or not at all" (rows: List<(Ticket, Equipment, Bool)>) {
  var text = "ticket,equipment,defect\n"
  for (ticket, equipment, is_noisy) in rows {
    id = match ticket {
      :blank => ""
      :new => "LOCAL-1"
      :taken => "D-081"
    }

    name = match equipment {
      :known => "Oil pump 2"
      :unknown => "Oil pmp"
      :matched => "Bomba"
    }

    text.add("{id},{name},{if is_noisy { "Noisy" } else { "Hot" }}\n")
  }

  before = example.observatory(today)
  var site = copy before
  loaded = load(
    text,
    Answers { matches: Map.of(["Bomba"], name => (name_key(name), "Ion pump")) },
    edit site,
    today,
  ) catch _ {
    expect site == before
    return
  }

  expect site.logbook.defects.size == 10 + loaded.added and site.plant == before.plant
  expect rows.all(row => row.1 != :unknown)
  has_ion_fault =
    site.logbook.faults(today).any(fault => fault.part == site.plant.find_part("Ion pump"))
  expect has_ion_fault == rows.any(row => row.1 == :matched)
}

test "a row with no ticket doesn't take the ticket of a row below it" {
  var site = example.observatory(today)
  text = "ticket,equipment,defect\n,Ion pump,Noisy\nlocal-1,Ion pump,Leaks\nLOCAL-2,Dome UPS,Flat\n"
  expect load(text, Answers {}, edit site, today) == Tally { added: 3 }
  expect site.logbook.defects[10..].map(defect => "{defect.report.ticket} {defect.report.title}")
    == ["LOCAL-3 Noisy", "local-1 Leaks", "LOCAL-2 Flat"]
}

test "a name that's matched to equipment which has since been renamed is unknown again" {
  var site = example.observatory(today)
  matches: Matches = Map.of(["Bomba"], name => (name_key(name), "Ion pump"))
  pump = Part { id: site.plant.find_part("Ion pump") else -1, name: "Ion pump" }
  expect site.plant.rename_part(pump, "Vacuum pump")
  text = "equipment,defect\nBomba,Noisy\n"
  expect review(text, Answers { matches }, site, today).judgments.map(it => it.finding)
    == [Finding.unknown_equipment]
  expect load(text, Answers { matches }, edit site, today) fails Unreadable { .. }
}

test "a name is loaded as new equipment once the crew says that it is" {
  var site = example.observatory(today)
  matches: Matches = Map.of(["Kettle"], name => (name_key(name), name))
  expect load(
    "equipment,defect\nKettle,Cold\nKETTLE,Leaks\n",
    Answers { matches },
    edit site,
    today,
  ) == Tally { added: 2 }
  expect site.logbook.defects[10..].map(defect => site.plant.part_name(defect.report.part))
    == ["Kettle", "Kettle"]
}

test "a no-break space in a ticket's cell doesn't load its defect again" {
  var site = example.observatory(today)
  text = "ticket,equipment,defect\n\u{a0},Ion pump,Noisy\nD-081\u{a0},Oil pump 2,Weeping\n"
  expect load(text, Answers {}, edit site, today) == Tally { added: 1 }
  expect load(text, Answers {}, edit site, today) == Tally { added: 0 }
}

test "a done ticket that's listed twice takes one ruling, and is reopened once, with no measure" {
  var site = example.observatory(today)
  covered = copy site.logbook.defects[4]
  site.decide(4, :mark_done, today)
  text = "ticket,equipment,defect\nD-108,Roof rain sensor,Dead\nd-108,Roof rain sensor,DEAD\n"
  var answers = Answers {}
  expect load(text, answers, edit site, today) fails Unreadable { .. }

  answers.rule_on(review(text, answers, site, today).judgments[1].row.slip, :reopen)
  expect load(text, answers, edit site, today) == Tally { reopened: 1 }
  expect site.logbook.defects[4]
    == Defect { ..covered, plan: :undecided, measure: none, work_left: none }
}

test "no list loads with its dates lost, whatever their column is called" (drawn: Text) {
  heading = each(drawn, "", "Opened", " FECHA", "title")
  if name_key(heading) is "ticket" | "folio" | "id" { return }
  var names: List<Text> = ["equipment", "defect"]
  var cells: List<Text> = ["Ion pump", "Noisy"]
  at = each(0..3)
  names.insert(at, "\"{heading.replace("\"", "\"\"")}\"")
  cells.insert(at, "2026-12-30")

  var site = example.observatory(today)
  text = "{names.join(",")}\n{cells.join(",")}"
  if [",", "\n"].any(
    end => heading.cut_text(end) is (before, some(_)) and tidy(before).is_empty()
  ) {
    expect sheet.read(text, none, today) fails Unreadable {
      message: "The quote on line 1 looks like a ditto mark. Write the words out instead.",
    }

    return
  }

  _ = load(text, Answers {}, edit site, today) catch _ {
    // A heading that repeats another can't be read at all.
    if name_key(heading) is "equipment" | "defect" { return }
    layout = review(text, Answers {}, site, today).layout
    expect layout.ignored.map(column => column.at) == [at]
    _ = load(
      text,
      Answers { dates: DateChoice { headings: layout.headings, at } },
      edit site,
      today,
    )
  }

  expect site.logbook.defects[10].report.date == today - 9
}
