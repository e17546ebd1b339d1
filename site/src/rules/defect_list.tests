import random
import ./columns { DateChoice }
import ./example
import ./fixtures { today }
import ./plant { Part }

fn findings(text: Str) -> List<Finding> {
  review(text, Answers {}, example.observatory(today), today).rows.map(row => row.finding)
}

test "a Spanish spreadsheet is read, with its dates" {
  var site = example.observatory(today)
  text = "\u{feff}Folio;Equipo;Descripción;Fecha;Notas\r\nOT-1;ion PUMP;\"Ruido; leve\";2026-12-30;x\r\n;;;;\r\n"
  expect load(text, Answers {}, edit site, today) == Tally { added: 1 }
  report = site.logbook.defects[10].report
  expect (report.ticket, report.title, report.date) == ("OT-1", "Ruido; leve", today - 9)
  expect site.plant.part_name(report.part) == "Ion pump"
}

test "loading a list again changes nothing, so no deferral loses its history" {
  var site = example.observatory(today)
  text = "ticket,equipment,defect\nD-081,Oil pump 2,Reworded\n,Ion pump,Noisy\n,Ion pump,Noisy\n"
  expect load(text, Answers {}, edit site, today) == Tally { added: 1 }
  once = copy site
  expect load(text, Answers {}, edit site, today) == Tally { added: 0 } and site == once
  expect site.logbook.defects[0] == example.observatory(today).logbook.defects[0]
}

test "each kind of bad row is pointed out" {
  expect findings(
    "id,part,title,date\nD-081,Ion pump,x,\n1,Ion pump,,\n2,Ion pump,x,08/01/2027\n3,Ion pump,x,2028-01-01\n4,Ion pmp,x,"
  )
    == [
      :problem("That ticket is already used for Oil pump 2."),
      :problem("Say what's wrong with it."),
      :problem("Give the date it was reported, as in 2027-01-08."),
      :problem("The date it was reported is in the future."),
      :unknown_equipment,
    ]
  expect findings("Ion pump,Noisy") fails Unreadable { .. }
  expect findings("equipment,defect\nIon pump,Noisy,and hot") fails Unreadable { .. }
}

type Ticket = blank | new | taken
type Equipment = known | unknown | matched

test "a list is loaded whole or not at all" (rows: List<(Ticket, Equipment, Bool)>) {
  var text = "ticket,equipment,defect\n"
  for (ticket, equipment, is_noisy) in rows {
    id = match ticket {
      :blank => ""
      :new => "LOCAL-1"
      :taken => "D-081"
    }

    name = match equipment {
      :known => "Oil pump 2"
      :unknown => "Oil pmp"
      :matched => "Bomba"
    }

    text.add("{id},{name},{if is_noisy { "Noisy" } else { "Hot" }}\n")
  }

  before = example.observatory(today)
  var site = copy before
  loaded = load(
    text,
    Answers { matches: Map.of(["Bomba"], name => (name_key(name), "Ion pump")) },
    edit site,
    today,
  ) catch _ {
    expect site == before
    return
  }

  expect site.logbook.defects.size == 10 + loaded.added and site.plant == before.plant
  expect rows.all(row => row.1 != :unknown)
  has_ion_fault =
    site.logbook.faults(today).any(fault => fault.part == site.plant.find_part("Ion pump"))
  expect has_ion_fault == rows.any(row => row.1 == :matched)
}

test "a row with no ticket doesn't take the ticket of a row below it" {
  var site = example.observatory(today)
  text = "ticket,equipment,defect\n,Ion pump,Noisy\nlocal-1,Ion pump,Leaks\nLOCAL-2,Dome UPS,Flat\n"
  expect load(text, Answers {}, edit site, today) == Tally { added: 3 }
  expect site.logbook.defects[10..].map(defect => "{defect.report.ticket} {defect.report.title}")
    == ["LOCAL-3 Noisy", "local-1 Leaks", "LOCAL-2 Flat"]
}

test "a name that's matched to equipment which has since been renamed is unknown again" {
  var site = example.observatory(today)
  matches: Matches = Map.of(["Bomba"], name => (name_key(name), "Ion pump"))
  pump = Part { id: site.plant.find_part("Ion pump") else -1, name: "Ion pump" }
  expect site.plant.rename_part(pump, "Vacuum pump")
  text = "equipment,defect\nBomba,Noisy\n"
  expect review(text, Answers { matches }, site, today).rows.map(row => row.finding)
    == [Finding.unknown_equipment]
  expect load(text, Answers { matches }, edit site, today) fails Unreadable { .. }
}

test "a name is loaded as new equipment once the crew says that it is" {
  var site = example.observatory(today)
  matches: Matches = Map.of(["Kettle"], name => (name_key(name), name))
  expect load(
    "equipment,defect\nKettle,Cold\nKETTLE,Leaks\n",
    Answers { matches },
    edit site,
    today,
  ) == Tally { added: 2 }
  expect site.logbook.defects[10..].map(defect => site.plant.part_name(defect.report.part))
    == ["Kettle", "Kettle"]
}

const awkward_titles: [Str; 7] = [
  "Noisy", "Hot, and noisy", "Hot; noisy", "3\" bolt", "Hot\nand noisy", "#2 fan", " Daño  leve ",
]

type TitleNumber = Int where 0 <= it < 7

// The claims on `load` start from the rows that were read, so this checks that none is missed.
test "every row is read, whatever its cells hold" (picks: List<(TitleNumber, Bool)>) {
  (separator, line_end) = (each(",", ";", "\t"), each("\n", "\r\n"))
  var text = ["Defect", "Notes", "Ticket", "Equipment"].join(separator)
  for at, (title, has_gap) in picks {
    quoted = "\"{awkward_titles[title].replace("\"", "\"\"")}\""
    if has_gap { text.add(line_end) }
    text.add("{line_end}{[quoted, quoted, "T-{at}", "Ion pump"].join(separator)}")
  }

  slips = read(text, none, today).lines.map(line => line.1)
  expect slips.size == picks.size
  for at, slip in slips {
    title = awkward_titles[picks[at].0].replace("\n", " ").replace("  ", " ")
    expect slip == Slip {
      ticket: "T-{at}",
      equipment: Mention { name: "Ion pump" },
      title: title.trim(),
      date: days.date(today),
    }
  }
}

// Cells as people type them, with nothing escaped.
const loose_cells: [Str; 8] = ["Hot", "", `"`, `" `, `""`, `"same`, `3"`, `"Hot"`]

test "whatever quotes a list has, it's refused or each of its lines is shown in one row" {
  (separator, line_end, column) = (each(",", ";", "\t"), each("\n", "\r\n"), each(0..3))
  for mixture in 0..8 * 8 * 8 {
    var text = ["notes", "equipment", "defect"].join(separator)
    for at in 0..3 {
      var cells = ["", "Ion pump", "Noisy"]
      cells[column] = loose_cells[mixture / 8.pow(at) % 8]
      text.add("{line_end}{cells.join(separator)}")
    }

    sheet = read(text, none, today) catch _ { continue }
    for line in 2..=4 {
      expect sheet.lines.count(((span, _)) => span.first <= line <= span.last) == 1
    }
  }
}

// Each has a quote at the end of a cell or a line that isn't a ditto mark.
const quoted_cells: [Str; 7] = [
  `""`,
  `" "`,
  `""""`,
  "\"Leaks\n\"",
  "\"Hot\r\n\r\n\"\"\r\nfan\"",
  `"a,"",;"";b"`,
  "\"a\t\"\"\t\"",
]

type CellNumber = Int where 0 <= it < 7

test "quoted cells load with their lines, and a ditto mark anywhere below them is named" (
  picks: List<(CellNumber, CellNumber)>,
) {
  (separator, line_end) = (each(",", ";", "\t"), each("\n", "\r\n"))
  var text = ["notes", "equipment", "defect"].join(separator)
  var spans = List<Span>()
  for (note, title) in picks {
    first = text.lines().size + 1
    text.add("{line_end}{[quoted_cells[note], "Ion pump", quoted_cells[title]].join(separator)}")
    spans.push(Span { first, last: text.lines().size })
  }

  expect read(text, none, today).lines.map(line => line.0) == spans

  message = "The quote on line {text.lines().size + 1} looks like a ditto mark. Write the words out instead."
  for column in 0..3 {
    for mark in [`"`, `"  `, ` "`, "\"\u{a0}"] {
      var cells = ["", "Ion pump", "Noisy"]
      cells[column] = mark
      row = "{line_end}{cells.join(separator)}"
      for copies in 1..=3 { expect problem_with(text + row.repeat(copies)) == message }
    }
  }
}

fn problem_with(text: Str) -> Text? {
  _ = read(text, none, today) catch unreadable { return unreadable.message }
  none
}

test "a stray quote or a repeated column doesn't swallow a defect" {
  expect findings("equipment,defect\nIon pump,\"Noisy\nDome UPS,Flat\n") fails Unreadable { .. }
  expect findings("equipment,Equipment,defect\nIon pump,Dome UPS,Flat\n") fails Unreadable { .. }
}

test "a no-break space in a ticket's cell doesn't load its defect again" {
  var site = example.observatory(today)
  text = "ticket,equipment,defect\n\u{a0},Ion pump,Noisy\nD-081\u{a0},Oil pump 2,Weeping\n"
  expect load(text, Answers {}, edit site, today) == Tally { added: 1 }
  expect load(text, Answers {}, edit site, today) == Tally { added: 0 }
}

test "a second defect under one ticket isn't dropped as already loaded" {
  expect findings("ticket,equipment,defect\nn/a,Ion pump,Noisy\nn/a,Ion pump,Leaks\n")
    == [:fresh, :problem("Line 2 has the same ticket. Give each defect its own, or none.")]
}

test "a done ticket that's listed twice takes one ruling, and is reopened once, with no measure" {
  var site = example.observatory(today)
  covered = copy site.logbook.defects[4]
  site.decide(4, :mark_done, today)
  text = "ticket,equipment,defect\nD-108,Roof rain sensor,Dead\nd-108,Roof rain sensor,DEAD\n"
  var answers = Answers {}
  expect load(text, answers, edit site, today) fails Unreadable { .. }

  answers.rule_on(review(text, answers, site, today).rows[1].slip, :reopen)
  expect load(text, answers, edit site, today) == Tally { reopened: 1 }
  expect site.logbook.defects[4]
    == Defect { ..covered, plan: :undecided, measure: none, work_left: none }
}

test "no list loads with its dates lost, whatever their column is called" (drawn: Text) {
  heading = each(drawn, "", "Opened", " FECHA", "title")
  if known_headings[0].has(name_key(heading)) { return }
  var names: List<Text> = ["equipment", "defect"]
  var cells: List<Text> = ["Ion pump", "Noisy"]
  at = each(0..3)
  names.insert(at, "\"{heading.replace("\"", "\"\"")}\"")
  cells.insert(at, "2026-12-30")

  var site = example.observatory(today)
  text = "{names.join(",")}\n{cells.join(",")}"
  if [",", "\n"].any(
    end => heading.cut_text(end) is (before, some(_)) and tidy(before).is_empty()
  ) {
    expect (problem_with(text) else "").starts_with("The quote on line 1 looks like a ditto mark.")
    return
  }

  _ = load(text, Answers {}, edit site, today) catch _ {
    // A heading that repeats another can't be read at all.
    if name_key(heading) is "equipment" | "defect" { return }
    layout = review(text, Answers {}, site, today).layout
    expect layout.ignored.map(column => column.at) == [at]
    _ = load(
      text,
      Answers { dates: DateChoice { headings: layout.headings, at } },
      edit site,
      today,
    )
  }

  expect site.logbook.defects[10].report.date == today - 9
}

// The ticket, the equipment, the defect and the date, each with its best heading first.
const known_headings: List<List<Text>> = [
  ["ticket", "folio", "id"],
  ["equipment", "equipo", "part"],
  ["defect", "falla", "title", "description", "descripción"],
  ["reported", "fecha", "date"],
]

// Any of those in any order, with others that the page doesn't know.
fn drawn_headings(edit dice: random.Rng) -> List<Text> {
  var headings: List<Text> = ["notes", "", " ", " "]
  for names in known_headings { headings.extend(names) }
  dice.shuffle(edit headings)
  headings.truncate(2 + dice.below(headings.size - 1))
  headings
}

// Each cell is a date, whose day tells its column.
fn table_under(headings: [Text]) -> Text {
  cells = List.filled_by(headings.size, at => "{days.date(today - at)}")
  "{headings.join(",")}\n{cells.join(",")}"
}

test "each thing is read from its best heading, and every other column is named" (seed: u16) {
  var dice = random.new(seed)
  headings = drawn_headings(edit dice)
  text =
    table_under(headings.map(it => if dice.below(2) == 0 { it } else { " {it.upper_ascii()}" }))
  best = known_headings.map(
    names => names.filter_map(name => headings.find(name)).first().map(at => Int(at))
  )
  if best[1] is none or best[2] is none {
    expect (problem_with(text) else "").starts_with("The first line has to name the columns")
    return
  }

  expect problem_with(text) is none
  sheet = read(text, none, today)
  cells = best.map(column => column.map(at => "{days.date(today - at)}") else "")
  expect sheet.lines.map(line => line.1) == [
    Slip {
      ticket: cells[0],
      equipment: Mention { name: cells[1] },
      title: cells[2],
      date: days.date(today - (best[3] else 0)),
    },
  ]
  others = List.filled_by(headings.size, at => Int(at)).filter(at => not best.has(at))
  expect sheet.layout.ignored.map(column => column.at) == others
  expect sheet.layout.is_settled() == (best[3] is not none or others.is_empty())
}

test "any heading that appears twice is named" (seed: u16) {
  var dice = random.new(seed)
  var headings = drawn_headings(edit dice)
  twice = copy (headings.first_where(heading => not heading.is_blank()) else return)
  headings.push(twice)
  expect problem_with(table_under(headings))
    == "The heading “{twice}” appears twice. Rename or remove one of them."
}

test problem_with {
  "equipment,Defect, DEFECT\na,b,c"       => "The heading “DEFECT” appears twice. Rename or remove one of them."
  "equipment,defect,Notes,notes\na,b,c,d" => none
  "equipment,defect\na,b\nc"              => "That can't be read as a table: a row has a different number of cells than the header, on line 3."
  "equipment,defect\na,b,c"               => "That can't be read as a table: a row has a different number of cells than the header, on line 2."
}
