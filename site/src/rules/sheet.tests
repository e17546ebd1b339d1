import random
import ./fixtures { today }

const awkward_titles: [Str; 7] = [
  "Noisy", "Hot, and noisy", "Hot; noisy", "3\" bolt", "Hot\nand noisy", "#2 fan", " Daño  leve ",
]

type TitleNumber = Int where 0 <= it < 7

// The claims on `defect_list.load` start from the rows that were read, so this checks that none is
// missed.
test "every row is read, whatever its cells hold" (picks: List<(TitleNumber, Bool)>) {
  (separator, line_end) = (each(",", ";", "\t"), each("\n", "\r\n"))
  var text = ["Defect", "Notes", "Ticket", "Equipment"].join(separator)
  for at, (title, has_gap) in picks {
    quoted = "\"{awkward_titles[title].replace("\"", "\"\"")}\""
    if has_gap { text.add(line_end) }
    text.add("{line_end}{[quoted, quoted, "T-{at}", "Ion pump"].join(separator)}")
  }

  slips = read(text, none, today).rows.map(row => row.slip)
  expect slips.size == picks.size
  for at, slip in slips {
    title = awkward_titles[picks[at].0].replace("\n", " ").replace("  ", " ")
    expect slip == Slip {
      ticket: "T-{at}",
      equipment: Mention { name: "Ion pump" },
      title: title.trim(),
      date: days.date(today),
    }
  }
}

// Cells as people type them, with nothing escaped.
const loose_cells: [Str; 8] = ["Hot", "", `"`, `" `, `""`, `"same`, `3"`, `"Hot"`]

test "whatever quotes a list has, it's refused or each of its lines is shown in one row" {
  (separator, line_end, column) = (each(",", ";", "\t"), each("\n", "\r\n"), each(0..3))
  for mixture in 0..8 * 8 * 8 {
    var text = ["notes", "equipment", "defect"].join(separator)
    for at in 0..3 {
      var cells = ["", "Ion pump", "Noisy"]
      cells[column] = loose_cells[mixture / 8.pow(at) % 8]
      text.add("{line_end}{cells.join(separator)}")
    }

    sheet = read(text, none, today) catch _ { continue }
    for line in 2..=4 {
      expect sheet.rows.count(row => row.span.first <= line <= row.span.last) == 1
    }
  }
}

// Each has a quote at the end of a cell or a line that isn't a ditto mark.
const quoted_cells: [Str; 7] = [
  `""`,
  `" "`,
  `""""`,
  "\"Leaks\n\"",
  "\"Hot\r\n\r\n\"\"\r\nfan\"",
  `"a,"",;"";b"`,
  "\"a\t\"\"\t\"",
]

type CellNumber = Int where 0 <= it < 7

test "quoted cells load with their lines, and a ditto mark anywhere below them is named" (
  picks: List<(CellNumber, CellNumber)>,
) {
  (separator, line_end) = (each(",", ";", "\t"), each("\n", "\r\n"))
  var text = ["notes", "equipment", "defect"].join(separator)
  var spans = List<Span>()
  for (note, title) in picks {
    first = text.lines().size + 1
    text.add("{line_end}{[quoted_cells[note], "Ion pump", quoted_cells[title]].join(separator)}")
    spans.push(Span { first, last: text.lines().size })
  }

  expect read(text, none, today).rows.map(row => row.span) == spans

  message = "The quote on line {text.lines().size + 1} looks like a ditto mark. Write the words out instead."
  for column in 0..3 {
    for mark in [`"`, `"  `, ` "`, "\"\u{a0}"] {
      var cells = ["", "Ion pump", "Noisy"]
      cells[column] = mark
      row = "{line_end}{cells.join(separator)}"
      for copies in 1..=3 { expect problem_with(text + row.repeat(copies)) == message }
    }
  }
}

fn problem_with(text: Str) -> Text? {
  _ = read(text, none, today) catch unreadable { return unreadable.message }
  none
}

// The ticket, the equipment, the defect and the date, each with its best heading first.
const known_headings: List<List<Text>> = [
  ["ticket", "folio", "id"],
  ["equipment", "equipo", "part"],
  ["defect", "falla", "title", "description", "descripción"],
  ["reported", "fecha", "date"],
]

// Any of those in any order, with others that the page doesn't know.
fn drawn_headings(edit dice: random.Rng) -> List<Text> {
  var headings: List<Text> = ["notes", "", " ", " "]
  for names in known_headings { headings.extend(names) }
  dice.shuffle(edit headings)
  headings.truncate(2 + dice.below(headings.size - 1))
  headings
}

// Each cell is a date, whose day tells its column.
fn table_under(headings: [Text]) -> Text {
  cells = List.filled_by(headings.size, at => "{days.date(today - at)}")
  "{headings.join(",")}\n{cells.join(",")}"
}

test "each thing is read from its best heading, and every other column is named" (seed: u16) {
  var dice = random.new(seed)
  headings = drawn_headings(edit dice)
  text =
    table_under(headings.map(it => if dice.below(2) == 0 { it } else { " {it.upper_ascii()}" }))
  best = known_headings.map(
    names => names.filter_map(name => headings.find(name)).first().map(at => Int(at))
  )
  if best[1] is none or best[2] is none {
    expect (problem_with(text) else "").starts_with("The first line has to name the columns")
    return
  }

  expect problem_with(text) is none
  sheet = read(text, none, today)
  cells = best.map(column => column.map(at => "{days.date(today - at)}") else "")
  expect sheet.rows.map(row => row.slip) == [
    Slip {
      ticket: cells[0],
      equipment: Mention { name: cells[1] },
      title: cells[2],
      date: days.date(today - (best[3] else 0)),
    },
  ]
  others = List.filled_by(headings.size, at => Int(at)).filter(at => not best.has(at))
  expect sheet.layout.ignored.map(column => column.at) == others
  expect sheet.layout.is_settled() == (best[3] is not none or others.is_empty())
}

test "any heading that appears twice is named" (seed: u16) {
  var dice = random.new(seed)
  var headings = drawn_headings(edit dice)
  twice = copy (headings.first_where(heading => not heading.is_blank()) else return)
  headings.push(twice)
  expect problem_with(table_under(headings))
    == "The heading “{twice}” appears twice. Rename or remove one of them."
}

test problem_with {
  "equipment,Defect, DEFECT\na,b,c"       => "The heading “DEFECT” appears twice. Rename or remove one of them."
  "equipment,defect,Notes,notes\na,b,c,d" => none
  "equipment,defect\na,b\nc"              => "That can't be read as a table: a row has a different number of cells than the header, on line 3."
  "equipment,defect\na,b,c"               => "That can't be read as a table: a row has a different number of cells than the header, on line 2."
}
