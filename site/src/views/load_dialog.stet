// The dialog for loading the open defects, which shows what it makes of each row first.
import uploads
import widgets/dialog
import widgets/toasts
import ./unsaved
import ../desk
import ../rules/columns { DateChoice, Layout }
import ../rules/days
import ../rules/defect_list { Tally }
import ../rules/list_review { Answers, Finding, Review, Ruling }
import ../rules/sheet { Row }
import ../rules/words { in_words, name_key }

const sample = "ticket,equipment,defect,reported\nD-120,Ion pump,Pressure is creeping up,\nD-121,Dome UPS,Fails its load test,\n"

// What the page makes of the text. If it can't be read at all, there's a problem and no rows.
data Reading { review: Review = Review {}, problem: Text? = none }

fn reading_of(text: Str, answers: Answers) -> Reading {
  if text.is_blank() { return Reading {} }
  review = list_review.review(text, answers, desk.site, desk.today) catch unreadable {
    return Reading { problem: unreadable.message }
  }

  Reading { review }
}

pub view LoadDialog(on.close) {
  var text = ""
  var answers = Answers {}
  live reading = reading_of(@text, @answers)
  live judgments = @reading.review.judgments
  live layout = @reading.review.layout
  live coming = Tally.of(@judgments).total()
  live disputed = @judgments.filter(it => it.finding is :marked_done(_, _))
  live unclear = @judgments.count(it => not it.is_understood())

  task guard_work {
    run while not @text.is_blank()

    await unsaved.guard()
  }

  // The text can be pasted again, but the answers were chosen by hand.
  action cancel() {
    skip if running

    if @answers == Answers {} or await unsaved.confirm_discard() { await on.close() }
  }

  action open(files: List<File>) {
    restart if running

    [file] = files else return toasts.show("Load one file at a time.", kind: :error)
    match await Files.read_text(file) {
      some(contents) => @text = contents
      none => toasts.show(
        "That file isn't UTF-8 text. Save it as “CSV UTF-8”, or paste its cells.",
        kind: :error,
      )
    }
  }

  fn load() {
    (list, chosen) = (copy @text, copy @answers)
    loaded = desk.change(
      (edit site, today) => defect_list.load(list, chosen, edit site, today),
      tally => "loading a list ({tally.in_words()})",
    ) catch unreadable {
      return toasts.show(unreadable.message, kind: :error)
    }

    toasts.show("{loaded.in_words(place: " to the queue")}.", kind: :success)
    on.close()
  }

  fn rule_on_all(ruling: Ruling) {
    for judgment in copy @disputed { @answers.rule_on(judgment.row.slip, ruling) }
  }

  <dialog.AlertDialog class="wide-dialog" aria-label="Load the open defects" on.close={cancel()}>
    <div class="stack">
      <h2>"Load the open defects"</h2>
      <uploads.DropZone on.files={open(value)}>
        <label>
          "Paste cells or CSV, or drop a file here"
          <textarea
            autofocus
            rows="5"
            spellcheck="false"
            placeholder={sample}
            value={edit @text}
          ></textarea>
        </label>
      </uploads.DropZone>
      <div class="row">
        <uploads.FileButton accept=".csv,.tsv,.txt" multiple={false} on.files={open(value)}>
          "Choose a file"
        </uploads.FileButton>
        if desk.site.is_example and @text.is_blank() {
          <button class="ghost" on.click={@text = sample}>"Try a sample"</button>
        }
        <small class="muted">
          "The columns are equipment and defect, and optionally ticket and reported."
        </small>
      </div>
      if @reading.problem is some(message) { <p class="danger" role="alert">{message}</p> }
      <Columns layout={@layout} on.choose={@answers.dates = value}/>
      if @disputed.size > 1 {
        <div class="row">
          <span>"{@disputed.size} rows are marked done here."</span>
          for ruling in Ruling.all {
            <button class="small" on.click={rule_on_all(ruling)}>{ruling.label_for_all}</button>
          }
        </div>
      }
      <ul class="list rows">
        for judgment in @judgments key judgment.row.span {
          <ReviewedRow
            row={judgment.row}
            finding={judgment.finding}
            is_dated={@layout.is_settled()}
            answers={edit @answers}
          />
        }
      </ul>
      <footer class="row">
        if @unclear > 0 {
          <span class="danger" role="status">
            "{@unclear.with_noun("row needs", "rows need")} attention first."
          </span>
        }
        <button class="end" on.click={cancel()}>"Cancel"</button>
        <button
          class="primary"
          disabled={(@coming == 0 and @disputed.is_empty()) or not @reading.review.is_ready()}
          on.click={load()}
        >
          "Load {@coming.with_noun("defect")}"
        </button>
      </footer>
    </div>
  </dialog.AlertDialog>
}

view Columns(layout: Layout, on.choose: DateChoice?) {
  live chosen: Text = match layout.choice {
    none => ""
    some(choice) => if choice.at is some(at) { "{at}" } else { "today" }
  }

  fn choose(option: Str) {
    if option.is_empty() { return on.choose(none) }
    on.choose(DateChoice { headings: layout.headings, at: option.to_int() })
  }

  if not layout.candidates.is_empty() {
    <label>
      "Which column has the reported dates?"
      <select value={@chosen} on.change={choose(value)}>
        <option value="">"Choose before loading"</option>
        for column in layout.candidates { <option value="{column.at}">{column.name()}</option> }
        <option value="today">"None, date them today"</option>
      </select>
    </label>
  }
  if not layout.ignored.is_empty() {
    <p class="warning" id="ignored">
      if layout.ignored.size == 1 { "Ignored column: " } else { "Ignored columns: " }
      "{in_words(layout.ignored.map(column => column.name()))}."
    </p>
  }
}

view ReviewedRow(row: Row, finding: Finding, is_dated: Bool, edit answers: Answers) {
  live name = row.slip.equipment.name

  fn choose(equipment: Str) {
    if equipment.is_empty() {
      _ = @answers.matches.swap_remove(name_key(@name))
    } else {
      @answers.matches[name_key(@name)] = equipment
    }
  }

  <li>
    <div>
      "{@name}: {row.slip.title}"
      <small>
        if row.span.last == row.span.first {
          "Line {row.span.first}"
        } else {
          <strong class="warning">"Lines {row.span.first} to {row.span.last}"</strong>
        }
        if not row.slip.ticket.is_empty() { " · {row.slip.ticket}" }
        if is_dated and finding == :fresh and row.slip.date is some(date) {
          " · reported {days.short(date.day_number(), desk.today)}"
        }
      </small>
    </div>
    if finding == :unknown_equipment or @answers.matches.has(name_key(@name)) {
      <select
        aria-label="Equipment on line {row.span.first}"
        value={@answers.matches.get(name_key(@name)) else ""}
        on.change={choose(value)}
      >
        <option value="">"Which equipment is this?"</option>
        <option value={@name}>"New equipment, which nothing depends on"</option>
        for part in desk.plant.parts.sorted_by(part => name_key(part.name)) {
          <option value={part.name}>{part.name}</option>
        }
      </select>
    }
    match finding {
      :fresh => <span class="finding badge success">"New"</span>
      :unknown_equipment => <span class="finding badge warning">"Unknown name"</span>
      :known => <span class="finding badge">"Already loaded"</span>
      :marked_done(_, chosen) => {
        <div class="segmented" role="group" aria-label="Ticket on line {row.span.first}">
          for ruling in Ruling.all {
            <button
              class="small"
              aria-pressed={chosen == ruling}
              on.click={@answers.rule_on(row.slip, ruling)}
            >
              {ruling.label}
            </button>
          }
        </div>
        <span class="finding badge" class.warning={chosen is none}>"Marked done here"</span>
      }
      :problem(text) => <span class="finding danger">{text}</span>
    }
  </li>
}
