// The handover, as a sheet to read, print or copy.
import browser
import icons { Icon }
import widgets/toasts
import ../desk
import ../rules/days
import ../rules/handover { Handover, Line }
import ../rules/observatory { Note }

live note = if desk.site.note is some(kept) and kept.night == desk.today {
  kept
} else {
  Note { night: desk.today }
}

action copy_text(text: Text) {
  skip if running

  if await Clipboard.write(text) {
    toasts.show("The handover is copied.", kind: :success)
  } else {
    toasts.show("This browser wouldn't copy it. Try Download.", kind: :error)
  }
}

pub view HandoverScreen() {
  live written = handover.write(desk.site, desk.today)

  <div class="handover">
    <Sheet written={@written}/>
    <aside class="panel stack">
      <label>
        "A note for tonight"
        <textarea
          rows="4"
          value={@note.text}
          on.input={desk.write_note(Note { ..@note, text: value })}
        ></textarea>
      </label>
      <label>
        "From"
        <input value={@note.author} on.input={desk.write_note(Note { ..@note, author: value })}/>
      </label>
      <div class="row">
        <button class="primary" on.click={copy_text(@written.as_text())}>
          <Icon name={icons.clipboard}/>"Copy"
        </button>
        <button on.click={Window.print()}><Icon name={icons.printer}/>"Print"</button>
        <button
          on.click={Files.download(
            File([@written.as_text()], "handover-{days.date(desk.today)}.txt")
          )}
        >
          <Icon name={icons.download}/>"Download"
        </button>
      </div>
      <small class="muted">"It's written from the logbook as it stands, so send it last."</small>
    </aside>
  </div>
}

view Sheet(written: Handover) {
  <article class="sheet panel">
    <header>
      <small>"Night handover"</small>
      <h2>{written.title}</h2>
    </header>
    if not written.restrictions.is_empty() {
      <section class="handover-restrictions level-short">
        <h3>"Restrictions tonight"</h3>
        <Lines lines={written.restrictions}/>
      </section>
    }
    <p
      class="headline"
      class.level-ready={written.is_ready}
      class.level-short={not written.is_ready}
    >
      {written.headline}
    </p>
    for section in written.sections {
      <section class="handover-{section.name}">
        <h3>{section.title}</h3>
        <Lines lines={section.lines}/>
      </section>
    }
  </article>
}

view Lines(lines: [Line]) {
  <ul>
    for i, line in lines key i {
      <li class.flagged={line.is_warning}>
        <strong>"{line.lead}:"</strong>
        if line.is_at_risk { " " <span class="badge warning">"At risk"</span> }
        " {line.text}"
      </li>
    }
  </ul>
}
