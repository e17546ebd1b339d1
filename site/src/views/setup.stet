// Naming the observatory, saving a copy of it, and starting again.
import browser
import icons { Icon }
import json
import uploads
import widgets/dialog
import widgets/toasts
import ./queue_screen
import ./unreadable { UnreadableData }
import ../clock
import ../desk
import ../rules/copies
import ../rules/days
import ../rules/example
import ../rules/losses { Losses }
import ../rules/observatory { Observatory }
import ../rules/plant { Plant }
import ../rules/words { tidy }
import ../screens

var is_open = false

fn replace_with(asked_about: Observatory, next: Observatory) {
  if not desk.replace_all(asked_about, next) {
    return toasts.show("Another tab has made a change, so nothing was replaced.", kind: :error)
  }

  @is_open = false
  screens.go_to(if next.plant.functions.is_empty() { :functions } else { :queue })
  queue_screen.call_next()
}

fn ask_to_replace(next: Observatory, warnings: [Text] = []) {
  here = copy desk.site
  detail = "This replaces {here.name} and its logbook, which has {here.logbook.defects.size.with_noun("defect")}."
  if await dialog.confirm(
    "Open {next.name}?",
    detail: ([detail] + warnings).join(" "),
    accept: "Replace",
    is_destructive: true,
  ) {
    replace_with(here, next)
  }
}

action restore(files: List<File>) {
  skip if running

  text = await Files.read_text(files.first() else return)
  restored = copies.restore(text else "") catch flaw {
    return toasts.show(flaw.message(), kind: :error)
  }

  // Nobody needs warning that their own logbook lacks the example's defects.
  if desk.site.is_example and not restored.is_example { return await ask_to_replace(restored) }
  await ask_to_replace(restored, warnings: Losses.of(desk.site, restored).warnings())
}

fn download_copy() {
  Files.download(File([json.encode(desk.site)], "observatory-{days.date(desk.today)}.json"))
}

fn rename(name: Str) {
  if not name.is_blank() {
    desk.change(
      (edit site, _) => site.name = tidy(name),
      _ => "renaming the observatory to {tidy(name)}",
    )
  }
}

fn skip_a_day() {
  desk.change(
    (edit site, _) => site.skip_a_day(),
    _ => "skipping to {days.short(desk.today, desk.today)}",
  )
  queue_screen.call_next()
}

pub view SetupButton() {
  <button class="ghost small" on.click={@is_open = true}>
    <Icon name={icons.settings}/>"Observatory"
  </button>
}

pub view ExampleNotice() {
  <aside class="example">
    <p>
      <strong>"This is an example."</strong>
      " Fix, defer or cover each defect before sunset, then read the night operator's handover."
    </p>
    <button class="link" on.click={skip_a_day()}>"Skip to tomorrow"</button>
    <button class="link" on.click={@is_open = true}>"Start your own"</button>
  </aside>
}

pub view Setup() {
  if @is_open {
    <dialog.Dialog aria-label="Observatory" on.close={@is_open = false}>
      <div class="stack">
        <h2>"Observatory"</h2>
        if not desk.site.is_example {
          <label>"Name" <input value={desk.site.name} on.change={rename(value)}/></label>
        }
        <StartAgain/>
        <section class="stack">
          <h3>"Saved copies"</h3>
          <p class="muted">
            "Everything is kept in this browser alone. A copy keeps it safe, and takes it to another computer."
          </p>
          <div class="row">
            <button on.click={download_copy()}>
              <Icon name={icons.download}/>"Download a copy"
            </button>
            <uploads.FileButton accept=".json" multiple={false} on.files={restore(value)}>
              "Restore a copy"
            </uploads.FileButton>
          </div>
          <UnreadableData/>
        </section>
        <footer class="row">
          <button class="ghost" on.click={await ask_to_replace(example.observatory(clock.today))}>
            "Open a fresh example"
          </button>
          <button class="end" on.click={@is_open = false}>"Close"</button>
        </footer>
      </div>
    </dialog.Dialog>
  }
}

view StartAgain() {
  var name = ""
  var keeps_plant = true

  fn start() {
    await ask_to_replace(
      Observatory(tidy(@name), plant: if @keeps_plant { desk.plant } else { Plant {} })
    )
  }

  <section>
    <form on.submit={await start()}>
      <h3>"Start an empty logbook"</h3>
      <label>"Name of the new observatory" <input value={edit @name}/></label>
      <label>
        <input type="checkbox" checked={edit @keeps_plant}/>"Keep these functions and equipment"
      </label>
      <div><button class="primary" disabled={@name.is_blank()}>"Start"</button></div>
    </form>
  </section>
}
