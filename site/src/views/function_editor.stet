// The dialog in which the crew describes a function.
import icons { Icon }
import widgets/dialog
import widgets/toasts
import ./part_picker { PartPicker, confirm_new_names }
import ./unsaved
import ../desk
import ../rules/backups
import ../rules/outline { NeedRow, Outline, WayRow }
import ../rules/plant { Function, Role, most_backups }
import ../rules/readiness
import ../rules/words { in_words }

pub view FunctionEditor(initial: Outline, on.close) {
  var outline = copy initial
  var has_tried = false

  task guard_work {
    run while @outline != initial

    await unsaved.guard()
  }

  action save() {
    skip if running

    described = copy @outline
    if not await confirm_new_names(described.mentions()) { return }
    desk.change(
      (edit site, _) => described.save_in(edit site.plant),
      _ => "saving the function “{described.name}”",
    ) catch _ {
      // The preview says what's missing.
      @has_tried = true
      return
    }

    await on.close()
  }

  action cancel() {
    skip if running

    if @outline == initial or await unsaved.confirm_discard() { await on.close() }
  }

  action remove(function: Function) {
    skip if running

    detail = "Deferrals will no longer be tested against it."
    if await dialog.confirm(
      "Delete “{initial.name}”?",
      detail: detail,
      accept: "Delete",
      is_destructive: true,
    ) {
      if not desk.change(
        (edit site, _) => site.remove_function(function),
        _ => "deleting the function “{function.name}”",
      ) {
        toasts.show(
          "Another tab has changed “{function.name}”, so it wasn't deleted.",
          kind: :error,
        )
      }

      await on.close()
    }
  }

  <dialog.AlertDialog class="wide-dialog" aria-label="Describe a function" on.close={cancel()}>
    <div class="editor">
      <h2>
        if initial.original is none { "A new vital function" } else { "Edit “{initial.name}”" }
      </h2>
      <div class="basics">
        <label>
          "Function" <input autofocus placeholder="Close the dome" value={edit @outline.name}/>
        </label>
        <label>
          "Backups required"
          <select value={edit @outline.required}>
            for count in 0..=most_backups { <option value="{count}">"{count}"</option> }
          </select>
        </label>
      </div>
      <label>
        "Restriction when it's short"
        <input placeholder="Keep the dome closed" value={edit @outline.restriction}/>
      </label>
      <p class="muted">
        "It takes all of its needs. Any one way meets a need, and a way takes all of its equipment."
      </p>
      for at, need in @outline.needs {
        // allow(old-index): NeedFields only calls on.remove from a click, and that finds the need by its key.
        <NeedFields
          number={at + 1}
          need={edit @outline.needs[at]}
          on.remove={@outline.needs.retain(other => other.row != need.row)}
        />
      }
      <div>
        <button on.click={@outline.add_need()}><Icon name={icons.plus}/>"Add a need"</button>
      </div>
      <Preview outline={@outline} has_tried={@has_tried}/>
      <footer class="row">
        if initial.original is some(function) {
          <button class="ghost danger" on.click={remove(function)}>"Delete function"</button>
        }
        <button class="end" on.click={cancel()}>"Cancel"</button>
        <button class="primary" on.click={save()}>"Save"</button>
      </footer>
    </div>
  </dialog.AlertDialog>
}

view NeedFields(number: Int, edit need: NeedRow, on.remove) {
  <div class="need" role="group" aria-label="Need {number}">
    <div class="heading">
      <input
        aria-label="Name of need {number}"
        placeholder="What it needs, such as Power"
        value={edit @need.name}
      />
      <button
        class="ghost small"
        aria-label="Add a way to need {number}"
        on.click={@need.add_way()}
      >
        <Icon name={icons.plus}/>"Add a way"
      </button>
      <button class="ghost icon" aria-label="Remove need {number}" on.click={on.remove()}>
        <Icon name={icons.trash}/>
      </button>
    </div>
    for at, way in @need.ways {
      <WayFields
        name="way {number}.{at + 1}"
        way={edit @need.ways[at]}
        on.remove={@need.ways.retain(other => other.row != way.row)}
      />
    }
  </div>
}

view WayFields(name: Str, edit way: WayRow, on.remove) {
  <div class="way">
    <select aria-label="Role of {name}" value={edit @way.role}>
      for role in Role.all { <option value={role.name}>{role.label}</option> }
    </select>
    <div class="parts"><PartPicker label="Equipment for {name}" chosen={edit @way.parts}/></div>
    <input
      class="note"
      aria-label="Note on {name}"
      placeholder="How to switch to it"
      value={edit @way.note}
    />
    <button class="ghost icon" aria-label="Remove {name}" on.click={on.remove()}>
      <Icon name={icons.x}/>
    </button>
  </div>
}

// What's missing shows only once the crew has tried to save.
view Preview(outline: Outline, has_tried: Bool) {
  match preview(outline) {
    (some(level), text) => <p class="preview level-{level.name}" role="status">{text}</p>
    (none, text) => if has_tried { <p class="preview level-short" role="alert">{text}</p> }
  }
}

fn preview(outline: Outline) -> (readiness.Level?, Text) {
  var plant = copy desk.plant
  function = outline.build(edit plant) catch incomplete { return (none, incomplete.message) }
  count = backups.count(function, [])
  critical = backups.critical_parts(function, []).map(part => plant.part_name(part))
  var text = "With nothing broken, it has {readiness.describe(count)}."
  if not critical.is_empty() {
    text.add(" It can't do without {in_words(critical, last_word: "or")}.")
  }

  (readiness.level(count, function.required), text)
}
