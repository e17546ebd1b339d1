// A field for several pieces of equipment or people, by name. A name that isn't known yet is added.
import text_search
import widgets/combobox { MultiSelect, Option }
import widgets/dialog
import ../desk
import ../rules/mentions { Mention, is_within_a_name, suggestions }
import ../rules/plant { Part }
import ../rules/words { name_key, tidy }

pub view PartPicker(
  label: Str,
  edit chosen: List<Mention>,
  except: Str = "",
  placeholder: Str = "Type or pick equipment",
  id: HtmlName? = none,
) {
  var search = ""
  live options = suggestions(@search, except, desk.plant).map(part => offer(part, @search))

  // While MultiSelect allows new names, it ends one at each comma or semicolon. So that's turned
  // off for the length of a keystroke that may be spelling out a listed name.
  var is_spelling = false

  // A restored copy may list a part twice.
  live chips = Set.of(@chosen.map(it => it.name)).keys().map(name => option(name))

  <MultiSelect
    id={id}
    aria-label={label}
    placeholder={if @chosen.is_empty() { placeholder }}
    allows_custom={not @is_spelling}
    no_options="Press Enter to add this name"
    chosen={@chips}
    options={@options}
    on.beforeinput={@is_spelling = is_within_a_name(@search + event.text, desk.plant)}
    on.keyup={@is_spelling = false}
    on.search={
      @search = value
      @is_spelling = false
    }
    on.change={@chosen = mentions_of(value, @chosen)}
  >
    view chip(shown) {
      {shown.label}
      if @chosen.any(it => it.name == shown.value and it.is_renamed(desk.plant)) {
        <em class="danger">" (renamed)"</em>
      } else if desk.plant.find_part(shown.value) is none {
        <em>" (new)"</em>
      }
    }
  </MultiSelect>
}

// Leaving the field turns what was typed into a chip, so the press that sends a form can add a name
// that was only begun. Returns false if the crew would sooner go back to it.
pub fn confirm_new_names(chosen: [Mention]) -> Bool {
  for mention in chosen {
    if desk.plant.find_part(mention.name) is not none { continue }
    like = copy (desk.plant.parts.first_where(part => text_search.contains(part.name, mention.name))
      else continue)
    if not await dialog.confirm(
      "Add “{mention.name}” as a new name?",
      detail: "{like.name} is already listed. A defect in that wouldn't count against this.",
      accept: "Add it",
      decline: "Go back",
    ) {
      return false
    }
  }

  true
}

fn option(name: Str) -> Option { Option { value: name, label: name } }

// MultiSelect hides an option that has a chip's value, and Enter would then take the next one. So
// the part that's named in full gets a value that no chip has, and that's still read as its name.
fn offer(part: Part, search: Str) -> Option {
  if name_key(part.name) != name_key(search) { return option(part.name) }
  Option { value: "{part.name} ", label: part.name }
}

// A chip that was there before still means the part that it did.
fn mentions_of(chips: [Option], before: [Mention]) -> List<Mention> {
  var found = List<Mention>()
  for chip in chips {
    next = before.first_where(it => it.name == chip.value) else typed(chip.value)
    if not next.name.is_empty() and not found.any(it => name_key(it.name) == name_key(next.name)) {
      found.push(next)
    }
  }

  found
}

fn typed(name: Str) -> Mention {
  part = desk.plant.find_part(name) else return Mention { name: tidy(name) }
  Mention.of(part, desk.plant)
}
