// A field for several pieces of equipment, by name. A name that isn't known yet is new equipment.
import text_search
import widgets/combobox { MultiSelect, Option }
import ../desk
import ../rules/plant { name_key, tidy }

pub view PartPicker(label: Str, edit names: List<Text>, except: Str = "") {
  var search = ""
  live options = desk.plant.parts
    .filter(part => part.name != except and text_search.contains(part.name, @search))
    .map(part => option(part.name))

  // A restored copy may list a part twice.
  live chips = Set.of(@names).keys().map(name => option(name))

  <MultiSelect
    aria-label={label}
    placeholder={if @names.is_empty() { "Type or pick equipment" }}
    allows_custom={true}
    no_options="Press Enter to add it as new equipment"
    chosen={@chips}
    options={@options}
    on.search={@search = value}
    on.change={@names = distinct_names(value)}
  >
    view chip(chosen) {
      {chosen.label}
      if desk.plant.find_part(chosen.value) is none { <em>" (new)"</em> }
    }
  </MultiSelect>
}

fn option(name: Str) -> Option { Option { value: name, label: name } }

fn distinct_names(chosen: [Option]) -> List<Text> {
  var names = List<Text>()
  for each in chosen {
    name = if desk.plant.find_part(each.value) is some(part) {
      desk.plant.part_name(part)
    } else {
      tidy(each.value)
    }

    if not name.is_empty() and not names.any(other => name_key(other) == name_key(name)) {
      names.push(name)
    }
  }

  names
}
