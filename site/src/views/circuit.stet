// A function drawn as a circuit. Its needs are in series, and each need's ways are in parallel, so
// it works as long as a lit path runs from one end to the other.
import icons { Icon }
import ../rules/backups
import ../rules/faults { Fault, is_sound, is_working, serves }
import ../rules/plant { Function, PartId, Plant, Way }

table Condition    | label: Str {
  sound            | "working"
  critical         | "critical"
  covered          | "covered"
  covered_critical | "critical cover"
  broken           | "out"
}

// `focus` is the part under discussion. If `is_playable`, each part is a button that sends
// `on.press`.
pub view Circuit(
  function: Function,
  faults: [Fault],
  plant: Plant,
  focus: [PartId] = [],
  is_playable: Bool = false,
  on.press: PartId,
) {
  live critical = backups.critical_parts(function, faults)

  <div class="circuit" role="group" aria-label="What “{function.name}” depends on">
    for i, need in function.needs key i {
      <div class="need">
        <h4>{need.name}</h4>
        <ul>
          for j, way in need.ways key j {
            <li class="way" class.live={is_working(way, faults, [])}>
              <div class="box">
                <small class="role">{way.role.label}</small>
                for k, part in way.parts key k {
                  condition = condition_of(part, faults, @critical)
                  if is_playable {
                    <button
                      class="plain part is-{condition.name}"
                      aria-pressed={focus.has(part)}
                      on.click={on.press(part)}
                    >
                      <PartLabel name={plant.part_name(part)} condition={condition}/>
                    </button>
                  } else {
                    <span class="part is-{condition.name}" class.focus={focus.has(part)}>
                      <PartLabel name={plant.part_name(part)} condition={condition}/>
                    </span>
                  }
                }
                <Reliance way={way} faults={faults} plant={plant}/>
              </div>
            </li>
          }
        </ul>
      </div>
    }
  </div>
}

fn condition_of(part: PartId, faults: [Fault], critical: [PartId]) -> Condition {
  if not serves(part, faults, []) { return :broken }
  if is_sound(part, faults) {
    return if critical.has(part) { :critical } else { :sound }
  }

  if critical.has(part) { :covered_critical } else { :covered }
}

view PartLabel(name: Str, condition: Condition) {
  <Icon
    name={match condition {
      :sound => icons.check
      :critical | :covered_critical => icons.triangle_alert
      :covered => icons.bandage
      :broken => icons.x
    }}
  />
  <span class="label">{name}</span>
  <small class.sr-only={condition == :sound}>{condition.label}</small>
}

view Reliance(way: Way, faults: [Fault], plant: Plant) {
  live helpers =
    faults.filter(fault => way.parts.has(fault.part)).flat_map(fault => fault.relies_on)

  if not @helpers.is_empty() {
    <small class="reliance">
      "Its cover relies on {@helpers.map(part => plant.part_name(part)).join(", ")}"
    </small>
  }
}
