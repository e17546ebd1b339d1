// How each vital function would stand tonight, if nothing more were repaired.
import ../desk
import ../rules/backups { Backups }
import ../rules/plant { Function, Required }
import ../rules/readiness

pub view Tonight() {
  <ul class="tonight" aria-label="Vital functions tonight">
    for function in desk.plant.functions { <Tile function={function}/> }
  </ul>
}

view Tile(function: Function) {
  live count = backups.count(function, desk.faults)

  <li class="tile level-{readiness.level(@count, function.required).name}">
    <strong>{function.name}</strong>
    <span class="reading">
      <Lamps count={@count} required={function.required}/>
      <span class="count">{readiness.describe(@count)}</span>
      <small>"requires {function.required}"</small>
    </span>
  </li>
}

// A square for the function itself, a lamp for each backup, and an empty ring for each that's
// missing.
pub view Lamps(count: Backups, required: Required) {
  <span class="lamps" aria-hidden="true">
    for place in 0..=max(Int(count), required) { <i class.lit={place <= count}></i> }
  </span>
}
