// The functions in order of priority, which the day's plan and the handover go by.
import icons { Icon }
import extra/sortable { Sortable }
import ../desk
import ../rules/plant { Function, FunctionId }

fn move(id: FunctionId, above: FunctionId?) {
  name = copy (desk.plant.functions.first_where(function => function.id == id)?.name else return)
  desk.change(
    (edit site, _) => site.plant.move_function(id, above),
    _ => "moving the function “{name}”",
  )
}

pub view Priorities() {
  <header class="screen-header">
    <div>
      <h2>"Priority"</h2>
      <p>"When there isn't time for every repair, the day's plan starts from the top."</p>
    </div>
  </header>
  <div class="priorities">
    <Sortable
      items={desk.plant.functions}
      id={function => function.id}
      name={function => function.name}
      label="Functions, by priority"
      on.move={move(value.id, value.before)}
    >
      view row(function) { <Rank function={function}/> }
    </Sortable>
  </div>
}

view Rank(function: Function) {
  live ids = desk.plant.functions.map(it => it.id)

  at = @ids.find(function.id) else return

  <div class="rank">
    <div class="words">
      <strong>"{at + 1}. {function.name}"</strong>
      if not function.restriction.is_blank() {
        <small class="muted">"When it's short: {function.restriction}"</small>
      }
    </div>
    <button
      class="ghost icon small"
      aria-label="Move {function.name} up"
      disabled={at == 0}
      on.click={move(function.id, @ids[at - 1])}
    >
      <Icon name={icons.arrow_up}/>
    </button>
    <button
      class="ghost icon small"
      aria-label="Move {function.name} down"
      disabled={at == @ids.size - 1}
      on.click={move(function.id, @ids.get(at + 2))}
    >
      <Icon name={icons.arrow_down}/>
    </button>
  </div>
}
