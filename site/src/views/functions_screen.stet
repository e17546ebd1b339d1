// Every vital function as a circuit, where pressing a part shows what its failure would do.
import icons { Icon }
import ./circuit { Circuit }
import ./equipment { Equipment }
import ./function_editor { FunctionEditor }
import ./priorities { Priorities }
import ./tonight { Lamps }
import ../desk
import ../rules/backups
import ../rules/faults { Fault, serves }
import ../rules/outline { Outline }
import ../rules/plant { Function, PartId }
import ../rules/readiness
import ../rules/words { in_words }

pub view FunctionsScreen() {
  var imagined = List<PartId>()
  var editing: Outline? = none
  live faults = desk.faults + @imagined.map(part => Fault { part })

  fn toggle(part: PartId) {
    if @imagined.has(part) {
      @imagined.retain(other => other != part)
    } else if serves(part, desk.faults, []) {
      @imagined.push(part)
    }
  }

  if desk.plant.functions.size > 1 { <Priorities/> }
  <header class="screen-header">
    <div>
      <h2>"What each function depends on"</h2>
      <p>
        "A function works while a solid path crosses its circuit. Press any part to see what its failure would do tonight."
      </p>
    </div>
    <button class="primary" on.click={@editing = Outline.blank()}>
      <Icon name={icons.plus}/>"Add a function"
    </button>
  </header>
  if desk.plant.functions.is_empty() {
    <p class="panel empty">
      "Start with something that must never fail, such as closing the dome, and list what it depends on."
    </p>
  }
  if @editing is some(outline) {
    <FunctionEditor initial={outline} on.close={@editing = none}/>
  }
  <div class="functions">
    for function in desk.plant.functions {
      <Card
        function={function}
        faults={@faults}
        imagined={@imagined}
        on.press={toggle(value)}
        on.revise={@editing = Outline.of(function, desk.plant)}
      />
    }
  </div>
  <Equipment/>
  if not @imagined.is_empty() {
    <div class="pretending" role="status">
      <Icon name={icons.flask_conical}/>
      <span>
        "Imagining the loss of {in_words(readiness.serving_names(@imagined, desk.plant, desk.faults))}"
      </span>
      <button class="small" on.click={@imagined = []}>"Stop imagining"</button>
    </div>
  }
}

view Card(function: Function, faults: [Fault], imagined: [PartId], on.press: PartId, on.revise) {
  live count = backups.count(function, faults)

  <section
    class="panel function"
    style.flex="{function.needs.size} 1 {function.needs.size * 13 + 4}rem"
    aria-label={function.name}
  >
    <header class="level-{readiness.level(@count, function.required).name}">
      <h3>{function.name}</h3>
      <Lamps count={@count} required={function.required}/>
      <strong class="count">{readiness.describe(@count)}</strong>
      <small class="muted">"requires {function.required}"</small>
      <button class="ghost small" aria-label="Edit {function.name}" on.click={on.revise()}>
        <Icon name={icons.pencil}/>"Edit"
      </button>
    </header>
    <Circuit
      function={function}
      faults={faults}
      plant={desk.plant}
      focus={imagined}
      is_playable={true}
      on.press={on.press(value)}
    />
  </section>
}
