// The main screen: the queue, and the defect that's up.
import icons { Icon }
import ./batch_dialog { DeferAll }
import ./defect_case { Case }
import ./load_dialog { LoadDialog }
import ./plan_panel { PlanPanel }
import ./queue_list { QueueList }
import ./slip_dialog { ReportDialog }
import ../desk
import ../rules/defects { Standing }
import ../rules/logbook { DefectId }
import ../rules/queue { Entry }
import ../screens

var picked: DefectId? = none

live queued = listed(:queued)
live fixing = listed(:fixing)
live repaired = listed(:repaired).filter(entry => entry.defect.plan == :done_on(desk.today))

live decided = [
  (Standing.fixing, @fixing),
  (Standing.deferred, listed(:deferred)),
  (Standing.repaired, @repaired),
]

// Unless the crew has picked one, the defect at the head of the queue is up.
live current: DefectId? = if @picked is some(id) and id < desk.logbook.defects.size {
  id
} else {
  @queued.first()?.id
}

// The defect that's up stays up, even if the queue is reordered while its form is half filled in.
task hold_current {
  restart on @current, @picked

  @picked = @current
}

fn listed(standing: Standing) -> List<Entry> {
  queue.entries(desk.logbook, standing, desk.plant.functions, desk.today)
}

pub fn pick(id: DefectId) {
  @picked = id
  Window.focus("case")
}

pub fn call_next() {
  @picked = none
  if screens.current == :queue { Window.focus("case") }
}

// The button that had the focus may have gone, so it goes to the defect that's up.
fn move_on_from(deferred: [DefectId]) {
  if @current is some(id) and not deferred.has(id) { pick(id) } else { call_next() }
}

pub view QueueScreen() {
  <PlanPanel on.pick={pick(value)}/>
  <div class="desk">
    <div class="lists">
      <Intake/>
      <QueueList standing={:queued} entries={@queued} current={@current} on.pick={pick(value)}>
        view actions() {
          <DeferAll queued={@queued} on.deferred={move_on_from(value)}/>
        }
      </QueueList>
      for (standing, entries) in @decided key standing {
        if not entries.is_empty() {
          <QueueList
            standing={standing}
            entries={entries}
            current={@current}
            on.pick={pick(value)}
          />
        }
      }
    </div>
    if @current is some(id) and desk.logbook.defects.get(id) is some(defect) {
      // The form starts over when the defect or the day changes, and not when its estimate or
      // something else does.
      <Case
        key={(id, defect.without_estimate(), desk.today)}
        id={id}
        defect={defect}
        on.settle={call_next()}
      />
    } else {
      <AllDecided/>
    }
  </div>
}

view Intake() {
  var is_reporting = false
  var is_loading = false

  <div class="intake">
    <button on.click={@is_reporting = true}><Icon name={icons.plus}/>"Report a defect"</button>
    <button on.click={@is_loading = true}><Icon name={icons.upload}/>"Load a list"</button>
  </div>
  if @is_loading { <LoadDialog on.close={@is_loading = false}/> }
  if @is_reporting {
    <ReportDialog
      on.filed={
        @is_reporting = false
        pick(value)
      }
      on.close={@is_reporting = false}
    />
  }
}

view AllDecided() {
  <div class="panel empty" id="case" tabindex="-1">
    <Icon name={icons.telescope}/>
    <h2>"Nothing left to decide"</h2>
    if desk.plant.functions.is_empty() {
      <p>
        "Describe the vital functions first, so that there's something to test a deferral against."
      </p>
      <a class="button primary" href="?screen=functions">"Describe a function"</a>
    } else if desk.logbook.defects.is_empty() {
      <p>"Report a defect, or load the list of open ones."</p>
    } else {
      if not @fixing.is_empty() {
        <p>
          "{@fixing.size.with_noun("repair")} still to finish. A part counts as out until its repair is marked done."
        </p>
      }
      <a class="button primary" href="?screen=handover">"Read the handover"</a>
    }
  </div>
}
