// The time of day at which the crew stops.
import time { TimeOfDay }
import ../desk
import ../rules/hours { WorkEnd }

fn set_work_ends(end: WorkEnd?) {
  desk.change(
    (edit site, _) => site.work_ends = end,
    _ => "setting work to end at {end.map(it => hours.clock_time(it, desk.today)) else "sunset"}",
  )
}

// A time is saved only when it's sent, since 15:30 is typed by way of 01:00 and 15:03.
pub view WorkEnds() {
  live saved = desk.site.work_ends.map(end => TimeOfDay.from_ms_since_midnight(end * 60_000))
  var typed = @saved
  var is_refused = false

  // Undo or another tab may change what's saved.
  task follow_saved {
    restart on @saved

    @typed = @saved
    @is_refused = false
  }

  fn save() {
    end: WorkEnd? = if @typed is some(it) {
      WorkEnd.of(it.ms_since_midnight() / 60_000)
    } else {
      none
    }

    @is_refused = end is none and @typed is not none
    if not @is_refused { set_work_ends(end) }
  }

  <form class="work-ends" on.submit={save()}>
    <label>"Work ends" <input type="time" value={edit @typed}/></label>
    <button class="small" class.primary={@typed != @saved}>"Set the time"</button>
    if @is_refused {
      <p class="danger" role="alert">"Work ends from 08:00 on. Leave it blank for sunset."</p>
    }
  </form>
}
