// How long a repair will take, and the first day on which it can be done.
import time
import ../decisions
import ../rules/days
import ../rules/defects { Defect }
import ../rules/hours { Work, most_hours }
import ../rules/logbook { DefectId }

data Fields { hours: Int?, minutes: Int?, not_before: time.Date? }

fn fields_of(defect: Defect) -> Fields {
  work: Int = defect.work_left else 0
  Fields {
    hours: if work >= 60 { work / 60 } else { none },
    minutes: if work % 60 > 0 { work % 60 } else { none },
    not_before: defect.not_before.map(day => days.date(day)),
  }
}

pub view EstimateForm(id: DefectId, defect: Defect) {
  live saved = fields_of(defect)
  var typed = copy @saved
  var is_refused = false

  // Undo or another tab may change what's saved.
  task follow_saved {
    restart on @saved

    @typed = @saved
    @is_refused = false
  }

  fn save() {
    work_left: Work? = hours.work_of(@typed.hours else 0, @typed.minutes else 0)
    @is_refused = work_left is none and (@typed.hours is not none or @typed.minutes is not none)
    if @is_refused { return }
    if decisions.make(id, :estimate(work_left, @typed.not_before?.day_number())) { @typed = @saved }
  }

  <form class="estimate" on.submit={save()}>
    <div class="field" role="group" aria-label="Work left">
      <span>"Work left"</span>
      <div class="length">
        <input aria-label="Work left, hours" inputmode="numeric" value={edit @typed.hours}/>
        "h"
        <input aria-label="Work left, minutes" inputmode="numeric" value={edit @typed.minutes}/>
        "min"
      </div>
    </div>
    <label>"Not before" <input type="date" value={edit @typed.not_before}/></label>
    if @is_refused {
      <p class="danger" role="alert">
        "Work left is from 1 minute to {most_hours} hours. Leave it blank for no estimate."
      </p>
    }
    <button class.primary={@typed != @saved}>"Save the estimate"</button>
  </form>
}
