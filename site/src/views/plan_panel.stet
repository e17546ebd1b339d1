// Today's plan, which follows the logbook and the clock.
import icons { Icon }
import ./work_ends { WorkEnds }
import ../clock
import ../decisions
import ../desk
import ../rules/backups
import ../rules/day_plan { DayPlan, Shortfall, most_searched }
import ../rules/days
import ../rules/hours
import ../rules/logbook { DefectId }
import ../rules/outages { Repair }
import ../rules/plant { quoted_names }
import ../rules/readiness { describe }

pub view PlanPanel(on.pick: DefectId) {
  live minutes_left = clock.daylight.minutes_left(desk.site.work_ends)
  live plan = day_plan.plan(desk.site, desk.today, @minutes_left)

  <section class="panel plan" aria-label="Today's plan" tabindex="-1">
    <header>
      <h2>"Today's plan"</h2>
      <p class="time-left">{time_left(@minutes_left)}</p>
      <WorkEnds/>
    </header>
    if @plan is some(plan) {
      <Schedule plan={plan} minutes_left={@minutes_left} on.pick={on.pick(value)}/>
    } else {
      <p class="asking warning">
        "There's no plan until each repair under “Fixing today” has an estimate. Give the work left for "
        <Tickets ids={day_plan.unestimated(desk.logbook, desk.today)} on.pick={on.pick(value)}/>"."
      </p>
    }
  </section>
}

fn time_left(minutes: Int) -> Text {
  end = clock.daylight.end(desk.site.work_ends)
  at = hours.clock_time(end, desk.today)
  until = if end == clock.daylight.sunset { "sunset, about {at}" } else { at }
  if minutes == 0 {
    "No time is left today. Work ended at {until}."
  } else {
    "{hours.length(minutes)} left, until {until}."
  }
}

view Schedule(plan: DayPlan, minutes_left: Int, on.pick: DefectId) {
  live overruns = plan.work() > minutes_left

  <div class="schedule">
    if plan.work() > 0 {
      <div class="work">
        <ol class="repairs">
          for repair in plan.fixing key repair.id {
            <Step repair={repair} purpose="under “Fixing today”" on.pick={on.pick(repair.id)}/>
          }
          for it in plan.proposed key it.repair.id {
            <Step
              class="proposed"
              repair={it.repair}
              purpose="for {quoted_names(it.helps)}"
              on.pick={on.pick(it.repair.id)}
            />
          }
        </ol>
        if not plan.proposed.is_empty() {
          <button class="primary small" on.click={decisions.accept(copy plan)}>
            <Icon name={icons.wrench}/>"Add these to today's repairs"
          </button>
        }
      </div>
    }
    <div class="outcome">
      <p class="sum" class.danger={@overruns}>{summary(plan, minutes_left)}</p>
      if @overruns {
        <p class="reminder">
          "“Work left” doesn't count down by itself. Lower the work left on a repair that's under way."
        </p>
      }
      if plan.may_fall_short {
        <p class="caveat warning">
          "Over {most_searched} defects bear on short functions, so this plan may fall short of the best."
        </p>
      }
      for short in plan.shortfalls key short.function.id {
        <StaysShort short={short} on.pick={on.pick(value)}/>
      }
    </div>
  </div>
}

fn summary(plan: DayPlan, minutes_left: Int) -> Text {
  work = plan.work()
  var sentences = List<Text>()
  if work > 0 {
    finish = hours.clock_time(clock.daylight.now + work, desk.today)
    sentences.push("{hours.length(work)} in all, finishing at {finish}.")
  }

  (nothing, no_repair) = if work > 0 {
    ("nothing more", "No other repair")
  } else {
    ("nothing", "No repair")
  }

  if work > minutes_left {
    sentences.push(
      "Today's repairs overrun by {hours.length(work - minutes_left)}, so nothing more is proposed."
    )
  } else if not plan.proposed.is_empty() {
    if plan.shortfalls.is_empty() { sentences.push("It leaves nothing short.") }
  } else if desk.plant.functions.is_empty() {
    sentences.push("No vital functions have been described, so {nothing} is proposed.")
  } else if plan.shortfalls.is_empty() {
    sentences.push("{no_repair} is needed.")
  } else if work == minutes_left {
    sentences.push("No time is left, so {nothing} is proposed.")
  } else {
    sentences.push("{no_repair} was found that would help in the time left.")
  }

  sentences.join(" ")
}

view Step(repair: Repair, purpose: Str, on.pick, ...li) {
  report = desk.logbook.defects.get(repair.id)?.report else return
  <li ...>
    <button class="link" on.click={on.pick()}>{report.ticket}</button>
    " " <span class="length">{hours.length(repair.work)}</span> " "
    <span>{desk.plant.part_name(report.part)} <span class="muted">", {purpose}"</span></span>
  </li>
}

view StaysShort(short: Shortfall, on.pick: DefectId) {
  live state = if short.backups == backups.lost {
    "not be working"
  } else {
    "have {describe(short.backups)}"
  }

  <p class="shortfall">
    <strong>
      "“{short.function.name}” would {@state}, and requires {short.function.required.with_noun("backup")}."
    </strong>
    if not short.unestimated.is_empty() {
      " No estimate: " <Tickets ids={short.unestimated} on.pick={on.pick(value)}/>"."
    }
    if not short.waiting.is_empty() {
      " Waiting: " <Tickets ids={short.waiting} shows_dates={true} on.pick={on.pick(value)}/>"."
    }
  </p>
}

view Tickets(ids: [DefectId], shows_dates: Bool = false, on.pick: DefectId) {
  for at, id in ids key id {
    defect = desk.logbook.defects.get(id) else continue
    if at > 0 { ", " }
    <button class="link" on.click={on.pick(id)}>{defect.report.ticket}</button>
    if shows_dates and defect.not_before is some(day) { " until {days.short(day, desk.today)}" }
  }
}
