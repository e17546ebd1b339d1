// Today's plan, which follows the logbook and the clock.
import ./work_ends { WorkEnds }
import ../clock
import ../desk
import ../rules/hours

pub view PlanPanel() {
  live minutes_left = clock.daylight.minutes_left(desk.site.work_ends)

  <section class="panel plan" aria-label="Today's plan" tabindex="-1">
    <header>
      <h2>"Today's plan"</h2>
      <p class="time-left">{time_left(@minutes_left)}</p>
      <WorkEnds/>
    </header>
  </section>
}

fn time_left(minutes: Int) -> Text {
  end = clock.daylight.end(desk.site.work_ends)
  at = hours.clock_time(end, desk.today)
  until = if end == clock.daylight.sunset { "sunset, about {at}" } else { at }
  if minutes == 0 {
    "No time is left today. Work ended at {until}."
  } else {
    "{hours.length(minutes)} left, until {until}."
  }
}
