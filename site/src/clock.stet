// The real time, kept fresh while the page is open.
import locale
import ./rules/days { Day }
import ./rules/sky

pub var now = Clock.now()
pub live today: Day = day_at(@now)

// A browser that doesn't know Chile's zone gets its winter time.
pub fn utc_offset(moment: Moment) -> Duration { locale.utc_offset(moment, sky.zone) else (0h - 4h) }

fn day_at(moment: Moment) -> Day { sky.working_day(moment, utc_offset(moment)) }

fn refresh() { @now = Clock.now() }

// The working day at this very moment.
pub fn read_today() -> Day {
  claim any Clock.now() returned moment {
    any utc_offset(asked) returned offset {
      asked == moment and result == sky.working_day(moment, offset)
    }
  }

  refresh()
  day_at(@now)
}

task tick {
  loop {
    await sleep(20s)
    refresh()
  }
}

// A hidden tab's timers may be held back for a long time.
task catch_up {
  loop {
    await Window.wait_for(["visibilitychange", "focus"])
    refresh()
  }
}
