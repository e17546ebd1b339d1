// The real time, kept fresh while the page is open.
import locale
import ./rules/days { Day }
import ./rules/sky

pub var now = Clock.now()
pub live today: Day = sky.working_day(@now, utc_offset(@now))

// A browser that doesn't know Chile's zone gets its winter time.
pub fn utc_offset(moment: Moment) -> Duration { locale.utc_offset(moment, sky.zone) else (0h - 4h) }

pub fn refresh() { @now = Clock.now() }

task tick {
  loop {
    await sleep(20s)
    refresh()
  }
}

// A hidden tab's timers may be held back for a long time.
task catch_up {
  loop {
    await Window.wait_for(["visibilitychange", "focus"])
    refresh()
  }
}
