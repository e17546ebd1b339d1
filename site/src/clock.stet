// The real time, kept fresh while the page is open.
import locale
import ./rules/days { Day }
import ./rules/hours { Daylight }
import ./rules/sky

pub var now = Clock.now()
pub live today: Day = day_at(@now)
pub live daylight = daylight_at(@now)

// A browser that doesn't know Chile's zone gets its winter time.
pub fn utc_offset(moment: Moment) -> Duration { locale.utc_offset(moment, sky.zone) else (0h - 4h) }

fn day_at(moment: Moment) -> Day { sky.working_day(moment, utc_offset(moment)) }

fn daylight_at(moment: Moment) -> Daylight {
  day = day_at(moment)
  sunset = sky.sunset(day)
  Daylight {
    now: hours.minute_of(day, moment + utc_offset(moment)),
    sunset: hours.minute_of(day, sunset + utc_offset(sunset)),
  }
}

fn refresh() { @now = Clock.now() }

// The working day at this very moment.
pub fn read_today() -> Day {
  claim any Clock.now() returned moment {
    any utc_offset(asked) returned offset {
      asked == moment and result == sky.working_day(moment, offset)
    }
  }

  refresh()
  day_at(@now)
}

pub fn read_daylight() -> Daylight {
  refresh()
  daylight_at(@now)
}

// The day's plan starts from the current minute, so every third tick comes just after that turns.
task tick {
  loop {
    await sleep(20s - Duration.from_ms((Clock.now() - 1s).ms().floor_mod(20_000)))
    refresh()
  }
}

// A hidden tab's timers may be held back for a long time.
task catch_up {
  loop {
    await Window.wait_for(["visibilitychange", "focus"])
    refresh()
  }
}
