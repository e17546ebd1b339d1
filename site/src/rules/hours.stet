// The crew's working time, in whole minutes.
import ./days { Day }

pub const most_hours = 200
const minutes_a_day = 24 * 60

// How long a repair will take.
pub type Work = Int where 1 <= it <= most_hours * 60

// Times of day count from the midnight before the working day, so 03:00 that night is 27 hours.
pub type WorkEnd = Int where 8 * 60 <= it < minutes_a_day
pub data Daylight { now: Int, sunset: Int }

// `local` is a moment as Chile's clocks show it.
pub fn minute_of(day: Day, local: Moment) -> Int {
  (local - days.date(day).start_of_day()).ms().floor_div(60_000)
}

pub fn Daylight.end(self, work_ends: WorkEnd?) -> Int {
  if work_ends is some(end) and end < @sunset { end } else { @sunset }
}

pub fn Daylight.minutes_left(self, work_ends: WorkEnd?) -> Size {
  // Work that fills the time runs past neither the sunset nor the crew's own end.
  claim result == 0 or (@now + result <= @sunset and @now + result <= (work_ends else @sunset))
  claim @now + result >= @sunset or (work_ends is some(end) and @now + result >= end)

  max(@end(work_ends) - @now, 0)
}

// The date is given too, from midnight on.
pub fn clock_time(minute: Int, today: Day) -> Text {
  time = "{(minute / 60 % 24).zero_pad(2)}:{(minute % 60).zero_pad(2)}"
  if minute < minutes_a_day {
    time
  } else {
    "{time} on {days.short(today + minute / minutes_a_day, today)}"
  }
}

// Neither number can be negative, or "-1 h 90 min" would pass for half an hour.
pub fn work_of(hours: Int, minutes: Int) -> Work? {
  claim (result is not none)
    == (hours >= 0 and minutes >= 0 and 1 <= hours * 60 + minutes <= 12_000)
  claim if result is some(work) { work == hours * 60 + minutes }

  if hours < 0 or hours > most_hours or minutes < 0 { return none }
  Work.of(try minutes.checked_add(hours * 60))
}

pub fn length(minutes: Int) -> Text {
  if minutes < 60 { return "{minutes} min" }
  if minutes % 60 == 0 { "{minutes / 60} h" } else { "{minutes / 60} h {minutes % 60} min" }
}

expect length(30) == "30 min" and length(60) == "1 h" and length(330) == "5 h 30 min"
expect clock_time(485, 20_826) == "08:05" and clock_time(27 * 60, 20_826) == "03:00 on 9 Jan"
