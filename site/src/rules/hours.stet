// The crew's working time, in whole minutes.
pub const most_hours = 200

// How long a repair will take.
pub type Work = Int where 1 <= it <= most_hours * 60

// Neither number can be negative, or "-1 h 90 min" would pass for half an hour.
pub fn work_of(hours: Int, minutes: Int) -> Work? {
  claim (result is not none)
    == (hours >= 0 and minutes >= 0 and 1 <= hours * 60 + minutes <= 12_000)
  claim if result is some(work) { work == hours * 60 + minutes }

  if hours < 0 or hours > most_hours or minutes < 0 { return none }
  Work.of(try minutes.checked_add(hours * 60))
}

pub fn length(minutes: Int) -> Text {
  if minutes < 60 { return "{minutes} min" }
  if minutes % 60 == 0 { "{minutes / 60} h" } else { "{minutes / 60} h {minutes % 60} min" }
}

expect length(30) == "30 min" and length(60) == "1 h" and length(330) == "5 h 30 min"
