// The observatory's day, and its sunset. The sun is worked out for the Elqui valley, where several
// of Chile's observatories are, and is good to a few minutes.
import time
import ./days { Day }

pub const zone = "America/Santiago"

const pi = 3.141592653589793
const latitude = -30.2 * pi / 180.0
const degrees_west = 70.8
const horizon = -0.833 * pi / 180.0

// The day turns over at 08:00, after the year's latest sunrise, so that a night is never split.
pub fn working_day(now: Moment, utc_offset: Duration) -> Day {
  // This leaves out only a clock that's set outside the years 0 to 9999.
  spec day = (now + utc_offset - 8h).ms().floor_div((24h).ms())
  claim if Day.of(day) is not none { result == day }

  time.date(now + utc_offset - 8h).day_number()
}

pub fn sunset(day: Day) -> Moment {
  year_angle = 2.0 * pi * (F64(days.date(day).day_of_year()) - 80.0) / 365.25
  equation_of_time =
    9.87 * (2.0 * year_angle).sin() - 7.53 * year_angle.cos() - 1.5 * year_angle.sin()
  declination = 23.44 * pi / 180.0 * year_angle.sin()
  half_day = (
    (horizon.sin() - latitude.sin() * declination.sin()) / (latitude.cos() * declination.cos())
  ).acos()

  // The sky turns a degree every four minutes.
  minutes = 720.0 - equation_of_time + 4.0 * (degrees_west + half_day * 180.0 / pi)
  days.date(day).start_of_day() + 1m * minutes.to_int_clamped(0, 2880)
}

fn moment(text: Str) -> Moment { time.parse(text) else panic("that's a time") }

test "the small hours belong to the day before" {
  expect working_day(moment("2027-01-08T08:00:00-03:00"), 0h - 3h) == 20_826
  expect working_day(moment("2027-01-09T07:59:00-03:00"), 0h - 3h) == 20_826
  expect working_day(moment("2027-01-09T08:00:00-03:00"), 0h - 3h) == 20_827
}

test "the sun sets late in January and early in June" {
  expect moment("2027-01-08T20:43:00-03:00") < sunset(20_826) < moment("2027-01-08T20:53:00-03:00")
  expect moment("2027-06-21T17:46:00-04:00") < sunset(20_990) < moment("2027-06-21T17:56:00-04:00")
}
