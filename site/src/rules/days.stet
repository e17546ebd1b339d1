// The rules count in whole days. A night belongs to the day on which it begins.
import time

pub type Day = time.DayNumber

const weekdays: [Str; 7] = ["Mon", "Tue", "Wed", "Thu", "Fri", "Sat", "Sun"]

pub fn date(day: Day) -> time.Date { time.Date.from_day_number(day) }

pub fn weekday(day: Day) -> Str { weekdays[date(day).weekday() - 1] }

// The month is a word, since crews come from countries that read 03/04 in different ways.
pub fn full(day: Day) -> Text { "{weekday(day)} {day_and_month(day)} {date(day).year}" }

// The year is left out if it's this one.
pub fn short(day: Day, today: Day) -> Text {
  if date(day).year == date(today).year {
    day_and_month(day)
  } else {
    "{day_and_month(day)} {date(day).year}"
  }
}

fn day_and_month(day: Day) -> Text {
  "{date(day).day} {time.month_names[date(day).month - 1].first_bytes(3)}"
}

expect full(20_826) == "Fri 8 Jan 2027"
expect short(20_826, 20_830) == "8 Jan"
expect short(20_818, 20_826) == "31 Dec 2026"
