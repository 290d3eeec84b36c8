// The simulation's clock counts whole minutes from midnight at the start of a Monday.

pub const hour = 60
pub const day = 24 * hour

const weekdays: List<Text> = ["Mon", "Tue", "Wed", "Thu", "Fri", "Sat", "Sun"]

pub fn weekday(minute: Int) -> Text { weekdays[minute.floor_div(day).floor_mod(7)] }

pub fn hour_of_day(minute: Int) -> Int { minute.floor_mod(day) / hour }

// Names a moment, as in "Tue 09:05".
pub fn moment(minute: Int) -> Text { "{weekday(minute)} {time_of_day(minute)}" }

expect moment(day + 9 * hour + 5) == "Tue 09:05"
expect moment(-1) == "Sun 23:59"

pub fn time_of_day(minute: Int) -> Text {
  "{hour_of_day(minute).zero_pad(2)}:{minute.floor_mod(hour).zero_pad(2)}"
}

// Reads a time such as "09:05", as minutes from midnight.
pub fn parse_time_of_day(text: Str) -> Int? {
  (before, after) = text.cut(':')
  (hours, minutes) = (try before.parse_digits(10), try (try after).parse_digits(10))
  if hours < 24 and minutes < hour { hours * hour + minutes } else { none }
}

expect parse_time_of_day("23:59") == day - 1
expect parse_time_of_day("09:05") == 9 * hour + 5
expect parse_time_of_day(each("", "12", "12:", "24:00", "12:60", "-1:00")) is none

// Names a length of time, as in "1d 6h 5m". It never rounds, so a countdown can be taken at its
// word.
pub fn span(minutes: Int) -> Text {
  var parts = List<Text>()
  if minutes >= day { parts.push("{minutes / day}d") }
  if minutes % day >= hour { parts.push("{minutes % day / hour}h") }
  if minutes % hour > 0 or parts.is_empty() { parts.push("{minutes % hour}m") }
  parts.join(" ")
}

expect span(0) == "0m"
expect span(2 * hour) == "2h"
expect span(day + 1) == "1d 1m"
expect span(day + 6 * hour + 5) == "1d 6h 5m"
