// Times as a clock reads them, in minutes from 00:00 on the day of washing. The forecast counts the
// minutes that really pass, so show those with a Dial.
import time { Date, TimeOfDay }

pub const in_day = 1440

pub fn of(time_of_day: TimeOfDay) -> Int { time_of_day.hour * 60 + time_of_day.minute }

// The reading for this time on `other_day`.
pub fn since_start_of(day: Date, other_day: Date, time_of_day: TimeOfDay) -> Int {
  time.days_between(day, other_day) * in_day + of(time_of_day)
}

// Gives "09:05", or "01:10 +1d" for a time on the next day, or "23:50 -1d" on the day before.
pub fn as_time(minute: Int) -> Text {
  (days, rest) = (minute.floor_div(in_day), minute.floor_mod(in_day))
  clock = "{(rest / 60).zero_pad(2)}:{(rest % 60).zero_pad(2)}"
  if days == 0 { clock } else if days > 0 { "{clock} +{days}d" } else { "{clock} {days}d" }
}

pub fn as_length(minutes: Int) -> Text {
  if minutes < 100 { return "{minutes} min" }
  if minutes % 60 == 0 { "{minutes / 60} h" } else { "{minutes / 60} h {minutes % 60} min" }
}

expect as_time(545) == "09:05" and as_time(1439) == "23:59" and as_time(1510) == "01:10 +1d"
expect as_time(-10) == "23:50 -1d"
expect as_length(99) == "99 min" and as_length(120) == "2 h" and as_length(125) == "2 h 5 min"
