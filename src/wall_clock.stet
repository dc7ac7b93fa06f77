// The laundry's own clock, which everyone goes by, wherever their device is.
import calls
import time { Date }
import tzdata
import ../share/minutes
import ./state { State }

const days_ahead = 28

pub data WallClock { today: Date, minute: Size }

pub WallClock is Ordered

pub fn read(db: State, now: Moment) -> WallClock {
  zone = tzdata.load(db.zone) else panic("only a known zone is saved")
  local = zone.to_local(now)
  WallClock { today: local.date, minute: minutes.of(local.time) }
}

// The present, in minutes from the midnight that begins `day`.
pub fn WallClock.minute_of(self, day: Date) -> Int {
  time.days_between(day, @today) * minutes.in_day + @minute
}

// Whether a day's order can be changed.
pub fn WallClock.is_open(self, day: Date) -> Bool {
  0 <= time.days_between(@today, day) <= days_ahead
}

pub fn WallClock.check_is_open(self, day: Date, field: Str? = none) {
  claim succeeds == @is_open(day)
  claim if succeeds { day >= @today }

  if day < @today { fail calls.invalid("That day is over.", field: field) }
  if not @is_open(day) {
    fail calls.invalid("Days can only be planned up to {days_ahead} days ahead.", field: field)
  }
}
