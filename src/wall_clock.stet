// The laundry's own clock, which everyone goes by, wherever their device is. Times are saved as it
// reads, but the forecast counts the minutes that really pass, from when a day begins.
import calls
import time { Date, TimeOfDay }
import tzdata
import zone { LocalTime, Zone }
import ../share/dial { Dial, Setting }
import ../share/minutes
import ./state { Reading, State }

const days_ahead = 28

// `minute` is how many have passed today, which isn't its `reading` once the clocks have changed.
pub data WallClock { zone: Zone, today: Date, minute: Size, reading: Reading }

pub fn read(db: State, now: Moment) -> WallClock {
  place = tzdata.load(db.zone) else panic("only a known zone is saved")
  local = place.to_local(now)
  is_repeat = place.to_moment(local) is :ambiguous(_, second) and now >= second
  WallClock {
    today: local.date,
    minute: whole_minutes(now - place.start_of_day(local.date)),
    reading: Reading { minute: minutes.of(local.time), is_repeat },
    zone: place,
  }
}

fn whole_minutes(length: Duration) -> Int { length.ms().floor_div(60_000) }

// The minute of `day` at which `other_day` begins.
pub fn WallClock.start_of(self, other_day: Date, day: Date) -> Int {
  whole_minutes(@zone.start_of_day(other_day) - @zone.start_of_day(day))
}

// The minute of `day` at which it's over.
pub fn WallClock.end_of(self, day: Date) -> Int {
  @reaches(day, Reading { minute: minutes.in_day })
}

// The present, as a minute of `day`.
pub fn WallClock.minute_of(self, day: Date) -> Int { @start_of(@today, day) + @minute }

// The minute of `day` at which the clock has this reading. If it's skipped, that's when it jumps.
pub fn WallClock.reaches(self, day: Date, reading: Reading) -> Int {
  hands = day.start_of_day() + 1m * reading.minute
  local = LocalTime { date: time.date(hands), time: time.time_of_day(hands) }
  moment = match @zone.to_moment(local) {
    :unique(only) => only
    :ambiguous(first, second) => if reading.is_repeat { second } else { first }
    :skipped(before, _) => @zone.next_change(before) else panic("the clocks jump over it")
  }

  whole_minutes(moment - @zone.start_of_day(day))
}

// What the calendar and the clock show at this minute of `day`.
pub fn WallClock.shows(self, day: Date, minute: Int) -> (Date, TimeOfDay) {
  local = @zone.to_local(@zone.start_of_day(day) + 1m * minute)
  (local.date, local.time)
}

// It runs from the day before, for last night's loads, to a year on, which is far beyond any truck.
pub fn WallClock.dial(self, day: Date) -> Dial {
  begins = @zone.start_of_day(day)
  var settings = List<Setting>(), next: Moment? = begins - 24h
  while next is some(moment) and moment < begins + 24h * 365 {
    (from, local) = (whole_minutes(moment - begins), @zone.to_local(moment))
    ahead = minutes.since_start_of(day, local.date, local.time) - from
    settings.push(Setting { from, ahead })
    next = @zone.next_change(moment)
  }

  Dial { begins, settings }
}

// Whether a day's order can be changed.
pub fn WallClock.is_open(self, day: Date) -> Bool {
  0 <= time.days_between(@today, day) <= days_ahead
}

pub fn WallClock.check_is_open(self, day: Date, field: Str? = none) {
  claim succeeds == @is_open(day)
  claim if succeeds { day >= @today }

  if day < @today { fail calls.invalid("That day is over.", field: field) }
  if not @is_open(day) {
    fail calls.invalid("Days can only be planned up to {days_ahead} days ahead.", field: field)
  }
}
