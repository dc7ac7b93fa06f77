const spring = Date { year: 2027, month: 3, day: 28 }
const fall = Date { year: 2027, month: 10, day: 31 }

fn clock_in(zone_name: Str, now: Moment) -> WallClock {
  var db = State {}
  db.zone = zone_name
  read(db, now)
}

// An older release saved starts and changes of dryers without saying which hour they were in.
test "a bare reading is the first of two, or the moment that the clocks jump over it" {
  clock = clock_in("Europe/Berlin", fall.start_of_day())
  expect [119, 120, 150, 180, 181].map(minute => clock.reaches(spring, Reading { minute }))
    == [119, 120, 120, 120, 121]
  expect [150, 179, 180].map(minute => clock.reaches(fall, Reading { minute })) == [150, 179, 240]
  expect clock.reaches(fall, Reading { minute: 150, is_repeat: true }) == 210
}

test "in every zone, the present is saved and shown as itself while the clocks change" {
  year = Date { year: 2027, month: 1, day: 1 }.start_of_day()
  for name in tzdata.names() {
    place = clock_in(name, year).zone
    first = place.next_change(year) else continue
    for change in [first, place.next_change(first) else first] {
      for offset in [-61, -30, -1, 0, 29, 30, 59, 60] {
        now = change + 1m * offset + 30s
        clock = clock_in(name, now)
        expect clock.reaches(clock.today, clock.reading) == clock.minute < clock.end_of(clock.today)
        expect clock.dial(clock.today).time(clock.minute) == place.format("%H:%M", now)
      }
    }
  }
}
