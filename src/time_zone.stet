// The time zone that the laundry's clock goes by.
import calls
import tzdata
import server/backend { Now, Staff }
import ../share/minutes
import ./access
import ./access { Viewer }
import ./leftovers
import ./plan
import ./state { State }
import ./wall_clock
import ./wall_clock { WallClock }

export query current(_: Staff, db: State) -> Text { db.zone }

export query names(_: Staff) -> List<Text> { tzdata.names() }

// Starts and changes of dryers are saved as the clock read, so they don't move with it.
export mutation set(staff: Staff, now: Now, edit db: State, zone: Text) {
  if tzdata.load(zone) is none { fail calls.invalid("That isn't a time zone that we know.") }
  (viewer, before) = (access.lead(staff), wall_clock.read(db, now))
  was_left = minutes_until_dry(db, viewer, before)
  db.zone = zone
  after = wall_clock.read(db, now)

  // The new zone's clocks may have changed on other nights.
  db.leftovers.clear()
  leftovers.save(edit db, viewer, after)
  is_left = minutes_until_dry(db, viewer, after)

  // Two clocks that agree now may not have when a load was started, if one has just changed.
  reads_alike = after.today == before.today and after.reading.minute == before.reading.minute
  if not (reads_alike and is_left == was_left) and (was_left + is_left).max() is some(left) {
    fail calls.invalid(
      "That would put the started loads at the wrong times. Try again in {minutes.as_length(left)}, or before the first load of another day."
    )
  }

  // These would otherwise happen a second time. The day's setup has the latest number of dryers.
  first_stale = if reads_alike { after.minute + 1 } else { after.minute }
  for (day, reading) in db.dryer_changes.all().from(after.today).keys() {
    minute = after.start_of(day, after.today) + after.reaches(day, reading)
    if minute >= first_stale { db.dryer_changes.remove((day, reading)) }
  }
}

// How long this clock has to run for each started load that it doesn't show as dry.
fn minutes_until_dry(db: State, viewer: Viewer, clock: WallClock) -> List<Int> {
  later_days = db.orders.all().after(clock.today).keys()
  ([clock.today] + later_days).flat_map(day => {
    planned = plan.for_day(db, viewer, clock, day)
    timings = planned.lineup.timings[..planned.started()]
    timings.map(timing => timing.ready - clock.minute_of(day)).filter(left => left > 0)
  })
}
