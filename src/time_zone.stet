// The time zone that the laundry's clock goes by.
import calls
import tzdata
import server/backend { Now, Staff }
import ../share/minutes
import ./access
import ./access { Viewer }
import ./plan
import ./state { State }
import ./wall_clock
import ./wall_clock { WallClock }

export query current(_: Staff, db: State) -> Text { db.zone }

export query names(_: Staff) -> List<Text> { tzdata.names() }

// Starts and changes of dryers are saved as the clock read, so they don't move with it.
export mutation set(staff: Staff, now: Now, edit db: State, zone: Text) {
  if tzdata.load(zone) is none { fail calls.invalid("That isn't a time zone that we know.") }
  before = wall_clock.read(db, now)
  db.zone = zone
  after = wall_clock.read(db, now)
  if after == before { return }

  left = minutes_until_dry(db, access.lead(staff), if after < before { after } else { before })
  if left > 0 {
    fail calls.invalid(
      "That would put the started loads at the wrong times. Try again in {minutes.as_length(left)}, or before the first load of another day."
    )
  }

  // These would otherwise happen a second time. The day's setup has the latest number of dryers.
  for key in db.dryer_changes.all().from((after.today, after.minute)).keys() {
    db.dryer_changes.remove(key)
  }
}

// How long this clock has to run until it shows every started load as dry.
fn minutes_until_dry(db: State, viewer: Viewer, clock: WallClock) -> Int {
  var left = 0
  for day in db.orders.all().from(clock.today.plus_days(-1) else clock.today).keys() {
    dry_at = plan.for_day(db, viewer, clock, day).started_dry_at() else continue
    left = max(left, dry_at - clock.minute_of(day))
  }

  left
}
