// Finds the loads that were still waiting when their day ended, and that nobody has dealt with.
import time { Date }
import ./access { Viewer }
import ./loads
import ./state { State }

// How long people are reminded of them.
pub const days_back = 7

// How many of one day's loads weren't washed, and the names of their hospitals, in order.
pub data UnwashedDay { day: Date, loads: Int, hospitals: List<Text> }

// The earliest day comes first.
pub fn before(db: State, viewer: Viewer, today: Date) -> List<UnwashedDay> {
  // No day of the past seven is left out if it has such a load, and no other is listed.
  claim every back in 1..=7 {
    if today.plus_days(-back) is some(day) and db.order_on(day).waiting.size > 0 {
      any unwashed in result { unwashed.day == day }
    }
  }

  claim every unwashed in result {
    0 < unwashed.loads == db.order_on(unwashed.day).waiting.size
      and any back in 1..=7 { today.plus_days(-back) == unwashed.day }
  }

  var found = List<UnwashedDay>()
  for back in reverse 1..=days_back {
    day = today.plus_days(-back) else continue
    ids = db.order_on(day).waiting
    if ids.is_empty() { continue }
    found.push(UnwashedDay { day, loads: ids.size, hospitals: hospitals_of(db, viewer, day, ids) })
  }

  found
}

fn hospitals_of(db: State, viewer: Viewer, day: Date, ids: [Text]) -> List<Text> {
  owners = Set.of(ids.map(id => loads.booked(db.loads, viewer, day, id).details.hospital_id))
  owners.keys()
    .map(id => Text((db.hospitals.get(id) else panic("a load's hospital exists")).name))
    .sorted()
}
