// The whole order that's suggested to a shift lead who asks, and what it would do.
import time { Date }
import server/backend { Now, Staff }
import ../share/dial { Dial }
import ./access
import ./access { Viewer }
import ./arranging
import ./arranging { arranged }
import ./board
import ./board { Row, Totals }
import ./loads { BookedLoad }
import ./plan
import ./plan { Plan }
import ./state { State }
import ./wall_clock

pub data Queued { load: BookedLoad, is_pinned: Bool }

// `ids` is a new order for the day's waiting loads, and `queue` is how they stood.
pub data Proposal { day: Date, queue: List<Queued>, ids: List<Text> }

// How many of the day's `loads` for one truck are ready when it leaves.
pub data Truck { hospital: Text, departs: Int, loads: Int = 0, before: Int = 0, after: Int = 0 }

// `rows` are the day as it would be, each with the number that it has now. All of this is as things
// stood when the clock read `asked_at`.
pub data Suggestion {
  proposal: Proposal,
  asked_at: Int,
  dial: Dial,
  rows: List<Row>,
  before: Totals,
  after: Totals,
  trucks: List<Truck>,
  newly_late: Int,
  newly_miss_midnight: Int,
}

// It's none if no better order was found.
export query ask(staff: Staff, now: Now, db: State, day: Date) -> Suggestion? {
  (viewer, clock) = (access.lead(staff), wall_clock.read(db, now))
  clock.check_is_open(day)
  planned = plan.for_day(db, viewer, clock, day)
  order = try arranging.best(planned.jobs, planned.started, planned.pinned_places())
  after = Plan {
    ..planned,
    loads: arranged(planned.loads, order),
    jobs: arranged(planned.jobs, order),
  }

  present = board.rows_of(db, viewer, planned)
  var rows = board.rows_of(db, viewer, after)
  for i, place in order[planned.leftovers.size..] { rows[i].number = planned.number(place) }

  ids = after.loads[after.started..].map(load => load.id)
  Suggestion {
    proposal: Proposal { day, queue: queue_of(planned), ids },
    asked_at: clock.reading.minute,
    dial: clock.dial(day),
    before: board.totals_of(planned.jobs),
    after: board.totals_of(after.jobs),
    trucks: changed_trucks(present, rows),
    newly_late: rows.count(
      row => row.minutes_late > 0 and present[row.number - 1].minutes_late == 0
    ),
    newly_miss_midnight: rows.count(
      row => row.misses_midnight and not present[row.number - 1].misses_midnight
    ),
    rows,
  }
}

fn queue_of(planned: Plan) -> List<Queued> {
  planned.loads[planned.started..].map(load => Queued {
    load,
    is_pinned: planned.pinned.has(load.id),
  })
}

// Those that lose come first, and then the earliest.
fn changed_trucks(present: [Row], suggested: [Row]) -> List<Truck> {
  var trucks = Map<(Text, Int), Truck>()
  for row in suggested {
    (hospital, departs) = (row.card.hospital, row.card.departs)
    edit truck = trucks.get_or_insert((row.card.load.details.hospital_id, departs), Truck {
      hospital,
      departs,
    })

    truck.loads += 1
    if present[row.number - 1].minutes_late == 0 { truck.before += 1 }
    if row.minutes_late == 0 { truck.after += 1 }
  }

  changed = trucks.values().filter(truck => truck.after != truck.before)
  changed.sorted_by(truck => (truck.after > truck.before, truck.departs, truck.hospital[..]))
}
