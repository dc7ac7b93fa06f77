// What the page shows of each load.
import ./access
import ./access { Viewer }
import ./account
import ./forecast { Timing }
import ./loads { BookedLoad }
import ./plan { Plan }
import ./slow_loads
import ./state { State }

// What's shown of a load whether or not it has a forecast. `color` tells distributors apart.
pub data Card {
  load: BookedLoad,
  hospital: Text,
  distributor_id: Text,
  distributor: Text,
  color: Int,
  is_sample: Bool,
  is_mine: Bool,
  departs: Int,
  may_edit: Bool,
  may_remove: Bool,
}

// `number` is the load's place in its own day's saved order, from 1. A waiting load
// `misses_midnight` if its turn to go in doesn't come before its day is over.
pub data Row {
  card: Card,
  number: Int,
  started_at: Int?,
  timing: Timing,
  minutes_late: Int,
  is_slow: Bool,
  misses_midnight: Bool,
  is_pinned: Bool,
}

// The day's own loads.
pub fn own_rows(db: State, viewer: Viewer, planned: Plan) -> List<Row> {
  claim describe_the_day(result, planned)
  claim every i, row in result { row.number == planned.numbers[planned.leftovers.size + i] }
  claim if plan.is_in_saved_order(planned) {
    every i, row in result { row.number == i + 1 }
  }

  all_rows(db, viewer, planned)[planned.leftovers.size..].list()
}

pub fn all_rows(db: State, viewer: Viewer, planned: Plan) -> List<Row> {
  claim result.size == planned.lineup.jobs.size
  claim every i, row in result {
    row.number == planned.numbers[i] and describes(row, planned, i)
  }

  spec turns = planned.lineup.turns()
  claim every i, row in result {
    row.misses_midnight == (i >= planned.started() and turns[i] >= planned.midnight)
  }

  misses_midnight = planned.lineup.misses_midnight(planned.midnight)
  var rows = List<Row>()
  for i, timing in planned.lineup.timings {
    job = planned.lineup.jobs[i]
    rows.push(Row {
      card: card(db, viewer, planned.loads[i], job.departs, is_started: i < planned.started()),
      number: planned.numbers[i],
      started_at: planned.started_at(i),
      timing,
      minutes_late: planned.lineup.minutes_late(i),
      is_slow: slow_loads.is_slow(planned.lineup, i),
      misses_midnight: misses_midnight[i],
      is_pinned: planned.is_pinned(i),
    })
  }

  rows
}

// Whether there's a row for each of the day's own loads, in order.
pub spec fn describe_the_day(rows: [Row], planned: Plan) -> Bool {
  ahead = planned.leftovers.size
  ahead + rows.size == planned.loads.size
    and every i, row in rows { describes(row, planned, ahead + i) }
}

// Whether the row shows the load at this place, with that load's own forecast.
spec fn describes(row: Row, planned: Plan, place: Int) -> Bool {
  require 0 <= place < planned.loads.size

  (job, timings) = (planned.lineup.jobs[place], planned.lineup.timings)
  row.card.load == planned.loads[place]
    and row.timing == timings[place]
    and row.minutes_late == max(0, timings[place].ready - job.departs)
    and row.is_slow == slow_loads.dries_too_slowly(planned.lineup, place)
    and row.is_pinned == planned.pinned.has(planned.loads[place].id)
    and (row.started_at is none) == (place >= planned.started())
    and if planned.leftovers.size <= place < planned.started() { row.started_at == job.wash_from }
}

pub fn card(db: State, viewer: Viewer, load: BookedLoad, departs: Int, is_started: Bool) -> Card {
  hospital = db.hospitals.get(load.details.hospital_id) else panic("a load's hospital exists")
  Card {
    load,
    hospital: hospital.name,
    distributor_id: hospital.distributor_id,
    distributor: account.name_of(db, hospital.distributor_id),
    color: color_of(db, hospital.distributor_id),
    is_sample: hospital.is_sample,
    is_mine: access.looks_after(viewer, hospital),
    departs,
    may_edit: access.load_refusal(viewer, hospital, is_started, :update) is none,
    may_remove: access.load_refusal(viewer, hospital, is_started, :remove) is none,
  }
}

// Distributors are numbered by their oldest hospitals, so each has the same color on every day.
fn color_of(db: State, distributor_id: Str) -> Int {
  var earlier = Set<Text>()
  for row in db.hospitals.all() {
    id = row.value().distributor_id
    if id == distributor_id { break }
    earlier.add(id)
  }

  earlier.size
}
