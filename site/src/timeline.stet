// Where things go along the chart's axis of time.
import time { Date }
import ../../share/dial { Dial }
import ../../src/board { Board }
import ../../src/rows { Card, Row }

// The chart of `day` runs from `from` to `to`, with a label every `step` minutes.
pub data Axis { day: Date, from: Int, to: Int, step: Int, dial: Dial }

const steps = [10, 15, 30, 60, 120, 240, 720, 1440]
const most_labels = 14

// A truck that leaves long after the last load is ready would squash the rest of the chart.
const truck_reach = 30

// A zoomed chart is wide enough for a label every 15 minutes.
pub fn axis_for(shown: Board, suggested: [Row], is_zoomed: Bool) -> Axis {
  // All versions of the day share an axis, so that they can be compared.
  own = shown.rows + (shown.swap?.rows else []) + suggested
  rows = shown.leftovers + own

  // What last night's loads did before midnight is on their own day's chart.
  first = max(0, (rows.map(row => row.timing.washed).min() else 0) - shown.settings.pace)
  last_ready = rows.map(row => row.timing.ready).max() else 0
  trucks = own.map(row => row.card.departs).filter(departs => departs <= last_ready + truck_reach)
  last = max(last_ready, trucks.max() else 0)
  step = if is_zoomed {
    15
  } else {
    steps.first_where(it => last - first <= it * most_labels) else 10_080
  }

  Axis {
    day: shown.day,
    from: first.floor_div(5) * 5,
    to: (last.floor_div(5) + 1) * 5,
    step,
    dial: shown.dial,
  }
}

pub fn Axis.has(self, minute: Int) -> Bool { @from <= minute <= @to }

pub fn Axis.time(self, minute: Int) -> Text { @dial.time(minute) }

pub fn Axis.span(self, from: Int, to: Int) -> Text { "{@time(from)}–{@time(to)}" }

pub fn Axis.percent(self, minutes: Int) -> F64 { F64(minutes) * 100.0 / F64(@to - @from) }

pub fn Axis.at(self, minute: Int) -> F64 { @percent(minute - @from) }

pub fn Axis.ticks(self) -> List<Int> {
  var ticks = List<Int>()
  for n in @from.ceil_div(@step)..@to.ceil_div(@step) { ticks.push(n * @step) }
  ticks
}

// One hospital's loads that leave together. `card` is the first one's, and `line` keeps the labels
// of trucks that leave close together apart.
pub data Truck { card: Card, loads: Int = 0, late_loads: Int = 0, line: Int = 0 }

pub fn trucks(rows: [Row], axis: Axis) -> List<Truck> {
  var by_departure = Map<(Int, Text), Truck>()
  for row in rows {
    if not axis.has(row.card.departs) { continue }
    edit truck =
      by_departure.get_or_insert((row.card.departs, row.card.hospital), Truck { card: row.card })
    truck.loads += 1
    if row.minutes_late > 0 { truck.late_loads += 1 }
  }

  var found = by_departure.values().sorted_by(truck => truck.card.departs)
  var latest_on_line = List<Int>()
  for edit truck in found {
    departs = truck.card.departs
    roomy = latest_on_line.find_where(earlier => departs - earlier >= label_room(axis))
    truck.line = roomy else latest_on_line.size
    if roomy is some(line) { latest_on_line[line] = departs } else { latest_on_line.push(departs) }
  }

  found
}

// The minutes that a truck's label may take up.
pub fn label_room(axis: Axis) -> Int { axis.step * 2 }
