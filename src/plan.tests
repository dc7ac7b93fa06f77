// Saves generated nights as the server would, and compares the plan with a plant that never stops.
import time { TimeOfDay }
import server/private_rows { Private }
import ./access { any_lead }
import ./blame { Evidence }
import ./forecast { Washer }
import ./laundry { monday }
import ./models/plant
import ./models/plant { Day, Minutes, Stretch }
import ./runs
import ./state { Load }
import ./wall_clock

const midnight_hour = TimeOfDay { hour: 0, minute: 0, second: 0, ms: 0 }

// The plant's minute 0 is this many before Monday's end.
type Evening = Int where 1 <= it <= 60

// The date and the reading at one of the plant's minutes.
fn when(evening: Evening, minute: Int) -> (Date, Reading) {
  since_monday = 1440 - evening + minute
  (monday.plus_days(since_monday / 1440) else never, Reading { minute: since_monday % 1440 })
}

// Every load has been started but the last, for which the washer is set up now.
fn plan_at_the_last_load(night: Day, evening: Evening, is_started: Bool) -> Plan {
  var db = State {}
  for i, job in night.jobs {
    ((day, reading), load_id) = (when(evening, job.wash_from), "{i}")
    load = Load { linen: :towels, drying: job.drying, truck_day: day, truck_time: midnight_hour }
    db.loads.insert((day, load_id), Private("mercy", load))
    db.setups.put(day, Setup { opens: midnight_hour, washer: job.washer })
    var order = db.order_on(day)
    if i < night.jobs.size - 1 or is_started {
      order.started.push(Start { load_id, minute: reading.minute, washer: job.washer })
    } else {
      order.waiting.push(load_id)
    }

    db.orders.put(day, order)
  }

  at_midnight = night.changes.last_where(change => change.minute < evening)?.dryers
  db.dryer_changes.put((monday, Reading { minute: 0 }), night.dryers)
  db.dryer_changes.put(when(evening, evening), at_midnight else night.dryers)
  for change in night.changes {
    db.dryer_changes.put(when(evening, change.minute), change.dryers)
  }

  (today, reading) = when(evening, night.jobs[night.jobs.size - 1].wash_from)
  for_day(db, any_lead(), wall_clock.read(db, today.start_of_day() + 1m * reading.minute), today)
}

// When the last load would be ready, in the plant's minutes.
fn promise(night: Day, evening: Evening, is_started: Bool) -> Int {
  timings = copy plan_at_the_last_load(night, evening, is_started).lineup.timings
  is_tuesday = night.jobs[night.jobs.size - 1].wash_from >= evening
  timings[timings.size - 1].ready + evening - if is_tuesday { 0 } else { 1440 }
}

type Stretches = List<Stretch> where 1 <= it.size <= 8

test "the next load is promised for when it's ready if it's started as its turn comes" (
  stretches: Stretches,
  evening: Evening,
  last_pace: Minutes,
) {
  var night = plant.day_of(stretches + [Stretch { ..stretches[0], pause: none, dryers: none }])
  last = night.jobs.size - 1
  night.jobs[last].washer.pace = last_pace
  promised = promise(night, evening, is_started: false)

  night.jobs[last].wash_from = plant.last_turn(night.jobs, night.dryers, night.changes)
  expect promised == plant.watch(night.jobs, night.dryers, night.changes)[last].timing.ready
  expect promised == promise(night, evening, is_started: true)
}

// The first is dry by midnight. It kept the second out until 23:57, and so the third until
// 00:00.
test "the next load's turn allows for last night's, though the load that delayed them is forgotten" {
  slower = Washer { pace: 3, dryers: 2, compartments: 2 }
  var night = Day {
    jobs: List.filled(4, Job { wash_from: 0, washer: slower, drying: 1, departs: 0 }),
  }

  (night.jobs[0].washer.pace, night.jobs[3].wash_from) = (2, 5)
  expect promise(night, 5, is_started: false) == 15
}

test "on a night when the setup doesn't change, the turns change no time and no run" (
  stretches: Stretches,
  evening: Evening,
) {
  night = plant.day_of(stretches.map(stretch => Stretch {
    ..stretch,
    pace: none,
    compartments: none,
    dryers: none,
  }))

  planned = plan_at_the_last_load(night, evening, is_started: false)
  Lineup { started, changes, queue, jobs, .. } = planned.lineup
  marked_now = lineup.as_marked(Job { ..jobs[jobs.size - 1], wash_from: queue.earliest_turn })
  from_now = Lineup(started + [marked_now], changes, Queue { ..queue, loads: [] })
  distributors = planned.loads.map(load => night.distributors[load.id.to_int() else never])
  expect planned.lineup.timings == from_now.timings
  expect runs.find(Evidence { lineup: planned.lineup, distributors })
    == runs.find(Evidence { lineup: from_now, distributors })
}
