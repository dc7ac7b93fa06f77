import ./forecast { DryerChange, forecast }
import ./lineup
import ./models/plant
import ./models/plant { Minutes, Stretch }
import ./sums { all_started, no_queue, queue }

// The first is dry at 16, and the second has dryer 1 from 15 until 75.
test "a load keeps its dryer, though the one before it is dry and forgotten" {
  carried = at(20, all_started(queue(2, [(6, 0), (60, 0)])))
  expect carried.map(it => it.place) == [1]
  expect forecast(carried.map(it => it.load.job)).map(timing => (timing.dryer, timing.ready))
    == [(1, 55)]
}

// The days are only a few minutes long, so midnights fall in washes, stalls and changes of dryers.
test "a forecast that's carried from day to day is what the plant does without stopping" (
  stretches: List<Stretch>,
  day_length: Minutes,
) {
  whole = plant.day_of(stretches[..min(stretches.size, 12)])
  seen = plant.watch(whole.jobs, whole.dryers, whole.changes).map(exit => exit.timing)
  var started = List<Started>(), places = List<Int>(), begins = 0
  while seen.any(timing => timing.ready > begins) {
    for place, job in whole.jobs {
      if not (begins <= job.wash_from < begins + day_length) { continue }
      started.push(lineup.as_marked(Job { ..job, wash_from: job.wash_from - begins }))
      places.push(place)
    }

    // Only this day's changes are known, so only what happens on it can be compared.
    changes = whole.changes
      .filter(change => begins <= change.minute < begins + day_length)
      .map(change => DryerChange { ..change, minute: change.minute - begins })
    day = Lineup(started, changes, no_queue)
    for i, timing in day.timings {
      real = seen[places[i]]
      if min(timing.leaves, real.leaves - begins) >= day_length { continue }
      expect (begins + timing.leaves, timing.dryer, begins + timing.ready)
        == (real.leaves, real.dryer, real.ready)
      if timing.leaves > 0 { expect begins + timing.washed == real.washed }
    }

    carried = at(day_length, day)
    (started, places) = (carried.map(it => it.load), carried.map(it => places[it.place]))
    begins += day_length
    expect places.size
      == seen.count(timing => timing.ready > begins)
        - whole.jobs.count(job => job.wash_from >= begins)
  }

  expect started.is_empty()
}
