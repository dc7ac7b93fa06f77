import ./arranging
import ./arranging { arranged }
import ./dryer_changes
import ./forecast { Washer }
import ./models/plant
import ./models/plant { Few, Minutes, Stretch }
import ./sums { queue }

test "a load is shifted past the other free places, in either direction" {
  var order: List<Size> = [0, 1, 2, 3, 4]
  shift(edit order, [0, 2, 3, 4], 0, 2)
  expect order == [2, 1, 3, 0, 4]
  shift(edit order, [0, 2, 3, 4], 3, 0)
  expect order == [4, 1, 2, 3, 0]
}

type Stretches = List<Stretch> where it.size <= 6
type Waiting = List<(Minutes, Minutes)> where 1 <= it.size <= 12

test "the search's own sums agree with the forecast, behind any started loads" (
  stretches: Stretches,
  waiting: Waiting,
  pause: Minutes,
  pace: Few,
  dryers: Few,
) {
  day = plant.day_of(stretches)
  wash_from = stretches.sum(stretch => stretch.pause else 0) + pause - 1
  washer = Washer { pace, dryers, compartments: 2 }
  jobs = dryer_changes.apply(day.jobs, day.changes) + waiting.map(((drying, truck_in)) => Job {
    wash_from,
    washer,
    drying,
    departs: wash_from + 3 * truck_in,
  })

  started = day.jobs.size
  var plant_now = Plant.behind(jobs, started)
  for job in jobs[started..] { plant_now.add(job) }
  (whole, ahead) = (arranging.cost(jobs), arranging.cost(jobs[..started]))
  expect plant_now.cost() == (whole.lateness - ahead.lateness, whole.stalled - ahead.stalled)
}

// With two dryers, the washer only keeps moving if the slow loads are spread among the quick ones.
test "the search finds an order with no stall" {
  jobs = queue(2, List.filled(6, (15, 999)) + List.filled(12, (5, 999)))
  present = List.filled_by(jobs.size, place => Size(place))
  expect arranging.cost(jobs).stalled > 0
  expect arranging.cost(arranged(jobs, improve(jobs, 0, present, present))).stalled == 0
}
