// Looks for a good order when there are too many to try them all. It only proposes one, which
// arranging.stet judges by the real forecast.
import random
import ./forecast { Job, forecast, most_dryers }

// The work is counted and not timed, so the same day always gets the same answer.
const tries_per_load = 2000
const most_tries = 150_000

// Half of the tries move a load by no more than this many places.
const short_move = 8

// To get out of a dead end, a try may add up to this many minutes of lateness. The allowance
// shrinks to nothing as the search goes on.
const first_allowance = 20

// The plant once some of the waiting loads have been through it, and what those have cost. They all
// queue with one setup, so nothing else bears on the next load, which is washed at `washed`.
// `free_from` has the dryers in service, the soonest first, and then times that never come.
data Plant { washed: Int, free_from: [Int; most_dryers + 1], lateness: Int = 0, stalled: Int = 0 }

fn Plant.behind(jobs: [Job], started: Size) -> Plant {
  (timings, next) = (forecast(jobs), jobs[started])
  var plant = Plant {
    washed: timings[started].washed,
    free_from: [Int.max_value(); most_dryers + 1],
  }

  for dryer in 0..next.washer.dryers {
    last_load = timings[..started].last_where(timing => timing.dryer == dryer)
    plant.free_from[dryer] = last_load?.ready else plant.washed
  }

  plant.free_from.sort()
  plant
}

fn Plant.add(edit self, job: Job) {
  leaves = max(@washed, @free_from[0])
  ready = leaves + job.drying
  for i in 0..job.washer.dryers {
    @free_from[i] = min(@free_from[i + 1], max(@free_from[i], ready))
  }

  @lateness += max(0, ready - job.departs)
  @stalled += leaves - @washed
  @washed = leaves + job.washer.pace
}

fn Plant.cost(self) -> (Int, Int) { (@lateness, @stalled) }

// Whether the day would cost no more than `limit` with these loads behind the others.
fn Plant.stays_within(self, limit: (Int, Int), jobs: [Job], rest: [Size]) -> Bool {
  var plant = copy self
  for load in rest {
    plant.add(jobs[load])
    if plant.cost() > limit { return false }
  }

  true
}

// Works out the plant behind each place from `from` on. `plants[i]` is as it is ahead of place i.
fn replay(edit plants: List<Plant>, jobs: [Job], order: [Size], from: Size) {
  for place in from..order.size {
    var plant = plants[place]
    plant.add(jobs[order[place]])
    plants[place + 1] = plant
  }
}

// Moves loads at random among the `free` places, and keeps each move that does little harm.
pub fn improve(jobs: [Job], started: Size, first_order: [Size], free: [Size]) -> List<Size> {
  claim reshuffles(result, first_order, free)

  var order = first_order.list(), plants = List.filled(jobs.size + 1, Plant.behind(jobs, started))
  replay(edit plants, jobs, order, started)
  var found = copy order, least = plants[jobs.size].cost(), rng = random.new(0)
  tries = min(tries_per_load * free.size, most_tries)
  for done in 0..tries {
    invariant reshuffles(order, first_order, free) and reshuffles(found, first_order, free)

    if least == (0, 0) { break }
    from = rng.below(free.size)
    to = if rng.chance(0.5) {
      rng.below(free.size)
    } else {
      rng.between(max(0, from - short_move), min(free.size - 1, from + short_move))
    }

    if jobs[order[free[from]]] == jobs[order[free[to]]] { continue }
    var tried = copy order
    if rng.chance(0.5) {
      tried.swap(free[from], free[to])
    } else {
      shift(edit tried, free, from, to)
    }

    allowance = first_allowance * (tries - done).pow(3) / tries.pow(3)
    (lateness, stalled) = plants[jobs.size].cost()
    limit = (lateness + rng.between(0, allowance), stalled)
    first_changed = free[min(from, to)]
    if not plants[first_changed].stays_within(limit, jobs, tried[first_changed..]) { continue }

    order = tried
    replay(edit plants, jobs, order, first_changed)
    if plants[jobs.size].cost() < least { (found, least) = (copy order, plants[jobs.size].cost()) }
  }

  found
}

// Takes the load at one free place to another, and those in the free places between make room.
fn shift(edit order: List<Size>, free: [Size], from: Size, to: Size) {
  claim reshuffles(order, old order, free)

  for step in 0..(Int(to) - from).abs() {
    invariant reshuffles(order, old order, free)

    i = if from < to { from + step } else { from - step - 1 }
    order.swap(free[i], free[i + 1])
  }
}

// Whether the two orders have the same loads, and differ only at the `free` places.
pub spec fn reshuffles(order: [Size], other: [Size], free: [Size]) -> Bool {
  order.size == other.size
    and is_permutation(order, other)
    and every place in 0..order.size { free.has(place) or order[place] == other[place] }
}
