import ./forecast { Washer }
import ./models/plant
import ./models/plant { Few, Minutes }
import ./sums { queue }

expect best([], 0, []) is none and best(queue(1, [(30, 0)]), 0, []) is none

test "urgent loads go ahead of a slow one, unless that has been started or pinned" {
  jobs = queue(1, [(30, 100), (5, 15), (5, 20)])
  expect best(jobs, 0, []) == [1, 2, 0]
  expect best(jobs, 1, []) is none and best(jobs, 0, [0]) is none
}

test "loads pass a pinned one in both directions" {
  expect best(queue(3, [(5, 99), (5, 99), (5, 15)]), 0, [1]) == [2, 1, 0]
}

test "less stall is better, but not at the price of a minute of lateness" {
  expect best(queue(1, [(30, 99), (5, 99)]), 0, []) == [1, 0]
  expect best(queue(1, [(30, 44), (5, 99)]), 0, []) is none
}

test "of orders that do equally well, the one that moves the loads least is taken" {
  expect best(queue(4, [(5, 99), (5, 98), (5, 97), (5, 25)]), 0, []) == [0, 1, 3, 2]
}

data Booking { drying: Minutes, truck_in: Few, pin: Few }

// The first `started` loads went in a minute apart, and about one in four of the rest is pinned.
data Morning { dryers: Few, started: Size, jobs: List<Job>, pinned: List<Size> }

fn morning(bookings: [Booking], dryers: Few, started: Size) -> Morning {
  washer = Washer { pace: 2, dryers, compartments: 2 }
  var day = Morning { dryers, started, jobs: [], pinned: [] }
  for place, Booking { drying, truck_in, pin } in bookings {
    departs = truck_in * 3 * bookings.size
    day.jobs.push(Job { wash_from: min(place, started), washer, drying, departs })
    if place >= started and pin == 3 { day.pinned.push(place) }
  }

  day
}

// The lateness and the stall, as the minute-by-minute model finds them.
fn Morning.watch(self, order: [Size]) -> (Int, Int) {
  var late = 0, stalled = 0
  for i, exit in plant.watch(order.map(place => @jobs[place]), @dryers, []) {
    late += max(0, exit.timing.ready - @jobs[order[i]].departs)
    stalled += exit.timing.leaves - exit.timing.washed
  }

  (late, stalled)
}

fn Morning.present(self) -> List<Size> { List.filled_by(@jobs.size, place => Size(place)) }

fn Morning.is_fixed(self, place: Size) -> Bool { place < @started or @pinned.has(place) }

fn Morning.every_order(self) -> List<List<Size>> {
  var orders: List<List<Size>> = [[]]
  for place in @present() {
    choices =
      @present().filter(load => if @is_fixed(place) { load == place } else { not @is_fixed(load) })
    orders = orders.flat_map(
      order => choices.filter(load => not order.has(load)).map(load => order + [load])
    )
  }

  orders
}

// Checks what's true of any suggestion, and returns the lateness and the stall that it leaves.
fn Morning.follow_the_suggestion(self) -> (Int, Int) {
  order = best(@jobs, @started, @pinned) else return @watch(@present())
  expect order.sorted() == @present() and @watch(order) < @watch(@present())
  for place, load in order {
    if @is_fixed(place) {
      expect load == place
    } else {
      expect not order[..place].any(
        ahead => ahead > load and not @is_fixed(ahead) and @jobs[ahead] == @jobs[load]
      )
    }
  }

  @watch(order)
}

type FewBookings = List<Booking> where 3 <= it.size <= 6

test "with few loads, no order is better than the one that's suggested" (
  bookings: FewBookings,
  dryers: Few,
  started: Few,
) {
  set_time_limit(2m)
  day = morning(bookings, dryers, (started - 1) % 3)
  expect day.every_order().map(order => day.watch(order)).min() == day.follow_the_suggestion()
}

test "with seven loads free among started and pinned ones, no order is better" {
  set_time_limit(2m)
  loads: List<(Minutes, Few, Few)> = [
    (20, 1, 1), (9, 2, 1), (14, 1, 1), (3, 1, 3), (17, 2, 1), (2, 1, 1), (11, 1, 1), (5, 1, 3),
    (7, 1, 1), (4, 1, 1),
  ]
  day = morning(loads.map(((drying, truck_in, pin)) => Booking { drying, truck_in, pin }), 2, 1)
  orders = day.every_order()
  expect orders.size == 5040
  expect orders.map(order => day.watch(order)).min() == day.follow_the_suggestion()
}

type ManyBookings = List<Booking> where 12 <= it.size <= 16

test "with many loads, a suggestion is fair, and leaves no more lateness than any swap" (
  bookings: ManyBookings,
  dryers: Few,
  started: Few,
) {
  set_time_limit(2m)
  day = morning(bookings, dryers, started - 1)
  (late, _) = day.follow_the_suggestion()
  free = day.present().filter(place => not day.is_fixed(place))
  for i, first in free {
    for second in free[i + 1..] {
      expect late <= day.watch(swapped(day.present(), first, second)).0
    }
  }
}
