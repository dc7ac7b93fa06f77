// Gathers a day's saved rows into what the forecast needs.
import time { Date }
import ../share/minutes
import ./access { Viewer }
import ./arranging { arranged }
import ./dryer_changes
import ./forecast { DryerChange, Job, forecast }
import ./leftovers
import ./lineup
import ./lineup { Lineup, Queue, Started, Waiting }
import ./loads
import ./loads { BookedLoad, LoadDetails }
import ./state { Leftover, LoadTable, Order, Reading, Setup, Start, State }
import ./wall_clock { WallClock }
import ./washer

// `lineup` has a place for each of `loads`, and its started ones begin with the `leftovers` from
// earlier days. `numbers` has each load's place in its own day's saved order, from 1. Once a day is
// over, the loads that were still waiting are `unwashed`, and have no forecast. `midnight` is the
// one that ends the day, and `pinned` has the ids of the waiting loads that are pinned.
pub data Plan {
  leftovers: List<Leftover>,
  loads: List<BookedLoad>,
  numbers: List<Int>,
  lineup: Lineup,
  midnight: Int,
  unwashed: List<BookedLoad> = [],
  pinned: List<Text> = [],
} where leftovers.size <= lineup.started.size and loads.size == numbers.size == lineup.jobs.size

// How many of the loads have been started.
pub fn Plan.started(self) -> Size { @lineup.started.size }

pub fn Plan.started_at(self, place: Size) -> Int? {
  if place >= @started() { return none }
  @leftovers.get(place)?.started_at else @lineup.jobs[place].wash_from
}

pub fn Plan.is_pinned(self, place: Size) -> Bool { @pinned.has(@loads[place].id) }

pub fn Plan.pinned_places(self) -> List<Size> {
  claim every place: Size {
    result.has(place) == (place < @loads.size and @is_pinned(place))
  }

  var places = List<Size>()
  for place in 0..@loads.size {
    if @is_pinned(place) { places.push(place) }
  }

  places
}

// The day as it would be in another order, which lists the loads by their present places, and
// leaves the started ones where they are. Each load keeps the number that it has now.
pub fn Plan.rearranged(self, order: [Size]) -> Plan {
  waiting = order[@started()..].map(place => @lineup.queue.loads[place - @started()])
  Plan {
    ..self,
    loads: arranged(@loads, order),
    numbers: arranged(@numbers, order),
    lineup: @lineup.with_waiting(waiting),
  }
}

pub fn for_day(db: State, viewer: Viewer, clock: WallClock, day: Date) -> Plan {
  claim result.leftovers == leftovers.on(db, viewer, clock, day) and is_in_saved_order(result)
  claim lays_out(result, db.order_on(day), is_over: day < clock.today)
  claim has_loads_as_saved(result, db.loads, viewer, clock, day)
  claim if day >= clock.today {
    result.lineup.changes == washer.changes_on(db.setups, db.dryer_changes, clock, day)
  }

  (setup, ahead) = (washer.setup_on(db.setups, day), leftovers.on(db, viewer, clock, day))
  changes = washer.changes_on(db.setups, db.dryer_changes, clock, day)
  planned = gather(db.loads, viewer, clock, day, ahead, db.order_on(day), setup, changes)
  if day >= clock.today { return planned }

  so_far = with_later_changes(db, clock, day, planned.lineup.jobs, changes)
  if so_far == changes { return planned }
  gather(db.loads, viewer, clock, day, ahead, db.order_on(day), setup, so_far)
}

// Adds the changes of dryers on each day since that began with some of these loads in the washer.
fn with_later_changes(
  db: State,
  clock: WallClock,
  day: Date,
  jobs: [Job],
  take own: List<DryerChange>,
) -> List<DryerChange> {
  proved require dryer_changes.are_in_order(own)
  claim dryer_changes.are_in_order(result)

  var changes = own, latest = day
  while latest < clock.today and latest.plus_days(1) is some(next) {
    midnight = clock.start_of(next, day)
    if forecast(dryer_changes.apply(jobs, changes)).all(it => it.leaves <= midnight) { break }
    for change in washer.changes_on(db.setups, db.dryer_changes, clock, next) {
      dryer_changes.add(edit changes, DryerChange { ..change, minute: midnight + change.minute })
    }

    latest = next
  }

  changes
}

pub fn gather(
  table: LoadTable,
  viewer: Viewer,
  clock: WallClock,
  day: Date,
  ahead: [Leftover],
  order: Order,
  setup: Setup,
  changes: [DryerChange],
) -> Plan {
  proved require dryer_changes.are_in_order(changes)
  claim result.leftovers == ahead and result.midnight == clock.end_of(day)
  claim lays_out(result, order, is_over: day < clock.today) and is_in_saved_order(result)
  claim keeps_starts(result, order, clock, day)
  claim has_loads_as_saved(result, table, viewer, clock, day)

  // The waiting loads go by the setup and the clock, and the started ones by the changes of dryers.
  claim result.lineup.queue.earliest_turn == earliest_turn(clock, day, setup)
  claim result.lineup.queue.washer == setup.washer and result.lineup.changes == changes
  claim result.lineup.started
    == as_started(clock, day, ahead, order.started, result.loads[..result.started()])

  started = ahead.map(left => loads.booked(table, viewer, left.day, left.load_id))
    + order.started.map(start => loads.booked(table, viewer, day, start.load_id))
  rest = order.waiting.map(id => loads.booked(table, viewer, day, id))
  is_over = day < clock.today
  waiting: List<BookedLoad> = if is_over { [] } else { rest }
  queue = Queue {
    earliest_turn: earliest_turn(clock, day, setup),
    washer: setup.washer,
    loads: waiting.map(load => as_waiting(clock, day, load.details)),
  }

  own_count = order.started.size + waiting.size
  prove (started + waiting)[..started.size] == started
  Plan {
    leftovers: ahead,
    loads: started + waiting,
    numbers: ahead.map(left => left.number) + List.filled_by(own_count, i => i + 1),
    lineup: Lineup(as_started(clock, day, ahead, order.started, started), changes, queue),
    midnight: clock.end_of(day),
    unwashed: if is_over { rest } else { [] },
    pinned: if is_over { [] } else { order.pinned },
  }
}

// Every load of the order is in the plan, in its place, behind those from earlier days.
pub spec fn lays_out(plan: Plan, order: Order, is_over: Bool) -> Bool {
  waiting = if is_over { plan.unwashed[..] } else { plan.loads[plan.started()..] }
  plan.started() == plan.leftovers.size + order.started.size
    and plan.loads.size + plan.unwashed.size == plan.started() + order.waiting.size
    and waiting.size == order.waiting.size
    and (is_over or plan.pinned == order.pinned)
    and (every i, id in order.waiting { waiting[i].id == id })
    and (every i, left in plan.leftovers { plan.loads[i].id == left.load_id })
    and every i, start in order.started { plan.loads[plan.leftovers.size + i].id == start.load_id }
}

// The day's own loads are numbered from 1, and an earlier day's have the numbers that they had.
pub spec fn is_in_saved_order(plan: Plan) -> Bool {
  every place, number in plan.numbers {
    number == (plan.leftovers.get(place)?.number else place - plan.leftovers.size + 1)
  }
}

// A started load keeps the minute and the washer that it went in with, or else where it had got to.
spec fn keeps_starts(plan: Plan, order: Order, clock: WallClock, day: Date) -> Bool {
  plan.started() == plan.leftovers.size + order.started.size
    and (every i, left in plan.leftovers {
      plan.lineup.jobs[i].wash_from == left.wash_from
        and plan.lineup.jobs[i].washer == left.washer
        and plan.lineup.jobs[i].origin == left.origin
        and plan.lineup.started[i].earliest_turn == (left.earliest_turn else left.wash_from)
    })
    and every i, start in order.started {
      started = plan.lineup.jobs[plan.leftovers.size + i]
      started.wash_from == clock.reaches(day, start.reading())
        and started.washer == start.washer
        and started.origin is :own
        and plan.lineup.started[plan.leftovers.size + i].earliest_turn == started.wash_from
    }
}

pub spec fn has_loads_as_saved(
  plan: Plan,
  table: LoadTable,
  viewer: Viewer,
  clock: WallClock,
  day: Date,
) -> Bool {
  (every i, load in plan.loads {
    loads.is_as_saved(load, table, viewer, plan.leftovers.get(i)?.day else day)
  })
    and (every load in plan.unwashed { loads.is_as_saved(load, table, viewer, day) })
    and every i, job in plan.lineup.jobs {
      job.drying == plan.loads[i].details.drying
        and job.departs == plan.loads[i].details.departs(clock, day)
    }
}

fn as_started(
  clock: WallClock,
  day: Date,
  ahead: [Leftover],
  starts: [Start],
  booked: [BookedLoad],
) -> List<Started> {
  proved require ahead.size + starts.size == booked.size

  List.filled_by(booked.size, i => {
    Waiting { drying, departs } = as_waiting(clock, day, booked[i].details)
    if ahead.get(i) is some(left) {
      Leftover { wash_from, washer, origin, .. } = left
      job = Job { wash_from, washer, drying, departs, origin }
      Started { job, earliest_turn: left.earliest_turn else wash_from }
    } else {
      start = starts[i - ahead.size]
      marked = clock.reaches(day, start.reading())
      lineup.as_marked(Job { wash_from: marked, washer: start.washer, drying, departs })
    }
  })
}

// A load that hasn't been started can't go in before the washer opens, or in the past.
pub fn earliest_turn(clock: WallClock, day: Date, setup: Setup) -> Int {
  opens = clock.reaches(day, Reading { minute: minutes.of(setup.opens) })
  if day == clock.today { max(opens, clock.minute) } else { opens }
}

pub fn as_waiting(clock: WallClock, day: Date, details: LoadDetails) -> Waiting {
  Waiting { drying: details.drying, departs: details.departs(clock, day) }
}
