// Gathers a day's saved rows into what the forecast needs.
import time { Date }
import ../share/minutes
import ./access { Viewer }
import ./dryer_changes
import ./turns
import ./forecast { DryerChange, Job, Washer, forecast }
import ./leftovers
import ./loads
import ./loads { BookedLoad, LoadDetails }
import ./state { Leftover, LoadTable, Order, Reading, Setup, Start, State }
import ./wall_clock { WallClock }
import ./washer

// `jobs` has an item for each of `loads`. The first `started` have been started, and they begin
// with the `leftovers` from earlier days. Once a day is over, the loads that were still waiting are
// `unwashed`, and have no forecast. `midnight` is the one that ends the day, and `pinned` has the
// ids of the waiting loads that are pinned.
pub data Plan {
  leftovers: List<Leftover> = [],
  loads: List<BookedLoad> = [],
  jobs: List<Job> = [],
  started: Size = 0,
  changes: List<DryerChange> = [],
  midnight: Int,
  unwashed: List<BookedLoad> = [],
  pinned: List<Text> = [],
} where leftovers.size <= started <= loads.size and loads.size == jobs.size

// A load's place in its own day's order, from 1.
pub fn Plan.number(self, place: Int) -> Int {
  @leftovers.get(place)?.number else place - @leftovers.size + 1
}

pub fn Plan.started_at(self, place: Size) -> Int? {
  if place >= @started { return none }
  @leftovers.get(place)?.started_at else @jobs[place].wash_from
}

pub fn Plan.is_pinned(self, place: Size) -> Bool { @pinned.has(@loads[place].id) }

pub fn Plan.pinned_places(self) -> List<Size> {
  claim every place: Size {
    result.has(place) == (place < @loads.size and @is_pinned(place))
  }

  var places = List<Size>()
  for place in 0..@loads.size {
    if @is_pinned(place) { places.push(place) }
  }

  places
}

// The ids of the waiting loads whose turns to go in don't come before the day is over.
fn Plan.kept_out(self) -> Set<Text> {
  var ids = Set<Text>()
  for place, turn in turns.of(@jobs, forecast(@jobs)) {
    if place >= @started and turn >= @midnight { ids.add(@loads[place].id) }
  }

  ids
}

// How many loads wouldn't go in before midnight that would as things were.
pub fn Plan.newly_miss_midnight(self, was: Plan) -> Int {
  already = was.kept_out()
  @kept_out().keys().count(id => not already.has(id))
}

pub fn for_day(db: State, viewer: Viewer, clock: WallClock, day: Date) -> Plan {
  claim result.leftovers == leftovers.on(db, viewer, clock, day)
  claim if day >= clock.today {
    result.changes == washer.changes_on(db.setups, db.dryer_changes, clock, day)
  }

  (setup, ahead) = (washer.setup_on(db.setups, day), leftovers.on(db, viewer, clock, day))
  changes = washer.changes_on(db.setups, db.dryer_changes, clock, day)
  planned = gather(db.loads, viewer, clock, day, ahead, db.order_on(day), setup, changes)
  if day >= clock.today { return planned }

  so_far = with_later_changes(db, clock, day, planned.jobs, changes)
  gather(db.loads, viewer, clock, day, ahead, db.order_on(day), setup, so_far)
}

// Adds the changes of dryers on each day since that began with some of these loads in the washer.
fn with_later_changes(
  db: State,
  clock: WallClock,
  day: Date,
  jobs: [Job],
  take own: List<DryerChange>,
) -> List<DryerChange> {
  proved require dryer_changes.are_in_order(own)
  claim dryer_changes.are_in_order(result)

  var changes = own, latest = day
  while latest < clock.today and latest.plus_days(1) is some(next) {
    midnight = clock.start_of(next, day)
    if forecast(dryer_changes.apply(jobs, changes)).all(it => it.leaves <= midnight) { break }
    for change in washer.changes_on(db.setups, db.dryer_changes, clock, next) {
      dryer_changes.add(edit changes, DryerChange { ..change, minute: midnight + change.minute })
    }

    latest = next
  }

  changes
}

// A setup that's only being tried would take effect now, or as its day begins, and replace what
// saving it would.
pub fn with_setup(db: State, viewer: Viewer, clock: WallClock, day: Date, setup: Setup) -> Plan {
  saved = for_day(db, viewer, clock, day)
  var changes = copy saved.changes
  dryers = setup.washer.dryers
  if day >= clock.today and dryers != washer.setup_on(db.setups, day).washer.dryers {
    minute = if day == clock.today { clock.minute } else { 0 }
    dryer_changes.add(edit changes, DryerChange { minute, dryers })
  }

  gather(db.loads, viewer, clock, day, saved.leftovers, db.order_on(day), setup, changes)
}

// An open day as it would be with this order, behind the loads that are `ahead` of it.
pub fn with_order(
  db: State,
  viewer: Viewer,
  clock: WallClock,
  day: Date,
  ahead: [Leftover],
  order: Order,
) -> Plan {
  setup = washer.setup_on(db.setups, day)
  changes = washer.changes_on(db.setups, db.dryer_changes, clock, day)
  gather(db.loads, viewer, clock, day, ahead, order, setup, changes)
}

pub fn gather(
  table: LoadTable,
  viewer: Viewer,
  clock: WallClock,
  day: Date,
  ahead: [Leftover],
  order: Order,
  setup: Setup,
  changes: [DryerChange],
) -> Plan {
  proved require dryer_changes.are_in_order(changes)
  claim result.leftovers == ahead and result.changes == changes
  claim result.midnight == clock.end_of(day)
  claim lays_out(result, order, is_over: day < clock.today)
  claim keeps_starts(result, order, clock, day)
  claim has_loads_as_saved(result, table, viewer, clock, day)

  // The waiting loads go by the setup, the clock and the first one's turn, and the started ones by
  // the changes of dryers.
  claim queues_from(result, earliest_turn(clock, day, setup), setup.washer)
  spec in_washer = result.jobs[..result.started]
  claim in_washer == dryer_changes.apply(
    as_started(clock, day, ahead, order.started, result.loads[..result.started]),
    changes,
  )
  claim if forecast(in_washer) returns timings {
    dryer_changes.go_by_the_dryers_in_service(in_washer, timings, changes)
  }

  started = ahead.map(left => loads.booked(table, viewer, left.day, left.load_id))
    + order.started.map(start => loads.booked(table, viewer, day, start.load_id))
  waiting = order.waiting.map(id => loads.booked(table, viewer, day, id))
  jobs = dryer_changes.apply(as_started(clock, day, ahead, order.started, started), changes)
  if day < clock.today {
    return Plan {
      leftovers: ahead,
      loads: started,
      jobs,
      started: started.size,
      changes,
      midnight: clock.end_of(day),
      unwashed: waiting,
    }
  }

  from = earliest_turn(clock, day, setup)
  turn = turns.next(jobs, from, setup.washer)
  queued =
    waiting.map(load => Job { ..job(clock, day, load.details, turn, setup.washer), queued: from })
  prove (jobs + queued)[..started.size] == jobs and (started + waiting)[..started.size] == started
  Plan {
    leftovers: ahead,
    loads: started + waiting,
    jobs: jobs + queued,
    started: started.size,
    changes,
    midnight: clock.end_of(day),
    pinned: order.pinned,
  }
}

// Every load of the order is in the plan, in its place, behind those from earlier days.
pub spec fn lays_out(plan: Plan, order: Order, is_over: Bool) -> Bool {
  waiting = if is_over { plan.unwashed[..] } else { plan.loads[plan.started..] }
  plan.started == plan.leftovers.size + order.started.size
    and plan.loads.size + plan.unwashed.size == plan.started + order.waiting.size
    and waiting.size == order.waiting.size
    and (is_over or plan.pinned == order.pinned)
    and (every i, id in order.waiting { waiting[i].id == id })
    and (every i, left in plan.leftovers { plan.loads[i].id == left.load_id })
    and every i, start in order.started { plan.loads[plan.leftovers.size + i].id == start.load_id }
}

// A started load keeps the minute and the washer that it went in with, or else where it had got to.
spec fn keeps_starts(plan: Plan, order: Order, clock: WallClock, day: Date) -> Bool {
  plan.started == plan.leftovers.size + order.started.size
    and (every i, left in plan.leftovers {
      plan.jobs[i].wash_from == left.wash_from
        and plan.jobs[i].washer == left.washer
        and plan.jobs[i].origin == left.origin
        and plan.jobs[i].queued == left.earliest_turn
    })
    and every i, start in order.started {
      started = plan.jobs[plan.leftovers.size + i]
      started.wash_from == clock.reaches(day, start.reading())
        and started.washer == start.washer
        and started.origin is :own
        and not started.is_waiting()
    }
}

pub spec fn has_loads_as_saved(
  plan: Plan,
  table: LoadTable,
  viewer: Viewer,
  clock: WallClock,
  day: Date,
) -> Bool {
  (every i, load in plan.loads {
    loads.is_as_saved(load, table, viewer, plan.leftovers.get(i)?.day else day)
  })
    and (every load in plan.unwashed { loads.is_as_saved(load, table, viewer, day) })
    and every i, job in plan.jobs {
      job.drying == plan.loads[i].details.drying
        and job.departs == plan.loads[i].details.departs(clock, day)
    }
}

pub spec fn queues_from(plan: Plan, minute: Int, washer: Washer) -> Bool {
  every i in plan.started..plan.jobs.size {
    plan.jobs[i].queued == minute
      and plan.jobs[i].wash_from == turns.next(plan.jobs[..plan.started], minute, washer)
      and plan.jobs[i].washer == washer
      and plan.jobs[i].change is none
      and plan.jobs[i].origin is :own
  }
}

fn as_started(
  clock: WallClock,
  day: Date,
  ahead: [Leftover],
  starts: [Start],
  booked: [BookedLoad],
) -> List<Job> {
  proved require ahead.size + starts.size == booked.size

  List.filled_by(booked.size, i => {
    if ahead.get(i) is some(left) {
      Job {
        ..job(clock, day, booked[i].details, left.wash_from, left.washer),
        origin: left.origin,
        queued: left.earliest_turn,
      }
    } else {
      start = starts[i - ahead.size]
      job(clock, day, booked[i].details, clock.reaches(day, start.reading()), start.washer)
    }
  })
}

// A load that hasn't been started can't go in before the washer opens, or in the past.
pub fn earliest_turn(clock: WallClock, day: Date, setup: Setup) -> Int {
  opens = clock.reaches(day, Reading { minute: minutes.of(setup.opens) })
  if day == clock.today { max(opens, clock.minute) } else { opens }
}

pub fn job(
  clock: WallClock,
  day: Date,
  details: LoadDetails,
  wash_from: Int,
  washer: Washer,
) -> Job {
  Job { wash_from, washer, drying: details.drying, departs: details.departs(clock, day) }
}
