// Gathers a day's saved rows into what the forecast needs.
import time { Date }
import ../share/minutes
import ./access { Viewer }
import ./dryer_changes
import ./forecast { DryerChange, Job, Washer, forecast }
import ./loads
import ./loads { BookedLoad, LoadDetails }
import ./state { DryerChangeTable, LoadTable, Order, Reading, Setup, Start, State }
import ./wall_clock { WallClock }
import ./washer

// `jobs` has an item for each of `loads`, of which the first `started` have been started. Once a
// day is over, the loads that were still waiting are `unwashed`, and have no forecast.
pub data Plan {
  loads: List<BookedLoad> = [],
  jobs: List<Job> = [],
  started: Size = 0,
  changes: List<DryerChange> = [],
  unwashed: List<BookedLoad> = [],
} where started <= loads.size and loads.size == jobs.size

pub fn for_day(db: State, viewer: Viewer, clock: WallClock, day: Date) -> Plan {
  claim result.changes == saved_changes(db.dryer_changes, clock, day)

  changes = saved_changes(db.dryer_changes, clock, day)
  gather(db.loads, viewer, clock, day, db.order_on(day), washer.setup_on(db.setups, day), changes)
}

// A setup that's only being tried would take effect now, and replace what saving it would.
pub fn with_setup(db: State, viewer: Viewer, clock: WallClock, day: Date, setup: Setup) -> Plan {
  var changes = saved_changes(db.dryer_changes, clock, day)
  dryers = setup.washer.dryers
  if day == clock.today and dryers != washer.setup_on(db.setups, day).washer.dryers {
    dryer_changes.add(edit changes, DryerChange { minute: clock.minute, dryers })
  }

  gather(db.loads, viewer, clock, day, db.order_on(day), setup, changes)
}

fn saved_changes(table: DryerChangeTable, clock: WallClock, day: Date) -> List<DryerChange> {
  claim dryer_changes.are_in_order(result)

  rows = table.all().under(day).to_list()
  saved = rows.map((((_, reading), dryers)) => DryerChange {
    minute: clock.reaches(day, reading),
    dryers,
  })

  var changes = List<DryerChange>()
  for change in saved.sorted_by(change => change.minute) { dryer_changes.add(edit changes, change) }
  changes
}

fn gather(
  table: LoadTable,
  viewer: Viewer,
  clock: WallClock,
  day: Date,
  order: Order,
  setup: Setup,
  changes: [DryerChange],
) -> Plan {
  proved require dryer_changes.are_in_order(changes)
  claim lays_out(result, order, is_over: day < clock.today)
    and keeps_starts(result, order, clock, day)
    and result.changes == changes
  claim has_loads_as_saved(result, table, viewer, clock, day)

  // The waiting loads go by the setup and the clock, and the started ones by the changes of dryers.
  claim queues_from(result, next_entry(clock, day, setup), setup.washer)
  spec in_washer = result.jobs[..result.started]
  claim in_washer == dryer_changes.apply(
    as_started(clock, day, order.started, result.loads[..result.started]),
    changes,
  )
  claim if forecast(in_washer) returns timings {
    dryer_changes.go_by_the_dryers_in_service(in_washer, timings, changes)
  }

  started = order.started.map(start => loads.booked(table, viewer, day, start.load_id))
  waiting = order.waiting.map(id => loads.booked(table, viewer, day, id))
  jobs = dryer_changes.apply(as_started(clock, day, order.started, started), changes)
  if day < clock.today {
    return Plan { loads: started, jobs, started: started.size, changes, unwashed: waiting }
  }

  enters = next_entry(clock, day, setup)
  queued = waiting.map(load => job(clock, load.details, enters, setup.washer))
  prove (jobs + queued)[..started.size] == jobs and (started + waiting)[..started.size] == started
  Plan { loads: started + waiting, jobs: jobs + queued, started: started.size, changes }
}

// Every load of the order is in the plan, in its place.
pub spec fn lays_out(plan: Plan, order: Order, is_over: Bool) -> Bool {
  waiting = if is_over { plan.unwashed[..] } else { plan.loads[plan.started..] }
  plan.started == order.started.size
    and plan.loads.size + plan.unwashed.size == order.started.size + order.waiting.size
    and waiting.size == order.waiting.size
    and (every i, id in order.waiting { waiting[i].id == id })
    and every i, start in order.started { plan.loads[i].id == start.load_id }
}

// A started load keeps the minute and the washer that it went in with.
spec fn keeps_starts(plan: Plan, order: Order, clock: WallClock, day: Date) -> Bool {
  require plan.started == order.started.size

  every i, start in order.started {
    plan.jobs[i].enters == clock.reaches(day, start.reading())
      and plan.jobs[i].washer == start.washer
  }
}

pub spec fn has_loads_as_saved(
  plan: Plan,
  table: LoadTable,
  viewer: Viewer,
  clock: WallClock,
  day: Date,
) -> Bool {
  (every load in plan.loads { loads.is_as_saved(load, table, viewer, day) })
    and (every load in plan.unwashed { loads.is_as_saved(load, table, viewer, day) })
    and every i, job in plan.jobs {
      job.drying == plan.loads[i].details.drying
        and job.departs == plan.loads[i].details.departs(clock)
    }
}

pub spec fn queues_from(plan: Plan, enters: Int, washer: Washer) -> Bool {
  every i in plan.started..plan.jobs.size {
    plan.jobs[i].enters == enters and plan.jobs[i].washer == washer and plan.jobs[i].change is none
  }
}

fn as_started(clock: WallClock, day: Date, starts: [Start], booked: [BookedLoad]) -> List<Job> {
  proved require starts.size == booked.size

  List.filled_by(starts.size, i => {
    job(clock, booked[i].details, clock.reaches(day, starts[i].reading()), starts[i].washer)
  })
}

// A load that hasn't been started can't go in before the washer opens, or in the past.
pub fn next_entry(clock: WallClock, day: Date, setup: Setup) -> Int {
  opens = clock.reaches(day, Reading { minute: minutes.of(setup.opens) })
  if day == clock.today { max(opens, clock.minute) } else { opens }
}

pub fn job(clock: WallClock, details: LoadDetails, enters: Int, washer: Washer) -> Job {
  Job { enters, washer, drying: details.drying, departs: details.departs(clock) }
}
