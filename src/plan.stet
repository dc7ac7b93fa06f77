// Gathers a day's saved rows into what the forecast needs.
import time { Date }
import server/store
import ../share/minutes
import ./access { Viewer }
import ./dryer_changes
import ./forecast { DryerChange, DryerCount, Job, Washer, forecast }
import ./loads
import ./loads { BookedLoad, LoadDetails }
import ./state { LoadTable, Order, Setup, Start, State }
import ./wall_clock { WallClock }
import ./washer

// `jobs` has an item for each of `loads`, of which the first `started` have been started. Once a
// day is over, the loads that were still waiting are `unwashed`, and have no forecast.
pub data Plan {
  loads: List<BookedLoad> = [],
  jobs: List<Job> = [],
  started: Size = 0,
  changes: List<DryerChange> = [],
  unwashed: List<BookedLoad> = [],
} where started <= loads.size and loads.size == jobs.size

// When the last of the started loads is ready, if there are any.
pub fn Plan.started_dry_at(self) -> Int? {
  forecast(@jobs[..@started]).map(timing => timing.ready).max()
}

pub fn for_day(db: State, viewer: Viewer, clock: WallClock, day: Date) -> Plan {
  claim result.changes == saved_changes(db.dryer_changes, day)

  changes = saved_changes(db.dryer_changes, day)
  gather(db.loads, viewer, clock, day, db.order_on(day), washer.setup_on(db.setups, day), changes)
}

// A setup that's only being tried would take effect now, and replace what saving it would.
pub fn with_setup(db: State, viewer: Viewer, clock: WallClock, day: Date, setup: Setup) -> Plan {
  var changes = saved_changes(db.dryer_changes, day)
  dryers = setup.washer.dryers
  if day == clock.today and dryers != washer.setup_on(db.setups, day).washer.dryers {
    changes = changes.filter(change => change.minute < clock.minute)
      + [DryerChange { minute: clock.minute, dryers }]
  }

  gather(db.loads, viewer, clock, day, db.order_on(day), setup, changes)
}

fn saved_changes(table: store.Table<(Date, Size), DryerCount>, day: Date) -> List<DryerChange> {
  claim dryer_changes.are_in_order(result)

  rows = table.all().under(day).to_list()
  prove every row in rows { row.0.0 == day }
  prove every i in 0..rows.size {
    every k in 0..i { rows[k].0 < rows[i].0 }
  }

  rows.map((((_, minute), dryers)) => DryerChange { minute, dryers })
}

fn gather(
  table: LoadTable,
  viewer: Viewer,
  clock: WallClock,
  day: Date,
  order: Order,
  setup: Setup,
  changes: [DryerChange],
) -> Plan {
  proved require dryer_changes.are_in_order(changes)
  claim lays_out(result, order, is_over: day < clock.today) and result.changes == changes
  claim has_loads_as_saved(result, table, viewer, day)

  // The waiting loads go by the setup and the clock, and the started ones by the changes of dryers.
  claim queues_from(result, next_entry(clock, day, setup), setup.washer)
  spec in_washer = result.jobs[..result.started]
  claim in_washer
    == dryer_changes.apply(as_started(order.started, result.loads[..result.started]), changes)
  claim if forecast(in_washer) returns timings {
    dryer_changes.go_by_the_dryers_in_service(in_washer, timings, changes)
  }

  started = order.started.map(start => loads.booked(table, viewer, day, start.load_id))
  waiting = order.waiting.map(id => loads.booked(table, viewer, day, id))
  jobs = dryer_changes.apply(as_started(order.started, started), changes)
  if day < clock.today {
    return Plan { loads: started, jobs, started: started.size, changes, unwashed: waiting }
  }

  enters = next_entry(clock, day, setup)
  queued = waiting.map(load => job(load.details, enters, setup.washer))
  prove (jobs + queued)[..started.size] == jobs and (started + waiting)[..started.size] == started
  Plan { loads: started + waiting, jobs: jobs + queued, started: started.size, changes }
}

// Every load of the order is in the plan, in its place. A started one keeps its minute and washer.
pub spec fn lays_out(plan: Plan, order: Order, is_over: Bool) -> Bool {
  waiting = if is_over { plan.unwashed[..] } else { plan.loads[plan.started..] }
  plan.started == order.started.size
    and plan.loads.size + plan.unwashed.size == order.started.size + order.waiting.size
    and waiting.size == order.waiting.size
    and (every i, id in order.waiting { waiting[i].id == id })
    and every i, start in order.started {
      plan.loads[i].id == start.load_id
        and plan.jobs[i].enters == start.minute
        and plan.jobs[i].washer == start.washer
    }
}

pub spec fn has_loads_as_saved(plan: Plan, table: LoadTable, viewer: Viewer, day: Date) -> Bool {
  (every load in plan.loads { loads.is_as_saved(load, table, viewer, day) })
    and (every load in plan.unwashed { loads.is_as_saved(load, table, viewer, day) })
    and every i, job in plan.jobs {
      job.drying == plan.loads[i].details.drying and job.departs == plan.loads[i].details.departs()
    }
}

pub spec fn queues_from(plan: Plan, enters: Int, washer: Washer) -> Bool {
  every i in plan.started..plan.jobs.size {
    plan.jobs[i].enters == enters and plan.jobs[i].washer == washer and plan.jobs[i].change is none
  }
}

fn as_started(starts: [Start], booked: [BookedLoad]) -> List<Job> {
  proved require starts.size == booked.size

  List.filled_by(starts.size, i => job(booked[i].details, starts[i].minute, starts[i].washer))
}

// A load that hasn't been started can't go in before the washer opens, or in the past.
pub fn next_entry(clock: WallClock, day: Date, setup: Setup) -> Int {
  opens = minutes.of(setup.opens)
  if day == clock.today { max(opens, clock.minute) } else { opens }
}

pub fn job(details: LoadDetails, enters: Int, washer: Washer) -> Job {
  Job { enters, washer, drying: details.drying, departs: details.departs() }
}
