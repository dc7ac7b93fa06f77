// Gathers a day's saved rows into what the forecast needs.
import time { Date }
import ../share/minutes
import ./access { Viewer }
import ./dryer_changes
import ./forecast { DryerChange, Job, Washer }
import ./loads
import ./loads { BookedLoad, LoadDetails }
import ./state { Setup, State }
import ./wall_clock { WallClock }
import ./washer

// `jobs` has an item for each of `loads`, of which the first `started` have been started. Once a
// day is over, the loads that were still waiting are `unwashed`, and have no forecast.
pub data Plan {
  loads: List<BookedLoad> = [],
  jobs: List<Job> = [],
  started: Size = 0,
  changes: List<DryerChange> = [],
  unwashed: List<BookedLoad> = [],
}

pub fn for_day(db: State, viewer: Viewer, clock: WallClock, day: Date) -> Plan {
  with_setup(db, viewer, clock, day, washer.setup_on(db, day))
}

pub fn with_setup(db: State, viewer: Viewer, clock: WallClock, day: Date, setup: Setup) -> Plan {
  order = db.order_on(day)
  var plan = Plan { started: order.started.size }
  for start in order.started {
    load = loads.booked(db, viewer, day, start.load_id)
    plan.jobs.push(job(load.details, start.minute, start.washer))
    plan.loads.push(load)
  }

  plan.changes = db.dryer_changes.all().under(day).to_list()
    .map((((_, minute), dryers)) => DryerChange { minute, dryers })

  // A setup that's only being tried would take effect now, and replace what saving it would.
  if day == clock.today and setup.washer.dryers != washer.setup_on(db, day).washer.dryers {
    plan.changes.retain(change => change.minute < clock.minute)
    plan.changes.push(DryerChange { minute: clock.minute, dryers: setup.washer.dryers })
  }

  plan.jobs = dryer_changes.apply(plan.jobs, plan.changes)
  for id in order.waiting {
    load = loads.booked(db, viewer, day, id)
    if day < clock.today {
      plan.unwashed.push(load)
    } else {
      plan.jobs.push(job(load.details, next_entry(clock, day, setup), setup.washer))
      plan.loads.push(load)
    }
  }

  plan
}

// A load that hasn't been started can't go in before the washer opens, or in the past.
pub fn next_entry(clock: WallClock, day: Date, setup: Setup) -> Int {
  opens = minutes.of(setup.opens)
  if day == clock.today { max(opens, clock.minute) } else { opens }
}

pub fn job(details: LoadDetails, enters: Int, washer: Washer) -> Job {
  Job { enters, washer, drying: details.drying, departs: details.departs() }
}
