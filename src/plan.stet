// Gathers a day's saved rows into what the forecast needs.
import time { Date }
import ../share/minutes
import ./access { Viewer }
import ./forecast { DryerCount, Job, Washer, forecast }
import ./loads
import ./loads { BookedLoad, LoadDetails }
import ./state { Setup, State }
import ./wall_clock { WallClock }
import ./washer

// `jobs` has an item for each of `loads`, of which the first `started` have been started. Once a
// day is over, the loads that were still waiting are `unwashed`, and have no forecast.
pub data Plan {
  loads: List<BookedLoad> = [],
  jobs: List<Job> = [],
  started: Size = 0,
  unwashed: List<BookedLoad> = [],
}

pub fn for_day(db: State, viewer: Viewer, clock: WallClock, day: Date) -> Plan {
  with_setup(db, viewer, clock, day, washer.setup_on(db, day))
}

pub fn with_setup(db: State, viewer: Viewer, clock: WallClock, day: Date, setup: Setup) -> Plan {
  order = db.order_on(day)
  var plan = Plan { started: order.started.size }
  for start in order.started {
    load = loads.booked(db, viewer, day, start.load_id)
    plan.jobs.push(job(load.details, start.minute, start.washer))
    plan.loads.push(load)
  }

  for ((_, minute), dryers) in db.dryer_changes.all().under(day).to_list() {
    change_dryers(edit plan.jobs, minute, dryers)
  }

  // A setup that's only being tried would take effect now.
  if day == clock.today and setup.washer.dryers != washer.setup_on(db, day).washer.dryers {
    change_dryers(edit plan.jobs, clock.minute, setup.washer.dryers)
  }

  for id in order.waiting {
    load = loads.booked(db, viewer, day, id)
    if day < clock.today {
      plan.unwashed.push(load)
    } else {
      plan.jobs.push(job(load.details, next_entry(clock, day, setup), setup.washer))
      plan.loads.push(load)
    }
  }

  plan
}

// A dryer that's brought in or breaks down matters to every load that's still in the washer.
fn change_dryers(edit jobs: List<Job>, minute: Size, dryers: DryerCount) {
  timings = forecast(jobs)
  for i, timing in timings {
    if timing.leaves > minute {
      jobs[i].washer.dryers = dryers
      jobs[i].dryers_since = minute
    }
  }
}

// A load that hasn't been started can't go in before the washer opens, or in the past.
pub fn next_entry(clock: WallClock, day: Date, setup: Setup) -> Int {
  opens = minutes.of(setup.opens)
  if day == clock.today { max(opens, clock.minute) } else { opens }
}

pub fn job(details: LoadDetails, enters: Int, washer: Washer) -> Job {
  Job { enters, washer, drying: details.drying, departs: details.departs() }
}
