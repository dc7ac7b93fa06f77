// Gathers a day's saved rows into what the forecast needs.
import time { Date }
import ../share/minutes
import ./access { Viewer }
import ./dryer_changes
import ./forecast { DryerChange, DryerCount, Job, Washer, forecast }
import ./loads
import ./loads { BookedLoad, LoadDetails }
import ./state { LoadTable, Setup, Start, State }
import ./wall_clock { WallClock }
import ./washer

// `jobs` has an item for each of `loads`, of which the first `started` have been started. Once a
// day is over, the loads that were still waiting are `unwashed`, and have no forecast.
pub data Plan {
  loads: List<BookedLoad> = [],
  jobs: List<Job> = [],
  started: Size = 0,
  changes: List<DryerChange> = [],
  unwashed: List<BookedLoad> = [],
} where started <= loads.size and loads.size == jobs.size

pub fn for_day(db: State, viewer: Viewer, clock: WallClock, day: Date) -> Plan {
  with_setup(db, viewer, clock, day, washer.setup_on(db, day))
}

pub fn with_setup(db: State, viewer: Viewer, clock: WallClock, day: Date, setup: Setup) -> Plan {
  // Every load in the order is there, in its place, with its own drying time and truck.
  claim (result.loads + result.unwashed).map(load => load.id) == db.order_on(day).ids()
  claim result.started == db.order_on(day).started.size
  claim if day < clock.today {
    result.loads.size == result.started
  } else {
    result.unwashed.is_empty()
  }

  claim every i, load in result.loads {
    load == loads.booked(db.loads, viewer, day, load.id)
      and result.jobs[i].drying == load.details.drying
      and result.jobs[i].departs == load.details.departs()
  }

  // A started load keeps its minute and its washer. The rest go by the setup and the clock.
  claim every i, start in db.order_on(day).started {
    result.jobs[i].enters == start.minute and result.jobs[i].washer == start.washer
  }

  claim every job in result.jobs[result.started..] {
    job.enters == next_entry(clock, day, setup)
      and job.washer == setup.washer
      and job.change is none
  }

  claim if forecast(result.jobs[..result.started]) returns timings {
    dryer_changes.go_by_the_dryers_in_service(
      result.jobs[..result.started],
      timings,
      result.changes,
    )
  }

  order = db.order_on(day)
  started = all_booked(db.loads, viewer, day, order.started.map(start => start.load_id))
  waiting = all_booked(db.loads, viewer, day, order.waiting)
  changes = changes_on(db, clock, day, setup.washer.dryers)
  jobs = dryer_changes.apply(as_started(order.started, started), changes)
  if day < clock.today {
    return Plan { loads: started, jobs, started: started.size, changes, unwashed: waiting }
  }

  enters = next_entry(clock, day, setup)
  queued = waiting.map(load => job(load.details, enters, setup.washer))
  prove (jobs + queued)[..started.size] == jobs
  Plan { loads: started + waiting, jobs: jobs + queued, started: started.size, changes }
}

fn all_booked(table: LoadTable, viewer: Viewer, day: Date, ids: [Text]) -> List<BookedLoad> {
  ids.map(id => loads.booked(table, viewer, day, id))
}

fn as_started(starts: [Start], booked: [BookedLoad]) -> List<Job> {
  List.filled_by(starts.size, i => job(booked[i].details, starts[i].minute, starts[i].washer))
}

// The day's changes of dryers, as they'd be if it were given this many.
fn changes_on(db: State, clock: WallClock, day: Date, dryers: DryerCount) -> List<DryerChange> {
  claim dryer_changes.are_in_order(result)

  rows = db.dryer_changes.all().under(day).to_list()
  prove every row in rows { row.0.0 == day }
  prove every i in 0..rows.size {
    every k in 0..i { rows[k].0 != rows[i].0 }
  }

  prove every i in 0..rows.size {
    every k in 0..i { rows[k].0 < rows[i].0 }
  }

  saved = rows.map((((_, minute), count)) => DryerChange { minute, dryers: count })
  prove dryer_changes.are_in_order(saved)
  if day != clock.today or dryers == washer.setup_on(db, day).washer.dryers { return saved }

  // A setup that's only being tried would take effect now, and replace what saving it would.
  saved.filter(change => change.minute < clock.minute)
    + [DryerChange { minute: clock.minute, dryers }]
}

// A load that hasn't been started can't go in before the washer opens, or in the past.
pub fn next_entry(clock: WallClock, day: Date, setup: Setup) -> Int {
  opens = minutes.of(setup.opens)
  if day == clock.today { max(opens, clock.minute) } else { opens }
}

pub fn job(details: LoadDetails, enters: Int, washer: Washer) -> Job {
  Job { enters, washer, drying: details.drying, departs: details.departs() }
}
