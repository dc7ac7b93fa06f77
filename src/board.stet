// A day's order and its forecast, as the page shows them.
import time { Date }
import server/backend { Now, Staff, User }
import ../share/dial { Dial }
import ./access
import ./access { Viewer }
import ./account
import ./advice
import ./advice { Advice }
import ./forecast
import ./forecast { DryerChange, Job, Timing }
import ./loads { BookedLoad, LoadCount, LoadDetails }
import ./plan
import ./plan { Plan }
import ./roles { Role }
import ./runs
import ./runs { Run }
import ./state { State }
import ./undo
import ./undo { Offer }
import ./unwashed
import ./unwashed { Stranded }
import ./wall_clock
import ./wall_clock { WallClock }
import ./washer
import ./washer { Settings }

// What's shown of a load whether or not it has a forecast. `color` tells distributors apart.
pub data Card {
  load: BookedLoad,
  hospital: Text,
  distributor_id: Text,
  distributor: Text,
  color: Int,
  is_sample: Bool,
  is_mine: Bool,
  departs: Int,
  may_edit: Bool,
  may_remove: Bool,
}

// `number` is the load's place in its own day's order, from 1. A waiting load `misses_midnight` if
// its turn to go in doesn't come before its day is over.
pub data Row {
  card: Card,
  number: Int,
  started_at: Int?,
  timing: Timing,
  minutes_late: Int,
  is_slow: Bool,
  misses_midnight: Bool,
  is_pinned: Bool,
}

pub data Totals { stalls: Int, stalled: Int, late_loads: Int, lateness: Int, last_ready: Int? }

// `today` and `minute` are the present at the laundry, and `dial` shows any minute of `day`.
// `leftovers` are earlier days' loads that run into it, and a run's places count those first. Each
// of the `culprits` is all of one distributor's slow loads. A day that's over has its own
// `unwashed` loads, and today's board has the past week's as `stranded`. `overrun` is when the day
// before's waiting loads would all be dry, if this day's begin sooner.
pub data Board {
  day: Date,
  today: Date,
  minute: Int,
  dial: Dial,
  is_open: Bool,
  is_lead: Bool,
  settings: Settings,
  leftovers: List<Row>,
  rows: List<Row>,
  unwashed: List<Card>,
  stranded: List<Stranded>,
  totals: Totals,
  runs: List<Run>,
  culprits: List<Run>,
  advice: Advice?,
  undo: Offer?,
  overrun: Int?,
}

// With no day, it's today at the laundry.
export query show(user: User, now: Now, db: State, chosen_day: Date?) -> Board {
  claim if succeeds and user.role < Role.lead.rank() {
    result.advice is none and result.undo is none
  }

  (viewer, clock) = (access.viewer(db, user), wall_clock.read(db, now))
  day = chosen_day else clock.today
  planned = plan.for_day(db, viewer, clock, day)
  rows = all_rows(db, viewer, planned)
  Board {
    day,
    today: clock.today,
    minute: clock.minute,
    dial: clock.dial(day),
    is_open: clock.is_open(day),
    is_lead: viewer.is_lead,
    settings: washer.settings_on(db, day),
    runs: worst_runs_first(planned, rows, if day == clock.today { clock.minute } else { 0 }),
    culprits: worst_culprits_first(planned, rows),
    leftovers: rows[..planned.leftovers.size].list(),
    rows: rows[planned.leftovers.size..].list(),
    unwashed: planned.unwashed.map(
      load => card(db, viewer, load, load.details.departs(clock, day), is_started: false)
    ),
    stranded: if day == clock.today { unwashed.before(db, viewer, day) } else { [] },
    totals: totals_of(planned.lineup.jobs),
    advice: if viewer.is_lead { advice.for_plan(db, viewer, planned) } else { none },
    undo: if viewer.is_lead { undo.offer(db, viewer, clock, day, planned) } else { none },
    overrun: overrun_into(day, db, viewer, clock),
  }
}

// The forecast doesn't allow for the day before's waiting loads, which is only right if this is
// none.
fn overrun_into(day: Date, db: State, viewer: Viewer, clock: WallClock) -> Int? {
  if day <= clock.today { return none }
  (day_before, setup) = (try day.plus_days(-1), washer.setup_on(db.setups, day))
  planned = plan.for_day(db, viewer, clock, day_before)
  change = DryerChange { minute: planned.midnight, dryers: setup.washer.dryers }
  waiting = planned.lineup.timings_with(change)[planned.started()..].list()
  dry_at = (try waiting.map(timing => timing.ready).max()) - planned.midnight
  if dry_at > plan.earliest_turn(clock, day, setup) { dry_at } else { none }
}

// What the day would come to if the washer were set up like this.
export query try_settings(
  staff: Staff,
  now: Now,
  db: State,
  day: Date,
  settings: Settings,
) -> Totals {
  clock = wall_clock.read(db, now)
  totals_of(plan.with_setup(db, access.lead(staff), clock, day, settings.as_setup()).lineup.jobs)
}

// When the last of some new loads would be ready, how much longer the washer would stall, and how
// many of them wouldn't go in before midnight.
pub data Estimate { ready: Int, spare: Int, extra_stall: Int, miss_midnight: Int, dial: Dial }

// It's none for a day that can't be booked.
export query try_loads(
  user: User,
  now: Now,
  db: State,
  details: LoadDetails,
  count: LoadCount,
) -> Estimate? {
  (viewer, clock, day) = (access.viewer(db, user), wall_clock.read(db, now), details.day)
  access.check_looks_after(db, viewer, details.hospital_id)
  if not clock.is_open(day) { return none }

  planned = plan.for_day(db, viewer, clock, day)
  load = plan.as_waiting(clock, day, details)
  tried = planned.lineup.with_waiting(planned.lineup.queue.loads + List.filled(count, load))
  added = tried.timings[planned.loads.size..]
  ready = added[count - 1].ready
  Estimate {
    ready,
    spare: load.departs - ready,
    extra_stall: added.sum(timing => timing.stall()),
    miss_midnight: tried.turns()[planned.loads.size..].count(it => it >= planned.midnight),
    dial: clock.dial(day),
  }
}

// The day's own loads.
pub fn rows_of(db: State, viewer: Viewer, planned: Plan) -> List<Row> {
  claim describe_the_day(result, planned, planned.lineup.timings)
  claim every i, row in result { row.number == i + 1 }

  all_rows(db, viewer, planned)[planned.leftovers.size..].list()
}

fn all_rows(db: State, viewer: Viewer, planned: Plan) -> List<Row> {
  claim result.size == planned.lineup.jobs.size
  claim every i, row in result {
    row.number == planned.number(i) and describes(row, planned, planned.lineup.timings, i)
  }

  spec goes_in_at = planned.lineup.turns()
  claim every i, row in result {
    row.misses_midnight == (i >= planned.started() and goes_in_at[i] >= planned.midnight)
  }

  timings = planned.lineup.timings
  goes_in = planned.lineup.turns()
  var rows = List<Row>()
  for i, timing in timings {
    job = planned.lineup.jobs[i]
    rows.push(Row {
      card: card(db, viewer, planned.loads[i], job.departs, is_started: i < planned.started()),
      number: planned.number(i),
      started_at: planned.started_at(i),
      timing,
      minutes_late: forecast.minutes_late(job, timing),
      is_slow: runs.is_slow(planned.lineup.jobs, timings, i),
      misses_midnight: i >= planned.started() and goes_in[i] >= planned.midnight,
      is_pinned: planned.is_pinned(i),
    })
  }

  rows
}

// Whether there's a row for each of the day's own loads, in order.
pub spec fn describe_the_day(rows: [Row], planned: Plan, timings: [Timing]) -> Bool {
  ahead = planned.leftovers.size
  ahead + rows.size == planned.lineup.jobs.size == timings.size
    and every i, row in rows { describes(row, planned, timings, ahead + i) }
}

// Whether the row shows the load at this place, with that load's own forecast.
spec fn describes(row: Row, planned: Plan, timings: [Timing], place: Int) -> Bool {
  require 0 <= place < min(planned.lineup.jobs.size, timings.size)

  job = planned.lineup.jobs[place]
  row.card.load == planned.loads[place]
    and row.timing == timings[place]
    and row.minutes_late == max(0, timings[place].ready - job.departs)
    and row.is_slow == runs.dries_too_slowly(planned.lineup.jobs, timings, place)
    and row.is_pinned == planned.pinned.has(planned.loads[place].id)
    and (row.started_at is none) == (place >= planned.started())
    and if planned.leftovers.size <= place < planned.started() { row.started_at == job.wash_from }
}

// Runs that are dry by `minute` go last, since nothing can be done about them.
fn worst_runs_first(planned: Plan, rows: [Row], minute: Int) -> List<Run> {
  found = runs.find(planned.lineup, rows.map(row => row.card.distributor_id))
  found.sorted_by(run => (run.places.all(place => rows[place].timing.ready <= minute), -run.stall))
}

fn worst_culprits_first(planned: Plan, rows: [Row]) -> List<Run> {
  found = runs.culprits(planned.lineup, rows.map(row => row.card.distributor_id))
  found.sorted_by(culprit => (-culprit.made_late.size, -culprit.stall))
}

// An earlier day's loads count in its figures, and not in this one's.
pub fn totals_of(jobs: [Job]) -> Totals {
  claim result.lateness == forecast.lateness(jobs)

  var timings = List<Timing>(), late_loads = 0
  for i, timing in forecast.forecast(jobs) {
    if jobs[i].origin is not :own { continue }
    timings.push(timing)
    if forecast.minutes_late(jobs[i], timing) > 0 { late_loads += 1 }
  }

  Totals {
    stalls: timings.count(timing => timing.stall() > 0),
    stalled: timings.sum(timing => timing.stall()),
    late_loads,
    lateness: forecast.lateness(jobs),
    last_ready: timings.map(timing => timing.ready).max(),
  }
}

pub fn card(db: State, viewer: Viewer, load: BookedLoad, departs: Int, is_started: Bool) -> Card {
  hospital = db.hospitals.get(load.details.hospital_id) else panic("a load's hospital exists")
  Card {
    load,
    hospital: hospital.name,
    distributor_id: hospital.distributor_id,
    distributor: account.name_of(db, hospital.distributor_id),
    color: color_of(db, hospital.distributor_id),
    is_sample: hospital.is_sample,
    is_mine: access.looks_after(viewer, hospital),
    departs,
    may_edit: access.load_refusal(viewer, hospital, is_started, :update) is none,
    may_remove: access.load_refusal(viewer, hospital, is_started, :remove) is none,
  }
}

// Distributors are numbered by their oldest hospitals, so each has the same color on every day.
fn color_of(db: State, distributor_id: Str) -> Int {
  var earlier = Set<Text>()
  for row in db.hospitals.all() {
    id = row.value().distributor_id
    if id == distributor_id { break }
    earlier.add(id)
  }

  earlier.size
}
