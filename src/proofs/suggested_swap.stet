// Proves what happens when a shift lead follows the suggested swap. Nothing calls this code.
part of suggested_swap

// If the day and the minute are still the same, the swap is accepted, and the board then has the
// rows and totals that were previewed, with less lateness than before.
pub fn following_gives_what_was_previewed(
  staff: Staff,
  now: Now,
  edit db: State,
  day: Date,
) -> ProofOnly<Bool> {
  // `State.invariants` checks this on every change.
  proved require lists_no_load_twice(db.order_on(day))
  claim succeeds and result

  (viewer, clock) = (access.lead(staff), wall_clock.read(db, now))
  if not clock.is_open(day) { return proof_only(true) }
  before = plan.for_day(db, viewer, clock, day)
  suggested = for_plan(db, viewer, before) else return proof_only(true)
  swaps.Swap { first, second } =
    swaps.best(before.lineup.jobs, before.started(), before.pinned_places()) else never
  prove lateness(swapped(before.lineup.jobs, first, second)) < lateness(before.lineup.jobs)
  spec earlier = db
  spec was = db.order_on(day)
  prove day >= clock.today and suggested.pair.first.details.day == day
  prove still_helps(before, suggested.pair)
  follow(staff, now, edit db, Seen.of(suggested.pair))
  proof trades_these_places(earlier, db, before, suggested.pair, first, second)
  prove identical(db.dryer_changes, earlier.dryer_changes) and identical(db.setups, earlier.setups)
  proof leftovers.ignore_the_days_own_order(earlier, db, viewer, clock, day)
  after = plan.for_day(db, viewer, clock, day)
  prove after.leftovers == before.leftovers
  proof swaps_the_loads(
    before,
    after,
    was,
    db.order_on(day),
    db.loads,
    viewer,
    clock,
    day,
    first,
    second,
  )
  prove after.lineup.changes == before.lineup.changes
  prove after.lineup.started == before.lineup.started
  proof swaps_the_jobs(before, after, db.loads, viewer, clock, day, first, second)
  previewed = with_swap(before, first, second)
  prove after.lineup == previewed.lineup and after.loads == previewed.loads
  (rows, totals) = (own_rows(db, viewer, after), totals_of(after.lineup))
  gain = lateness(before.lineup.jobs) - lateness(after.lineup.jobs)
  prove gain > 0
  prove totals == suggested.effect.after
  proof describe_the_same(rows, after, suggested.rows, previewed)
  proof_only(totals == suggested.effect.after and gain > 0 and show_the_same(rows, suggested.rows))
}

// Two waiting loads have traded places, and all else is the same.
spec fn is_swapped(lineup: Lineup, was: Lineup, first: Int, second: Int) -> Bool {
  count = was.started.size
  count <= first < second < was.jobs.size
    and lineup.started == was.started
    and lineup.changes == was.changes
    and lineup.queue == Queue { ..was.queue, loads: lineup.queue.loads }
    and lineup.queue.loads == was.queue.loads.swapped(first - count, second - count)
    and lineup.jobs == was.jobs.swapped(first, second)
}

// A previewed row still has its old number.
spec fn show_the_same(rows: [Row], previewed: [Row]) -> Bool {
  rows.size == previewed.size and every i, row in rows {
    row.card.load == previewed[i].card.load
      and row.timing == previewed[i].timing
      and row.minutes_late == previewed[i].minutes_late
  }
}

proof fn describe_the_same(rows: [Row], plan: Plan, others: [Row], other: Plan) {
  require plan.lineup.jobs == other.lineup.jobs
    and plan.loads == other.loads
    and plan.leftovers == other.leftovers
  require describe_the_day(rows, plan)
  require describe_the_day(others, other)

  claim show_the_same(rows, others)
}

proof fn trades_these_places(
  earlier: State,
  later: State,
  planned: Plan,
  pair: Pair,
  first: Int,
  second: Int,
) {
  spec was = earlier.order_on(pair.first.details.day)

  require trades_places(earlier, later, pair) and lists_no_load_twice(was)
  require plan.lays_out(planned, was, is_over: false)
    and planned.started() <= first < second < planned.loads.size
  require pair == Pair { first: planned.loads[first], second: planned.loads[second] }

  claim later.order_on(pair.first.details.day).waiting
    == was.waiting.swapped(first - planned.started(), second - planned.started())

  prove pair.first.id == was.waiting[first - planned.started()]
    and pair.second.id == was.waiting[second - planned.started()]
}

proof fn swaps_the_loads(
  before: Plan,
  after: Plan,
  was: Order,
  is_now: Order,
  table: LoadTable,
  viewer: Viewer,
  clock: WallClock,
  day: Date,
  first: Int,
  second: Int,
) {
  require plan.lays_out(before, was, is_over: false)
    and plan.has_loads_as_saved(before, table, viewer, clock, day)
  require plan.lays_out(after, is_now, is_over: false)
    and plan.has_loads_as_saved(after, table, viewer, clock, day)
  require before.started() <= first < second < before.loads.size and is_now.started == was.started
  require after.leftovers == before.leftovers
  require is_now.waiting == was.waiting.swapped(first - before.started(), second - before.started())

  claim after.started() == before.started() and after.loads == before.loads.swapped(first, second)
  claim after.loads[..after.started()] == before.loads[..before.started()]

  prove after.loads.size == before.loads.size
  prove every i in 0..before.leftovers.size { after.loads[i].id == before.loads[i].id }
  prove every i in before.leftovers.size..before.started() {
    before.loads[i].id == was.started[i - before.leftovers.size].load_id
      and after.loads[i].id == was.started[i - before.leftovers.size].load_id
  }

  prove every i in before.started()..before.loads.size {
    before.loads[i].id == was.waiting[i - before.started()]
      and after.loads[i].id == is_now.waiting[i - before.started()]
  }

  prove every i, load in after.loads { load.id == before.loads.swapped(first, second)[i].id }
}

proof fn swaps_the_jobs(
  before: Plan,
  after: Plan,
  table: LoadTable,
  viewer: Viewer,
  clock: WallClock,
  day: Date,
  first: Int,
  second: Int,
) {
  require plan.has_loads_as_saved(before, table, viewer, clock, day)
  require plan.has_loads_as_saved(after, table, viewer, clock, day)
  require before.started() <= first < second < before.loads.size
    and after.started() == before.started()
  require after.loads == before.loads.swapped(first, second)
  require after.lineup.started == before.lineup.started
    and after.lineup.changes == before.lineup.changes
  require after.lineup.queue == Queue { ..before.lineup.queue, loads: after.lineup.queue.loads }

  claim is_swapped(after.lineup, before.lineup, first, second)

  prove every i in 0..before.started() { after.lineup.jobs[i] == before.lineup.jobs[i] }
}
