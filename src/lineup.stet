// A day's loads in single file, first those that have been started and then those that wait, with
// their forecast. Only this module can make or change one, so that forecast is never out of date.
import ./dryer_changes
import ./forecast {
  DryerChange, DryingTime, Job, Timing, Washer, follows_the_rules, forecast, minutes_late,
}
import ./turns

// A load that has been started. Its turn to go in came no sooner than `earliest_turn`.
pub data Started { job: Job, earliest_turn: Int }

// One that was marked on this day, and not left by an earlier one.
pub fn as_marked(job: Job) -> Started { Started { job, earliest_turn: job.wash_from } }

pub data Waiting { drying: DryingTime, departs: Int }

// The waiting loads, which all go by one setup. None has its turn before `earliest_turn`.
pub data Queue { earliest_turn: Int, washer: Washer, loads: List<Waiting> = [] }

fn Queue.job(self, load: Waiting, wash_from: Int) -> Job {
  Job { wash_from, washer: @washer, drying: load.drying, departs: load.departs }
}

// `jobs` and `timings` are worked out from the rest, and have an item for each load.
pub type Lineup {
  pub readonly started: List<Started>,
  pub readonly changes: List<DryerChange>,
  pub readonly queue: Queue,
  pub readonly jobs: List<Job>,
  pub readonly timings: List<Timing>,
}
  claim @jobs.size == @started.size + @queue.loads.size and @timings.size == @jobs.size
  claim @timings == forecast(@jobs) and follows_the_rules(@jobs, @timings)
  // The started loads go by the changes of dryers.
  claim @jobs[..@started.size] == with_changes(@started, @changes)
  // The waiting ones go by the setup, and their washes count from the first one's turn.
  claim every i, load in @queue.loads {
    @jobs[@started.size + i] == @queue.job(
      load,
      next_turn(@started, @jobs[..@started.size], @queue.earliest_turn, @queue.washer),
    )
  }

pub fn Lineup.new(started: [Started], changes: [DryerChange], queue: Queue) -> Lineup {
  claim result.started == started and result.changes == changes and result.queue == queue

  line_up(started, changes, with_changes(started, changes), queue)
}

// The same started loads, with others waiting behind them. That doesn't change the next turn.
pub fn Lineup.with_waiting(self, loads: [Waiting]) -> Lineup {
  claim result.started == @started and result.changes == @changes
  claim result.queue == Queue { ..@queue, loads }

  known_turn = @jobs.get(@started.size)?.wash_from
  line_up(@started, @changes, @jobs[..@started.size], Queue { ..@queue, loads }, known_turn)
}

// The same loads, with other drying times. Other changes of dryers may then catch them in the
// washer, and the next load's turn may come at another minute.
pub fn Lineup.with_drying(self, drying: [DryingTime]) -> Lineup {
  require drying.size == @jobs.size
  claim differ_only_in_drying(result, self)
  claim every i, job in result.jobs { job.drying == drying[i] }

  started = List.filled_by(@started.size, i => Started {
    ..@started[i],
    job: Job { ..@started[i].job, drying: drying[i] },
  })

  loads = List.filled_by(@queue.loads.size, i => Waiting {
    ..@queue.loads[i],
    drying: drying[@started.size + i],
  })

  Lineup(started, @changes, Queue { ..@queue, loads })
}

// The forecast if the dryers were to change at a minute that's still to come. That's for every load
// that hasn't left the washer by then, even one whose turn comes later.
pub fn Lineup.timings_with(self, change: DryerChange) -> List<Timing> {
  var jobs = copy Lineup(@started, @changes + [change], @queue).jobs
  for place in @started.size..jobs.size {
    if @timings[place].leaves > change.minute { jobs[place].change = change }
  }

  forecast(jobs)
}

pub fn Lineup.minutes_late(self, place: Size) -> Int { minutes_late(@jobs[place], @timings[place]) }

// The minute at which each load's turn comes to go in.
pub fn Lineup.turns(self) -> List<Int> {
  claim result.size == @jobs.size

  earliest =
    @started.map(load => load.earliest_turn) + List.filled(@queue.loads.size, @queue.earliest_turn)
  turns.of(@jobs, @timings, earliest)
}

// Whether each load is a waiting one whose turn doesn't come before the day is over.
pub fn Lineup.misses_midnight(self, midnight: Int) -> List<Bool> {
  claim result.size == @jobs.size

  turn_of = @turns()
  List.filled_by(@jobs.size, place => place >= @started.size and turn_of[place] >= midnight)
}

fn with_changes(started: [Started], changes: [DryerChange]) -> List<Job> {
  dryer_changes.apply(started.map(load => load.job), changes)
}

// `ahead` are the started loads' jobs.
fn next_turn(started: [Started], ahead: [Job], since: Int, washer: Washer) -> Int {
  turns.next(ahead, started.map(load => load.earliest_turn), since, washer)
}

fn line_up(
  started: [Started],
  changes: [DryerChange],
  ahead: [Job],
  queue: Queue,
  known_turn: Int? = none,
) -> Lineup {
  proved require ahead.size == started.size and ahead == with_changes(started, changes)
  proved require if known_turn is some(turn) {
    turn == next_turn(started, ahead, queue.earliest_turn, queue.washer)
  }

  claim result.started == started and result.changes == changes and result.queue == queue

  var jobs = ahead.list()
  if not queue.loads.is_empty() {
    turn = known_turn else next_turn(started, ahead, queue.earliest_turn, queue.washer)
    jobs.extend(queue.loads.map(load => queue.job(load, turn)))
  }

  prove jobs[..started.size] == ahead
  Lineup { started, changes, queue, timings: forecast(jobs), jobs }
}

// They're worked out from the same things, but for the drying times.
pub spec fn differ_only_in_drying(one: Lineup, other: Lineup) -> Bool {
  one.started.size == other.started.size
    and one.jobs.size == other.jobs.size
    and one.changes == other.changes
    and one.queue == Queue { ..other.queue, loads: one.queue.loads }
    and (every i, load in one.started {
      load == Started {
        ..other.started[i],
        job: Job { ..other.started[i].job, drying: load.job.drying },
      }
    })
    and every i, load in one.queue.loads { load.departs == other.queue.loads[i].departs }
}

// However the dryers change, a started load takes one that's in service.
pub proof fn goes_by_its_changes(lineup: Lineup) {
  require dryer_changes.are_in_order(lineup.changes)

  spec in_washer = lineup.jobs[..lineup.started.size]
  claim if forecast(in_washer) returns timings {
    dryer_changes.go_by_the_dryers_in_service(in_washer, timings, lineup.changes)
  }
}
