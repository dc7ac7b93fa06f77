// A slow model of a day on which the pace, the compartments and the dryers change, and generated
// days to run it on. It counts down each load's wash from the minute that it's given, and shares no
// sums with the forecast, or with the other model of the plant, in tunnel.tests.
import ../forecast { DryerChange, Job, Timing, Washer }

// `in_service` is how many dryers the load had to choose from.
pub data Exit { timing: Timing, in_service: Int }

// Runs the plant a minute at a time, as someone standing beside it would see it. `dryers` is how
// many were in service to begin with, so the number in each job is ignored.
pub fn watch(jobs: [Job], dryers: Int, changes: [DryerChange]) -> List<Exit> {
  var exits = List<Exit>(), in_service = dryers, drying_left = List.filled(12, 0)
  var washing_left = jobs.map(job => job.washer.pace * job.washer.compartments)
  var since_exit = 60, waited = 0, minute = 0
  while jobs.get(exits.size) is some(front) {
    is_at_end = washing_left[exits.size] == 0 and since_exit >= front.washer.pace

    // A load that can leave at the very minute of a change gets out ahead of it.
    next = changes.first_where(change => change.minute == minute)?.dryers else in_service
    if not drying_left[..in_service].has(0) { in_service = next }
    free = drying_left[..in_service].find(0)
    if is_at_end and free is some(dryer) {
      drying_left[dryer] = front.drying
      timing = Timing {
        washed: minute - waited,
        leaves: minute,
        dryer,
        ready: minute + front.drying,
      }

      exits.push(Exit { timing, in_service })
      since_exit = 0
    }

    is_stalled = is_at_end and free is none
    if not is_stalled {
      since_exit += 1
      for i, job in jobs {
        if job.wash_from <= minute { washing_left[i] = max(0, washing_left[i] - 1) }
      }
    }

    waited = if is_stalled { waited + 1 } else { 0 }
    for edit left in drying_left { left = max(0, left - 1) }
    in_service = next
    minute += 1
  }

  exits
}

// Watches the washer's mouth, and returns the minute at which the last of the loads goes in. Each
// waits for the washer to be moving, the one in front to have moved on, and a compartment.
pub fn last_turn(jobs: [Job], dryers: Int, changes: [DryerChange]) -> Int {
  exits = watch(jobs, dryers, changes).map(exit => exit.timing)
  var gone_in = 0, gone_out = 0, blocked_for = 0, minute = jobs[0].wash_from
  loop {
    while gone_out < gone_in and exits[gone_out].leaves <= minute { gone_out += 1 }
    is_stalled = gone_out < gone_in and exits[gone_out].washed <= minute
    next = jobs[gone_in]
    has_room = blocked_for == 0 and gone_in - gone_out < next.washer.compartments
    if not is_stalled and has_room and next.wash_from <= minute {
      (gone_in, blocked_for) = (gone_in + 1, next.washer.pace)
      if gone_in == jobs.size { return minute }
    }

    if not is_stalled { blocked_for = max(0, blocked_for - 1) }
    minute += 1
  }
}

// These ranges are small, so that most days have stalls, ties and changes that come during both.
pub type Few = Int where 1 <= it <= 4
pub type Minutes = Int where 1 <= it <= 30
pub type Person = ann | bo | cy

pub data Batch { whose: Person, count: Few, drying: Minutes, truck_in: Minutes }

// Some loads are started. After `pause` minutes, the shift lead may change the setup.
pub data Stretch { batch: Batch, pause: Minutes?, pace: Few?, compartments: Few?, dryers: Few? }

// `jobs` are as they went in, but for the last few, which are `waiting`. `dryers` is the number
// that the day began with.
pub data Day {
  dryers: Int = 2,
  jobs: List<Job> = [],
  distributors: List<Text> = [],
  changes: List<DryerChange> = [],
  waiting: Size = 0,
}

// The first waiting load is started as its turn comes, and the others follow it.
pub fn Day.watch(self) -> List<Exit> {
  var jobs = copy @jobs
  if @waiting > 0 {
    first = jobs.size - @waiting
    turn = last_turn(jobs[..first + 1], @dryers, @changes)
    for edit job in jobs[first..] { job.wash_from = turn }
  }

  watch(jobs, @dryers, @changes)
}

pub fn day_of(stretches: [Stretch]) -> Day {
  var day = Day {}, washer = Washer { pace: 2, dryers: 2, compartments: 2 }, minute = 0
  for Stretch { batch, pause, pace, compartments, dryers } in stretches {
    for _ in 0..batch.count {
      departs = minute + 4 * batch.truck_in
      day.jobs.push(Job { wash_from: minute, washer, drying: batch.drying, departs })
      day.distributors.push(batch.whose.name)
    }

    minute += pause else 0
    washer.pace = pace else washer.pace
    washer.compartments = compartments else washer.compartments
    if dryers is some(count) {
      washer.dryers = count
      day.changes.retain(change => change.minute != minute)
      day.changes.push(DryerChange { minute, dryers: count })
    }
  }

  day
}
