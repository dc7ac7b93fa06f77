// The helpers that tests share if they call the sums directly, with no server.
import ./blame { Evidence }
import ./forecast { DryerChange, DryerCount, Job, Washer }
import ./lineup { Lineup, Queue, Waiting, as_marked }
import ./models/plant { Day }

// Loads that all queue from minute 0, each as its drying time and its truck's departure. The wash
// takes 10 minutes, and a load can leave every 5.
pub fn queue(dryers: DryerCount, loads: [(Int, Int)]) -> List<Job> {
  washer = Washer { pace: 5, dryers, compartments: 2 }
  loads.map(((drying, departs)) => Job { wash_from: 0, washer, drying, departs })
}

// For tests in which no load is waiting.
pub fn all_started(jobs: [Job], changes: [DryerChange] = []) -> Lineup {
  Lineup(jobs.map(as_marked), changes, no_queue)
}

pub const no_queue = Queue {
  earliest_turn: 0,
  washer: Washer { pace: 5, dryers: 1, compartments: 2 },
}

// A generated day, as the server would line it up.
pub fn lineup_of(day: Day) -> Lineup {
  first = day.jobs.size - day.waiting
  next = day.jobs.get(first) else return all_started(day.jobs, day.changes)
  loads = day.jobs[first..].map(job => Waiting { drying: job.drying, departs: job.departs })
  queue = Queue { earliest_turn: next.wash_from, washer: next.washer, loads }
  Lineup(day.jobs[..first].map(as_marked), day.changes, queue)
}

pub fn evidence_of(day: Day) -> Evidence {
  Evidence { lineup: lineup_of(day), distributors: day.distributors }
}
