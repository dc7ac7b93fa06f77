// Shows that taking the loads in order sorts the suspects into whole runs.
part of runs

// Whether the groups hold just the suspects among the first `count` loads, sorted into their runs.
spec fn are_grouped(
  jobs: [Job],
  timings: [Timing],
  distributors: [Text],
  groups: [List<Size>],
  count: Int,
) -> Bool {
  (every group in groups { is_chain(jobs, timings, distributors, group) })
    and (every group in groups {
      every place in group { place < count }
    })
    and (every place in 0..count {
      if is_suspect(jobs, timings, place) {
        any group in groups { group.has(place) }
      }
    })
    and are_apart(timings, distributors, groups)
}

spec fn are_apart(timings: [Timing], distributors: [Text], groups: [List<Size>]) -> Bool {
  every g in 0..groups.size {
    every h in 0..groups.size {
      g == h or every a in groups[g] {
        every b in groups[h] { a != b and not go_together(timings, distributors, a, b) }
      }
    }
  }
}

proof fn is_whole(
  jobs: [Job],
  timings: [Timing],
  distributors: [Text],
  groups: [List<Size>],
  g: Int,
) {
  require are_grouped(jobs, timings, distributors, groups, jobs.size) and 0 <= g < groups.size

  claim is_run(jobs, timings, distributors, groups[g])
}

proof fn begins_a_group(
  jobs: [Job],
  timings: [Timing],
  distributors: [Text],
  before: [List<Size>],
  after: [List<Size>],
  place: Size,
) {
  require timings.size == jobs.size == distributors.size and is_suspect(jobs, timings, place)
  require are_grouped(jobs, timings, distributors, before, place)
  require every group in before {
    every other in group { not go_together(timings, distributors, other, place) }
  }

  require after.size == before.size + 1
    and after[..before.size] == before
    and after[before.size] == [place]

  claim are_grouped(jobs, timings, distributors, after, place + 1)

  prove every g in 0..before.size { after[g] == before[g] }
  prove every group in after { is_chain(jobs, timings, distributors, group) }
  prove after[before.size].has(place)
  prove are_apart(timings, distributors, after)
}

proof fn joins_a_group(
  jobs: [Job],
  timings: [Timing],
  distributors: [Text],
  before: [List<Size>],
  after: [List<Size>],
  place: Size,
  i: Int,
) {
  require follows_the_rules(jobs, timings) and timings.size == jobs.size == distributors.size
  require is_suspect(jobs, timings, place)
    and are_grouped(jobs, timings, distributors, before, place)
  require 0 <= i < before.size and after.size == before.size and after[i] == before[i] + [place]
  require every g in 0..before.size { g == i or after[g] == before[g] }
  require any other in before[i] {
    distributors[other] == distributors[place] and timings[other].ready > timings[place].washed
  }

  claim are_grouped(jobs, timings, distributors, after, place + 1)

  prove every other in 0..place { timings[other].washed < timings[place].washed } by {
    nobody_overtakes(jobs, timings, other, place)
  }

  met = before[i].find_where(
    other => distributors[other] == distributors[place]
      and timings[other].ready > timings[place].washed
  ) else never
  prove go_together(timings, distributors, after[i][met], place)
  prove is_chain(jobs, timings, distributors, before[i])
  prove is_chain(jobs, timings, distributors, after[i])

  // A load from another group that this one met would have met that one too.
  prove every g in 0..before.size {
    g == i or every other in before[g] { not go_together(timings, distributors, other, place) }
  }

  prove are_apart(timings, distributors, after)
  prove every other in before[i] { after[i].has(other) }
  prove after[i].has(place)
}
