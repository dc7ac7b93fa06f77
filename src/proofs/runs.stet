// Shows that taking the loads in order sorts the suspects into whole runs.
part of runs

// Whether the groups hold just the suspects among the first `count` loads, sorted into their runs.
spec fn are_grouped(evidence: Evidence, groups: [List<Size>], count: Int) -> Bool {
  (every group in groups { is_chain(evidence, group) })
    and (every group in groups {
      every place in group { place < count }
    })
    and (every place in 0..count {
      if is_suspect(evidence.lineup, place) {
        any group in groups { group.has(place) }
      }
    })
    and are_apart(evidence, groups)
}

spec fn are_apart(evidence: Evidence, groups: [List<Size>]) -> Bool {
  every g in 0..groups.size {
    every h in 0..groups.size {
      g == h or every a in groups[g] {
        every b in groups[h] { a != b and not go_together(evidence, a, b) }
      }
    }
  }
}

proof fn is_whole(evidence: Evidence, groups: [List<Size>], g: Int) {
  require are_grouped(evidence, groups, evidence.distributors.size) and 0 <= g < groups.size

  claim is_run(evidence, groups[g])
}

proof fn begins_a_group(
  evidence: Evidence,
  before: [List<Size>],
  after: [List<Size>],
  place: Size,
) {
  require is_suspect(evidence.lineup, place)
  require are_grouped(evidence, before, place)
  require every group in before {
    every other in group { not go_together(evidence, other, place) }
  }

  require after.size == before.size + 1
    and after[..before.size] == before
    and after[before.size] == [place]

  claim are_grouped(evidence, after, place + 1)

  prove every g in 0..before.size { after[g] == before[g] }
  prove every group in after { is_chain(evidence, group) }
  prove after[before.size].has(place)
  prove are_apart(evidence, after)
}

proof fn joins_a_group(
  evidence: Evidence,
  before: [List<Size>],
  after: [List<Size>],
  place: Size,
  i: Int,
) {
  spec timings = evidence.lineup.timings
  spec distributors = evidence.distributors

  require is_suspect(evidence.lineup, place) and are_grouped(evidence, before, place)
  require 0 <= i < before.size and after.size == before.size and after[i] == before[i] + [place]
  require every g in 0..before.size { g == i or after[g] == before[g] }
  require any other in before[i] {
    distributors[other] == distributors[place] and timings[other].ready > timings[place].washed
  }

  claim are_grouped(evidence, after, place + 1)

  prove every other in 0..place { timings[other].washed < timings[place].washed } by {
    nobody_overtakes(evidence.lineup.jobs, timings, other, place)
  }

  met = before[i].find_where(
    other => distributors[other] == distributors[place]
      and timings[other].ready > timings[place].washed
  ) else never
  prove go_together(evidence, after[i][met], place)
  prove is_chain(evidence, before[i])
  prove is_chain(evidence, after[i])

  // A load from another group that this one met would have met that one too.
  prove every g in 0..before.size {
    g == i or every other in before[g] { not go_together(evidence, other, place) }
  }

  prove are_apart(evidence, after)
  prove every other in before[i] { after[i].has(other) }
  prove after[i].has(place)
}
