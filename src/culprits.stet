// Runs can do harm between them that none does by itself, so this measures all of each
// distributor's slow loads together.
import ./blame {
  Evidence, Harm, harm_of, is_anothers, is_true_harm, lists_just, quicker_day, stalled,
}
import ./slow_loads { dries_too_slowly, is_slow }

// `whose` is the distributor's id, and `slow_loads` are the places of all of theirs.
pub data Culprit { whose: Text, slow_loads: List<Size>, harm: Harm }

// It leaves out a distributor who adds no stall and makes nobody late.
pub fn find(evidence: Evidence) -> List<Culprit> {
  claim every culprit in result { is_to_blame(evidence, culprit) }

  // Whoever adds to the stall, or makes someone else's load miss its truck, is named.
  claim every whose in evidence.distributors { is_named_or_blameless(evidence, result, whose) }

  var found = List<Culprit>()
  for done, whose in evidence.distributors {
    invariant every culprit in found { is_to_blame(evidence, culprit) }
    invariant every earlier in evidence.distributors[..done] {
      is_named_or_blameless(evidence, found, earlier)
    }

    if evidence.distributors[..done].has(whose) { continue }
    slow_loads = slow_loads_of(evidence, whose)
    if slow_loads.is_empty() { continue }
    harm = harm_of(evidence, whose, slow_loads)
    if harm.stall > 0 or not harm.made_late.is_empty() {
      found.push(Culprit { whose, slow_loads, harm })
    }
  }

  found
}

fn slow_loads_of(evidence: Evidence, whose: Text) -> List<Size> {
  claim are_all_the_slow_loads(evidence, whose, result)

  var places = List<Size>()
  for place, distributor in evidence.distributors {
    if distributor == whose and is_slow(evidence.lineup, place) { places.push(place) }
  }

  places
}

// ## What's proved of the culprits

// It has all of one distributor's slow loads, which do harm, and its figures are right.
spec fn is_to_blame(evidence: Evidence, culprit: Culprit) -> Bool {
  culprit.slow_loads.size > 0
    and are_all_the_slow_loads(evidence, culprit.whose, culprit.slow_loads)
    and (culprit.harm.stall > 0 or culprit.harm.made_late.size > 0)
    and is_true_harm(evidence, culprit.whose, culprit.slow_loads, culprit.harm)
}

spec fn is_named_or_blameless(evidence: Evidence, named: [Culprit], whose: Text) -> Bool {
  (any culprit in named { culprit.whose == whose })
    or any places: List<Size> { is_blameless(evidence, whose, places) }
}

// They have no slow loads. Or else, if all of those dried just fast enough, the washer would stall
// as long, and everyone else's late loads would still be late.
spec fn is_blameless(evidence: Evidence, whose: Text, places: [Size]) -> Bool {
  real = evidence.lineup
  are_all_the_slow_loads(evidence, whose, places)
    and if places.size > 0 and quicker_day(real, places) returns ideal {
      stalled(real, ideal.timings) >= stalled(real, real.timings) and every i, job in real.jobs {
        if is_anothers(evidence, i, whose) and real.timings[i].ready > job.departs {
          ideal.timings[i].ready > job.departs
        }
      }
    }
}

spec fn are_all_the_slow_loads(evidence: Evidence, whose: Text, places: [Size]) -> Bool {
  lists_just(
    places,
    evidence.distributors.size,
    place => evidence.distributors[place] == whose and dries_too_slowly(evidence.lineup, place),
  )
}
