import ./models/blaming { drying_to_keep_up, stalled_minutes }
import ./models/plant
import ./models/plant { Day, Person, Stretch }
import ./sums { evidence_of }

// Ann's loads suit the setup that they go in with, and the others dry in a minute. So a stall can
// only come of hers and a later change, however it's decided which loads are slow.
test "whoever fills the dryers is named, though the pace changes or the dryers are cut" (
  stretches: List<Stretch>,
  is_pace_steady: Bool,
) {
  var day = plant.day_of(stretches[..min(stretches.size, 12)].map(stretch => Stretch {
    ..stretch,
    pace: if is_pace_steady { none } else { stretch.pace },
    dryers: if is_pace_steady and stretch.dryers == 1 { stretch.dryers } else { none },
  }))

  for i, whose in day.distributors {
    washer = day.jobs[i].washer
    day.jobs[i].drying = if whose == "ann" { washer.pace * washer.dryers } else { 1 }
  }

  named = find(evidence_of(day))
  has_stall = not stalled_minutes(day.watch()).is_empty()
  expect named.any(culprit => culprit.whose == "ann") == has_stall
}

// This knows nothing of how loads are sorted into runs.
test "someone whose slow loads make another's miss its truck is always named for that" (
  stretches: List<Stretch>,
) {
  day = plant.day_of(stretches[..min(stretches.size, 12)])
  named = find(evidence_of(day))
  for whose in Person.all {
    theirs = named.filter(culprit => culprit.whose == whose.name)
    made_late = made_late_by(whose.name, day)
    expect made_late.is_empty() or theirs.any(culprit => culprit.harm.made_late == made_late)
  }
}

// Other people's late loads that would be on time if all of this distributor's were fast enough.
fn made_late_by(whose: Str, day: Day) -> List<Size> {
  seen = day.watch()
  places = List.filled_by(seen.size, place => Size(place))
  var quicker = copy day.jobs
  for place in places.filter(place => day.distributors[place] == whose) {
    quicker[place].drying = min(quicker[place].drying, drying_to_keep_up(day, seen, place))
  }

  ideal = Day { ..day, jobs: quicker }.watch()
  places.filter(place => {
    day.distributors[place] != whose
      and ideal[place].timing.ready <= day.jobs[place].departs < seen[place].timing.ready
  })
}
