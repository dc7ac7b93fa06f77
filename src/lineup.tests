import ./sums { no_queue, queue }

// With one dryer, the second load stalls the washer from 15 to 40, and the fourth's turn only comes
// at 40.
fn three_started_and_one_waiting() -> Lineup {
  started = queue(1, [(30, 0), (5, 0), (5, 0)]).map(as_marked)
  Lineup(started, [], Queue { ..no_queue, loads: [Waiting { drying: 5, departs: 0 }] })
}

test "a waiting load's wash counts from its turn, which follows the started loads' drying times" {
  slow = three_started_and_one_waiting()
  expect slow.turns() == [0, 5, 10, 40] and slow.jobs[3].wash_from == 40
  quick = slow.with_drying([5, 5, 5, 5])
  expect quick.turns() == [0, 5, 10, 15] and quick.jobs[3].wash_from == 15
}

test "a change of dryers that's still to come is also for a load whose turn comes after it" {
  waiting = List.filled(2, Waiting { drying: 30, departs: 0 })
  line = Lineup([], [], Queue { ..no_queue, earliest_turn: 20, loads: waiting })
  expect line.timings.map(timing => timing.leaves) == [30, 60]
  expect line.timings_with(DryerChange { minute: 10, dryers: 2 }).map(timing => timing.leaves)
    == [30, 35]
}
