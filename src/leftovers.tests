import time { TimeOfDay }
import server/private_rows { Private }
import ./access { any_lead }
import ./laundry { monday, usual_washer }
import ./models/plant
import ./state { Load, Start }
import ./wall_clock

fn date(day: Int) -> Date { monday.plus_days(day) else never }

// A load goes in every 90 minutes and dries for at least 2 hours, so the plant is never empty.
fn busy_days(count: Int) -> (State, List<Job>) {
  var db = State {}, jobs = List<Job>()
  for day in 0..count {
    var order = Order {}
    for n in 0..16 {
      (load_id, minute, drying) = ("{day}-{n}", 80 + 90 * n, 120 + (day * 7 + n * 13) % 60)
      load = Load {
        linen: :towels,
        drying,
        truck_day: date(day),
        truck_time: TimeOfDay.of(12, 0, 0) else never,
      }

      db.loads.insert((date(day), load_id), Private("mercy", load))
      order.started.push(Start { load_id, minute, washer: usual_washer })
      jobs.push(Job { wash_from: day * 1440 + minute, washer: usual_washer, drying, departs: 0 })
    }

    db.orders.put(date(day), order)
  }

  (db, jobs)
}

// An older release saved none of them.
test "a day begins with the same loads, however many of the days' leftovers have been saved" {
  (unsaved, jobs) = busy_days(10)
  var db = copy unsaved
  saved_on: List<Int> = each([], [9], [3, 4, 10])
  for day in saved_on {
    save(edit db, any_lead(), wall_clock.read(db, date(day).start_of_day()))
    expect db.leftovers.size() == min(day + 1, 10)
  }

  seen = plant.watch(jobs, 4, []).map(exit => exit.timing)
  clock = wall_clock.read(db, date(12).start_of_day())
  for day in 0..12 {
    planned = plan.for_day(db, any_lead(), clock, date(day))
    expect planned.lineup.timings[..planned.leftovers.size].map(
      it => (it.dryer, day * 1440 + it.ready)
    )
      == seen[..min(16 * day, seen.size)]
        .filter(it => it.ready > day * 1440)
        .map(it => (it.dryer, it.ready))
  }
}
