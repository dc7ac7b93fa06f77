// A distributor's own loads, across the days.
import time { Date }
import server/backend { Now, User }
import ../share/dial { Dial }
import ./access
import ./board
import ./board { Card }
import ./plan
import ./state { State }
import ./wall_clock

const days_back = 7

pub type Stage = waiting | started | dry | not_washed

// A load that wasn't washed has no place in the order, and is never ready.
pub data MyLoad { card: Card, dial: Dial, stage: Stage, number: Int? = none, ready: Int? = none }

pub data MyLoads { today: Date, loads: List<MyLoad> }

// Lists today's loads and later ones, after any from the past week that aren't dry yet.
export query list(user: User, now: Now, db: State) -> MyLoads {
  (viewer, clock) = (access.viewer(db, user), wall_clock.read(db, now))
  var found = List<MyLoad>()
  for day in db.orders.all().from(clock.today.plus_days(-days_back) else clock.today).keys() {
    (planned, dial) = (plan.for_day(db, viewer, clock, day), clock.dial(day))
    for load in planned.unwashed {
      found.push(MyLoad {
        card: board.card(db, viewer, load, load.details.departs(clock), is_started: false),
        dial,
        stage: :not_washed,
      })
    }

    for row in board.rows_of(db, viewer, planned) {
      ready = row.timing.ready
      is_dry = ready <= clock.minute_of(day)
      if is_dry and day < clock.today { continue }
      stage = stage_of(row.started_at is not none, is_dry)
      found.push(MyLoad { card: row.card, dial, stage, number: row.number, ready })
    }
  }

  MyLoads { today: clock.today, loads: found.filter(load => load.card.is_mine) }
}

table stage_of(is_started: Bool, is_dry: Bool) -> Stage {
  false | _     => :waiting
  true  | false => :started
  true  | true  => :dry
}
