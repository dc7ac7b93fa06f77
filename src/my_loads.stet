// A distributor's own loads, across the days.
import time { Date }
import server/backend { Now, User }
import ../share/dial { Dial }
import ./access
import ./leftovers
import ./plan
import ./rows { Card, card, own_rows }
import ./state { State }
import ./unwashed { days_back }
import ./wall_clock

pub type Stage = waiting | started | dry | unwashed

// A load that wasn't washed has no place in the order, and is never ready.
pub data MyLoad {
  card: Card,
  dial: Dial,
  stage: Stage,
  number: Int? = none,
  ready: Int? = none,
  misses_midnight: Bool = false,
}

pub data MyLoads { today: Date, loads: List<MyLoad> }

// Lists today's loads and later ones, after any that aren't dry yet or weren't washed this past
// week.
export query list(user: User, now: Now, db: State) -> MyLoads {
  (viewer, clock) = (access.viewer(db, user), wall_clock.read(db, now))
  var found = List<MyLoad>()
  week_ago = clock.today.plus_days(-days_back) else clock.today
  oldest = leftovers.on(db, viewer, clock, clock.today).first()?.day else week_ago
  for day in db.orders.all().from(if oldest < week_ago { oldest } else { week_ago }).keys() {
    (planned, dial) = (plan.for_day(db, viewer, clock, day), clock.dial(day))
    for load in planned.unwashed {
      if day < week_ago { break }
      found.push(MyLoad {
        card: card(db, viewer, load, load.details.departs(clock, day), is_started: false),
        dial,
        stage: :unwashed,
      })
    }

    for row in own_rows(db, viewer, planned) {
      ready = row.timing.ready
      is_dry = ready <= clock.minute_of(day)
      if is_dry and day < clock.today { continue }
      stage = stage_of(row.started_at is not none, is_dry)
      found.push(MyLoad {
        card: row.card,
        dial,
        stage,
        number: row.number,
        ready,
        misses_midnight: row.misses_midnight,
      })
    }
  }

  MyLoads { today: clock.today, loads: found.filter(load => load.card.is_mine) }
}

table stage_of(is_started: Bool, is_dry: Bool) -> Stage {
  false | _     => :waiting
  true  | false => :started
  true  | true  => :dry
}
