// A day's order and its forecast, as the page shows them.
import time { Date }
import server/backend { Now, User }
import ../share/dial { Dial }
import ./access
import ./blame { Evidence }
import ./culprits
import ./culprits { Culprit }
import ./overrun
import ./plan
import ./roles { Role }
import ./rows { Card, Row, all_rows, card }
import ./runs
import ./runs { Run }
import ./state { State }
import ./suggested_swap
import ./suggested_swap { SuggestedSwap }
import ./totals { Totals, totals_of }
import ./undo
import ./undo { Offer }
import ./unwashed
import ./unwashed { UnwashedDay }
import ./wall_clock
import ./washer
import ./washer { Settings }

// `today` and `minute` are the present at the laundry, and `dial` shows any minute of `day`.
// `leftovers` are earlier days' loads that run into it, and the places in `runs` and `culprits`
// count those first. A day that's over has its own `unwashed` loads, and today's board has the past
// week's `unwashed_days`. `overrun` is when the day before's waiting loads would all be dry, if
// this day's begin sooner.
pub data Board {
  day: Date,
  today: Date,
  minute: Int,
  dial: Dial,
  is_open: Bool,
  is_lead: Bool,
  settings: Settings,
  leftovers: List<Row>,
  rows: List<Row>,
  unwashed: List<Card>,
  unwashed_days: List<UnwashedDay>,
  totals: Totals,
  runs: List<Run>,
  culprits: List<Culprit>,
  swap: SuggestedSwap?,
  undo: Offer?,
  overrun: Int?,
}

// With no day, it's today at the laundry.
export query show(user: User, now: Now, db: State, chosen_day: Date?) -> Board {
  claim if succeeds and user.role < Role.lead.rank() { result.swap is none and result.undo is none }

  (viewer, clock) = (access.viewer(db, user), wall_clock.read(db, now))
  day = chosen_day else clock.today
  planned = plan.for_day(db, viewer, clock, day)
  rows = all_rows(db, viewer, planned)
  evidence = Evidence {
    lineup: planned.lineup,
    distributors: rows.map(row => row.card.distributor_id),
  }

  Board {
    day,
    today: clock.today,
    minute: clock.minute,
    dial: clock.dial(day),
    is_open: clock.is_open(day),
    is_lead: viewer.is_lead,
    settings: washer.settings_on(db, day),
    runs: worst_runs_first(evidence, if day == clock.today { clock.minute } else { 0 }),
    culprits: worst_culprits_first(evidence),
    leftovers: rows[..planned.leftovers.size].list(),
    rows: rows[planned.leftovers.size..].list(),
    unwashed: planned.unwashed.map(
      load => card(db, viewer, load, load.details.departs(clock, day), is_started: false)
    ),
    unwashed_days: if day == clock.today { unwashed.before(db, viewer, day) } else { [] },
    totals: totals_of(planned.lineup),
    swap: if viewer.is_lead { suggested_swap.for_plan(db, viewer, planned) } else { none },
    undo: if viewer.is_lead { undo.offer(db, clock, day, planned) } else { none },
    overrun: overrun.into(db, viewer, clock, day),
  }
}

// Runs that are dry by `minute` go last, since nothing can be done about them.
fn worst_runs_first(evidence: Evidence, minute: Int) -> List<Run> {
  timings = evidence.lineup.timings
  runs.find(evidence)
    .sorted_by(run => (run.places.all(place => timings[place].ready <= minute), -run.harm.stall))
}

fn worst_culprits_first(evidence: Evidence) -> List<Culprit> {
  culprits.find(evidence).sorted_by(it => (-it.harm.made_late.size, -it.harm.stall))
}
