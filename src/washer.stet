// How the washer is set up on each day.
import calls { Edit }
import time { Date, TimeOfDay }
import server/backend { Now, Staff }
import server/store
import ./dryer_changes
import ./forecast { Compartments, DryerChange, DryerCount, Pace, Washer }
import ./state { DryerChangeTable, Reading, Setup, State }
import ./wall_clock
import ./wall_clock { WallClock }

const first_setup = Setup {
  opens: TimeOfDay { hour: 6, minute: 0, second: 0, ms: 0 },
  washer: Washer { pace: 4, dryers: 4, compartments: 8 },
}

pub data Settings { pace: Pace, dryers: DryerCount, opens: TimeOfDay, compartments: Compartments }

// A day that has no setup of its own keeps the one from the day before.
pub fn setup_on(setups: store.Table<Date, Setup>, day: Date) -> Setup {
  setups.all().through(day).reversed().limit(1).values().first() else first_setup
}

// A day's own number of dryers counts as a change at its midnight.
pub fn changes_on(
  setups: store.Table<Date, Setup>,
  table: DryerChangeTable,
  clock: WallClock,
  day: Date,
) -> List<DryerChange> {
  claim dryer_changes.are_in_order(result)

  rows = table.all().under(day).to_list()
  if rows.is_empty() {
    return [DryerChange { minute: 0, dryers: setup_on(setups, day).washer.dryers }]
  }

  saved = rows.map((((_, reading), dryers)) => DryerChange {
    minute: clock.reaches(day, reading),
    dryers,
  })

  var changes = List<DryerChange>()
  for change in saved.sorted_by(change => change.minute) { dryer_changes.add(edit changes, change) }
  changes
}

pub fn settings_on(db: State, day: Date) -> Settings {
  setup = setup_on(db.setups, day)
  Washer { pace, dryers, compartments } = setup.washer
  Settings { pace, dryers, opens: setup.opens, compartments }
}

pub fn Settings.as_setup(self) -> Setup {
  Setup {
    opens: @opens,
    washer: Washer { pace: @pace, dryers: @dryers, compartments: @compartments },
  }
}

export mutation set_up(
  _: Staff,
  now: Now,
  edit db: State,
  day: Date,
  change: Edit<Settings>,
) -> Settings {
  (clock, saved) = (wall_clock.read(db, now), settings_on(db, day))
  clock.check_is_open(day)
  settings = change.over(saved)
  if day == clock.today and settings.dryers != saved.dryers {
    // The setup is about to forget the number that last night's loads have gone by since midnight.
    if db.dryer_changes.count_under(day) == 0 {
      db.dryer_changes.put((day, Reading { minute: 0 }), saved.dryers)
    }

    // If the clock has been put back, an older change could otherwise come after this one.
    for key in db.dryer_changes.all().under(day).keys() {
      if clock.reaches(day, key.1) >= clock.minute { db.dryer_changes.remove(key) }
    }

    db.dryer_changes.put((day, clock.reading), settings.dryers)
  }

  db.setups.put(day, settings.as_setup())
  settings
}
