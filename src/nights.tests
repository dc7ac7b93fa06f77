// Plays generated nights on the real server, and compares every day's board with one plant that
// runs straight through them. The plant's minutes count from Monday's start.
import time { Date }
import server/scenarios
import server/scenarios { wait }
import ./forecast { DryerChange, Job, Timing }
import ./laundry { Laundry, monday, open_laundry, usual_washer }
import ./loads { BookedLoad }
import ./main { play }
import ./models/plant
import ./models/plant { Few, Minutes }
import ./my_loads
import ./rows { Row }
import ./what_if

with scenarios

// Enough loads that dry very slowly keep the plant busy for days.
type Step =
  | start(count: Few, drying: Minutes, is_very_slow: Bool)
  | pause(Minutes)
  | until_midnight(early_by: Minutes?)
  | set_dryers(Few)
  | set_dryers_for_tomorrow(Few)

type Steps = List<Step> where 10 <= it.size <= 15

// `jobs` and `loads` are those that have been started.
data Logbook {
  minute: Int = 540,
  dryers: Int = 4,
  dryers_tomorrow: Int? = none,
  jobs: List<Job> = [],
  loads: List<BookedLoad> = [],
  changes: List<DryerChange> = [],
}

fn date(day: Int) -> Date { monday.plus_days(day) else never }

fn Logbook.today(self) -> Int { @minute / 1440 }

fn job(wash_from: Int, drying: Int) -> Job {
  Job { wash_from, washer: usual_washer, drying, departs: 0 }
}

fn Logbook.change_dryers(edit self, minute: Int, dryers: Int) {
  @dryers = dryers
  @changes.retain(change => change.minute != minute)
  @changes.push(DryerChange { minute, dryers })
}

// It's never for more than a day.
fn Logbook.pass(edit self, length: Int) {
  midnight = (@today() + 1) * 1440
  @minute += length
  if @minute >= midnight and @dryers_tomorrow.take() is some(dryers) {
    @change_dryers(midnight, dryers)
  }
}

fn Logbook.timings(self) -> List<Timing> {
  plant.watch(@jobs, 4, @changes).map(exit => exit.timing)
}

fn pause(edit log: Logbook, length: Int) {
  wait(1m * length)
  log.pass(length)
}

fn take_step(laundry: Laundry, edit log: Logbook, step: Step) {
  today = date(log.today())
  match step {
    :start(count, drying, is_very_slow) => for _ in 0..if is_very_slow {
      3 * count
    } else {
      count
    } {
      length = if is_very_slow { 150 + drying } else { 2 * drying }
      laundry.ann.book_for_tomorrows_truck(:towels, length, "12:00", day: today)
      load = laundry.order(today).last() else never
      laundry.start(load)
      log.jobs.push(job(log.minute, length))
      log.loads.push(load)
    }
    :pause(length) => pause(edit log, length)
    :until_midnight(early_by) =>
      pause(edit log, max(0, 1440 - log.minute % 1440 - (early_by else 0)))
    :set_dryers(dryers) => {
      laundry.set_up(today, dryers: dryers)
      if dryers != log.dryers { log.change_dryers(log.minute, dryers) }
    }
    :set_dryers_for_tomorrow(dryers) => {
      laundry.set_up(date(log.today() + 1), dryers: dryers)
      log.dryers_tomorrow = dryers
    }
  }
}

fn as_in_plant(row: Row, day: Int) -> Timing {
  (Timing { washed, leaves, dryer, ready }, begins) = (row.timing, day * 1440)
  Timing { washed: begins + washed, leaves: begins + leaves, dryer, ready: begins + ready }
}

fn check_pages(laundry: Laundry, log: Logbook) {
  timings = log.timings()
  places = List.filled_by(timings.size, place => place)
  for day in 0..=log.today() {
    shown = laundry.board(date(day))
    own = places
      .filter(place => log.loads[place].details.day == date(day))
      .map(place => timings[place])
    expect shown.rows.map(row => as_in_plant(row, day)) == own
    expect shown.totals.stalled == own.sum(timing => timing.leaves - timing.washed)
    expect shown.totals.lateness == own.sum(timing => max(0, timing.ready - day * 1440 - 2160))
    expect shown.overrun is none

    // A wait that was over when the day began isn't shown, so it may be forgotten.
    left = places.filter(
      place => log.loads[place].details.day < date(day) and timings[place].ready > day * 1440
    )
    expect shown.leftovers.map(row => row.card.load) == left.map(place => log.loads[place])
    for i, row in shown.leftovers {
      real = timings[left[i]]
      is_forgotten = real.leaves <= day * 1440 and row.timing.stall() == 0
      washed = if is_forgotten { real.leaves } else { real.washed }
      expect as_in_plant(row, day) == Timing { ..real, washed }
      expect row.started_at == log.jobs[left[i]].wash_from - day * 1440
    }
  }

  listed = places.filter(place => {
    timings[place].ready > log.minute or log.loads[place].details.day == date(log.today())
  })

  expect laundry.ann.client.send(Server.my_loads.list()).loads.map(mine => {
    (mine.card.load, mine.ready.map(ready => mine.dial.moment(ready)))
  })
    == listed.map(
      place => (log.loads[place], some(monday.start_of_day() + 1m * timings[place].ready))
    )

  // One more load would go in when the washer opens tomorrow, at 06:00.
  var later = copy log
  later.pass(1440)
  later.jobs.push(job(later.today() * 1440 + 360, 8))
  sheets = laundry.ann.details(:sheets, 8, "12:00", date(later.today()))
  expect laundry.ann.client.send(Server.what_if.try_loads(sheets, 1))?.ready
    == later.timings().last().map(timing => timing.ready - later.today() * 1440)
}

test "through any nights, every page shows what the plant does" (steps: Steps) {
  set_time_limit(2m)
  play(() => {
    laundry = open_laundry()
    var log = Logbook {}
    take_step(laundry, edit log, :until_midnight(20))
    for step in steps {
      take_step(laundry, edit log, step)
      check_pages(laundry, log)
    }
  })
}
