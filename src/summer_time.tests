// The clocks change twice a year, but the washer and the dryers go by the time that really passes.
import test_tabs { css, role }
import time { Date }
import server/scenarios
import server/scenarios { wait }
import ./forecast { DryerChange, Job }
import ./laundry { column, open_laundry_at, usual_washer }
import ./loads
import ./loads { BookedLoad }
import ./main { play }
import ./models/plant
import ./models/plant { Few, Minutes }
import ./time_zone

with scenarios, test_tabs

// Berlin's clocks go from 02:00 to 03:00 on the first, and from 03:00 back to 02:00 on the second.
const spring = Date { year: 2027, month: 3, day: 28 }
const fall = Date { year: 2027, month: 10, day: 31 }

test "towels that are in the washer as the clocks go forward miss their truck" {
  (truck, leaves_at, verdict) =
    each(("03:30", "03:30", "28 min late"), ("02:30", "03:00", "58 min late"))
  play(() => {
    laundry = open_laundry_at("Europe/Berlin", "2027-03-28T01:50:00+01:00")
    laundry.start(laundry.ann.book(:towels, 36, truck, spring))
    tab = laundry.ann.client.open_tab("/")
    expect column(tab, "leaves") == ["03:22"] and column(tab, "ready") == ["03:58"]
    expect column(tab, "truck") == [leaves_at] and tab.texts(css(".verdict")) == [verdict]

    tab.click("My loads")
    expect tab.texts(css("tbody td"))[5..8] == ["03:58", leaves_at, verdict]
  })
}

test "towels that are started in each of the two hours that read alike are told apart" {
  play(() => {
    laundry = open_laundry_at("Europe/Berlin", "2027-10-31T02:50:00+02:00")
    laundry.start(laundry.ann.book(:towels, 36, "03:30", fall))
    tab = laundry.ann.client.open_tab("/")
    expect column(tab, "ready") == ["02:58"] and tab.texts(css(".verdict")) == ["On time"]

    wait(20m)
    laundry.start(laundry.ann.book(:towels, 36, "03:30", fall))
    tab.reload()
    expect tab.is_visible("Sunday, October 31, 2027 · 02:10 at the laundry")
    expect tab.texts(css(".load-name small")) == ["Ann · started 02:50", "Ann · started 02:10"]
    expect column(tab, "ready") == ["02:58", "03:18"]
  })
}

test "a truck in the hour that repeats is the first of the two" {
  play(() => {
    laundry = open_laundry_at("Europe/Berlin", "2027-10-31T02:10:00+02:00")
    laundry.start(laundry.ann.book(:towels, 36, "02:30", fall))
    tab = laundry.ann.client.open_tab("/")
    expect column(tab, "ready") == ["02:18"] and tab.texts(css(".verdict")) == ["48 min late"]

    wait(1h)
    booking = Server.loads.add(laundry.ann.details(:sheets, 8, "02:30", fall), 1)
    expect laundry.ann.client.send(booking) fails e
      and e.message == "That truck has left. It's 02:10 at the laundry."
  })
}

test "the chart and the form's estimate skip the hour that the clocks do" {
  play(() => {
    laundry = open_laundry_at("Europe/Berlin", "2027-03-28T01:10:00+01:00")
    laundry.set_up(spring, opens: "02:30")
    laundry.start(laundry.ann.book(:towels, 36, "03:30", spring))
    tab = laundry.bo.client.open_tab("/")
    expect tab.texts(css(".tick")) == ["01:40", "01:50", "03:00", "03:10", "03:20", "03:30"]
    expect tab.is_visible(role(:img, "Load 1: Towels for Mercy, dries 01:42–03:18"))

    tab.click("Add loads")
    tab.type("Truck leaves at", "03:30")
    expect tab.texts(css(".effect p")) == ["It would be ready at 03:40. 10 min late"]
  })
}

// Santiago's clocks go back from midnight to 23:00 on 3 April, and on from midnight on 5 September.
test "last night's loads are right when the clocks change at midnight" {
  (begins, ready) = each(
    ("2027-04-03T23:50:00-03:00", ["00:58 +1d", "00:58"]),
    ("2027-09-04T23:50:00-04:00", ["02:58 +1d", "02:58"]),
  )
  play(() => {
    laundry = open_laundry_at("America/Santiago", begins)
    day = Date.parse(begins[..10]) else never
    laundry.start(laundry.ann.book(:towels, 96, "23:59", day))
    wait(80m)
    (old_day, new_day) = (laundry.board(day), laundry.board(day.plus_days(1) else never))
    expect [
      old_day.dial.time(old_day.rows[0].timing.ready),
      new_day.dial.time(new_day.leftovers[0].timing.ready),
    ] == ready
  })
}

// Johannesburg's clock reads 03:10 as well, but 01:50 there was 80 minutes ago.
test "a zone that reads the same is only refused while it would misdate a started load" {
  play(() => {
    laundry = open_laundry_at("Europe/Berlin", "2027-03-28T01:50:00+01:00")
    laundry.start(laundry.ann.book(:towels, 36, "12:00", spring))
    wait(20m)
    setting = Server.time_zone.set("Africa/Johannesburg")
    expect laundry.lead.send(setting) fails e and e.message.contains("Try again in 48 min")

    wait(48m)
    laundry.start(laundry.ann.book(:towels, 36, "12:00", spring))
    laundry.lead.send(setting)
    expect column(laundry.ann.client.open_tab("/"), "ready")[1] == "05:06"
  })
}

// When a stopwatch that was started at midnight shows `at`, the clock's hands move by `by`. The
// scene begins 40 minutes before that.
table Night | zone: Str             | begins: Str                 | at: Int | by: Int {
  forward   | "Europe/Berlin"       | "2027-03-28T01:20:00+01:00" | 120     | 60
  back      | "Europe/Berlin"       | "2027-10-31T02:20:00+02:00" | 180     | -60
  half_back | "Australia/Lord_Howe" | "2027-04-04T01:20:00+11:00" | 120     | -30
}

fn Night.hands(self, stopwatch: Int) -> Int {
  if stopwatch < @at { stopwatch } else { stopwatch + @by }
}

// A truck leaves, and the washer opens, as soon as the hands have reached its time.
fn Night.reaches(self, hands: Int) -> Int {
  var stopwatch = 0
  while @hands(stopwatch) < hands { stopwatch += 1 }
  stopwatch
}

fn written(hands: Int) -> Text { "{(hands / 60).zero_pad(2)}:{(hands % 60).zero_pad(2)}" }

// Some loads are booked and some started. After a pause, the number of dryers may change.
data Round {
  booked: Few,
  drying: Minutes,
  truck_in: Minutes,
  started: Few,
  pause: Minutes,
  dryers: Few?,
}

type Rounds = List<Round> where 3 <= it.size <= 5

test "however the clocks change, the page shows what they'll read as the plant does each thing" (
  opens_after: Minutes,
  rounds: Rounds,
) {
  set_time_limit(2m)
  night = each(Night.all)
  play(() => {
    laundry = open_laundry_at(night.zone, night.begins)
    day = Date.parse(night.begins[..10]) else never
    opens = 80 + 4 * opens_after
    laundry.set_up(day, opens: written(opens))
    var now = night.at - 40, washer = usual_washer
    var jobs = List<Job>(), waiting = List<BookedLoad>(), changes = List<DryerChange>()
    for round in rounds {
      truck = max(night.hands(now), min(now, night.at)) + 3 * round.truck_in
      for _ in 0..round.booked {
        waiting.push(laundry.ann.book(:towels, round.drying, written(truck), day))
        jobs.push(Job { wash_from: 0, washer, drying: round.drying, departs: night.reaches(truck) })
      }

      for _ in 0..min(round.started, waiting.size) {
        jobs[jobs.size - waiting.size].wash_from = now
        laundry.start(waiting.remove(0))
      }

      wait(1m * round.pause)
      now += round.pause
      if round.dryers is some(dryers) and dryers != washer.dryers {
        laundry.set_up(day, dryers: dryers)
        washer.dryers = dryers
        changes.push(DryerChange { minute: now, dryers })
      }

      for edit job in jobs[jobs.size - waiting.size..] {
        job.wash_from = max(now, night.reaches(opens))
      }

      ready = plant.watch(jobs, 4, changes).map(exit => exit.timing.ready)
      expect laundry.board(day).rows.map(row => row.minutes_late)
        == List.filled_by(jobs.size, i => max(0, ready[i] - jobs[i].departs))

      tab = laundry.bo.client.open_tab("/")
      if tab.count(css(".unfold")) > 0 { tab.click(css(".unfold")) }
      expect column(tab, "ready") == ready.map(minute => written(night.hands(minute)))
      expect column(tab, "truck") == jobs.map(job => written(night.hands(job.departs)))
      tab.close()
    }
  })
}
