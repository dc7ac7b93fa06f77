// Each day has an order of its own, but the washer and the dryers don't stop at midnight.
import calls { Seen }
import test_tabs { css }
import server/scenarios
import server/scenarios { wait }
import ./forecast { Job, Washer }
import ./laundry { Laundry, monday, open_laundry, tuesday }
import ./main { play }
import ./my_loads
import ./order
import ./plant
import ./plant { Few, Minutes }

with scenarios, test_tabs

// Four loads of towels go in at 23:50, and have every dryer from 00:34 to 00:58. The last is ready
// at 01:10. It's then 00:06 on Tuesday.
fn late_towels() -> Laundry {
  laundry = open_laundry()
  wait(14h + 50m)
  for _ in 0..4 {
    laundry.lead.send(Server.order.start(Seen.of(laundry.ann.book(:towels, 36, "23:59"))))
  }

  wait(16m)
  laundry
}

test "the board says when last night's loads may make its times too early" {
  play(() => {
    laundry = late_towels()
    laundry.lead.send(Server.order.start(Seen.of(laundry.bo.book(:sheets, 8, "00:50", tuesday))))
    tab = laundry.bo.client.open_tab("/")
    expect tab.texts(css(".overrun .muted")) == [
      "The day before's loads are in the washer or the dryers until 01:10. This forecast doesn't allow for them, so its times may be too early.",
    ]

    tab.click("Next day")
    expect tab.count(css(".overrun")) == 0
  })
}

test "a load that was started last night stays in My loads until it's dry" {
  play(() => {
    ann = late_towels().ann.client
    expect ann.send(Server.my_loads.list()).loads.count(load => load.stage is :started) == 4
    wait(63m)
    expect ann.send(Server.my_loads.list()).loads.map(load => load.number) == [4]
    wait(1m)
    expect ann.send(Server.my_loads.list()).loads.is_empty()
  })
}

// Some loads are started, and then there's a pause.
data Round { count: Few, drying: Minutes, pause: Minutes }

type Rounds = List<Round> where 1 <= it.size <= 2

// The plant runs straight through the night, and its minutes count from Monday's start.
test "after any night, the board is right or says that it may not be" (
  evening: Rounds,
  rest: Minutes,
  morning: Rounds,
) {
  set_time_limit(2m)
  play(() => {
    laundry = open_laundry()
    var jobs = List<Job>(), minute = 1440 - evening.sum(round => round.pause)
    wait(1m * (minute - 540))
    start_rounds(laundry, evening, edit jobs, edit minute)
    last_night = jobs.size
    wait(2m * rest)
    minute += 2 * rest
    start_rounds(laundry, morning, edit jobs, edit minute)

    ready = plant.watch(jobs, 4, []).map(exit => exit.timing.ready)
    is_warned = laundry.bo.client.open_tab("/").count(css(".overrun")) == 1
    is_right =
      laundry.board(tuesday).rows.map(row => 1440 + row.timing.ready) == ready[last_night..]
    expect is_right or is_warned
    expect is_warned == ready[..last_night].any(time => time > jobs[last_night].enters)

    listed = laundry.ann.client.send(Server.my_loads.list()).loads
    expect listed.count(load => load.card.load.details.day == monday)
      == ready[..last_night].count(time => time > minute)
  })
}

fn start_rounds(laundry: Laundry, rounds: [Round], edit jobs: List<Job>, edit minute: Int) {
  washer = Washer { pace: 4, dryers: 4, compartments: 8 }
  for Round { count, drying, pause } in rounds {
    for _ in 0..count {
      load =
        laundry.ann.book(:towels, drying, "23:59", if minute < 1440 { monday } else { tuesday })
      laundry.lead.send(Server.order.start(Seen.of(load)))
      jobs.push(Job { enters: minute, washer, drying, departs: 0 })
    }

    wait(1m * pause)
    minute += pause
  }
}
