// Each day has an order of its own, but the washer and the dryers don't stop at midnight.
import calls { Seen }
import test_tabs { css }
import server/scenarios
import server/scenarios { wait }
import ./laundry { Laundry, open_laundry, tuesday }
import ./main { play }
import ./my_loads
import ./order

with scenarios, test_tabs

// Four loads of towels go in at 23:50, and have every dryer from 00:34 to 00:58. The last is ready
// at 01:10. It's then 00:06 on Tuesday.
fn late_towels() -> Laundry {
  laundry = open_laundry()
  wait(14h + 50m)
  for _ in 0..4 {
    laundry.lead.send(Server.order.start(Seen.of(laundry.ann.book(:towels, 36, "23:59"))))
  }

  wait(16m)
  laundry
}

test "the board says when last night's loads may make its times too early" {
  play(() => {
    laundry = late_towels()
    laundry.lead.send(Server.order.start(Seen.of(laundry.bo.book(:sheets, 8, "00:50", tuesday))))
    tab = laundry.bo.client.open_tab("/")
    expect tab.texts(css(".overrun .muted")) == [
      "The day before's loads are in the washer or the dryers until 01:10. This forecast doesn't allow for them, so its times may be too early.",
    ]

    tab.click("Next day")
    expect tab.count(css(".overrun")) == 0
  })
}

test "a load that was started last night stays in My loads until it's dry" {
  play(() => {
    ann = late_towels().ann.client
    expect ann.send(Server.my_loads.list()).loads.count(load => load.stage is :started) == 4
    wait(63m)
    expect ann.send(Server.my_loads.list()).loads.map(load => load.number) == [4]
    wait(1m)
    expect ann.send(Server.my_loads.list()).loads.is_empty()
  })
}
