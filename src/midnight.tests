// Each day has an order of its own, but the washer and the dryers don't stop at midnight.
import calls { Seen }
import test_tabs { BrowserTab, css, role }
import server/scenarios
import server/scenarios { kill, start, wait }
import ./board { column, figures }
import ./laundry { Laundry, monday, open_laundry, tuesday }
import ./main { play }
import ./my_loads
import ./order

with scenarios, test_tabs

// Four loads of towels go in at 23:50, and have every dryer from 00:34 to 00:58. The last is ready
// at 01:10. It's then 00:06 on Tuesday.
fn late_towels() -> Laundry {
  laundry = open_laundry()
  wait(14h + 50m)
  for _ in 0..4 {
    laundry.lead.send(Server.order.start(Seen.of(laundry.ann.book(:towels, 36, "23:59"))))
  }

  wait(16m)
  laundry
}

// What the chart says of each load in the dryers, a dryer at a time.
fn dryer_bars(tab: BrowserTab) -> List<Text> {
  [1, 2, 3, 4].flat_map(dryer => {
    lane = `[aria-label="Dryer ` + "{dryer}" + `"]`
    List.filled_by(tab.count(css("{lane} .bar")), i => {
      tab.attribute(css("{lane} .bar:nth-child({i + 1})"), "aria-label") else ""
    })
  })
}

test "sheets that go in after midnight wait for last night's towels" {
  play(() => {
    laundry = late_towels()
    laundry.start(laundry.bo.book(:sheets, 8, "00:50", tuesday))
    tab = laundry.bo.client.open_tab("/")
    expect column(tab, "ready") == ["01:06"] and column(tab, "drying") == ["8 min Dryer 1"]
    expect figures(tab)[..7]
      == ["1", "1 started", "20 min", "1 stall", "16 min", "1 late load", "01:06"]
    expect tab.count(css(".overrun")) == 0
    expect laundry.board(monday).totals.stalls == 0
  })
}

test "the chart shows last night's towels, and their run is named for the stall" {
  play(() => {
    laundry = late_towels()
    laundry.start(laundry.bo.book(:sheets, 8, "00:50", tuesday))
    tab = laundry.bo.client.open_tab("/")
    expect dryer_bars(tab) == [
      "Load 1 of Mar 1: Towels for Mercy, dries 00:22–00:58, 59 min late",
      "Load 1: Sheets for Royal, dries 00:58–01:06, 16 min late",
      "Load 2 of Mar 1: Towels for Mercy, dries 00:26–01:02, 63 min late",
      "Load 3 of Mar 1: Towels for Mercy, dries 00:30–01:06, 67 min late",
      "Load 4 of Mar 1: Towels for Mercy, dries 00:34–01:10, 71 min late",
    ]
    expect tab.count(css(".bar.dry.leftover")) == 4 and tab.is_visible("From an earlier day")
    expect tab.is_visible(role(:img, "Stalled 00:38–00:58, while load 1 waits for a dryer"))
    expect tab.texts(css(".runs p")) == [
      "Ann's run of 4 loads of towels (no. 1 to 4 of Mar 1) stalls it for 20 min.",
      "That holds up 1 of other people's loads, and makes 1 late.",
    ]
  })
}

test "the form's estimate allows for last night's towels, and the board agrees with it" {
  play(() => {
    laundry = late_towels()
    laundry.open_at(tuesday, "00:00")
    laundry.start(laundry.bo.book(:sheets, 8, "00:50", tuesday))
    tab = laundry.bo.client.open_tab("/")
    tab.click("Add loads")
    tab.type("Truck leaves at", "02:00")
    expect tab.texts(css(".effect p")) == ["It would be ready at 01:10. On time"]
    tab.click("Add")
    expect column(tab, "ready")[1] == "01:10" and column(tab, "drying")[1] == "8 min Dryer 2"
  })
}

test "dryers that are cut after midnight hold up last night's towels, on every page" {
  play(() => {
    laundry = late_towels()
    wait(4m)
    laundry.set_dryers(tuesday, 2)
    if each(false, true) {
      kill()
      start([])
    }

    tab = laundry.ann.client.open_tab("/?day=2027-03-01")
    ready: List<Text> = ["00:58 +1d", "01:02 +1d", "01:34 +1d", "01:38 +1d"]
    expect column(tab, "ready") == ready
    tab.click("My loads")
    expect tab.texts(css("tbody td:nth-child(6)")) == ready
    tab.click("Order")
    expect dryer_bars(tab) == [
      "Load 1 of Mar 1: Towels for Mercy, dries 00:22–00:58, 59 min late",
      "Load 3 of Mar 1: Towels for Mercy, dries 00:58–01:34, 95 min late",
      "Load 2 of Mar 1: Towels for Mercy, dries 00:26–01:02, 63 min late",
      "Load 4 of Mar 1: Towels for Mercy, dries 01:02–01:38, 99 min late",
    ]
  })
}

test "the day before's waiting loads are warned of, and allowed for once they're started" {
  play(() => {
    laundry = open_laundry()
    wait(14h + 50m)
    for _ in 0..4 { _ = laundry.ann.book(:towels, 36, "23:59") }
    _ = laundry.bo.book(:sheets, 8, "02:00", tuesday)
    tab = laundry.bo.client.open_tab("/?day=2027-03-02")
    expect tab.count(css(".overrun")) == 0  // They'd be dry long before it opens.

    laundry.open_at(tuesday, "00:00")
    tab.reload()
    expect column(tab, "ready") == ["00:40"]
      and tab.texts(css(".overrun .muted")) == [
        "The day before's waiting loads would be in the washer or the dryers until 01:10. This forecast doesn't allow for them, so its times may be too early.",
      ]

    for load in laundry.order() { laundry.start(load) }
    tab.reload()
    expect column(tab, "ready") == ["01:06"] and tab.count(css(".overrun")) == 0
  })
}

test "a load that was started last night stays in My loads until it's dry" {
  play(() => {
    ann = late_towels().ann.client
    expect ann.send(Server.my_loads.list()).loads.count(load => load.stage is :started) == 4
    wait(63m)
    expect ann.send(Server.my_loads.list()).loads.map(load => load.number) == [4]
    wait(1m)
    expect ann.send(Server.my_loads.list()).loads.is_empty()
  })
}
