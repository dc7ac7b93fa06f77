// Each day has an order of its own, but the washer and the dryers don't stop at midnight.
import calls { Seen }
import test_tabs { BrowserTab, css, role }
import server/scenarios
import server/scenarios { kill, start, wait }
import ./forecast { Timing }
import ./laundry {
  column, figures, late_towels, monday, monday_page, open_laundry, tuesday, tuesday_page,
}
import ./loads
import ./main { play }
import ./my_loads
import ./suggested_swap
import ./washer { Settings }
import ./what_if

with scenarios, test_tabs

// What the chart says of each load in the dryers, a dryer at a time.
fn dryer_bars(tab: BrowserTab) -> List<Text> {
  [1, 2, 3, 4].flat_map(dryer => {
    lane = `[aria-label="Dryer ` + "{dryer}" + `"]`
    List.filled_by(tab.count(css("{lane} .bar")), i => {
      tab.attribute(css("{lane} .bar:nth-child({i + 1})"), "aria-label") else ""
    })
  })
}

test "sheets that go in after midnight wait for last night's towels" {
  play(() => {
    laundry = late_towels()
    laundry.start(laundry.bo.book(:sheets, 8, "00:50", tuesday))
    tab = laundry.bo.client.open_tab("/")
    expect column(tab, "ready") == ["01:06"] and column(tab, "drying") == ["8 min Dryer 1"]
    expect figures(tab)[..7]
      == ["1", "1 started", "20 min", "1 stall", "16 min", "1 late load", "01:06"]
    expect tab.count(css(".overrun")) == 0
    expect laundry.board(monday).totals.stalls == 0
  })
}

test "the chart shows last night's towels, and their run is named for the stall" {
  play(() => {
    laundry = late_towels()
    laundry.start(laundry.bo.book(:sheets, 8, "00:50", tuesday))
    tab = laundry.bo.client.open_tab("/")
    expect dryer_bars(tab) == [
      "Load 1 of Mar 1: Towels for Mercy, dries 00:22–00:58, 59 min late",
      "Load 1: Sheets for Royal, dries 00:58–01:06, 16 min late",
      "Load 2 of Mar 1: Towels for Mercy, dries 00:26–01:02, 63 min late",
      "Load 3 of Mar 1: Towels for Mercy, dries 00:30–01:06, 67 min late",
      "Load 4 of Mar 1: Towels for Mercy, dries 00:34–01:10, 71 min late",
    ]
    expect tab.count(css(".bar.dry.leftover")) == 4 and tab.is_visible("From an earlier day")
    expect tab.is_visible(role(:img, "Stalled 00:38–00:58, while load 1 waits for a dryer"))
    expect tab.texts(css(".runs p")) == [
      "Ann's run of 4 loads of towels (no. 1 to 4 of Mar 1) stalls it for 20 min.",
      "That holds up 1 of other people's loads, and makes 1 late.",
    ]
  })
}

test "the form's estimate allows for last night's towels, and the board agrees with it" {
  play(() => {
    laundry = late_towels()
    laundry.set_up(tuesday, opens: "00:00")
    laundry.start(laundry.bo.book(:sheets, 8, "00:50", tuesday))
    tab = laundry.bo.client.open_tab("/")
    tab.click("Add loads")
    tab.type("Truck leaves at", "02:00")
    expect tab.texts(css(".effect p")) == ["It would be ready at 01:10. On time"]
    tab.click("Add")
    expect column(tab, "ready")[1] == "01:10" and column(tab, "drying")[1] == "8 min Dryer 2"
  })
}

test "dryers that are cut after midnight hold up last night's towels, on every page" {
  play(() => {
    laundry = late_towels()
    wait(4m)
    laundry.set_up(tuesday, dryers: 2)
    if each(false, true) {
      kill()
      start([])
    }

    tab = laundry.ann.client.open_tab(monday_page)
    ready: List<Text> = ["00:58 +1d", "01:02 +1d", "01:34 +1d", "01:38 +1d"]
    expect column(tab, "ready") == ready
    tab.click("My loads")
    expect tab.texts(css("tbody td:nth-child(6)")) == ready
    tab.click("Order")
    expect dryer_bars(tab) == [
      "Load 1 of Mar 1: Towels for Mercy, dries 00:22–00:58, 59 min late",
      "Load 3 of Mar 1: Towels for Mercy, dries 00:58–01:34, 95 min late",
      "Load 2 of Mar 1: Towels for Mercy, dries 00:26–01:02, 63 min late",
      "Load 4 of Mar 1: Towels for Mercy, dries 01:02–01:38, 99 min late",
    ]
  })
}

test "the day before's waiting loads are warned of, and allowed for once they're started" {
  play(() => {
    laundry = open_laundry()
    wait(14h + 50m)
    for _ in 0..4 { _ = laundry.ann.book(:towels, 36, "23:59") }
    _ = laundry.bo.book(:sheets, 8, "02:00", tuesday)
    tab = laundry.bo.client.open_tab(tuesday_page)
    expect tab.count(css(".overrun")) == 0  // They'd be dry long before it opens.

    laundry.set_up(tuesday, opens: "00:00")
    tab.reload()
    expect column(tab, "ready") == ["00:40"]
      and tab.texts(css(".overrun .muted")) == [
        "The day before's waiting loads would be in the washer or the dryers until 01:10. This forecast doesn't allow for them, so its times may be too early.",
      ]

    for load in laundry.order() { laundry.start(load) }
    tab.reload()
    expect column(tab, "ready") == ["01:06"] and tab.count(css(".overrun")) == 0
  })
}

// The fifth waits from 00:38 to 00:58, which holds up the sheets, though they then find a dryer.
test "a wait of last night's is in last night's figures, and its run is named on both days" {
  play(() => {
    laundry = late_towels(5)
    laundry.start(laundry.bo.book(:sheets, 8, "01:00", tuesday))
    tab = laundry.bo.client.open_tab("/")
    expect figures(tab)[2..7] == ["0 min", "0 stalls", "10 min", "1 late load", "01:10"]
    expect tab.is_visible(
      role(:img, "Stalled 00:38–00:58, while load 5 of Mar 1 waits for a dryer")
    )
    expect tab.texts(css(".runs p")) == [
      "Ann's run of 5 loads of towels (no. 1 to 5 of Mar 1) stalls it ahead of this day's loads.",
      "That holds up 1 of other people's loads, and makes 1 late.",
    ]

    tab.click("Previous day")
    expect figures(tab)[2..4] == ["20 min", "1 stall"]
    expect tab.texts(css(".runs p"))[0]
      == "Ann's run of 5 loads of towels (no. 1 to 5) stalls it for 20 min."
  })
}

test "a day that has no stall or no loads of its own still tells of last night's" {
  play(() => {
    laundry = late_towels(5)
    sheets = laundry.bo.book(:sheets, 8, "12:00", tuesday)
    tab = laundry.bo.client.open_tab(tuesday_page)
    expect column(tab, "ready") == ["06:40"] and figures(tab)[2..4] == ["0 min", "0 stalls"]
    expect tab.texts(css(".runs p")) == ["Only an earlier day's loads wait for a dryer."]

    laundry.bo.client.send(Server.loads.remove(Seen.of(sheets)))
    tab.close()
    wait(24h)
    later = laundry.bo.client.open_tab(tuesday_page)
    expect later.is_visible("No loads were started on this day.")
    expect later.count(css(".bar.dry.leftover")) == 5
  })
}

// By 00:28 two loads have left. The third would still have found dryer 3 had the cut come at 00:31.
test "a cut only applies from its own minute, and not from midnight" {
  (cut_after, ready) = each((22m, [58, 62, 94, 98]), (25m, [58, 62, 66, 94]))
  play(() => {
    laundry = late_towels()
    wait(cut_after)
    laundry.set_up(tuesday, dryers: 2)
    expect laundry.board(tuesday).leftovers.map(row => row.timing.ready) == ready
  })
}

// The fifth load has been waiting since 23:48, and would have until 00:08.
test "a day's own number of dryers ends a wait at its midnight" {
  play(() => {
    laundry = open_laundry()
    laundry.set_up(tuesday, dryers: 5)
    wait(14h)
    for _ in 0..5 { laundry.start(laundry.ann.book(:towels, 36, "23:59")) }
    released = Timing { washed: -12, leaves: 0, dryer: 4, ready: 36 }
    expect laundry.board(tuesday).leftovers[4].timing == released

    wait(65m)
    laundry.set_up(tuesday, dryers: 4)
    expect laundry.board(tuesday).leftovers[4].timing == released
    expect laundry.board(monday).rows[4].timing.ready == 1440 + 36
    expect laundry.board(monday).totals.stalled == 12
  })
}

test "a preview of tomorrow's dryers allows for tonight's loads, and so does the swap" {
  play(() => {
    laundry = open_laundry()
    wait(14h + 50m)
    for _ in 0..4 { laundry.start(laundry.ann.book(:towels, 36, "23:59")) }
    laundry.set_up(tuesday, opens: "00:00")
    towels = laundry.ann.book(:towels, 36, "03:00", tuesday)
    sheets = laundry.bo.book(:sheets, 8, "01:06", tuesday)

    // With an empty plant, the sheets would be ready at 00:44. They're ready at 01:10, or 01:06.
    swap = laundry.board(tuesday).swap else panic("no swap was suggested")
    expect swap.rows.map(row => (row.number, row.timing.ready)) == [(2, 66), (1, 98)]
    laundry.lead.send(Server.suggested_swap.follow(Seen.of(swap.pair)))
    expect laundry.order(tuesday) == [sheets, towels]
      and laundry.board(tuesday).totals == swap.effect.after

    // The last two of tonight's then have the dryers until 01:34 and 01:38.
    two_dryers = Settings { ..laundry.board(tuesday).settings, dryers: 2 }
    tried = laundry.lead.send(Server.what_if.try_settings(tuesday, two_dryers))
    laundry.set_up(tuesday, dryers: 2)
    expect tried.lateness == 36 and laundry.board(tuesday).totals == tried
  })
}

// With one dryer, 70 loads of 3 hours each take until 03:32 on the tenth.
test "a backlog holds up the days after it for as long as it lasts" {
  set_time_limit(2m)
  play(() => {
    laundry = open_laundry()
    laundry.set_up(monday, dryers: 1)
    for _ in 0..7 {
      laundry.ann.client.send(Server.loads.add(laundry.ann.details(:towels, 180, "12:00"), 10))
    }

    for load in laundry.order() { laundry.start(load) }
    ninth = monday.plus_days(8) else never
    _ = laundry.bo.book(:sheets, 8, "12:00", ninth)
    for days_on in [0, 8] {
      wait(24h * days_on)
      shown = laundry.board(ninth)
      expect shown.rows.map(row => shown.dial.time(row.timing.ready)) == ["03:40 +1d"]
    }

    listed = laundry.ann.client.send(Server.my_loads.list()).loads
    expect listed.map(mine => mine.number) == [64, 65, 66, 67, 68, 69, 70]
  })
}

test "a load that was started last night stays in My loads until it's dry" {
  play(() => {
    ann = late_towels().ann.client
    expect ann.send(Server.my_loads.list()).loads.count(load => load.stage is :started) == 4
    wait(63m)
    expect ann.send(Server.my_loads.list()).loads.map(load => load.number) == [4]
    wait(1m)
    expect ann.send(Server.my_loads.list()).loads.is_empty()
  })
}
