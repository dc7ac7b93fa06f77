import test_tabs
import server/scenarios
import server/scenarios { wait }
import ../share/minutes
import ./laundry {
  Laundry, column, comparison, figures, monday, open_laundry, towel_morning, tuesday, tuesday_page,
}
import ./main { play }
import ./time_zone
import ./what_if

with scenarios

test "a shift lead sees what a fifth dryer would do before saving it" with test_tabs {
  play(() => {
    laundry = towel_morning()
    tab = laundry.lead.open_tab(tuesday_page)
    tab.click("Washer and dryers")
    tab.type("Dryers in service", "13")
    tab.click("Save")
    expect tab.is_visible("Enter 1 to 12 dryers.")

    // The sheets are then ready at 06:56, and the gowns wait 4 minutes for their dryer.
    tab.type("Dryers in service", "5")
    expect tab.is_visible("A wash takes 32 min. The dryers keep up with loads that dry in 20 min.")
    expect comparison(tab, "dialog") == ["25 min → 0 min", "2 → 0", "20 min → 4 min"]
    expect laundry.board(tuesday).settings.dryers == 4

    tab.type("Washer opens at", "05:00")
    tab.click("Save")
    expect column(tab, "ready")[4..] == ["05:56", "06:08"]
    expect figures(tab)[7] == "5 dryers, 4 min pace"
  })
}

test "a setup holds for later days until it's changed, and not for earlier ones" {
  play(() => {
    laundry = open_laundry()
    laundry.set_up(monday.plus_days(3) else never, pace: 6, dryers: 2)
    laundry.set_up(tuesday, pace: 5, dryers: 3)
    paces = [0, 1, 2, 3, 4].map(n => laundry.board(monday.plus_days(n) else never).settings.pace)
    expect paces == [4, 5, 5, 6, 6]
  })
}

fn start_towels(laundry: Laundry, count: Int) {
  for _ in 0..count { laundry.start(laundry.ann.book(:towels, 36, "12:00")) }
}

// Each load's time of leaving the washer, and its dryer.
fn exits(laundry: Laundry) -> List<Text> {
  laundry.board().rows.map(row => "{minutes.as_time(row.timing.leaves)} to {row.timing.dryer + 1}")
}

test "a new pace leaves started loads as they were" {
  play(() => {
    laundry = open_laundry()
    start_towels(laundry, 2)
    _ = laundry.bo.book(:sheets, 8, "12:00")
    laundry.set_up(monday, pace: 2, dryers: 4)
    expect exits(laundry) == ["09:32 to 1", "09:36 to 2", "09:38 to 3"]
  })
}

test "a dryer that breaks down affects the loads in the washer, and not those that have left" {
  play(() => {
    laundry = open_laundry()
    start_towels(laundry, 3)
    wait(36m)
    laundry.set_up(monday, pace: 4, dryers: 1)
    expect exits(laundry) == ["09:32 to 1", "09:36 to 2", "10:08 to 1"]
  })
}

test "a dryer that's brought in ends a stall from that minute, and no sooner" {
  play(() => {
    laundry = open_laundry()
    start_towels(laundry, 5)
    wait(55m)
    expect exits(laundry)[4] == "10:08 to 1"
    five_dryers = Settings { ..laundry.board().settings, dryers: 5 }
    expect laundry.lead.send(Server.what_if.try_settings(monday, five_dryers)).stalled == 7

    laundry.set_up(monday, pace: 4, dryers: 5)
    wait(1h)
    expect exits(laundry)[4] == "09:55 to 5" and laundry.board().totals.stalled == 7
  })
}

test "taking back a change of dryers in the same minute does what its preview said" {
  play(() => {
    laundry = open_laundry()
    start_towels(laundry, 5)
    wait(55m)
    four_dryers = laundry.board().settings
    laundry.set_up(monday, pace: 4, dryers: 5)
    tried = laundry.lead.send(Server.what_if.try_settings(monday, four_dryers))
    laundry.set_up(monday, pace: 4, dryers: 4)
    expect tried.stalled == 20 and laundry.board().totals == tried
  })
}

test "a change of dryers doesn't come round again after the clock is put back" {
  play(() => {
    laundry = open_laundry()
    laundry.set_up(monday, pace: 4, dryers: 1)
    laundry.lead.send(Server.time_zone.set("Atlantic/Azores"))
    laundry.set_up(monday, pace: 4, dryers: 4)
    wait(45m)
    start_towels(laundry, 2)
    expect exits(laundry) == ["09:17 to 1", "09:21 to 2"]
  })
}

// Sydney's clocks go back from 03:00 to 02:00 on 4 April.
test "a change of dryers replaces one that seems later because summer time has ended" {
  play(() => {
    wait(24h * 33 + 6h + 30m)
    (laundry, day) = (open_laundry(), Date { year: 2027, month: 4, day: 4 })
    laundry.lead.send(Server.time_zone.set("Australia/Sydney"))
    laundry.set_up(day, pace: 4, dryers: 1)
    wait(30m)
    laundry.set_up(day, pace: 4, dryers: 4)
    for _ in 0..2 {
      towels = laundry.ann.book(:towels, 36, "12:00", day)
      laundry.start(towels)
    }

    shown = laundry.board(day)
    expect shown.rows.map(row => shown.dial.time(row.timing.leaves)) == ["02:32", "02:36"]
  })
}

test "a dryer that was mended doesn't break down again after the clock is put back" {
  play(() => {
    laundry = open_laundry()
    laundry.set_up(monday, pace: 4, dryers: 1)
    wait(30m)
    laundry.set_up(monday, pace: 4, dryers: 4)
    laundry.lead.send(Server.time_zone.set("Atlantic/Azores"))
    start_towels(laundry, 2)
    expect exits(laundry) == ["09:02 to 1", "09:06 to 2"]
  })
}

test "nor does it if the clock is put back to the very minute that it broke down" {
  play(() => {
    laundry = open_laundry()
    laundry.set_up(monday, dryers: 1)
    wait(1h)
    laundry.set_up(monday, dryers: 4)
    laundry.lead.send(Server.time_zone.set("Atlantic/Azores"))
    start_towels(laundry, 2)
    expect exits(laundry) == ["09:32 to 1", "09:36 to 2"]
  })
}

test "a run is still blamed for a stall that an extra dryer cut short" {
  play(() => {
    laundry = open_laundry()
    start_towels(laundry, 5)
    wait(55m)
    laundry.set_up(monday, pace: 4, dryers: 5)
    expect laundry.board().runs.map(run => (run.places, run.harm.stall)) == [([0, 1, 2, 3, 4], 7)]
  })
}

test "the washer isn't set up by a distributor, over someone's change, or for a day that's over"
    with test_tabs {
  play(() => {
    laundry = open_laundry()
    seen = laundry.board().settings
    slower = Server.washer.set_up(monday, Edit.of(seen, Settings { ..seen, pace: 9 }))
    expect not laundry.ann.client.open_tab("/").is_visible("Washer and dryers")
    expect laundry.ann.client.send(slower) fails e and e.kind is :forbidden
    laundry.set_up(monday, pace: 5, dryers: 3)
    expect laundry.lead.send(slower) fails e and e.code == "changed_elsewhere"
    yesterday = monday.plus_days(-1) else never
    expect laundry.lead.send(Server.washer.set_up(yesterday, Edit.of(seen, seen))) fails e
      and e.message == "That day is over."
  })
}
