// The next load's wash counts from the minute that its turn comes to go in.
import test_tabs { css }
import server/scenarios
import server/scenarios { wait }
import ./laundry { Laundry, column, monday, open_laundry, tuesday }
import ./loads
import ./main { play }
import ./washer { Settings }
import ./what_if

with scenarios, test_tabs

// Ann's sheets have been started in this minute, and have the first compartment until 09:04.
fn just_started() -> Laundry {
  laundry = open_laundry()
  laundry.start(laundry.ann.book(:sheets, 8, "12:00"))
  laundry
}

test "just after the wash is made longer, the next load is shown as it will be once it's started" {
  set_time_limit(2m)
  (pace, compartments) = each((6, 8), (4, 12))
  play(() => {
    laundry = just_started()
    sheets = laundry.bo.book(:sheets, 8, "09:58")
    usual = laundry.board().settings
    longer = Settings { ..usual, pace, compartments }
    expect laundry.lead.send(Server.what_if.try_settings(monday, longer)).lateness == 2
    laundry.set_up(monday, pace: pace, compartments: compartments)
    tab = laundry.bo.client.open_tab("/")
    expect column(tab, "ready") == ["09:40", "10:00"] and tab.is_visible("2 min late")

    wait(4m)
    laundry.start(sheets)
    tab.reload()
    expect column(tab, "ready") == ["09:40", "10:00"] and tab.is_visible("2 min late")
  })
}

test "the form's estimate counts from the next load's turn, and the others follow it" {
  play(() => {
    laundry = just_started()
    laundry.set_up(monday, pace: 6)
    sheets = laundry.bo.details(:sheets, 8, "12:00")
    expect laundry.bo.client.send(Server.what_if.try_loads(sheets, 1))?.ready == 600
    laundry.bo.client.send(Server.loads.add(sheets, 2))
    expect laundry.board().rows.map(row => row.timing.ready) == [580, 600, 606]
    expect laundry.bo.client.send(Server.what_if.try_loads(sheets, 1))?.ready == 612
  })
}

// Ann's second load was marked before its turn, at 09:04, so Bo's only comes at 09:08.
test "the next load's turn comes after those of loads that were marked all at once" {
  play(() => {
    laundry = just_started()
    laundry.start(laundry.ann.book(:sheets, 8, "12:00"))
    laundry.set_up(monday, pace: 6)
    _ = laundry.bo.book(:sheets, 8, "12:00")
    tab = laundry.bo.client.open_tab("/")
    expect column(tab, "leaves") == ["09:32", "09:36", "09:56"]
    expect column(tab, "ready")[2] == "10:04"
  })
}

// It's 23:57, and the pace has been slowed behind Ann's sheets. Bo's can go in at 00:01.
fn slowed_at_night(first_drying: Int = 8) -> Laundry {
  laundry = open_laundry()
  wait(14h + 57m)
  laundry.start(laundry.ann.book(:sheets, first_drying, "23:59"))
  laundry.bo.book_for_tomorrows_truck(:sheets, 8, "07:30")
  laundry.set_up(monday, pace: 6)
  laundry
}

test "a load that won't go in before midnight gets its whole wash after that" {
  play(() => {
    tab = slowed_at_night().bo.client.open_tab("/")
    expect column(tab, "leaves") == ["00:29 +1d", "00:49 +1d"]
    expect tab.texts(css(".midnight")) == ["Won't go in before midnight"]
  })
}

// Bo's load is washed at 00:49, and Ann's has the first dryer until 01:05.
test "the warning on the next day's board counts from the load's turn, with that day's dryers" {
  (dryers, all_dry) = each((4, 57), (1, 73))
  play(() => {
    laundry = slowed_at_night(first_drying: 36)
    laundry.set_up(tuesday, opens: "00:00")
    laundry.set_up(tuesday, dryers: dryers)
    expect laundry.board(tuesday).overrun == all_dry
  })
}
