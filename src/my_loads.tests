import test_tabs { BrowserTab, css }
import server/scenarios { wait }
import ../share/linen { Linen }
import ./laundry { monday, open_laundry, tuesday }
import ./loads
import ./main { play }
import ./models/plant { Few, Minutes }

with scenarios, test_tabs

fn cells(tab: BrowserTab, row: Int) -> List<Text> {
  tab.texts(css("tbody tr:nth-child({row}) td"))[..8]
}

test "a distributor sees their own loads on every day, with the forecast for each" {
  set_time_limit(2m)
  play(() => {
    laundry = open_laundry()
    (ann, bo, wednesday) = (laundry.ann, laundry.bo, tuesday.plus_days(1) else never)
    laundry.start(bo.book(:blankets, 24, "12:00"))
    _ = bo.book(:scrubs, 14, "12:00")
    wait(24h)
    laundry.start(bo.book(:sheets, 8, "12:00", tuesday))
    wait(40m)
    laundry.start(bo.book(:gowns, 12, "10:30", tuesday))
    _ = ann.book(:towels, 36, "12:00", wednesday)
    _ = bo.book(:sheets, 8, "06:40", wednesday)

    tab = bo.client.open_tab("/my-loads")
    expect tab.is_visible("3 loads from today on, 1 late. 1 left unwashed on earlier days.")
    expect tab.count(css("tbody tr")) == 4
    expect cells(tab, 1) == ["Scrubs", "Royal", "Mar 1", "", "Not washed", "", "12:00", ""]
    expect cells(tab, 2)
      == ["Sheets", "Royal", "Mar 2", "1", "Should be dry", "09:40", "12:00", "On time"]
    expect cells(tab, 3)
      == ["Gowns", "Royal", "Mar 2", "2", "Started", "10:24", "10:30", "6 min to spare"]
    expect cells(tab, 4)
      == ["Sheets", "Royal", "Mar 3", "2", "Waiting", "06:44", "06:40", "4 min late"]

    tab.click("Change load 2 of Mar 3")
    tab.click("Edit…")
    tab.type("Truck leaves at", "07:00")
    tab.click("Save")
    expect cells(tab, 4)[6..] == ["07:00", "On time"]
  })
}

test "a distributor with no loads adds one for today" {
  play(() => {
    tab = open_laundry().ann.client.open_tab("/my-loads")
    expect tab.is_visible("You have no loads booked.")
    tab.click("Add loads")
    tab.type("Truck leaves at", "12:00")
    tab.click("Add")
    expect cells(tab, 1)[..6] == ["Sheets", "Mercy", "Mar 1", "1", "Waiting", "09:40"]
  })
}

test "sorting by truck puts today's at noon ahead of tomorrow's at dawn" {
  play(() => {
    ann = open_laundry().ann
    _ = ann.book(:gowns, 12, "07:00", tuesday)
    _ = ann.book(:sheets, 8, "12:00")
    tab = ann.client.open_tab("/my-loads")
    tab.click("Truck")
    expect tab.texts(css("tbody td:first-child")) == ["Sheets", "Gowns"]
  })
}

data Booking { wash_on: Few, truck_after: Few, truck_at_night: Bool, drying: Minutes }

type Bookings = List<Booking> where 3 <= it.size <= 5

// Each load has a kind of linen to itself, by which its row is known.
test "the times in My loads sort in the order that they happen" (bookings: Bookings) {
  set_time_limit(2m)
  play(() => {
    laundry = open_laundry()
    for i, Booking { wash_on, truck_after, truck_at_night, drying } in bookings {
      day = monday.plus_days(wash_on - 1) else never
      var details = laundry.ann.details(
        Linen.all[i],
        drying,
        if truck_at_night { "23:00" } else { "10:00" },
        day,
      )
      details.truck_day = day.plus_days(truck_after - 1) else never
      laundry.ann.client.send(Server.loads.add(details, 1))
    }

    rows = [0, 1, 2, 3].flat_map(n => laundry.board(monday.plus_days(n) else never).rows)
    loads = rows.map(row => (row.card.load.details, row.timing.ready))
    tab = laundry.ann.client.open_tab("/my-loads")
    tab.click("Truck")
    expect tab.texts(css("tbody td:first-child"))
      == loads
        .sorted_by(((load, _)) => (load.truck_day, load.truck_time))
        .map(((load, _)) => Text(load.linen.label))
    tab.click("Ready")
    expect tab.texts(css("tbody td:first-child"))
      == loads
        .sorted_by(((load, ready)) => (load.day, ready))
        .map(((load, _)) => Text(load.linen.label))
  })
}
