// The clocks change twice a year, but the washer and the dryers go by the time that really passes.
import test_tabs { css }
import time { Date }
import server/scenarios
import server/scenarios { wait }
import ./board { column }
import ./laundry { open_laundry_at }
import ./main { play }

with scenarios, test_tabs

// Berlin's clocks go from 02:00 to 03:00 on the first, and from 03:00 back to 02:00 on the second.
const spring = Date { year: 2027, month: 3, day: 28 }
const fall = Date { year: 2027, month: 10, day: 31 }

test "towels that are in the washer as the clocks go forward miss their truck" {
  (truck, leaves_at, verdict) =
    each(("03:30", "03:30", "28 min late"), ("02:30", "03:00", "58 min late"))
  play(() => {
    laundry = open_laundry_at("Europe/Berlin", "2027-03-28T01:50:00+01:00")
    laundry.start(laundry.ann.book(:towels, 36, truck, spring))
    tab = laundry.ann.client.open_tab("/")
    expect column(tab, "leaves") == ["03:22"] and column(tab, "ready") == ["03:58"]
    expect column(tab, "truck") == [leaves_at] and tab.texts(css(".verdict")) == [verdict]

    tab.click("My loads")
    expect tab.texts(css("tbody td"))[5..8] == ["03:58", leaves_at, verdict]
  })
}

test "towels that are started in each of the two hours that read alike are told apart" {
  play(() => {
    laundry = open_laundry_at("Europe/Berlin", "2027-10-31T02:50:00+02:00")
    laundry.start(laundry.ann.book(:towels, 36, "03:30", fall))
    tab = laundry.ann.client.open_tab("/")
    expect column(tab, "ready") == ["02:58"] and tab.texts(css(".verdict")) == ["On time"]

    wait(20m)
    laundry.start(laundry.ann.book(:towels, 36, "03:30", fall))
    tab.reload()
    expect tab.is_visible("Sunday, October 31, 2027 · 02:10 at the laundry")
    expect tab.texts(css(".load-name small")) == ["Ann · started 02:50", "Ann · started 02:10"]
    expect column(tab, "ready") == ["02:58", "03:18"]
  })
}
