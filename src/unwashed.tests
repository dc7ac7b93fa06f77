// A load that's still waiting at midnight leaves the order, so today's board has to tell of it.
import calls { Edit, Seen }
import test_tabs { BrowserTab, css }
import time { Date }
import server/scenarios
import server/scenarios { wait }
import ./laundry { Laundry, figures, monday, open_laundry, tuesday }
import ./loads
import ./loads { BookedLoad, LoadDetails }
import ./main { play }
import ./models/plant { Few }
import ./people { invited }

with scenarios, test_tabs

// What the notice says in all, and then of each day.
fn notice(tab: BrowserTab) -> List<Text> { tab.texts(css(".unwashed-days p, .unwashed-days li")) }

const royal_notice: List<Text> = [
  "1 load from the past seven days wasn't washed.",
  "Monday, Mar 1: 1 load for Royal",
]

// It's 23:57 on Monday, and Bo's sheets for Tuesday's truck are waiting.
fn forgotten_sheets() -> (Laundry, BookedLoad) {
  laundry = open_laundry()
  wait(14h + 57m)
  laundry.bo.book_for_tomorrows_truck(:sheets, 8, "07:30")
  sheets = copy laundry.order()[0]
  (laundry, sheets)
}

test "pages that are open over midnight say what wasn't washed, and link to its day" {
  set_time_limit(2m)
  has_loads = each(false, true)
  play(() => {
    (laundry, _) = forgotten_sheets()
    if has_loads { _ = laundry.ann.book(:sheets, 8, "12:00", tuesday) }
    (lead, ann) = (laundry.lead.open_tab("/"), laundry.ann.client.open_tab("/", browser: "ann"))
    expect notice(lead).is_empty() and lead.is_visible("On time")
    wait(5m)
    expect notice(lead) == royal_notice and notice(ann) == royal_notice
    if has_loads {
      expect figures(ann)[..7]
        == ["1", "0 started", "0 min", "0 stalls", "0 min", "0 late loads", "06:40"]
    } else {
      expect figures(ann).is_empty()
    }

    ann.click("Monday, Mar 1")
    expect ann.texts(css(".unwashed strong")) == ["Sheets for Royal"] and notice(ann).is_empty()
    expect not ann.is_visible("Change unwashed load 1")

    outsider = invited("Cy").0.open_tab("/", browser: "cy")
    expect notice(outsider).is_empty() and not outsider.screen().contains("Royal")
  })
}

test "the notice goes once the load is moved to today, or removed" {
  set_time_limit(2m)
  is_moved = each(true, false)
  play(() => {
    (laundry, sheets) = forgotten_sheets()
    wait(5m)
    tab = laundry.ann.client.open_tab("/")
    expect notice(tab) == royal_notice
    if is_moved {
      change = Edit.of(sheets.details, LoadDetails { ..sheets.details, day: tuesday })
      _ = laundry.bo.client.send(Server.loads.update(monday, sheets.id, change))
    } else {
      laundry.lead.send(Server.loads.remove(Seen.of(sheets)))
    }

    wait(5s)
    expect notice(tab).is_empty()
  })
}

test "the notice is still there on the next Monday, and is gone the day after" {
  set_time_limit(2m)
  (days_later, expected) = each((7, royal_notice), (8, List<Text>()))
  play(() => {
    (laundry, _) = forgotten_sheets()
    wait(24h * days_later)
    expect notice(laundry.lead.open_tab("/")) == expected
  })
}

// Some loads are booked, and the first few are started. The next shift is `days_later`.
data Shift { ann: Few?, bo: Few?, started: Few?, days_later: Few }

type Shifts = List<Shift> where 3 <= it.size <= 6

const weekdays: List<Text> = ["Mon", "Tues", "Wednes", "Thurs", "Fri", "Satur", "Sun"]

test "after any shifts, today's board tells of just the past week's loads that weren't started" (
  shifts: Shifts,
) {
  set_time_limit(2m)
  play(() => {
    laundry = open_laundry()
    var today = monday, left = List<(Date, List<Text>)>()
    for Shift { ann, bo, started, days_later } in shifts {
      for (who, count) in [(copy laundry.bo, bo), (copy laundry.ann, ann)] {
        if count is some(n) {
          who.client.send(Server.loads.add(who.details(:sheets, 8, "12:00", today), n))
        }
      }

      booked = List.filled(bo else 0, Text("Royal")) + List.filled(ann else 0, Text("Mercy"))
      washed = min(started else 0, booked.size)
      for load in laundry.order(today)[..washed] { laundry.start(load) }
      if washed < booked.size { left.push((today, booked[washed..].list())) }
      wait(24h * days_later)
      today = today.plus_days(days_later) else never
    }

    _ = laundry.bo.book(:sheets, 8, "12:00", today)
    left.retain(((day, _)) => time.days_between(day, today) <= 7)
    tab = laundry.ann.client.open_tab("/")
    expect tab.texts(css(".unwashed-days li")) == left.map(((day, hospitals)) => {
      names = Set.of(hospitals).keys().sorted().join(" and ")
      "{weekdays[(day.day - 1) % 7]}day, Mar {day.day}: {hospitals.size.with_noun("load", "loads")} for {names}"
    })

    total = left.sum(it => it.1.size)
    expect total == 0 or notice(tab)[0].starts_with("{total} load")
  })
}
