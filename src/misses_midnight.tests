// A load that's still waiting at midnight isn't washed, so its distributor has to be told in time.
import test_tabs { BrowserTab, css }
import time { Date }
import server/scenarios
import server/scenarios { wait }
import ../share/minutes
import ./forecast { Job }
import ./laundry {
  Laundry, column, comparison, figures, monday, open_laundry, open_laundry_at, tuesday,
  usual_washer,
}
import ./loads
import ./main { play }
import ./models/plant { Few, Minutes }
import ./models/tunnel
import ./suggested_order

with scenarios, test_tabs

const mark = "Won't go in before midnight"

// The places of the rows that have the mark, from 1.
fn marked(tab: BrowserTab, rows: Str) -> List<Int> {
  texts = tab.texts(css(rows))
  List.filled_by(texts.size, i => i + 1).filter(number => texts[number - 1].contains(mark))
}

// The twelfth goes in at 23:44. The washer then stalls from 23:48 until 00:08.
test "a load that a stall keeps out until after midnight is marked, and keeps its times" {
  play(() => {
    ann = open_laundry().ann
    wait(14h)
    ann.client.send(Server.loads.add(ann.details(:towels, 36, "23:59"), 13))
    tab = ann.client.open_tab("/")
    expect marked(tab, ".loads > li") == [13] and column(tab, "ready")[12] == "01:56 +1d"
    expect figures(tab)[0] == "13" and figures(tab)[6] == "01:56 +1d"
    tab.click("My loads")
    expect marked(tab, "tbody tr") == [13]
  })
}

test "the form says if any of the new loads won't go in before midnight" {
  (booked, count, warning) = each(
    (12, "1", "Won't go in before midnight."),
    (11, "1", ""),
    (12, "2", "Won't go in before midnight: all of these loads."),
    (11, "2", "Won't go in before midnight: the last of these loads."),
    (11, "3", "Won't go in before midnight: the last 2 of these loads."),
  )
  play(() => {
    ann = open_laundry().ann
    wait(14h)
    ann.client.send(Server.loads.add(ann.details(:towels, 36, "23:59"), booked))
    tab = ann.client.open_tab("/")
    expect marked(tab, ".loads > li").is_empty()
    tab.click("Add loads")
    tab.type("Linen", "Towels")
    tab.type("Truck leaves at", "23:59")
    tab.type("How many loads", count)
    expect tab.texts(css(".effect p")).filter(line => line.contains("midnight")).join("") == warning
  })
}

// The day is 23 hours long in spring, and 25 in the fall.
test "a load that would go in at midnight itself is marked, however long the day has been" {
  begins =
    each("2027-03-02T23:52:00+01:00", "2027-03-28T23:52:00+02:00", "2027-10-31T23:52:00+01:00")
  play(() => {
    laundry = open_laundry_at("Europe/Berlin", begins)
    day = Date.parse(begins[..10]) else never
    for _ in 0..3 { _ = laundry.bo.book(:sheets, 8, "23:59", day) }
    expect laundry.board(day).rows.map(row => row.misses_midnight) == [false, false, true]

    for load in laundry.order(day) { laundry.start(load) }
    expect not laundry.board(day).rows.any(row => row.misses_midnight)
  })
}

data Booking { count: Few, drying: Minutes }

type Bookings = List<Booking> where 3 <= it.size <= 5

test "on any evening, just the waiting loads that the plant can't take today are marked" (
  bookings: Bookings,
  started: Few,
  early_by: Minutes,
) {
  set_time_limit(2m)
  play(() => {
    (laundry, now) = (open_laundry(), 1440 - 2 * early_by)
    wait(1m * (now - 540))
    washer = usual_washer
    var jobs = List<Job>()
    for Booking { count, drying } in bookings {
      details = laundry.ann.details(:towels, 2 * drying, "23:59")
      laundry.ann.client.send(Server.loads.add(details, count))
      jobs.extend(List.filled(count, Job {
        wash_from: now,
        washer,
        drying: 2 * drying,
        departs: 0,
      }))
    }

    for load in laundry.order()[..started - 1] { laundry.start(load) }
    turns = tunnel.watch(jobs, washer).turns
    numbers = List.filled_by(jobs.size, i => i + 1)
    too_late = numbers.filter(number => number >= started and turns[number - 1] >= 1440)
    tab = laundry.ann.client.open_tab("/")
    expect marked(tab, ".loads > li") == too_late
    tab.click("My loads")
    expect marked(tab, "tbody tr") == too_late
  })
}

// It's 23:54, so only two of the three loads can go in today.
fn last_two_turns() -> Laundry {
  laundry = open_laundry()
  wait(14h + 54m)
  laundry.ann.book_for_tomorrows_truck(:towels, 36, "08:00", count: 2)
  laundry.bo.book_for_tomorrows_truck(:towels, 8, "00:35")
  laundry
}

const one_more = `1 load would newly be marked "Won't go in before midnight".`

test "a swap warns of the load that it keeps out, and the page then doesn't say that all is well" {
  set_time_limit(2m)
  play(() => {
    tab = last_two_turns().lead.open_tab("/")
    expect marked(tab, ".loads > li") == [3] and tab.texts(css(".pair .place")) == ["1", "3"]
    expect comparison(tab, ".suggested-swap")[0] == "7 min → 0 min"
    expect tab.texts(css(".suggested-swap .warning")) == [one_more]
    tab.click("Swap them")
    expect marked(tab, ".loads > li") == [3]
    expect tab.texts(css(".suggested-swap p"))
      == ["There's no lateness for a swap to reduce, but 1 load won't go in before midnight."]
  })
}

test "an undo warns of the load that it keeps out, for as long as it would" {
  set_time_limit(2m)
  play(() => {
    laundry = last_two_turns()
    laundry.use_order(laundry.suggested_order(monday))
    tab = laundry.lead.open_tab("/")
    tab.click("Undo that order")
    expect tab.texts(css(".undo-question .warning")) == [one_more]
    laundry.pin(laundry.order()[0])
    wait(5s)
    expect tab.texts(css(".undo-question .warning")).is_empty()
  })
}

test "the page doesn't say that every load makes its truck while it tells of unwashed loads" {
  set_time_limit(2m)
  play(() => {
    laundry = last_two_turns()
    _ = laundry.ann.book(:sheets, 8, "12:00", tuesday)
    wait(8m)
    expect laundry.lead.open_tab("/").texts(css(".suggested-swap p"))
      == ["There's no lateness today for a swap to reduce, but not all earlier loads were washed."]
  })
}

fn missing_midnight(laundry: Laundry) -> List<Text> {
  laundry.board().rows.filter(row => row.misses_midnight).map(row => row.card.load.id)
}

// Presses the button if it's there, and compares what was said beside it with what then happens.
fn press_as_warned(laundry: Laundry, tab: BrowserTab, part: Str, button: Str) {
  if not tab.is_visible(button) { return }
  said = tab.texts(css("{part} p.warning")).filter(line => line.contains(mark))
  before = missing_midnight(laundry)
  tab.click(button)
  after = missing_midnight(laundry)
  newly = after.count(id => not before.has(id))
  warning = "{newly.with_noun("load", "loads")} would newly be marked \"{mark}\"."
  expect said.join(" ") == if newly > 0 { warning } else { "" }
  expect after.is_empty() or not tab.has_text(css("main"), "Every load makes its truck")
}

type Loads = List<(Minutes, Minutes)> where 3 <= it.size <= 6

test "on any evening, each way to reorder the loads first says how many it would keep out" (
  booked: Loads,
  turns_left: Few,
) {
  set_time_limit(2m)
  play(() => {
    laundry = open_laundry()
    wait(15h - 4m * turns_left)
    for (drying, truck_in) in booked {
      laundry.ann.book_for_tomorrows_truck(:towels, drying, minutes.as_time(25 + 2 * truck_in))
    }

    before = missing_midnight(laundry)
    if laundry.lead.send(Server.suggested_order.ask(monday)) is some(found) {
      laundry.use_order(found)
      expect found.effect.newly_miss_midnight
        == missing_midnight(laundry).count(id => not before.has(id))
    }

    tab = laundry.lead.open_tab("/")
    if tab.is_visible("Undo that order") { tab.click("Undo that order") }
    press_as_warned(laundry, tab, ".undo-question", "Undo it")
    press_as_warned(laundry, tab, ".suggested-swap", "Swap them")
  })
}
