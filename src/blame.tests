// These scenes read back whom "What stalls the washer" names, and for what.
import calls { Edit }
import test_tabs { BrowserTab, css }
import server/scenarios
import server/scenarios { wait }
import ../share/minutes
import ./forecast { Job }
import ./laundry {
  Distributor, Laundry, column, distributor, figures, monday, open_laundry, tuesday, tuesday_page,
  usual_washer,
}
import ./loads
import ./loads { LoadDetails }
import ./main { play }
import ./models/plant
import ./models/plant { Batch }

with scenarios, test_tabs

fn notes(tab: BrowserTab) -> List<Text> { tab.texts(css(".runs p")) }

// They're for tomorrow's noon truck, so none of them is late.
fn book_all(who: Distributor, dryings: [Int]) {
  for drying in dryings { _ = who.book(:towels, drying, "12:00", tuesday) }
}

test "a distributor whose slow loads make another's late between them is named for that" {
  play(() => {
    laundry = open_laundry()
    book_all(laundry.ann, [36, 36])
    book_all(laundry.bo, [24, 36])
    book_all(laundry.ann, [8, 36, 36, 36])
    _ = laundry.bo.book(:sheets, 8, "07:20", tuesday)
    tab = laundry.bo.client.open_tab(tuesday_page)
    expect figures(tab)[2] == "16 min" and column(tab, "ready")[8] == "07:28"
    expect notes(tab) == [
      "Ann's slow loads, taken together, stall it for 12 min.",
      "That makes 1 of Bo's loads late.",
      "Bo's run of 2 loads of towels (no. 3 to 4) stalls it for 8 min.",
      "That holds up 4 of other people's loads.",
    ]

    for load in laundry.order(tuesday) {
      if load.details.hospital_id != laundry.ann.hospital_id or load.details.drying < 36 {
        continue
      }

      quicker = Edit.of(load.details, LoadDetails { ..load.details, drying: 16 })
      _ = laundry.ann.client.send(Server.loads.update(tuesday, load.id, quicker))
    }

    tab.reload()
    expect column(tab, "ready")[8] == "07:16" and notes(tab).size == 2
    expect notes(tab)[0] == "Bo's run of 2 loads of towels (no. 3 to 4) stalls it for 4 min."
  })
}

test "a distributor is named though none of their runs does any harm by itself" {
  play(() => {
    laundry = open_laundry()
    book_all(laundry.ann, [24, 24])
    book_all(laundry.bo, [36, 12])
    book_all(laundry.ann, [8, 8, 36, 36, 36])
    _ = laundry.bo.book(:sheets, 8, "07:20", tuesday)
    tab = laundry.bo.client.open_tab(tuesday_page)
    expect figures(tab)[2] == "8 min"
    expect notes(tab) == [
      "Ann's slow loads, taken together, stall it for 4 min.",
      "That makes 1 of Bo's loads late.",
    ]
  })
}

test "two runs that each hold a load up are named for making it late between them" {
  play(() => {
    laundry = open_laundry()
    book_all(laundry.ann, List.filled(4, 36) + List.filled(6, 8) + List.filled(4, 36))
    _ = laundry.bo.book(:sheets, 8, "07:40", tuesday)
    tab = laundry.bo.client.open_tab(tuesday_page)
    expect figures(tab)[4] == "36 min"
    expect notes(tab) == [
      "Ann's slow loads, taken together, stall it for 40 min.",
      "That makes 1 of Bo's loads late.",
      "Ann's run of 4 loads of towels (no. 1 to 4) stalls it for 20 min.",
      "That holds up 1 of other people's loads.",
      "Ann's run of 4 loads of towels (no. 11 to 14) stalls it for 20 min.",
      "That holds up 1 of other people's loads.",
    ]
  })
}

test "whoever makes a load late is named first, ahead of one who stalls the washer for longer" {
  play(() => {
    laundry = open_laundry()
    book_all(laundry.bo, [24])
    book_all(laundry.ann, [24, 36, 24, 24])
    _ = laundry.bo.book(:towels, 36, "07:35", tuesday)
    book_all(laundry.bo, [36, 24])
    book_all(laundry.ann, [36, 36])
    tab = laundry.bo.client.open_tab(tuesday_page)
    expect figures(tab)[2] == "28 min"
    expect tab.texts(css(".culprit p, .run > p:first-child")) == [
      "Ann's slow loads, taken together, stall it for 12 min.",
      "That makes 1 of Bo's loads late.",
      "Bo's slow loads, taken together, stall it for 16 min.",
      "That makes nobody else's load late.",
      "Bo's run of 3 loads of towels (no. 6 to 8) stalls it for 12 min.",
      "Ann's run of 4 loads of towels (no. 2 to 5) stalls it for 8 min.",
      "Bo's load of towels (no. 1) makes it stall sooner.",
    ]
  })
}

test "a run that has more than one kind of linen is named for none of them" {
  play(() => {
    laundry = open_laundry()
    book_all(laundry.ann, [36, 36])
    for _ in 0..2 { _ = laundry.ann.book(:blankets, 24, "12:00", tuesday) }
    _ = laundry.bo.book(:sheets, 8, "12:00", tuesday)
    expect notes(laundry.bo.client.open_tab(tuesday_page))[0]
      == "Ann's run of 4 loads of slow-drying linen (no. 1 to 4) stalls it for 16 min."
  })
}

// Cy's blankets keep Bo's sheets waiting from 06:48 to 06:52. Each of Ann's runs stalls it longer.
test "a run isn't folded away if nothing else says that its distributor makes a load late" {
  play(() => {
    laundry = open_laundry()
    book_all(distributor(laundry.lead, "Cy", "Hope"), [20, 20, 20, 20])
    _ = laundry.bo.book(:sheets, 8, "06:56", tuesday)
    for _ in 0..4 { book_all(laundry.ann, [8, 8, 8, 8, 36, 36, 36, 36]) }
    book_all(laundry.ann, [8])
    tab = laundry.bo.client.open_tab(tuesday_page)
    expect notes(tab)[notes(tab).size - 2..] == [
      "Cy's run of 4 loads of towels (no. 1 to 4) stalls it for 4 min.",
      "That holds up 34 of other people's loads, and makes 1 late.",
    ]

    tab.click("Show 1 more run")
    expect notes(tab).count(note => note.starts_with("Ann's run")) == 4
  })
}

// Without Ann's five runs, the last three loads would be ready at 09:20, 09:24 and 09:28.
test "a distributor is named for everyone's late loads, and their later runs are still folded" {
  play(() => {
    laundry = open_laundry()
    cy = distributor(laundry.lead, "Cy", "Hope")
    for _ in 0..5 { book_all(laundry.ann, [36, 36, 36, 36, 8, 8, 8, 8]) }
    for who in [copy laundry.bo, copy cy, copy cy] { _ = who.book(:sheets, 8, "10:50", tuesday) }
    tab = cy.client.open_tab(tuesday_page)
    expect notes(tab)[..2] == [
      "Ann's slow loads, taken together, stall it for 1 h 40 min.",
      "That makes 1 of Bo's loads and 2 of Cy's loads late.",
    ]
    expect tab.count(css(".run")) == 3 and tab.is_visible("Show 2 more runs")
  })
}

fn slow_marks(tab: BrowserTab) -> List<Bool> {
  if tab.is_visible(css(".order .unfold")) { tab.click(css(".order .unfold")) }
  column(tab, "drying").map(text => text.contains("slow"))
}

// It ends in the minute of the last start.
fn start_first(laundry: Laundry, count: Int, apart: Duration) {
  for i, load in laundry.order()[..count] {
    if i > 0 { wait(apart) }
    laundry.start(load)
  }
}

// At a pace of 9, Ann's four loads of towels have been started, and Bo's three are waiting.
fn slow_morning(sheets_drying: Int) -> Laundry {
  laundry = open_laundry()
  laundry.set_up(monday, pace: 9)
  for _ in 0..4 { _ = laundry.ann.book(:towels, 36, "13:00") }
  for _ in 0..3 { _ = laundry.bo.book(:sheets, sheets_drying, "11:00") }
  start_first(laundry, 4, apart: 9m)
  laundry
}

test "towels that the dryers kept up with are blamed once the pace is quickened behind them" {
  play(() => {
    laundry = slow_morning(8)
    tab = laundry.bo.client.open_tab("/")
    expect not slow_marks(tab).has(true)
    expect notes(tab) == ["Nothing does. Every load finds a free dryer."]

    laundry.set_up(monday, pace: 4)
    tab.reload()
    expect slow_marks(tab) == [true, true, true, true, false, false, false]
    expect notes(tab) == [
      "Ann's run of 4 loads of towels (no. 1 to 4) stalls it for 9 min.",
      "That holds up 3 of other people's loads, and makes 2 late.",
    ]
  })
}

test "a quickened pace doesn't put all of the blame on the loads that are barely slow" {
  play(() => {
    laundry = slow_morning(17)
    laundry.set_up(monday, pace: 4)
    expect notes(laundry.bo.client.open_tab("/")) == [
      "Ann's run of 4 loads of towels (no. 1 to 4) stalls it for 14 min.",
      "That holds up 3 of other people's loads, and makes 1 late.",
      "Bo's run of 3 loads of sheets (no. 5 to 7) stalls it for 1 min.",
      "That holds up nobody else.",
    ]
  })
}

test "blankets that the dryers kept up with are blamed once the dryers are cut behind them" {
  play(() => {
    laundry = open_laundry()
    laundry.set_up(monday, dryers: 6)
    for _ in 0..4 { _ = laundry.ann.book(:blankets, 24, "13:00") }
    for _ in 0..3 { _ = laundry.bo.book(:sheets, 8, "10:00") }
    start_first(laundry, 7, apart: 4m)
    wait(21m)
    laundry.set_up(monday, dryers: 4)
    tab = laundry.bo.client.open_tab("/")
    expect slow_marks(tab) == [true, true, true, true, false, false, false]
    expect notes(tab) == [
      "Ann's run of 4 loads of blankets (no. 1 to 4) stalls it for 8 min.",
      "That holds up 3 of other people's loads, and makes 2 late.",
    ]
  })
}

test "nobody is named if the dryers are cut and brought back while one load waits" {
  play(() => {
    laundry = open_laundry()
    _ = laundry.ann.book(:other, 16, "12:00")
    _ = laundry.bo.book(:sheets, 8, "12:00")
    start_first(laundry, 2, apart: 4m)
    wait(30m)
    laundry.set_up(monday, dryers: 1)
    tab = laundry.bo.client.open_tab("/")
    expect notes(tab)[0] == "Ann's load of mixed linen (no. 1) stalls it for 12 min."

    wait(8m)
    laundry.set_up(monday, dryers: 4)
    tab.reload()
    expect column(tab, "ready")[1] == "09:50"
    expect column(tab, "leaves")[1] == "09:42 after a stall of 6 min"
    expect slow_marks(tab) == [false, false]
    expect notes(tab)
      == ["No one distributor's loads are the cause. Between them, they fill the dryers."]
  })
}

test "if the pace is quickened at midnight, only the new day's board blames last night's towels" {
  play(() => {
    laundry = open_laundry()
    laundry.set_up(tuesday, opens: "00:00")
    laundry.set_up(monday, pace: 9)
    wait(14h + 24m)
    for _ in 0..4 { _ = laundry.ann.book(:towels, 36, "23:59") }
    start_first(laundry, 4, apart: 9m)
    wait(9m)
    for _ in 0..3 { _ = laundry.bo.book(:sheets, 8, "12:00", tuesday) }
    tab = laundry.bo.client.open_tab("/")
    expect notes(tab) == [
      "Ann's run of 4 loads of towels (no. 1 to 4 of Mar 1) stalls it for 9 min.",
      "That holds up 3 of other people's loads.",
    ]

    tab.click("Previous day")
    expect slow_marks(tab) == [false, false, false, false]
    expect notes(tab) == ["Nothing does. Every load finds a free dryer."]
  })
}

type Batches = List<Batch> where 8 <= it.size <= 14

// Bo's sheets come last, and would just make their truck if all of Ann's loads dried in 16 minutes.
test "on any day, the page says if Ann's slow loads make Bo's late, with nothing unfolded" (
  batches: Batches,
) {
  set_time_limit(2m)
  play(() => {
    laundry = open_laundry()
    people = [copy laundry.ann, copy laundry.bo, distributor(laundry.lead, "Cy", "Hope")]
    sheets = Job { wash_from: 360, washer: usual_washer, drying: 8, departs: 0 }
    var quicker = List<Job>()
    for Batch { whose, count, drying, .. } in batches {
      who = people[Int(whose)]
      who.client.send(Server.loads.add(who.details(:towels, 2 * drying, "23:59", tuesday), count))
      quick_drying = if whose is :ann { min(2 * drying, 16) } else { 2 * drying }
      quicker.extend(List.filled(count, Job { ..sheets, drying: quick_drying }))
    }

    truck = plant.watch(quicker + [sheets], 4, [])[quicker.size].timing.ready
    _ = laundry.bo.book(:sheets, 8, minutes.as_time(truck), tuesday)
    tab = laundry.bo.client.open_tab(tuesday_page)
    is_named = tab.texts(css(".run, .culprit"))
      .any(note => note.starts_with("Ann's") and note.contains("makes 1"))
    expect is_named == (figures(tab)[5] == "1 late load")
  })
}
