// These scenes read the day's screen back, and compare it with figures worked out by hand.
import calls { Seen }
import test_tabs { css }
import server/scenarios { becomes_true, wait }
import ./hospitals { HospitalDetails }
import ./laundry {
  Laundry, column, figures, monday_page, open_laundry, towel_morning, tuesday, tuesday_page,
}
import ./loads
import ./main { play }

with scenarios, test_tabs

test "the order shows when each load is ready, and how late" {
  play(() => {
    tab = towel_morning().bo.client.open_tab("/")
    expect tab.has_text(css("main"), "No loads are booked yet.")
    tab.click("Next day")
    expect tab.texts(css("h1")) == ["Tomorrow"]
    expect figures(tab) == [
      "6",
      "0 started",
      "20 min",
      "1 stall",
      "25 min",
      "2 late loads",
      "07:24",
      "4 dryers, 4 min pace",
    ]
    expect tab.texts(css(".load-name strong"))[3..]
      == ["Towels for Mercy", "Sheets for Royal", "Gowns for Royal"]
    expect tab.texts(css(".load-name small")) == ["Ann", "Ann", "Ann", "Ann", "Bo", "Bo"]
    expect column(tab, "leaves")[3..] == ["06:44", "07:08 after a stall of 20 min", "07:12"]
    expect column(tab, "drying")[3..]
      == ["36 min · slow Dryer 4", "8 min Dryer 1", "12 min Dryer 2"]
    expect column(tab, "ready") == ["07:08", "07:12", "07:16", "07:20", "07:16", "07:24"]
    expect column(tab, "truck")[3..] == ["07:25", "07:00", "07:15"]
    expect tab.texts(css(".verdict"))
      == ["On time", "On time", "9 min to spare", "5 min to spare", "16 min late", "9 min late"]
    expect tab.is_visible("Change load 5") and not tab.is_visible("Change load 4")
  })
}

test "a load that's ready as its truck leaves is on time, and one minute later isn't" {
  play(() => {
    ann = open_laundry().ann
    for truck in ["06:40", "06:43", "06:58"] { _ = ann.book(:sheets, 8, truck, tuesday) }
    tab = ann.client.open_tab(tuesday_page)
    expect tab.texts(css(".verdict")) == ["0 min to spare", "1 min late", "On time"]
    expect figures(tab)[2..6] == ["0 min", "0 stalls", "1 min", "1 late load"]
  })
}

test "a stall reads well, whatever its length" {
  length = each(1, 8, 11, 80)
  play(() => {
    ann = open_laundry().ann
    ann.client.send(Server.loads.add(ann.details(:towels, 16 + length, "23:00"), 5))
    expect ann.client.open_tab("/").texts(css(".leaves small")) == ["after a stall of {length} min"]
  })
}

test "each distributor has one color, for all of their hospitals" {
  play(() => {
    laundry = towel_morning()
    details = HospitalDetails { name: "Hope", distributor_id: laundry.ann.id }
    var hope = laundry.ann.details(:sheets, 8, "12:00", tuesday)
    hope.hospital_id = laundry.lead.send(Server.hospitals.add(details))
    laundry.ann.client.send(Server.loads.add(hope, 1))
    tab = laundry.bo.client.open_tab(tuesday_page)
    expect tab.texts(css(".loads .color-0")) == ["1", "2", "3", "4", "7"]
    expect tab.texts(css(".loads .color-1")) == ["5", "6"]
    expect tab.texts(css(".legend li"))[..3] == ["Ann", "Bo", "Stall"]
  })
}

// Had the towels dried in 16 minutes, the sheets would be ready at 06:56 and the gowns at 07:04.
test "everyone is told whose towels stall the washer, and at what cost" {
  play(() => {
    laundry = towel_morning()
    tab = laundry.bo.client.open_tab(tuesday_page)
    expect tab.texts(css(".runs p")) == [
      "Ann's run of 4 loads of towels (no. 1 to 4) stalls it for 20 min.",
      "That holds up 2 of other people's loads, and makes 2 late.",
    ]

    laundry.lead.send(Server.loads.remove(Seen.of(laundry.order(tuesday)[0])))
    laundry.lead.send(Server.loads.remove(Seen.of(laundry.order(tuesday)[0])))
    expect becomes_true(15s, () => tab.is_visible("Nothing does. Every load finds a free dryer."))
  })
}

// The blankets keep their dryer until 06:50, so load 5 waits 2 minutes and is ready at 07:26. Load
// 6 waits until 07:12 either way.
test "a distributor is told whose load makes theirs late, though the day stalls no longer for it" {
  play(() => {
    laundry = open_laundry()
    _ = laundry.ann.book(:blankets, 18, "12:00", tuesday)
    for _ in 0..5 { _ = laundry.bo.book(:towels, 36, "07:25", tuesday) }
    expect laundry.bo.client.open_tab(tuesday_page).texts(css(".runs p")) == [
      "Bo's run of 5 loads of towels (no. 2 to 6) stalls it for 18 min.",
      "That holds up nobody else.",
      "Ann's load of blankets (no. 1) makes it stall sooner.",
      "That holds up 1 of other people's loads, and makes 1 late.",
    ]
  })
}

test "every run can be read, however many the day has" {
  count = each(3, 4, 6)
  play(() => {
    Laundry { ann, bo, .. } = open_laundry()
    for _ in 0..count {
      ann.client.send(Server.loads.add(ann.details(:towels, 36, "23:00"), 4))
      bo.client.send(Server.loads.add(bo.details(:sheets, 8, "23:00"), 4))
    }

    tab = bo.client.open_tab("/")
    expect tab.count(css(".run")) == 3
    if count > 3 {
      tab.click("Show {(count - 3).with_noun("more run", "more runs")}")
    }

    expect tab.count(css(".run")) == count and tab.count(css(".runs button")) == 0
  })
}

test "the worst run comes first, until it's over" {
  play(() => {
    laundry = open_laundry()
    for _ in 0..5 { laundry.start(laundry.ann.book(:towels, 60, "23:00")) }

    for _ in 0..5 { _ = laundry.bo.book(:sheets, 4, "23:00") }
    for _ in 0..5 { _ = laundry.bo.book(:blankets, 20, "23:00") }
    expect laundry.board().runs.map(run => run.places[0]) == [0, 10]
    wait(3h)
    expect laundry.board().runs.map(run => run.places[0]) == [10, 0]
  })
}

test "a distributor adds, edits and removes loads, and the others see it happen" {
  play(() => {
    laundry = open_laundry()
    (tab, other) =
      (laundry.ann.client.open_tab("/"), laundry.bo.client.open_tab("/", browser: "bo"))
    tab.click("Add loads")
    tab.type("Linen", "Towels")
    expect tab.value("Minutes to dry") == "36"
    tab.type("How many loads", "2")
    tab.type("Truck leaves at", "08:30")
    tab.click("Add")
    expect tab.has_text(css("dialog"), "That truck has left. It's 09:00 at the laundry.")
    tab.type("Truck leaves on", "2027-03-02")
    tab.click("Add")
    expect column(tab, "ready") == ["10:08", "10:12"]
    expect column(tab, "truck") == ["08:30 +1d", "08:30 +1d"]

    tab.click("Change load 2")
    tab.click("Edit…")
    tab.type("Minutes to dry", "0")
    tab.click("Save")
    expect tab.is_visible("Enter a drying time of 1 to 180 minutes.")
    tab.type("Minutes to dry", "20")
    tab.click("Save")
    expect column(tab, "ready") == ["10:08", "09:56"] and figures(tab)[6] == "10:08"

    tab.click("Change load 1")
    tab.click("Remove…")
    tab.click("Remove")
    expect becomes_true(15s, () => column(other, "ready") == ["09:52"])
  })
}

// Behind the gowns, towels leave at 07:16, 07:20, 07:24 and 07:28, which fills the dryers until
// 07:52.
test "a distributor is warned of a stall and a missed truck before they add loads" {
  play(() => {
    tab = towel_morning().ann.client.open_tab(tuesday_page)
    tab.click("Add loads")
    tab.type("Linen", "Towels")
    tab.type("Truck leaves at", "08:15")
    expect tab.texts(css(".effect p")) == ["It would be ready at 07:52. On time"]
    tab.type("How many loads", "5")
    expect tab.texts(css(".effect p")) == [
      "The last would be ready at 08:28. 13 min late",
      "The washer would stall for 20 min more.",
    ]
    tab.type("How many loads", "21")
    tab.click("Add")
    expect tab.is_visible("Add 1 to 20 loads at a time.")
  })
}

test "a distributor whose load is removed while they edit it is told so" {
  play(() => {
    laundry = open_laundry()
    towels = laundry.ann.book(:towels, 36, "12:00")
    tab = laundry.ann.client.open_tab("/")
    tab.click("Change load 1")
    tab.click("Edit…")
    tab.type("Minutes to dry", "20")
    laundry.lead.send(Server.loads.remove(Seen.of(towels)))
    wait(5s)
    tab.click("Save")
    expect tab.is_visible("That load has been removed, or moved to another day.")
  })
}

test "loads are added once, whatever the network does" {
  play(() => {
    laundry = open_laundry()
    tab = laundry.ann.client.open_tab("/")
    tab.click("Add loads")
    tab.type("Truck leaves at", "12:00")
    tab.set_network(each(:lost_request(1), :lost_reply(1), :repeat(5s)))
    tab.click("Add")
    wait(45s)
    expect laundry.order().size == 1 and tab.count(css("dialog[open]")) == 0
  })
}

test "a waiting load's forecast follows the clock" {
  play(() => {
    ann = open_laundry().ann
    _ = ann.book(:sheets, 8, "09:45")
    tab = ann.client.open_tab("/")
    expect column(tab, "ready") == ["09:40"]
    wait(10m + 25s)
    expect column(tab, "ready") == ["09:50"] and tab.is_visible("5 min late")
  })
}

test "a load that's left at midnight is shown as not washed, and can be booked again" {
  play(() => {
    laundry = open_laundry()
    _ = laundry.ann.book(:sheets, 8, "12:00")
    wait(15h)
    tab = laundry.ann.client.open_tab(monday_page)
    expect tab.texts(css("h1")) == ["Yesterday"] and not tab.is_visible("Add loads")
    expect tab.texts(css(".unwashed strong")) == ["Sheets for Mercy"] and figures(tab).is_empty()

    tab.click("Change unwashed load 1")
    tab.click("Edit…")
    tab.type("Wash on", "2027-03-02")
    tab.click("Save")
    expect tab.is_visible("Nothing was washed on this day.")
    tab.click("Today")
    expect column(tab, "ready") == ["06:40"] and tab.count(css("dialog[open]")) == 0
  })
}
