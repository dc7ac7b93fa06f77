// These scenes undo an order on the page, and read back what it says.
import calls { Seen }
import test_tabs { css }
import server/scenarios
import server/scenarios { kill, wait }
import ./laundry {
  column, comparison, late_evening, monday, monday_page, rearranged_day, tuesday, tuesday_page,
  usual_day,
}
import ./loads
import ./main { play }
import ./order
import ./people { invited }

with scenarios, test_tabs

test "a shift lead is asked first, and then undoes the order for everyone" {
  set_time_limit(2m)
  play(() => {
    laundry = usual_day()
    (tab, bo) = (laundry.lead.open_tab(tuesday_page), laundry.bo.client.open_tab(tuesday_page))
    tab.click("Suggest an order")
    expect not tab.is_visible("Undo that order")
    tab.click("Use this order")
    wait(1s)
    expect tab.is_visible("A suggested order was used on Mar 1 at 09:00.")
    expect bo.count(css(".undo")) == 0

    used = laundry.board(tuesday)
    tab.click("Undo that order")
    expect comparison(tab, ".undo-question") == ["0 min → 90 min", "0 → 3", "0 min → 20 min"]
    tab.click("Cancel")
    expect comparison(tab, ".undo-question").is_empty() and laundry.board(tuesday) == used

    tab.click("Undo that order")
    tab.click("Undo it")
    wait(1s)
    times: List<Text> = ["07:08", "07:12", "07:16", "07:20", "07:16", "07:20", "07:24"]
    expect column(tab, "ready") == times and column(bo, "ready") == times
    expect comparison(tab, ".undo-question").is_empty() and not tab.is_visible("Undo that order")
    tab.click("Suggest an order")
    expect tab.texts(css(".suggested-order .place")) == ["5", "6", "7", "1", "2", "3", "4"]
  })
}

test "the figures follow what changes while the page asks, and a lost reply does no harm" {
  set_time_limit(2m)
  play(() => {
    (laundry, booked) = rearranged_day()
    tab = laundry.lead.open_tab(tuesday_page)
    tab.click("Undo that order")
    fourth = laundry.bo.book(:sheets, 8, "06:50", tuesday)
    laundry.lead.send(Server.order.move(tuesday, fourth.id, booked[4].id))
    laundry.ann.client.send(Server.loads.remove(Seen.of(booked[1])))
    wait(5s)
    expect comparison(tab, ".undo-question")[0] == "2 min → 42 min"
    tab.set_network(:lost_reply(1))
    tab.click("Undo it")
    expect scenarios.becomes_true(10s, () => tab.is_visible("The order has been undone."))
    expect laundry.load_names(booked + [fourth]) == "S4 T1 T3 T4 S1 S2 S3"
  })
}

test "a lead who agrees after another order has been used is refused, and can undo afresh" {
  set_time_limit(2m)
  play(() => {
    laundry = usual_day()
    booked = laundry.order(tuesday)
    laundry.pin(booked[6])
    laundry.use_order(laundry.suggested_order())
    kim = invited("Kim", :lead).0.open_tab(tuesday_page)
    kim.click("Undo that order")
    laundry.pin(booked[6], false)
    laundry.use_order(laundry.suggested_order())
    wait(5s)
    expect comparison(kim, ".undo-question").is_empty()
      and kim.is_visible("That order can no longer be undone.")
    kim.click("Undo it")
    expect kim.is_visible("Another order has been used since, so that one can't be undone.")
    expect laundry.load_names(booked) == "S1 S2 S3 T1 T2 T3 T4"

    kim.click("Undo that order")
    expect comparison(kim, ".undo-question")[0] == "0 min → 26 min"
    kim.click("Undo it")
    expect laundry.load_names(booked) == "T1 S1 S2 T2 T3 T4 S3"
      and not kim.is_visible("Undo that order")
  })
}

test "a lead who agrees after someone else has undone the order is told so" {
  set_time_limit(2m)
  play(() => {
    (laundry, _) = rearranged_day()
    kim = invited("Kim", :lead).0.open_tab(tuesday_page)
    kim.click("Undo that order")
    _ = laundry.undo_order()
    wait(5s)
    kim.click("Undo it")
    expect kim.is_visible("That order has already been undone.")
  })
}

test "after a restart, another lead is offered it on that day alone, and leaving drops the question" {
  set_time_limit(2m)
  play(() => {
    _ = rearranged_day()
    kill()
    scenarios.start([])
    kim = invited("Kim", :lead).0.open_tab("/")
    expect not kim.is_visible("Undo that order")
    kim.click("Next day")
    kim.click("Undo that order")
    kim.back()
    expect kim.count(css(".undo, .undo-question")) == 0
  })
}

test "a lead who agrees once the day is over is told so" {
  set_time_limit(2m)
  address = each("/", monday_page)
  play(() => {
    laundry = late_evening()
    laundry.use_order(laundry.suggested_order(monday))
    wait(19m)
    tab = laundry.lead.open_tab(address)
    tab.click("Undo that order")
    wait(90s)
    tab.click("Undo it")
    expect tab.is_visible("That day is over.") and not tab.is_visible("Undo that order")
  })
}

test "the offer lasts when every load has been removed" {
  set_time_limit(2m)
  play(() => {
    (laundry, booked) = rearranged_day()
    for load in booked { laundry.lead.send(Server.loads.remove(Seen.of(load))) }
    tab = laundry.lead.open_tab(tuesday_page)
    tab.click("Undo that order")
    expect comparison(tab, ".undo-question") == ["0 min", "0", "0 min"]
    tab.click("Undo it")
    expect laundry.order(tuesday).is_empty() and not tab.is_visible("Undo that order")
  })
}
