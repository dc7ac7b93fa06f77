// These scenes ask for an order on the page, and read back what it says.
import test_tabs { BrowserTab, css, role }
import server/scenarios
import server/scenarios { wait }
import ./laundry {
  Laundry, column, comparison, late_evening, monday_page, night_shift, open_laundry, tuesday,
  tuesday_page, usual_day,
}
import ./loads
import ./main { play }

with scenarios, test_tabs

fn ask_on_the_page(laundry: Laundry, address: Str = tuesday_page) -> BrowserTab {
  tab = laundry.lead.open_tab(address)
  tab.click("Suggest an order")
  tab
}

fn warnings(tab: BrowserTab) -> List<Text> { tab.texts(css(".suggested-order p.warning")) }

fn ready_times(tab: BrowserTab) -> List<Text> { tab.texts(css(".suggested-order td strong")) }

test "a shift lead looks at the suggested order, and uses it for everyone" {
  set_time_limit(2m)
  play(() => {
    laundry = usual_day()
    (tab, bo) = (ask_on_the_page(laundry), laundry.bo.client.open_tab(tuesday_page))
    times: List<Text> = ["06:40", "06:44", "06:48", "07:20", "07:24", "07:28", "07:32"]
    expect tab.texts(css(".suggested-order .place")) == ["5", "6", "7", "1", "2", "3", "4"]
    expect ready_times(tab) == times
    expect comparison(tab, ".suggested-order")
      == ["90 min → 0 min", "3 → 0", "20 min → 0 min", "07:24 → 07:32"]
    expect tab.texts(css(".trucks dd")) == ["Royal 06:50: 0 of 3 → 3 of 3"]
    expect warnings(tab).is_empty() and bo.count(css(".suggested-order")) == 0
    expect column(tab, "ready")[0] == "07:08" and column(bo, "ready")[0] == "07:08"

    tab.click("Use this order")
    wait(1s)
    expect column(tab, "ready") == times and column(bo, "ready") == times
    tab.click("Suggest an order")
    expect tab.is_visible("No better order was found.") and not tab.is_visible("Use this order")
    _ = laundry.bo.book(:sheets, 8, "06:55", tuesday)
    wait(1s)
    expect not tab.is_visible("No better order was found.")
  })
}

test "the chart shows the suggested order or the swap, on one axis" {
  set_time_limit(2m)
  play(() => {
    tab = ask_on_the_page(usual_day())
    (heading, washer, ticks) = (css(".chart h2"), css(".bar.wash b"), tab.texts(css(".tick")))
    tab.click("Show this order on the chart")
    expect tab.texts(heading) == ["Stalls and dryers, in the suggested order"]
    expect tab.texts(washer) == ["5", "6", "7", "1", "2", "3", "4"]
    expect tab.count(css(".bar.stall")) == 0 and tab.texts(css(".tick")) == ticks
    expect tab.is_visible(role(:img, "Load 4: Towels for Mercy, dries 06:56–07:32"))
    expect tab.is_visible(role(:img, "Royal leaves at 06:50, with 3 of 3 ready"))

    tab.click("Preview on the chart")
    expect tab.texts(washer) == ["1", "2", "7", "4", "5", "6", "3"]
    expect not tab.is_checked("Show this order on the chart")
    tab.click("Show this order on the chart")
    tab.click("Dismiss")
    expect tab.texts(heading) == ["Stalls and dryers"] and tab.count(css(".bar.stall")) == 1
  })
}

test "the page says who would lose" {
  set_time_limit(2m)
  play(() => {
    tab = ask_on_the_page(usual_day(mercy_truck: "07:20"))
    expect tab.texts(css(".trucks dd"))
      == ["Mercy 07:20: 4 of 4 → 1 of 4", "Royal 06:50: 0 of 3 → 3 of 3"]
    expect warnings(tab) == ["3 punctual loads would become late."]
    tab.click("Dismiss")
    expect comparison(tab, ".suggested-order").is_empty() and tab.is_visible("Suggest an order")
  })
}

test "the suggested order shows which loads are started or pinned" {
  set_time_limit(2m)
  play(() => {
    laundry = night_shift()
    laundry.pin(laundry.order(tuesday)[2])
    tab = ask_on_the_page(laundry, "/")
    expect tab.texts(css(".suggested-order .place")) == ["1", "4", "3", "5", "2"]
    expect tab.texts(css(".suggested-order tr:has(.badge.started, .pin) .place")) == ["1", "3"]
  })
}

test "the page warns of a load that would be pushed past midnight" {
  set_time_limit(2m)
  play(() => {
    tab = ask_on_the_page(late_evening(), "/")
    expect warnings(tab) == [`1 load would newly be marked "Won't go in before midnight".`]
    expect tab.texts(css(".trucks dd")) == ["Royal 00:20 +1d: 0 of 1 → 1 of 1"]
  })
}

test "once the day is over, the page says so, and doesn't offer to suggest again" {
  set_time_limit(2m)
  address = each("/", monday_page)
  play(() => {
    laundry = late_evening()
    wait(19m)
    tab = ask_on_the_page(laundry, address)
    wait(90s)
    expect tab.is_visible("For Mar 1, as things stood at 23:59.")
    tab.click("Use this order")
    expect tab.is_visible("That day is over. Nothing was saved.")
    expect tab.count(css(".suggested-order button")) == 0
  })
}

test "the order on the screen stays as it was, is refused if it's stale, and can be asked for again" {
  set_time_limit(2m)
  play(() => {
    laundry = usual_day()
    tab = ask_on_the_page(laundry)
    _ = laundry.bo.book(:sheets, 8, "06:55", tuesday)
    booked = laundry.order(tuesday)
    wait(1m)
    expect ready_times(tab).size == 7
    tab.click("Use this order")
    expect tab.is_visible(
      "Since that order was suggested, a load has been added, started or taken out of the day. Nothing was saved."
    )
    expect laundry.order(tuesday) == booked and not tab.is_visible("Use this order")

    tab.click("Suggest again")
    tab.set_network(:lost_reply(1))
    tab.click("Use this order")
    wait(10s)
    expect column(tab, "ready")[..4] == ["06:40", "06:44", "06:48", "06:52"]
    expect tab.count(css(".suggested-order .alert")) == 0
  })
}

test "a suggestion isn't carried to another day, even if it comes late" {
  set_time_limit(2m)
  is_late = each(false, true)
  play(() => {
    laundry = usual_day()
    _ = laundry.bo.book(:sheets, 8, "12:00")
    tab = laundry.lead.open_tab(tuesday_page)
    if is_late {
      tab.set_network(:late_request(5s), only: "suggested_order/ask")
    }

    tab.click("Suggest an order")
    tab.set_network(:ok)
    tab.click("Previous day")
    wait(10s)
    expect tab.is_visible("Suggest an order") and not tab.is_visible("Use this order")
  })
}

test "every load of a long order is listed" {
  set_time_limit(2m)
  play(() => {
    laundry = usual_day()
    for _ in 0..3 {
      laundry.bo.client.send(Server.loads.add(laundry.bo.details(:sheets, 8, "23:00", tuesday), 20))
    }

    expect ready_times(ask_on_the_page(laundry)).size == 67
  })
}

test "there's nothing to ask about on an empty day" {
  play(() => {
    expect open_laundry().lead.open_tab("/").count(css(".suggested-order")) == 0
  })
}
