// Follows the example in README.md, press by press. Keep the two alike.
import test_tabs { BrowserTab, css }
import server/scenarios
import server/scenarios { anonymous, checkpoint, wait }
import ./account { mailed_code, signed_in }
import ./laundry { column, comparison, figures }
import ./main { play }
import ./reset
import ./board

with scenarios, test_tabs

// Returns the new distributor's own page.
fn give_a_hospital(office: BrowserTab, name: Str, hospital: Str) -> BrowserTab {
  (login, since) = (name.lower_ascii(), checkpoint())
  office.click("People")
  office.type("Their name", name)
  office.type("Their email", "{login}@example.com")
  office.click("Invite")
  anonymous().send(Server.reset.set_password(mailed_code(login, since), "a-password"))

  office.click("Hospitals")
  office.click("Add a hospital")
  office.type("Name", hospital)
  office.type("Distributor", "{name} ({login}@example.com)")
  office.click("Save")
  signed_in(login).open_tab("/", browser: login)
}

fn book_for_tomorrow(tab: BrowserTab, linen: Str, count: Str, truck: Str) {
  tab.click("Next day")
  tab.click("Add loads")
  tab.type("Linen", linen)
  tab.type("How many loads", count)
  tab.type("Truck leaves at", truck)
  tab.click("Add")
}

test "the example in README.md runs as it's shown, at any time of day" {
  set_time_limit(3m)
  later = each(0m, 14h + 45m, 17h)
  play(() => {
    wait(later)
    office = signed_in("admin").open_tab("/")
    (ann, bo) = (give_a_hospital(office, "Ann", "Mercy"), give_a_hospital(office, "Bo", "Royal"))
    book_for_tomorrow(ann, "Towels", "4", "08:00")
    book_for_tomorrow(bo, "Sheets", "3", "07:10")

    office.click("Order")
    office.click("Next day")
    expect figures(office)[2..7] == ["20 min", "1 stall", "30 min", "3 late loads", "07:24"]
    expect column(office, "ready")[4..] == ["07:16", "07:20", "07:24"]
    expect office.texts(css(".runs p")) == [
      "Ann's run of 4 loads of towels (no. 1 to 4) stalls it for 20 min.",
      "That holds up 3 of other people's loads, and makes 3 late.",
    ]

    expect office.texts(css(".pair .place")) == ["4", "7"]
    expect comparison(office, ".suggested-swap") == ["30 min → 0 min", "3 → 0", "20 min → 12 min"]
    office.click("Suggest an order")
    expect comparison(office, ".suggested-order")
      == ["30 min → 0 min", "3 → 0", "20 min → 0 min", "07:24 → 07:32"]
    office.click("Use this order")
    wait(1s)
    expect column(office, "ready")
      == ["07:08", "07:12", "06:48", "06:52", "06:56", "07:28", "07:32"]
    expect office.is_visible("Undo that order")

    bo.click("Today")
    bo.click("Add loads")
    bo.type("Truck leaves at", "23:59")
    bo.click("Add")
    office.click("Today")
    office.click("Start load 1")
    office.click("Mark as started")
    started = signed_in("admin").send(Server.board.show(none)).rows[0]
    expect started.started_at == started.timing.ready - 40 and figures(office)[1] == "1 started"
  })
}
