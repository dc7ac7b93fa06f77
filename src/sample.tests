import calls { Edit }
import test_tabs { css }
import server/scenarios { wait }
import ./account { signed_in }
import ./hospitals { HospitalDetails }
import ./laundry { column, figures, monday, open_laundry, tuesday }
import ./main { play }
import ./board

with scenarios

// The first four towels hold every dryer from 10:00 to 10:24, and the fifth is washed at 10:04.
test "the first admin loads the sample, plays its distributors, and clears it" with test_tabs {
  play(() => {
    admin = signed_in("admin")
    tab = admin.open_tab("/")
    tab.click("Try a sample day")
    expect figures(tab)[..6] == ["20", "0 started", "20 min", "1 stall", "46 min", "5 late loads"]
    expect tab.texts(css(".runs p"))[0]
      == "Rosa Delgado's run of 5 loads of towels (no. 5 to 9) stalls it for 20 min."
    expect tab.texts(css(".held-up li"))
      == ["Priya Nair: 3 loads held up 3 made late", "Tomas Novak: 5 loads held up 2 made late"]

    tab.click("Change load 1")
    tab.click("Edit…")
    tab.type("Minutes to dry", "10")
    tab.click("Save")
    expect column(tab, "ready")[0] == "09:42"

    tab.click("Clear the sample")
    tab.click("Clear")
    expect tab.is_visible("Try a sample day") and admin.send(Server.hospitals.list()).is_empty()
  })
}

test "clearing the sample leaves real loads, started ones and other days alone" {
  play(() => {
    laundry = open_laundry()
    for day in [monday, tuesday] { laundry.lead.send(Server.sample.load(day)) }
    (first, real) = (copy laundry.order()[0], laundry.ann.book(:sheets, 8, "12:00"))
    laundry.start(first)
    laundry.lead.send(Server.sample.clear(monday))
    expect laundry.order() == [first, real] and laundry.order(tuesday).size == 20

    laundry.lead.send(Server.sample.clear(tuesday))
    expect laundry.lead.send(Server.hospitals.list()).map(it => it.details.name)
      == ["Mercy", "Royal", "St Anne's"]
  })
}

test "a sample hospital that's given to someone becomes theirs alone" {
  play(() => {
    laundry = open_laundry()
    laundry.lead.send(Server.sample.load(monday))
    st_anne = copy laundry.lead.send(Server.hospitals.mine())[0]
    given = HospitalDetails { ..st_anne.details, distributor_id: laundry.bo.id }
    _ = laundry.lead.send(Server.hospitals.update(st_anne.id, Edit.of(st_anne.details, given)))
    expect not laundry.board().rows[0].card.may_edit
    expect laundry.bo.client.send(Server.board.show(monday)).rows.count(row => row.card.may_edit)
      == 4

    laundry.lead.send(Server.sample.clear(monday))
    laundry.lead.send(Server.sample.load(tuesday))
    expect laundry.order().size == 4 and laundry.order(tuesday).size == 16
  })
}

test "only a shift lead loads or clears the sample, and only into an empty day" with test_tabs {
  play(() => {
    laundry = open_laundry()
    ann = laundry.ann.client
    expect not ann.open_tab("/").is_visible("Try a sample day")
    expect ann.send(Server.sample.load(monday)) fails e and e.kind is :forbidden
    laundry.lead.send(Server.sample.load(monday))
    expect ann.send(Server.sample.clear(monday)) fails e and e.kind is :forbidden
    expect ann.send(Server.loads.add(laundry.order()[0].details, 1)) fails e
      and e.kind is :forbidden
    expect laundry.lead.send(Server.sample.load(monday)) fails e and e.message.contains("no loads")
  })
}

test "a sample that's loaded late at night has its trucks on the next day" {
  play(() => {
    laundry = open_laundry()
    wait(14h + 30m)
    laundry.lead.send(Server.sample.load(monday))
    expect laundry.order()[0].details.truck_day == tuesday and laundry.board().totals.lateness == 46
  })
}

test "clicking about at random breaks nothing" with test_tabs {
  set_time_limit(5m)
  play(() => {
    admin = signed_in("admin")
    admin.send(Server.sample.load(monday))
    admin.open_tab(each("/", "/my-loads", "/hospitals")).run_random_steps(40)
  })
}
