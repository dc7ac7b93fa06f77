import calls { Edit }
import tasks
import test_tabs { css }
import server/scenarios { kill, wait }
import ./laundry { column, figures, monday, open_laundry, towel_morning, tuesday, tuesday_page }
import ./loads { LoadDetails }
import ./main { play }
import ./people { invited }

with scenarios

test "a shift lead moves loads by the keys and by the menu, and the forecast follows"
    with test_tabs {
  play(() => {
    tab = towel_morning().lead.open_tab(tuesday_page)
    expect not tab.is_visible("Start load 1")
    tab.click("Change load 5")
    tab.click("Wash next")
    expect column(tab, "ready") == ["06:40", "07:12", "07:16", "07:20", "07:24", "07:24"]

    tab.focus(css(".loads > li:last-child > button"))
    for key in ["space", "up", "space"] { tab.press(key) }
    wait(1s)
    expect tab.texts(css(".load-name strong"))[4] == "Gowns for Royal"
    expect column(tab, "ready")[4..] == ["07:00", "07:36"]

    tab.click("Change load 1")
    tab.click("Wash last")
    expect tab.texts(css(".load-name strong"))[5] == "Sheets for Royal"
  })
}

test "a dragged load shows in its new place at once, and goes back if that can't be saved"
    with test_tabs {
  set_time_limit(2m)
  play(() => {
    laundry = towel_morning()
    tab = laundry.lead.open_tab(tuesday_page)
    tab.resize(1280, 1600)
    tab.drag("Move load 6", "Move load 1")
    wait(1s)
    expect laundry.order(tuesday).map(load => load.details.linen).find(:gowns) == 0

    tab.set_network(:offline)
    tab.click("Change load 6")
    tab.click("Wash next")
    expect tab.texts(css(".load-name strong"))[0] == "Sheets for Royal"
    wait(40s)
    expect tab.texts(css(".load-name strong"))[5] == "Sheets for Royal"
    expect tab.has_text(css("body"), "The server can't be reached")
  })
}

test "a started load's forecast runs from when it went in, and the rest wait for the clock"
    with test_tabs {
  set_time_limit(2m)
  play(() => {
    laundry = open_laundry()
    for _ in 0..2 { _ = laundry.ann.book(:sheets, 8, "12:00") }
    wait(5m)
    earlier = laundry.lead.open_tab("/")
    expect not earlier.is_visible("Start load 2")
    earlier.click("Start load 1")
    earlier.click("Mark as started")
    earlier.close()
    wait(15m)
    tab = laundry.lead.open_tab("/")
    expect tab.is_visible("Ann · started 09:05") and figures(tab)[1] == "1 started"
    expect column(tab, "ready") == ["09:45", "10:00"]
    expect tab.is_visible("Start load 2") and not tab.is_visible("Change load 1")
  })
}

test "a started load can't be moved, passed, edited, removed or started again, even after a restart" {
  play(() => {
    laundry = open_laundry()
    (lead, ann) = (laundry.lead, laundry.ann.client)
    (towels, sheets) =
      (laundry.ann.book(:towels, 36, "12:00"), laundry.bo.book(:sheets, 8, "11:00"))
    lead.send(Server.order.start(Seen.of(towels)))
    kill()
    scenarios.start([])

    keeps_place = "That load has already been started, so it keeps its place."
    expect lead.send(Server.order.move(monday, towels.id, none)) fails e
      and e.message == keeps_place
    expect lead.send(Server.order.start(Seen.of(towels))) fails e and e.message == keeps_place
    expect lead.send(Server.order.move(monday, sheets.id, towels.id)) fails e
      and e.message == "The load that it was to go ahead of has been started or removed."

    is_fixed = "That load has been started, so it can't be changed."
    postponed = Edit.of(towels.details, laundry.ann.details(:towels, 36, "12:00", tuesday))
    expect ann.send(Server.loads.update(monday, towels.id, postponed)) fails e
      and e.message == is_fixed
    for client in [copy ann, copy lead] {
      expect client.send(Server.loads.remove(Seen.of(towels))) fails e and e.message == is_fixed
    }

    expect laundry.order() == [towels, sheets]
  })
}

test "all but the last three started loads are folded away" with test_tabs {
  play(() => {
    laundry = towel_morning()
    wait(20h)
    for load in laundry.order(tuesday)[..5] { laundry.start(load) }
    tab = laundry.bo.client.open_tab("/")
    expect tab.texts(css(".loads .place")) == ["3", "4", "5", "6"]
    tab.click("Show 2 earlier loads")
    expect tab.texts(css(".loads .place")) == ["1", "2", "3", "4", "5", "6"]
  })
}

test "only today's next load can be started, and only as it was seen" {
  play(() => {
    laundry = open_laundry()
    (lead, ann) = (laundry.lead, laundry.ann)
    (first, second) = (ann.book(:towels, 36, "12:00"), ann.book(:sheets, 8, "11:00"))
    expect lead.send(Server.order.start(Seen.of(second))) fails e
      and e.message.contains("isn't next")
    expect lead.send(Server.order.start(Seen.of(ann.book(:sheets, 8, "11:00", tuesday)))) fails e
      and e.message == "Only today's loads can be started."

    quicker = Edit.of(first.details, LoadDetails { ..first.details, drying: 30 })
    _ = ann.client.send(Server.loads.update(monday, first.id, quicker))
    expect lead.send(Server.order.start(Seen.of(first))) fails e and e.code == "changed_elsewhere"

    wait(15h)
    expect lead.send(Server.order.move(monday, first.id, none)) fails e
      and e.message == "That day is over."
  })
}

test "a distributor can't move or start even their own load" with test_tabs {
  play(() => {
    ann = open_laundry().ann
    towels = ann.book(:towels, 36, "12:00")
    tab = ann.client.open_tab("/")
    tab.click("Change load 1")
    expect tab.is_visible("Edit…") and not tab.is_visible("Wash next")
    expect not tab.is_visible("Start load 1")
    expect ann.client.send(Server.order.move(monday, towels.id, none)) fails e
      and e.kind is :forbidden
    expect ann.client.send(Server.order.start(Seen.of(towels))) fails e and e.kind is :forbidden
  })
}

test "a distributor whose load is started while they edit it is told so" with test_tabs {
  play(() => {
    laundry = open_laundry()
    towels = laundry.ann.book(:towels, 36, "12:00")
    tab = laundry.ann.client.open_tab("/")
    tab.click("Change load 1")
    tab.click("Edit…")
    tab.type("Minutes to dry", "20")
    laundry.start(towels)
    wait(5s)
    tab.click("Save")
    expect tab.is_visible("That load has been started, so it can't be changed.")
  })
}

test "when a start races a move and a removal of the same load, it is either started or gone" {
  play(() => {
    laundry = open_laundry()
    (night_lead, _) = invited("Kim", :lead)
    (towels, sheets) =
      (laundry.ann.book(:towels, 36, "12:00"), laundry.bo.book(:sheets, 8, "11:00"))
    simulate(only: [], () => {
      worked = tasks.map_index(3, i => match i {
        0 => laundry.lead.post_call(Server.order.start(Seen.of(towels))).status() == 200
        1 => night_lead.post_call(Server.order.move(monday, towels.id, none)).status() == 200
        else => laundry.ann.client.post_call(Server.loads.remove(Seen.of(towels))).status() == 200
      })

      // A load that has been moved can still be removed.
      expect worked[0] != worked[2] and not (worked[0] and worked[1])
      expect laundry.order() == if worked[0] { [towels, sheets].list() } else { [sheets].list() }
    })
  })
}
