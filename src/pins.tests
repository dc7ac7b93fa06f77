// A shift lead pins the loads that a suggestion mustn't move.
import calls { Edit, Seen }
import test_tabs { css }
import time { Date }
import server/scenarios
import server/scenarios { kill, wait }
import ./laundry { Laundry, monday, open_laundry, tuesday, tuesday_page, usual_day }
import ./loads
import ./loads { LoadDetails }
import ./main { play }
import ./order

with scenarios

// The numbers of the loads that are pinned.
fn pins(laundry: Laundry, day: Date = tuesday) -> List<Int> {
  laundry.board(day).rows.filter(row => row.is_pinned).map(row => row.number)
}

test "a shift lead pins and unpins a load, and a distributor sees that" with test_tabs {
  play(() => {
    laundry = usual_day()
    (lead, ann) = (laundry.lead.open_tab(tuesday_page), laundry.ann.client.open_tab(tuesday_page))
    lead.click("Change load 2")
    lead.click("Pin")
    wait(1s)
    for tab in [lead, ann] {
      expect tab.texts(css(".load-line:has(.pin) .place")) == ["2"]
    }

    ann.click("Change load 2")
    expect ann.texts(css("[role=menuitem]")) == ["Edit…", "Remove…"]

    lead.click("Change load 2")
    lead.click("Unpin")
    wait(1s)
    expect lead.count(css(".pin")) == 0 and ann.count(css(".pin")) == 0
  })
}

test "a pin lasts through an edit, a move and a restart, and ends on another day" {
  play(() => {
    laundry = usual_day()
    (booked, bo) = (laundry.order(tuesday), laundry.bo.client)
    laundry.pin(booked[6])
    laundry.pin(booked[6])
    slower = LoadDetails { ..booked[6].details, drying: 9 }
    _ = bo.send(Server.loads.update(tuesday, booked[6].id, Edit.of(booked[6].details, slower)))
    kill()
    scenarios.start([])
    expect pins(laundry) == [7]

    laundry.lead.send(Server.order.move(tuesday, booked[6].id, booked[2].id))
    expect pins(laundry) == [3]
    laundry.ann.client.send(Server.loads.remove(Seen.of(booked[0])))
    expect pins(laundry) == [2]

    wednesday = tuesday.plus_days(1) else never
    later = LoadDetails { ..slower, day: wednesday, truck_day: wednesday }
    _ = bo.send(Server.loads.update(tuesday, booked[6].id, Edit.of(slower, later)))
    expect pins(laundry).is_empty() and pins(laundry, wednesday).is_empty()
    expect laundry.order(wednesday).size == 1
  })
}

test "a pinned load can be started or removed, and then can't be pinned" {
  play(() => {
    laundry = open_laundry()
    booked = List.filled_by(3, _ => laundry.ann.book(:towels, 36, "12:00"))
    for load in booked { laundry.pin(load) }
    laundry.start(booked[0])
    laundry.ann.client.send(Server.loads.remove(Seen.of(booked[1])))
    expect pins(laundry, monday) == [2]
    expect laundry.pin(booked[0], each(true, false)) fails e
      and e.message == "That load has already been started, so it keeps its place."
    expect laundry.pin(booked[1]) fails e and e.kind is :not_found

    wait(15h)
    expect laundry.pin(booked[2], false) fails e and e.message == "That day is over."
  })
}

test "a distributor can't pin or unpin a load, even her own" {
  play(() => {
    laundry = usual_day()
    (booked, ann) = (laundry.order(tuesday), laundry.ann.client)
    laundry.pin(booked[0])
    expect ann.send(Server.order.set_pinned(tuesday, booked[0].id, false)) fails e
      and e.kind is :forbidden
    expect ann.send(Server.order.set_pinned(tuesday, booked[1].id, true)) fails e
      and e.kind is :forbidden
    expect pins(laundry) == [1]
  })
}
