// The cases for undoing a suggested order, with figures that were worked out by hand.
import calls { Edit, Seen }
import tasks
import server/scenarios
import server/scenarios { kill, wait }
import ./board
import ./laundry { Laundry, monday, night_shift, rearranged_day, tuesday, usual_day }
import ./loads
import ./loads { LoadDetails }
import ./main { play }
import ./order
import ./people { invited }
import ./suggested_order
import ./time_zone

with scenarios

fn expect_refusal(laundry: Laundry, stale: Offer, message: Str) {
  shown = laundry.board(stale.day)
  expect laundry.lead.send(Server.undo.apply(stale.day, stale.id)) fails e and e.message == message
  expect laundry.board(stale.day) == shown
}

const already_undone = "That order has already been undone."
const followed = "Another order has been used since, so that one can't be undone."

test "undoing gives back the day as it was, and the same order is suggested again" {
  play(() => {
    laundry = usual_day()
    (shown, found) =
      (laundry.board(tuesday), laundry.lead.send(Server.suggested_order.ask(tuesday)))
    expect laundry.board(tuesday).undo is none
    laundry.use_order(laundry.suggested_order())
    expect (laundry.undo_offer().used_on, laundry.undo_offer().used_at) == (monday, 540)
    totals = laundry.undo_order()
    expect (totals.lateness, totals.stalled) == (90, 20) and laundry.board(tuesday) == shown
    expect laundry.lead.send(Server.suggested_order.ask(tuesday)) == found
  })
}

test "a move that was made since is lost, and an edit stays" {
  play(() => {
    (laundry, booked) = rearranged_day()
    laundry.lead.send(Server.order.move(tuesday, booked[3].id, booked[4].id))
    quicker = Edit.of(booked[0].details, LoadDetails { ..booked[0].details, drying: 20 })
    _ = laundry.ann.client.send(Server.loads.update(tuesday, booked[0].id, quicker))
    totals = laundry.undo_order()
    expect laundry.load_names(booked) == "T1 T2 T3 T4 S1 S2 S3"
    expect laundry.order(tuesday)[0].details.drying == 20
    expect (totals.lateness, totals.stalled) == (54, 12)
  })
}

test "a load that has joined keeps its number, and one that has left doesn't come back" {
  play(() => {
    (laundry, booked) = rearranged_day()
    fourth = laundry.bo.book(:sheets, 8, "06:50", tuesday)
    laundry.lead.send(Server.order.move(tuesday, fourth.id, booked[4].id))
    laundry.ann.client.send(Server.loads.remove(Seen.of(booked[1])))
    expect laundry.board(tuesday).totals.lateness == 2 and laundry.undo_order().lateness == 42
    expect laundry.load_names(booked + [fourth]) == "S4 T1 T3 T4 S1 S2 S3"
  })
}

test "a load that went to another day and returned counts as having joined" {
  play(() => {
    (laundry, booked) = rearranged_day()
    (ann, usual) = (laundry.ann.client, booked[0].details)
    early = LoadDetails { ..usual, day: monday }
    _ = ann.send(Server.loads.update(tuesday, booked[0].id, Edit.of(usual, early)))
    _ = ann.send(Server.loads.update(monday, laundry.order()[0].id, Edit.of(early, usual)))
    _ = laundry.undo_order()
    expect laundry.load_names(booked) == "T2 T3 T4 S1 S2 S3 new"
  })
}

test "a pinned load keeps its number and its pin" {
  play(() => {
    (laundry, booked) = rearranged_day()
    laundry.pin(booked[4])
    expect laundry.undo_order().lateness == 64
      and laundry.load_names(booked) == "S1 T1 T2 T3 T4 S2 S3"
    expect laundry.board(tuesday).rows.filter(row => row.is_pinned).map(row => row.number) == [1]
  })
}

test "a load that has been started since keeps its place, behind last night's" {
  play(() => {
    laundry = night_shift()
    booked = laundry.order(tuesday)
    laundry.use_order(laundry.suggested_order())
    laundry.start(booked[3])
    _ = laundry.undo_order()
    expect laundry.order(tuesday) == [booked[0], booked[3], booked[1], booked[2], booked[4]]
  })
}

test "only the latest order can be undone, and only once" {
  play(() => {
    laundry = usual_day()
    booked = laundry.order(tuesday)
    laundry.pin(booked[6])
    laundry.use_order(laundry.suggested_order())
    first = laundry.undo_offer()
    laundry.pin(booked[6], false)
    laundry.use_order(laundry.suggested_order())
    second = laundry.undo_offer()
    expect_refusal(laundry, first, followed)
    expect laundry.undo_order().lateness == 26
      and laundry.load_names(booked) == "T1 S1 S2 T2 T3 T4 S3"
    expect_refusal(laundry, second, already_undone)
    expect_refusal(laundry, first, followed)
  })
}

test "a late press doesn't undo the very same order, used again in the same minute" {
  play(() => {
    (laundry, _) = rearranged_day()
    first = laundry.undo_offer()
    _ = laundry.undo_order()
    laundry.use_order(laundry.suggested_order())
    expect_refusal(laundry, first, followed)
  })
}

test "an order that's refused leaves the offer as it was" {
  play(() => {
    laundry = usual_day()
    stale = laundry.suggested_order()
    laundry.use_order(laundry.suggested_order())
    first = laundry.undo_offer()
    expect laundry.lead.send(Server.suggested_order.follow(stale.proposal)) fails e
      and e.kind is :invalid
    expect laundry.undo_offer() == first
  })
}

test "the offer lasts through a restart, for shift leads and that day alone, until the day is over" {
  play(() => {
    (laundry, booked) = rearranged_day()
    (first, (kim, _), ann) = (laundry.undo_offer(), invited("Kim", :lead), laundry.ann.client)
    kill()
    scenarios.start([])
    expect kim.send(Server.board.show(tuesday)).undo == first
    for day in [monday, tuesday.plus_days(1) else never] {
      expect kim.send(Server.board.show(day)).undo is none
      expect_refusal(
        laundry,
        Offer { ..first, day },
        "No suggested order has been used on that day.",
      )
    }

    expect ann.send(Server.board.show(tuesday)).undo is none
    expect ann.send(Server.undo.apply(tuesday, first.id)) fails e and e.kind is :forbidden
    expect laundry.load_names(booked) == "S1 S2 S3 T1 T2 T3 T4"

    wait(38h + 59m)
    expect laundry.undo_offer().id == first.id
    wait(1m)
    expect laundry.board(tuesday).undo is none
    expect_refusal(laundry, first, "That day is over.")
  })
}

test "the offer says when the order was used by the laundry's clock" {
  play(() => {
    (laundry, _) = rearranged_day()
    wait(30m)
    laundry.lead.send(Server.time_zone.set("Pacific/Honolulu"))
    expect (laundry.undo_offer().used_on, laundry.undo_offer().used_at)
      == (monday.plus_days(-1) else never, 1380)
  })
}

test "of two leads who undo an order while a third pins a load, just one is accepted" {
  play(() => {
    (laundry, booked) = rearranged_day()
    leads = [copy laundry.lead, invited("Kim", :lead).0, invited("Max", :lead).0]
    undoing = Server.undo.apply(tuesday, laundry.undo_offer().id)
    pinning = Server.order.set_pinned(tuesday, booked[4].id, true)
    replies = simulate(only: [], () => tasks.map_index(3, i => {
      if i < 2 { leads[i].post_call(undoing) } else { leads[i].post_call(pinning) }
    }))

    expect replies.count(reply => reply.status() == 200) == 2
    expect replies.count(reply => reply.contains(already_undone)) == 1
    expect laundry.load_names(booked) is "T1 T2 T3 T4 S1 S2 S3" | "S1 T1 T2 T3 T4 S2 S3"
    expect laundry.board(tuesday).rows.count(row => row.is_pinned) == 1
  })
}
