// The cases for undoing a suggested order, with figures that were worked out by hand.
import calls { Edit, Seen }
import tasks
import server/scenarios
import server/scenarios { kill, wait }
import ./board
import ./laundry { Laundry, monday, tuesday, usual_day }
import ./loads
import ./loads { BookedLoad, LoadDetails }
import ./main { play }
import ./order
import ./people { invited }
import ./suggested_order
import ./suggested_order { night_shift }
import ./time_zone
import ./totals { Totals }

with scenarios

pub fn use_suggestion(laundry: Laundry, day: Date = tuesday) {
  found = laundry.lead.send(Server.suggested_order.ask(day)) else panic("no order was suggested")
  laundry.lead.send(Server.suggested_order.follow(found.proposal))
}

fn offered(laundry: Laundry, day: Date = tuesday) -> Offer {
  laundry.board(day).undo else panic("no undo is offered")
}

// Returns the day's figures, which have to be those that were offered.
pub fn undo_it(laundry: Laundry, day: Date = tuesday) -> Totals {
  taken = offered(laundry, day)
  laundry.lead.send(Server.undo.apply(day, taken.id))
  shown = laundry.board(day)
  expect shown.totals == taken.effect.after and shown.undo is none
  taken.effect.after
}

// Gives "T1 T2 S1". The loads were `booked` as T1 to T4, and then S1 onward.
pub fn names(laundry: Laundry, booked: [BookedLoad]) -> Text {
  laundry.order(tuesday)
    .map(load => {
      place = booked.find_where(other => other.id == load.id) else return "new"
      if place < 4 { "T{place + 1}" } else { "S{place - 3}" }
    })
    .join(" ")
}

// The usual day, once its suggested order has been used, and its loads as they were booked.
pub fn rearranged_day() -> (Laundry, List<BookedLoad>) {
  laundry = usual_day()
  booked = laundry.order(tuesday)
  use_suggestion(laundry)
  expect names(laundry, booked) == "S1 S2 S3 T1 T2 T3 T4"
  (laundry, booked)
}

fn expect_refusal(laundry: Laundry, stale: Offer, message: Str) {
  shown = laundry.board(stale.day)
  expect laundry.lead.send(Server.undo.apply(stale.day, stale.id)) fails e and e.message == message
  expect laundry.board(stale.day) == shown
}

const already_undone = "That order has already been undone."
const followed = "Another order has been used since, so that one can't be undone."

test "undoing gives back the day as it was, and the same order is suggested again" {
  play(() => {
    laundry = usual_day()
    (shown, found) =
      (laundry.board(tuesday), laundry.lead.send(Server.suggested_order.ask(tuesday)))
    expect laundry.board(tuesday).undo is none
    use_suggestion(laundry)
    expect (offered(laundry).used_on, offered(laundry).used_at) == (monday, 540)
    totals = undo_it(laundry)
    expect (totals.lateness, totals.stalled) == (90, 20) and laundry.board(tuesday) == shown
    expect laundry.lead.send(Server.suggested_order.ask(tuesday)) == found
  })
}

test "a move that was made since is lost, and an edit stays" {
  play(() => {
    (laundry, booked) = rearranged_day()
    laundry.lead.send(Server.order.move(tuesday, booked[3].id, booked[4].id))
    quicker = Edit.of(booked[0].details, LoadDetails { ..booked[0].details, drying: 20 })
    _ = laundry.ann.client.send(Server.loads.update(tuesday, booked[0].id, quicker))
    totals = undo_it(laundry)
    expect names(laundry, booked) == "T1 T2 T3 T4 S1 S2 S3"
    expect laundry.order(tuesday)[0].details.drying == 20
    expect (totals.lateness, totals.stalled) == (54, 12)
  })
}

test "a load that has joined keeps its number, and one that has left doesn't come back" {
  play(() => {
    (laundry, booked) = rearranged_day()
    fourth = laundry.bo.book(:sheets, 8, "06:50", tuesday)
    laundry.lead.send(Server.order.move(tuesday, fourth.id, booked[4].id))
    laundry.ann.client.send(Server.loads.remove(Seen.of(booked[1])))
    expect laundry.board(tuesday).totals.lateness == 2 and undo_it(laundry).lateness == 42
    expect names(laundry, booked + [fourth]) == "S4 T1 T3 T4 S1 S2 S3"
  })
}

test "a load that went to another day and returned counts as having joined" {
  play(() => {
    (laundry, booked) = rearranged_day()
    (ann, usual) = (laundry.ann.client, booked[0].details)
    early = LoadDetails { ..usual, day: monday }
    _ = ann.send(Server.loads.update(tuesday, booked[0].id, Edit.of(usual, early)))
    _ = ann.send(Server.loads.update(monday, laundry.order()[0].id, Edit.of(early, usual)))
    _ = undo_it(laundry)
    expect names(laundry, booked) == "T2 T3 T4 S1 S2 S3 new"
  })
}

test "a pinned load keeps its number and its pin" {
  play(() => {
    (laundry, booked) = rearranged_day()
    laundry.pin(booked[4])
    expect undo_it(laundry).lateness == 64 and names(laundry, booked) == "S1 T1 T2 T3 T4 S2 S3"
    expect laundry.board(tuesday).rows.filter(row => row.is_pinned).map(row => row.number) == [1]
  })
}

test "a load that has been started since keeps its place, behind last night's" {
  play(() => {
    laundry = night_shift()
    booked = laundry.order(tuesday)
    use_suggestion(laundry)
    laundry.start(booked[3])
    _ = undo_it(laundry)
    expect laundry.order(tuesday) == [booked[0], booked[3], booked[1], booked[2], booked[4]]
  })
}

test "only the latest order can be undone, and only once" {
  play(() => {
    laundry = usual_day()
    booked = laundry.order(tuesday)
    laundry.pin(booked[6])
    use_suggestion(laundry)
    first = offered(laundry)
    laundry.pin(booked[6], false)
    use_suggestion(laundry)
    second = offered(laundry)
    expect_refusal(laundry, first, followed)
    expect undo_it(laundry).lateness == 26 and names(laundry, booked) == "T1 S1 S2 T2 T3 T4 S3"
    expect_refusal(laundry, second, already_undone)
    expect_refusal(laundry, first, followed)
  })
}

test "a late press doesn't undo the very same order, used again in the same minute" {
  play(() => {
    (laundry, _) = rearranged_day()
    first = offered(laundry)
    _ = undo_it(laundry)
    use_suggestion(laundry)
    expect_refusal(laundry, first, followed)
  })
}

test "an order that's refused leaves the offer as it was" {
  play(() => {
    laundry = usual_day()
    stale = laundry.lead.send(Server.suggested_order.ask(tuesday)) else panic("the sheets are late")
    use_suggestion(laundry)
    first = offered(laundry)
    expect laundry.lead.send(Server.suggested_order.follow(stale.proposal)) fails e
      and e.kind is :invalid
    expect offered(laundry) == first
  })
}

test "the offer lasts through a restart, for shift leads and that day alone, until the day is over" {
  play(() => {
    (laundry, booked) = rearranged_day()
    (first, (kim, _), ann) = (offered(laundry), invited("Kim", :lead), laundry.ann.client)
    kill()
    scenarios.start([])
    expect kim.send(Server.board.show(tuesday)).undo == first
    for day in [monday, tuesday.plus_days(1) else never] {
      expect kim.send(Server.board.show(day)).undo is none
      expect_refusal(
        laundry,
        Offer { ..first, day },
        "No suggested order has been used on that day.",
      )
    }

    expect ann.send(Server.board.show(tuesday)).undo is none
    expect ann.send(Server.undo.apply(tuesday, first.id)) fails e and e.kind is :forbidden
    expect names(laundry, booked) == "S1 S2 S3 T1 T2 T3 T4"

    wait(38h + 59m)
    expect offered(laundry).id == first.id
    wait(1m)
    expect laundry.board(tuesday).undo is none
    expect_refusal(laundry, first, "That day is over.")
  })
}

test "the offer says when the order was used by the laundry's clock" {
  play(() => {
    (laundry, _) = rearranged_day()
    wait(30m)
    laundry.lead.send(Server.time_zone.set("Pacific/Honolulu"))
    expect (offered(laundry).used_on, offered(laundry).used_at)
      == (monday.plus_days(-1) else never, 1380)
  })
}

test "of two leads who undo an order while a third pins a load, just one is accepted" {
  play(() => {
    (laundry, booked) = rearranged_day()
    leads = [copy laundry.lead, invited("Kim", :lead).0, invited("Max", :lead).0]
    undoing = Server.undo.apply(tuesday, offered(laundry).id)
    pinning = Server.order.set_pinned(tuesday, booked[4].id, true)
    replies = simulate(only: [], () => tasks.map_index(3, i => {
      if i < 2 { leads[i].post_call(undoing) } else { leads[i].post_call(pinning) }
    }))

    expect replies.count(reply => reply.status() == 200) == 2
    expect replies.count(reply => reply.contains(already_undone)) == 1
    expect names(laundry, booked) is "T1 T2 T3 T4 S1 S2 S3" | "S1 T1 T2 T3 T4 S2 S3"
    expect laundry.board(tuesday).rows.count(row => row.is_pinned) == 1
  })
}
