// The cases for a suggested order, with figures that were worked out by hand.
import calls { Edit, Seen }
import tasks
import server/scenarios
import server/scenarios { kill, wait }
import ../share/linen { Linen }
import ./forecast { DryingTime }
import ./hospitals
import ./hospitals { HospitalDetails }
import ./laundry { Laundry, late_evening, monday, night_shift, open_laundry, tuesday, usual_day }
import ./loads
import ./loads { LoadCount, LoadDetails }
import ./main { play }
import ./order
import ./people { invited }
import ./totals { Totals }

with scenarios

fn numbers(found: SuggestedOrder) -> List<Int> { found.rows.map(row => row.number) }

fn ready_times(rows: [Row], dial: Dial) -> List<Text> {
  rows.map(row => dial.time(row.timing.ready))
}

test "on the usual day the sheets go first, but only once the order is used" {
  play(() => {
    laundry = usual_day()
    shown = laundry.board(tuesday)
    found = laundry.suggested_order()
    expect numbers(found) == [5, 6, 7, 1, 2, 3, 4]
    expect ready_times(found.rows, found.dial)
      == ["06:40", "06:44", "06:48", "07:20", "07:24", "07:28", "07:32"]
    expect found.effect.before
      == Totals { stalls: 1, stalled: 20, late_loads: 3, lateness: 90, last_ready: 444 }
    expect found.effect.after
      == Totals { stalls: 0, stalled: 0, late_loads: 0, lateness: 0, last_ready: 452 }
    expect found.trucks
      == [Truck { hospital: "Royal", departs: 410, loads: 3, before: 0, after: 3 }]
    expect found.effect.newly_late.size == 0 and found.effect.newly_miss_midnight == 0
    expect laundry.board(tuesday) == shown

    laundry.use_order(found)
    used = laundry.board(tuesday)
    expect used.rows.map(row => (row.card, row.timing))
      == found.rows.map(row => (row.card, row.timing))
    expect used.totals == found.effect.after
      and laundry.lead.send(Server.suggested_order.ask(tuesday)) is none
  })
}

test "a truck that would lose comes first, and the loads that would become late are counted" {
  play(() => {
    found = usual_day(mercy_truck: "07:20").suggested_order()
    expect numbers(found) == [5, 6, 7, 1, 2, 3, 4]
    expect (found.effect.before.lateness, found.effect.after.lateness, found.effect.newly_late.size)
      == (90, 24, 3)
    expect found.trucks == [
      Truck { hospital: "Mercy", departs: 440, loads: 4, before: 4, after: 1 },
      Truck { hospital: "Royal", departs: 410, loads: 3, before: 0, after: 3 },
    ]
  })
}

test "each of a hospital's trucks is listed by itself, the earliest first, with its started loads" {
  play(() => {
    laundry = open_laundry()
    laundry.start(laundry.bo.book(:sheets, 8, "09:50"))
    laundry.ann.client.send(Server.loads.add(laundry.ann.details(:towels, 36, "12:00"), 4))
    _ = laundry.bo.book(:sheets, 8, "09:55")
    _ = laundry.bo.book(:sheets, 8, "09:50")
    _ = laundry.ann.book(:sheets, 8, "09:55")
    expect laundry.suggested_order(monday).trucks == [
      Truck { hospital: "Royal", departs: 590, loads: 2, before: 1, after: 2 },
      Truck { hospital: "Mercy", departs: 595, loads: 1, before: 0, after: 1 },
      Truck { hospital: "Royal", departs: 595, loads: 1, before: 0, after: 1 },
    ]
  })
}

test "with nothing late there's no swap, but an order can save the stall" {
  play(() => {
    laundry = usual_day("10:00", "10:00")
    found = laundry.suggested_order()
    expect laundry.board(tuesday).swap is none and found.trucks.is_empty()
    expect (found.effect.before.stalled, found.effect.after.stalled, found.effect.after.lateness)
      == (20, 0, 0)
  })
}

test "a pinned load keeps its number" {
  play(() => {
    laundry = usual_day()
    booked = laundry.order(tuesday)
    laundry.pin(booked[6])
    last_pinned = laundry.suggested_order()
    expect numbers(last_pinned)[6] == 7 and last_pinned.rows[6].is_pinned
    expect (last_pinned.effect.after.lateness, last_pinned.effect.after.stalled) == (26, 12)

    laundry.pin(booked[6], false)
    laundry.pin(booked[0])
    first_pinned = laundry.suggested_order()
    expect numbers(first_pinned) == [1, 5, 6, 7, 2, 3, 4]
      and first_pinned.effect.after.lateness == 2
  })
}

test "an order is suggested behind the started loads and last night's" {
  play(() => {
    found = night_shift().suggested_order()
    expect numbers(found) == [1, 4, 5, 2, 3]
    expect ready_times(found.rows[1..3], found.dial) == ["01:10", "01:14"]
    expect (found.effect.before.lateness, found.effect.after.lateness) == (24, 4)
    expect (found.effect.before.stalled, found.effect.after.stalled) == (24, 20)
  })
}

test "a load that would be pushed past midnight is counted, though another is brought before it" {
  play(() => {
    found = late_evening().suggested_order(monday)
    expect numbers(found) == [6, 1, 2, 3, 4, 5]
    expect (
      found.effect.before.lateness,
      found.effect.after.lateness,
      found.effect.newly_miss_midnight,
    ) == (40, 0, 1)
  })
}

test "only a shift lead is given or uses an order, and only for a day that can be changed" {
  play(() => {
    laundry = usual_day()
    expect laundry.ann.client.send(Server.suggested_order.ask(tuesday)) fails e
      and e.kind is :forbidden
    following = Server.suggested_order.follow(laundry.suggested_order().proposal)
    expect laundry.ann.client.send(following) fails e and e.kind is :forbidden
    expect laundry.lead.send(Server.suggested_order.ask(monday)) is none
    expect laundry.lead.send(Server.suggested_order.ask(monday.plus_days(-1) else never)) fails e
      and e.message == "That day is over."
  })
}

fn expect_refusal(laundry: Laundry, proposal: Proposal, message: Str) {
  shown = laundry.board(proposal.day)
  expect laundry.lead.send(Server.suggested_order.follow(proposal)) fails e and e.message == message
  expect laundry.board(proposal.day) == shown
}

table Change | reason: Str {
  add        | "a load has been added, started or taken out of the day"
  remove     | "a load has been added, started or taken out of the day"
  correct    | "a load has been edited"
  move       | "a load has been moved"
  pin        | "a load has been pinned or unpinned"
}

// Most of these change no time, so the order would still be better.
test "an order is refused if the waiting loads aren't as they were" {
  change = each(Change.all)
  play(() => {
    laundry = usual_day()
    (booked, bo, (kim, _)) = (laundry.order(tuesday), laundry.bo.client, invited("Kim", :lead))
    (found, last) = (laundry.suggested_order(), booked[6])
    match change {
      :add => _ = laundry.bo.book(:sheets, 8, "12:00", tuesday)
      :remove => bo.send(Server.loads.remove(Seen.of(last)))
      :correct => {
        gowns = Edit.of(last.details, LoadDetails { ..last.details, linen: :gowns })
        _ = bo.send(Server.loads.update(tuesday, last.id, gowns))
      }
      :move => kim.send(Server.order.move(tuesday, last.id, booked[5].id))
      :pin => kim.send(Server.order.set_pinned(tuesday, last.id, true))
    }

    expect_refusal(laundry, found.proposal, "Since that order was suggested, {change.reason}.")
  })
}

test "an order is refused once the next load has been started, or a pin has been taken out" {
  play(() => {
    laundry = night_shift()
    (found, next) = (laundry.suggested_order(), laundry.order(tuesday)[1])
    laundry.pin(next)
    around_the_pin = laundry.suggested_order()
    laundry.pin(next, false)
    expect_refusal(
      laundry,
      around_the_pin.proposal,
      "Since that order was suggested, {Change.pin.reason}.",
    )
    laundry.start(next)
    expect_refusal(
      laundry,
      found.proposal,
      "Since that order was suggested, {Change.remove.reason}.",
    )
  })
}

test "an order is accepted after ten minutes, a booking for another day and a restart" {
  day = each(monday, tuesday)
  play(() => {
    laundry = if day == monday { late_evening() } else { usual_day() }
    found = laundry.suggested_order(day)
    wait(10m)
    _ = laundry.bo.book(:sheets, 8, "12:00", tuesday.plus_days(1) else never)
    kill()
    scenarios.start([])
    laundry.use_order(found)
    expect laundry.order(day) == found.rows.map(row => row.card.load)
  })
}

const no_longer_better =
  "The time or the washer's setup has changed, and that order is no longer better."

test "an order is refused if a new setup leaves it no better, and accepted if it's still better" {
  play(() => {
    laundry = usual_day("10:00", "10:00")
    found = laundry.suggested_order()
    laundry.set_up(tuesday, dryers: 7)
    expect_refusal(laundry, found.proposal, no_longer_better)
    laundry.set_up(tuesday, dryers: 4)
    laundry.set_up(tuesday, opens: "07:00")
    laundry.use_order(found)
  })
}

// From 09:00, the second load is only on time if it goes first. By 09:10, both are late either way.
test "an order is refused once the clock has left it no better, or its day is over" {
  play(() => {
    laundry = open_laundry()
    for truck in ["09:45", "09:40"] { _ = laundry.bo.book(:sheets, 8, truck) }
    found = laundry.suggested_order(monday)
    wait(10m)
    expect_refusal(laundry, found.proposal, no_longer_better)
    wait(15h)
    expect_refusal(laundry, found.proposal, "That day is over.")
  })
}

test "a made-up order can't lose, repeat or add a load, or move a pinned one" {
  play(() => {
    laundry = usual_day()
    booked = laundry.order(tuesday)
    laundry.pin(booked[3])
    proposal = laundry.suggested_order().proposal
    ids = proposal.ids
    made_up: List<List<Text>> = [
      ids[..6].list(),
      ids[..6] + ids[..1],
      ids + ["new"],
      (booked[4..] + booked[..4]).map(load => load.id),
    ]
    for wrong in made_up {
      expect_refusal(
        laundry,
        Proposal { ..proposal, ids: wrong },
        "An order has to list each waiting load once, and leave pinned ones alone.",
      )
    }
  })
}

test "of two leads who use an order while a third pins a load, at most one is accepted" {
  play(() => {
    laundry = usual_day()
    leads = [copy laundry.lead, invited("Kim", :lead).0, invited("Max", :lead).0]
    (booked, found) = (laundry.order(tuesday), laundry.suggested_order())
    following = Server.suggested_order.follow(found.proposal)
    pinning = Server.order.set_pinned(tuesday, booked[0].id, true)
    replies = simulate(only: [], () => tasks.map_index(3, i => {
      if i < 2 { leads[i].post_call(following) } else { leads[i].post_call(pinning) }
    }))

    refused = replies.count(reply => reply.contains("Since that order was suggested"))
    expect refused >= 1 and laundry.board(tuesday).rows.count(row => row.is_pinned) == 1
    expect laundry.order(tuesday)
      == if refused == 2 { booked } else { found.rows.map(row => row.card.load) }
  })
}

const usual_batch: List<(Linen, DryingTime, LoadCount)> = [
  (:sheets, 6, 10), (:gowns, 12, 4), (:towels, 30, 7), (:blankets, 24, 4),
]

test "one suggestion takes a day of 150 loads from 266 hours of lateness to an hour or less" {
  set_time_limit(5m)
  play(() => {
    laundry = open_laundry()
    laundry.set_up(tuesday, pace: 3, dryers: 5, compartments: 12)
    for hour in reverse 10..=15 {
      hospital_id = laundry.lead.send(Server.hospitals.add(HospitalDetails {
        name: "Hospital {hour}",
        distributor_id: laundry.ann.id,
      }))

      for (linen, drying, count) in usual_batch {
        details = laundry.ann.details(linen, drying, "{hour}:00", tuesday)
        laundry.ann.client.send(Server.loads.add(LoadDetails { ..details, hospital_id }, count))
      }
    }

    found = laundry.suggested_order()
    expect found.effect.before.lateness == 15_960 and found.effect.after.lateness <= 60
    laundry.use_order(found)
    expect laundry.board(tuesday).totals == found.effect.after
    for i, row in found.rows {
      alike = found.rows[..i].filter(ahead => ahead.card.load.details == row.card.load.details)
      expect alike.all(ahead => ahead.number < row.number)
    }
  })
}
