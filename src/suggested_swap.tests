import tasks
import test_tabs { css }
import time
import server/scenarios
import ./laundry {
  Laundry, column, comparison, figures, monday, open_laundry, towel_morning, tuesday, tuesday_page,
  usual_day,
}
import ./main { play }
import ./people { invited }
import ./board

with scenarios

fn suggested(laundry: Laundry, day: time.Date) -> Pair {
  copy (laundry.board(day).swap else panic("no swap was suggested")).pair
}

// With the sheets fourth, they're ready at 06:52 and the towels take their dryer then, to be ready
// at 07:28, 3 minutes late. The gowns wait from 06:56 to 07:08, and are 5 minutes late. With the
// sheets third, the towels are ready at 07:20 and 07:24, so only the gowns are late.
test "a shift lead is shown the best swap, and follows it" with test_tabs {
  play(() => {
    laundry = towel_morning()
    tab = laundry.lead.open_tab(tuesday_page)
    expect tab.texts(css(".pair li span")) == ["3", "Towels for Mercy", "5", "Sheets for Royal"]
    expect comparison(tab, ".suggested-swap") == ["25 min → 5 min", "2 → 1", "20 min → 16 min"]
    expect tab.count(css(".suggested-swap .warning")) == 0
    tab.click("Swap them")
    expect column(tab, "ready") == ["07:08", "07:12", "06:48", "07:20", "07:24", "07:20"]
    expect figures(tab)[4] == "5 min"
  })
}

test "a swap that would make a punctual load late says so" with test_tabs {
  play(() => {
    laundry = open_laundry()
    _ = laundry.ann.book(:sheets, 8, "06:43", tuesday)
    tab = laundry.lead.open_tab(tuesday_page)
    expect tab.is_visible("Every load makes its truck, so there's nothing to swap.")

    _ = laundry.bo.book(:sheets, 8, "06:30", tuesday)
    tab.reload()
    expect tab.is_visible("It would make load 1 late by 1 min.")
    tab.click("Swap them")
    expect tab.is_visible("No single swap of waiting loads would reduce the lateness.")
  })
}

test "a distributor isn't given the swap, and can't make it" {
  play(() => {
    laundry = towel_morning()
    expect laundry.bo.client.send(Server.board.show(tuesday)).swap is none
    following = Server.suggested_swap.follow(Seen.of(suggested(laundry, tuesday)))
    expect laundry.bo.client.send(following) fails e and e.kind is :forbidden
  })
}

test "two leads who follow the same swap at once don't undo each other" {
  play(() => {
    laundry = towel_morning()
    leads = [copy laundry.lead, invited("Kim", :lead).0]
    following = Server.suggested_swap.follow(Seen.of(suggested(laundry, tuesday)))
    replies = simulate(only: [], () => tasks.map_index(2, i => leads[i].post_call(following)))
    expect replies.count(reply => reply.contains("no longer reduces lateness")) == 1
    expect laundry.board(tuesday).totals.lateness == 5
  })
}

test "a swap is refused, and no longer suggested, once one of its loads has been started" {
  play(() => {
    laundry = open_laundry()
    (towels, gowns) =
      (laundry.ann.book(:towels, 36, "12:00"), laundry.ann.book(:gowns, 12, "12:00"))
    sheets = laundry.bo.book(:sheets, 8, "09:40")
    pair = suggested(laundry, monday)
    expect pair == Pair { first: towels, second: sheets }

    laundry.start(towels)
    expect laundry.lead.send(Server.suggested_swap.follow(Seen.of(pair))) fails e
      and e.message == "That load has already been started, so it keeps its place."
    laundry.lead.send(Server.suggested_swap.follow(Seen.of(suggested(laundry, monday))))
    expect laundry.order() == [towels, sheets, gowns]
  })
}

test "a swap is refused once either of its loads is pinned, and the best of the rest is suggested" {
  play(() => {
    laundry = usual_day()
    booked = laundry.order(tuesday)
    pair = suggested(laundry, tuesday)
    expect pair == Pair { first: booked[2], second: booked[6] }
    expect laundry.board(tuesday).swap?.effect.after.lateness == 20

    for load in [copy booked[2], copy booked[6]] {
      laundry.pin(load)
      expect laundry.lead.send(Server.suggested_swap.follow(Seen.of(pair))) fails e
        and e.message == "One of those loads has been pinned, so it keeps its place."
      laundry.pin(load, false)
    }

    laundry.pin(booked[6])
    expect laundry.order(tuesday) == booked
    expect suggested(laundry, tuesday) == Pair { first: booked[2], second: booked[5] }
    laundry.lead.send(Server.suggested_swap.follow(Seen.of(suggested(laundry, tuesday))))
    expect laundry.board(tuesday).totals.lateness == 32
  })
}

test "the page says when only the unpinned loads were tried" with test_tabs {
  play(() => {
    laundry = usual_day()
    for load in laundry.order(tuesday)[4..] { laundry.pin(load) }
    tab = laundry.lead.open_tab(tuesday_page)
    expect tab.is_visible("No single swap of unpinned loads would reduce the lateness.")
  })
}
