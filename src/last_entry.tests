// A load that's still waiting at midnight isn't washed, so its distributor has to be told in time.
import test_tabs { BrowserTab, css }
import server/scenarios
import server/scenarios { wait }
import ./board { column, figures }
import ./laundry { open_laundry }
import ./loads
import ./main { play }

with scenarios, test_tabs

const mark = "Won't go in before midnight"

// The places of the rows that have the mark, from 1.
fn marked(tab: BrowserTab, rows: Str) -> List<Int> {
  texts = tab.texts(css(rows))
  List.filled_by(texts.size, i => i + 1).filter(number => texts[number - 1].contains(mark))
}

// The twelfth goes in at 23:44. The washer then stalls from 23:48 until 00:08.
test "a load that a stall keeps out until after midnight is marked, and keeps its times" {
  play(() => {
    ann = open_laundry().ann
    wait(14h)
    ann.client.send(Server.loads.add(ann.details(:towels, 36, "23:59"), 13))
    tab = ann.client.open_tab("/")
    expect marked(tab, ".loads > li") == [13] and column(tab, "ready")[12] == "01:56 +1d"
    expect figures(tab)[0] == "13" and figures(tab)[6] == "01:56 +1d"
    tab.click("My loads")
    expect marked(tab, "tbody tr") == [13]
  })
}

test "the form says if any of the new loads won't go in before midnight" {
  (booked, count, warning) = each(
    (12, "1", "Won't go in before midnight."),
    (11, "1", ""),
    (11, "3", "Won't go in before midnight: the last 2 of these loads."),
  )
  play(() => {
    ann = open_laundry().ann
    wait(14h)
    ann.client.send(Server.loads.add(ann.details(:towels, 36, "23:59"), booked))
    tab = ann.client.open_tab("/")
    expect marked(tab, ".loads > li").is_empty()
    tab.click("Add loads")
    tab.type("Linen", "Towels")
    tab.type("Truck leaves at", "23:59")
    tab.type("How many loads", count)
    expect tab.texts(css(".effect p")).filter(line => line.contains("midnight")).join("") == warning
  })
}
