// These scenes read the chart back, both its words and where its bars are.
import test_tabs { BrowserTab, css, role }
import server/scenarios
import server/scenarios { wait }
import ./forecast { DryingTime }
import ./laundry { open_laundry, towel_morning, tuesday_page }
import ./loads
import ./loads { LoadCount }
import ./main { play }
import ./models/plant { Few, Minutes }

with scenarios, test_tabs

fn labels(tab: BrowserTab) -> List<Text> { tab.texts(css(".tick")) }

// Reads an element's left and right edges off the axis, in minutes after the first label. The
// labels have to be 10 minutes apart.
fn edges(tab: BrowserTab, selector: Str) -> (Int, Int) {
  origin = tab.bounding_box(css(".tick:nth-child(1)")).x
  minute_width = (tab.bounding_box(css(".tick:nth-child(2)")).x - origin) / 10.0
  box = tab.bounding_box(css(selector))
  (left, right) = ((box.x - origin) / minute_width, (box.x + box.width - origin) / minute_width)
  (left.round().to_int() else never, right.round().to_int() else never)
}

test "the chart draws the stall, each dryer's loads and the trucks at their times" {
  set_time_limit(2m)
  play(() => {
    tab = towel_morning().bo.client.open_tab(tuesday_page)
    expect labels(tab) == ["06:30", "06:40", "06:50", "07:00", "07:10", "07:20"]
    expect edges(tab, ".bar.stall") == (18, 38) and edges(tab, ".band") == (18, 38)
    expect tab.is_visible(role(:img, "Stalled 06:48–07:08, while load 5 waits for a dryer"))
    expect edges(tab, `[data-tip="Load 5 is washed at 06:48"]`) == (14, 18)

    expect tab.texts(css(`[aria-label="Dryer 1"] b`)) == ["1", "5"]
    expect tab.texts(css(`[aria-label="Dryer 2"] b`)) == ["2", "6"]
    expect edges(tab, `[aria-label="Load 4: Towels for Mercy, dries 06:44–07:20"]`) == (14, 50)
    gowns = `[aria-label="Load 6: Gowns for Royal, dries 07:12–07:24, 9 min late"]`
    expect edges(tab, gowns) == (42, 54) and edges(tab, "{gowns} .overdue") == (45, 54)
    expect tab.count(css(".bar .overdue")) == 2

    expect edges(tab, `.missed[aria-label="Royal leaves at 07:00, with 0 of 1 ready"]`).1 == 30
    expect edges(tab, `[aria-label="Mercy leaves at 07:25, with 4 of 4 ready"]`).1 == 55
    expect tab.count(css(".missed")) == 2 and tab.count(css(".now")) == 0
  })
}

test "previewing the swap redraws the chart, and saves nothing" {
  set_time_limit(2m)
  play(() => {
    laundry = towel_morning()
    tab = laundry.lead.open_tab(tuesday_page)
    tab.click("Preview on the chart")
    expect tab.is_visible("Stalls and dryers, after the swap")
    expect tab.texts(css(".bar.wash b")) == ["1", "2", "5", "4", "3", "6"]
    expect tab.is_visible(role(:img, "Stalled 06:52–07:08, while load 6 waits for a dryer"))
    tab.click("Preview on the chart")
    expect tab.texts(css(".bar.wash b")) == ["1", "2", "3", "4", "5", "6"]
  })
}

test "today's chart marks the present" {
  set_time_limit(2m)
  play(() => {
    laundry = open_laundry()
    laundry.start(laundry.ann.book(:towels, 36, "12:00"))
    wait(45m)
    tab = laundry.ann.client.open_tab("/")
    expect labels(tab)[0] == "09:30" and edges(tab, ".now").0 == 15
  })
}

test "a long day fits the window until it's zoomed, and the page fits a phone" {
  set_time_limit(2m)
  play(() => {
    ann = open_laundry().ann
    ann.client.send(Server.loads.add(ann.details(:towels, 60, "23:00"), 20))
    tab = ann.client.open_tab("/")
    expect not tab.overflows_horizontally(css(".timeline"))
    tab.click("Zoom in")
    expect tab.overflows_horizontally(css(".timeline")) and labels(tab)[..2] == ["09:30", "09:45"]
    tab.resize(390, 800)
    expect not tab.overflows_horizontally(css("html"))
  })
}

// Each label is whole and clear of the others.
fn check_labels(tab: BrowserTab) {
  visible = tab.bounding_box(css(".lanes"))
  boxes = tab.bounding_boxes(css(".tick > span, .now > span"))
  for i, box in boxes {
    expect box.x + box.width <= visible.x + visible.width
    expect not boxes[..i].any(other => other.overlaps(box))
  }
}

test "a long day's last label isn't cut off, and the Now flag doesn't cover one" {
  set_time_limit(2m)
  play(() => {
    laundry = open_laundry()
    wait(10m)
    for drying in [8, 8, 8, 8, 20] {
      laundry.ann.client.send(Server.loads.add(laundry.ann.details(:sheets, drying, "18:00"), 20))
    }

    laundry.start(laundry.order()[0])
    wait(55m)
    tab = laundry.ann.client.open_tab("/")
    expect labels(tab).last() == "18:00" and tab.count(css(".now")) == 1
    check_labels(tab)
  })
}

test "on any day and in any window, every label can be read" (
  count: LoadCount,
  drying: DryingTime,
  hours_on: Few,
  pause: Minutes,
) {
  set_time_limit(2m)
  play(() => {
    laundry = open_laundry()
    wait(3h * hours_on)
    laundry.ann.client.send(Server.loads.add(laundry.ann.details(:towels, drying, "23:00"), count))
    laundry.start(laundry.order()[0])
    wait(30m + 2m * pause)
    tab = laundry.ann.client.open_tab("/")
    for width in [1280, 390] {
      tab.resize(width, 800)
      check_labels(tab)
    }
  })
}
