import test_tabs
import server/scenarios
import server/scenarios { wait }
import ./account { sign_in_by_form }
import ./forecast { DryerChange, Job }
import ./laundry { monday, open_laundry, usual_washer }
import ./main { play }
import ./models/plant
import ./models/plant { Day, Few, Minutes }

with scenarios

test "a shift lead sets the laundry's clock, which decides what day it is" with test_tabs {
  play(() => {
    laundry = open_laundry()
    expect not laundry.lead.open_tab("/").is_visible("Use this device's zone")
    tab = test_tabs.open_blank_tab(browser: "laptop")
    tab.set_time_zone("Europe/Berlin")
    tab.visit("/")
    sign_in_by_form(tab, "lee", "a-password")
    tab.click("Use this device's zone")
    expect tab.is_visible("Monday, March 1, 2027 · 10:00 at the laundry")
    expect not tab.is_visible("Use this device's zone")

    tab.click("Your account")
    tab.click("Time zone")
    tab.type("Change it to", "Pacific/Pago Pago")
    tab.click("Save")
    expect tab.is_visible("The laundry's clock is on Pacific/Pago Pago time.")
    expect laundry.ann.client.open_tab("/")
      .is_visible("Sunday, February 28, 2027 · 22:00 at the laundry")
  })
}

test "a distributor can't set the clock, and nobody can set it to a zone that doesn't exist" {
  play(() => {
    laundry = open_laundry()
    expect laundry.ann.client.send(Server.time_zone.set("Asia/Tokyo")) fails e
      and e.kind is :forbidden
    expect laundry.lead.send(Server.time_zone.set("Mars/Olympus")) fails e and e.kind is :invalid
  })
}

// The towels are dry at 10:08. New York's clock is five hours behind, and Berlin's an hour ahead.
test "the clock isn't moved until the started loads are dry by both the old time and the new" {
  (zone, delay, in_words) =
    each(("America/New_York", 368m, "6 h 8 min"), ("Europe/Berlin", 68m, "68 min"))
  play(() => {
    laundry = open_laundry()
    laundry.start(laundry.ann.book(:towels, 36, "12:00"))
    setting = Server.time_zone.set(zone)
    expect laundry.lead.send(setting) fails e and e.message.contains("Try again in {in_words}")
    laundry.lead.send(Server.time_zone.set("Europe/London"))  // It reads the same as UTC.

    wait(delay - 1m)
    expect laundry.lead.send(setting) fails e and e.message.contains("Try again in 1 min")
    wait(1m)
    laundry.lead.send(setting)
  })
}

test "the clock isn't moved under a load from last night, or put back to before that was dry" {
  (after_start, zone) = each((11m, "Europe/Berlin"), (2h, "America/New_York"))
  play(() => {
    laundry = open_laundry()
    wait(14h + 50m)
    laundry.start(laundry.ann.book(:towels, 36, "23:59"))
    wait(after_start)
    expect laundry.lead.send(Server.time_zone.set(zone)) fails e and e.message.contains("Try again")
  })
}

table Place | zone: Str {
  azores    | "Atlantic/Azores"
  london    | "Europe/London"
  berlin    | "Europe/Berlin"
}

type Step = start(count: Few, drying: Minutes) | pause(Minutes) | set_dryers(Few) | set_zone(Place)
type Steps = List<Step> where 10 <= it.size <= 15

// The plant's minutes go by a stopwatch, which knows nothing of zones.
test "however the zone is changed, each load is ready when the plant has it ready" (steps: Steps) {
  set_time_limit(2m)
  play(() => {
    laundry = open_laundry()
    var day = Day { dryers: 4 }, minute = 0, shown = laundry.board()
    for step in steps {
      match step {
        :start(count, drying) => for _ in 0..count {
          laundry.start(laundry.ann.book(:towels, drying, "23:59"))
          day.jobs.push(Job { wash_from: minute, washer: usual_washer, drying, departs: 0 })
        }
        :pause(length) => {
          wait(1m * length)
          minute += length
        }
        :set_dryers(dryers) => if dryers != shown.settings.dryers {
          laundry.set_up(monday, dryers: dryers)
          day.changes.retain(other => other.minute != minute)
          day.changes.push(DryerChange { minute, dryers })
        }
        :set_zone(place) => {
          status = laundry.lead.post_call(Server.time_zone.set(place.zone)).status()
          expect status == 200 or (status == 400 and not day.jobs.is_empty())
        }
      }

      shown = laundry.board()
      exits = plant.watch(day.jobs, day.dryers, day.changes)
      expect shown.rows.map(row => max(0, row.timing.ready - shown.minute))
        == exits.map(exit => max(0, exit.timing.ready - minute))
    }
  })
}
