// The form for a load suggests a drying time and a truck's day. These scenes check what's saved.
import test_tabs
import server/scenarios
import ../share/linen { Linen }
import ./laundry { monday, open_laundry, tuesday, tuesday_page }
import ./loads { LoadDetails }
import ./main { play }
import ./models/plant { Few, Minutes }

with scenarios, test_tabs

test "choosing the linen and the day of washing keeps the drying time and truck that were typed" {
  play(() => {
    laundry = open_laundry()
    tab = laundry.ann.client.open_tab("/")
    tab.click("Add loads")
    tab.type("Minutes to dry", "50")
    tab.type("Linen", "Towels")
    tab.type("Truck leaves at", "05:00")
    tab.type("Truck leaves on", "2027-03-03")
    tab.type("Wash on", "2027-03-02")
    tab.click("Add")
    saved = copy laundry.order(tuesday)[0].details
    expect saved.truck_day.day == 3 and saved.drying == 50
  })
}

test "washing a load a day sooner doesn't bring its truck forward" {
  play(() => {
    laundry = open_laundry()
    towels = laundry.ann.book(:towels, 36, "10:00", tuesday)
    tab = laundry.ann.client.open_tab(tuesday_page)
    tab.click("Change load 1")
    tab.click("Edit…")
    tab.type("Wash on", "2027-03-01")
    tab.click("Save")
    expect laundry.order()[0].details == LoadDetails { ..towels.details, day: monday }
  })
}

test "a drying time that's typed is kept, even if it's the one that was suggested" {
  play(() => {
    tab = open_laundry().ann.client.open_tab("/")
    tab.click("Add loads")
    for typed in ["1", "8"] { tab.type("Minutes to dry", typed) }
    tab.type("Linen", "Gowns")
    expect tab.value("Minutes to dry") == "8"
  })
}

// The days are of March.
type Entry = linen(Linen) | drying(Minutes) | wash_on(Few) | truck_on(Few)
type Entries = List<Entry> where 4 <= it.size <= 6
type Opened = blank | usual_towels | thick_towels

test "in whatever order the form is filled in, it only suggests what nobody has given" (
  opened: Opened,
  entries: Entries,
) {
  set_time_limit(2m)
  play(() => {
    ann = open_laundry().ann
    var linen = Linen.sheets, wash_on = 2, given_drying: Int? = none, given_truck: Int? = none
    if opened is not :blank {
      _ = ann.book(:towels, if opened is :thick_towels { 45 } else { 36 }, "12:00", tuesday)
      (linen, given_truck) = (:towels, 2)
      if opened is :thick_towels { given_drying = 45 }
    }

    tab = ann.client.open_tab(tuesday_page)
    if opened is :blank {
      tab.click("Add loads")
    } else {
      tab.click("Change load 1")
      tab.click("Edit…")
    }

    for entry in entries {
      // Entering what a field already shows isn't a change that the page hears of.
      match entry {
        :linen(chosen) => {
          tab.type("Linen", chosen.label)
          linen = chosen
        }
        :drying(length) => if tab.value("Minutes to dry") != "{length}" {
          tab.type("Minutes to dry", "{length}")
          given_drying = length
        }
        :truck_on(day) => if day >= wash_on and tab.value("Truck leaves on") != "2027-03-0{day}" {
          tab.type("Truck leaves on", "2027-03-0{day}")
          given_truck = day
        }
        :wash_on(day) => {
          tab.type("Wash on", "2027-03-0{day}")
          wash_on = day
        }
      }

      truck_on = if given_truck is some(day) and day >= wash_on { day } else { wash_on }
      expect tab.value("Truck leaves on") == "2027-03-0{truck_on}"
      expect tab.value("Minutes to dry") == "{given_drying else linen.usual_drying}"
    }
  })
}
