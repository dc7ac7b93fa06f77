// The form for a load suggests a drying time and a truck's day. These scenes check what's saved.
import test_tabs
import server/scenarios
import ./laundry { monday, open_laundry, tuesday }
import ./loads { LoadDetails }
import ./main { play }

with scenarios, test_tabs

test "choosing the linen and the day of washing keeps the drying time and truck that were typed" {
  play(() => {
    laundry = open_laundry()
    tab = laundry.ann.client.open_tab("/")
    tab.click("Add loads")
    tab.type("Minutes to dry", "50")
    tab.type("Linen", "Towels")
    tab.type("Truck leaves at", "05:00")
    tab.type("Truck leaves on", "2027-03-03")
    tab.type("Wash on", "2027-03-02")
    tab.click("Add")
    saved = copy laundry.order(tuesday)[0].details
    expect saved.truck_day.day == 3 and saved.drying == 50
  })
}

test "washing a load a day sooner doesn't bring its truck forward" {
  play(() => {
    laundry = open_laundry()
    towels = laundry.ann.book(:towels, 36, "10:00", tuesday)
    tab = laundry.ann.client.open_tab("/?day=2027-03-02")
    tab.click("Change load 1")
    tab.click("Edit…")
    tab.type("Wash on", "2027-03-01")
    tab.click("Save")
    expect laundry.order()[0].details == LoadDetails { ..towels.details, day: monday }
  })
}
