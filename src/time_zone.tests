import test_tabs
import server/scenarios
import ./account { sign_in_by_form }
import ./laundry { open_laundry }
import ./main { play }

with scenarios

test "a shift lead sets the laundry's clock, which decides what day it is" with test_tabs {
  play(() => {
    laundry = open_laundry()
    expect not laundry.lead.open_tab("/").is_visible("Use this device's zone")
    tab = test_tabs.open_blank_tab(browser: "laptop")
    tab.set_time_zone("Europe/Berlin")
    tab.visit("/")
    sign_in_by_form(tab, "lee", "a-password")
    tab.click("Use this device's zone")
    expect tab.is_visible("Monday, March 1, 2027 · 10:00 at the laundry")
    expect not tab.is_visible("Use this device's zone")

    tab.click("Your account")
    tab.click("Time zone")
    tab.type("Change it to", "Pacific/Pago Pago")
    tab.click("Save")
    expect tab.is_visible("The laundry's clock is on Pacific/Pago Pago time.")
    expect laundry.ann.client.open_tab("/")
      .is_visible("Sunday, February 28, 2027 · 22:00 at the laundry")
  })
}

test "a distributor can't set the clock, and nobody can set it to a zone that doesn't exist" {
  play(() => {
    laundry = open_laundry()
    expect laundry.ann.client.send(Server.time_zone.set("Asia/Tokyo")) fails e
      and e.kind is :forbidden
    expect laundry.lead.send(Server.time_zone.set("Mars/Olympus")) fails e and e.kind is :invalid
  })
}
