import test_tabs { css }
import server/scenarios
import ./account { joined }
import ./laundry { open_laundry }
import ./main { play }
import ./people { invited }

with scenarios

test "a newcomer sees nothing until a shift lead gives them a hospital" with test_tabs {
  play(() => {
    (lead, _) = invited("Lee", :lead)
    (newcomer, office) = (joined("cy").open_tab("/hospitals"), lead.open_tab("/people"))
    expect newcomer.is_visible("Ask the shift lead to give you a hospital.")
    office.click("Needs a hospital")
    expect office.is_visible("There are no hospitals yet.")

    office.click("Add a hospital")
    office.type("Name", "Mercy")
    office.type("Distributor", "cy (cy@example.com)")
    office.click("Save")
    expect office.texts(css("tbody td"))[..2] == ["Mercy", "cy"]
    expect scenarios.becomes_true(15s, () => newcomer.is_visible("Mercy"))
    expect not newcomer.is_visible("Add a hospital") and not newcomer.is_visible("Edit Mercy")
  })
}

test "a shift lead hands a hospital over, and removes another" with test_tabs {
  play(() => {
    laundry = open_laundry()
    office = laundry.lead.open_tab("/hospitals")
    office.click("Edit Mercy")
    office.type("Distributor", "Bo (bo@example.com)")
    office.click("Save")
    office.click("Remove Royal")
    office.click("Remove")
    expect office.count(css("tbody tr")) == 1
    expect office.texts(css("tbody td"))[..2] == ["Mercy", "Bo"]
    expect laundry.ann.client.send(Server.hospitals.list()) fails e and e.kind is :forbidden
  })
}

test "a hospital needs a name of its own, and a distributor who can sign in" {
  play(() => {
    laundry = open_laundry()
    twin = HospitalDetails { name: " MERCY", distributor_id: laundry.bo.id }
    expect laundry.lead.send(Server.hospitals.add(twin)) fails e
      and e.message == "There's already a hospital with that name."

    laundry.lead.send(Server.people.set_disabled(laundry.bo.id, true))
    for distributor_id in [copy laundry.bo.id, "nobody"] {
      orphan = HospitalDetails { name: "Hope", distributor_id }
      expect laundry.lead.send(Server.hospitals.add(orphan)) fails e
        and e.message == "Choose someone who has an account."
    }
  })
}

test "a hospital that has loads can't be removed" {
  play(() => {
    laundry = open_laundry()
    _ = laundry.ann.book(:sheets, 8, "12:00")
    mercy = copy laundry.lead.send(Server.hospitals.list())[0]
    expect laundry.lead.send(Server.hospitals.remove(Seen.of(mercy))) fails e
      and e.message == "Mercy has loads on record, so it can't be removed."
  })
}

test "an invitation isn't withdrawn while a hospital depends on it" {
  play(() => {
    (lead, _) = invited("Lee", :lead)
    lead.send(Server.people.invite("Cy", "cy@example.com", :distributor))
    cy = copy (lead.send(Server.people.list()).first_where(it => it.is_invited) else never).id
    _ = lead.send(Server.hospitals.add(HospitalDetails { name: "Hope", distributor_id: cy }))
    expect lead.send(Server.people.withdraw(cy)) fails e
      and e.message == "Give their hospitals to someone else first."
    lead.send(Server.hospitals.remove(Seen.of(lead.send(Server.hospitals.list())[0])))
    lead.send(Server.people.withdraw(cy))
  })
}

test "a distributor can't add, take over or remove a hospital" {
  play(() => {
    laundry = open_laundry()
    bo = laundry.bo.client
    mercy = copy bo.send(Server.hospitals.list())[0]
    taken = HospitalDetails { name: "Bo's", distributor_id: laundry.bo.id }
    expect bo.send(Server.hospitals.add(taken)) fails e and e.kind is :forbidden
    expect bo.send(Server.hospitals.update(mercy.id, Edit.of(mercy.details, taken))) fails e
      and e.kind is :forbidden
    expect bo.send(Server.hospitals.remove(Seen.of(mercy))) fails e and e.kind is :forbidden
  })
}
