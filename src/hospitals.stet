// The hospitals that the laundry washes for, and which distributor looks after each.
import calls { Edit, Seen }
import fields
import unicode
import server/backend { Staff, Tx, User }
import ./access
import ./account
import ./state { Hospital, HospitalName, HospitalTable, State }

pub data HospitalDetails { name: HospitalName, distributor_id: Text }

pub data ListedHospital { key id: Text, details: HospitalDetails, distributor: Text }

pub ListedHospital is fields.Fields

fn details_of(hospital: Hospital) -> HospitalDetails {
  HospitalDetails { name: hospital.name, distributor_id: hospital.distributor_id }
}

fn listed(db: State, id: Str, hospital: Hospital) -> ListedHospital {
  distributor = account.name_of(db, hospital.distributor_id)
  ListedHospital { id, details: details_of(hospital), distributor }
}

export query list(user: User, db: State) -> List<ListedHospital> {
  _ = access.viewer(db, user)
  db.hospitals.all().map(row => listed(db, row.key(), row.value()))
}

// The hospitals that the user can book loads for.
export query mine(user: User, db: State) -> List<ListedHospital> {
  viewer = access.viewer(db, user)
  db.hospitals.all().to_list().filter_map(((id, hospital)) => {
    if access.looks_after(viewer, hospital) { listed(db, id, hospital) } else { none }
  })
}

export mutation add(_: Staff, edit db: State, edit tx: Tx, details: HospitalDetails) -> Text {
  id = tx.new_id()
  check_name_is_free(db, id, details.name)
  check_is_active(tx, details.distributor_id)
  db.hospitals.insert(id, Hospital { name: details.name, distributor_id: details.distributor_id })
  id
}

export mutation update(
  _: Staff,
  edit db: State,
  edit tx: Tx,
  id: Text,
  change: Edit<HospitalDetails>,
) -> HospitalDetails {
  var hospital = db.hospitals.get(id) else fail calls.not_found("That hospital has been removed.")
  details = change.over(details_of(hospital))
  check_name_is_free(db, id, details.name)
  hospital.name = details.name
  if details.distributor_id != hospital.distributor_id {
    check_is_active(tx, details.distributor_id)
    hospital.distributor_id = details.distributor_id
    hospital.is_sample = false
  }

  db.hospitals.put(id, hospital)
  details
}

export mutation remove(_: Staff, edit db: State, seen: Seen<ListedHospital>) {
  id = seen.value.id
  hospital = db.hospitals.get(id) else return
  seen.check_unchanged(listed(db, id, hospital))
  if db.loads.count_by(it => it.hospital, id) > 0 {
    fail calls.invalid("{hospital.name} has loads on record, so it can't be removed.")
  }

  db.hospitals.remove(id)
}

pub fn id_named(saved: HospitalTable, name: Str) -> Text? {
  wanted = unicode.name_key(name)
  for row in saved.all() {
    if unicode.name_key(row.value().name) == wanted { return row.key() }
  }

  none
}

fn check_name_is_free(db: State, id: Str, name: Str) {
  if id_named(db.hospitals, name) is some(holder) and holder != id {
    fail calls.invalid("There's already a hospital with that name.", field: "name")
  }
}

fn check_is_active(tx: Tx, member_id: Str) {
  if tx.members.get(member_id)?.disabled != false {
    fail calls.invalid("Choose someone who has an account.", field: "distributor_id")
  }
}
