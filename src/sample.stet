// A made-up day for a shift lead to try things on, in which Rosa's towels stall everyone else.
import calls
import time { Date, TimeOfDay }
import server/backend { Now, Staff, Tx }
import ../share/linen { Linen }
import ../share/minutes
import ./hospitals
import ./loads
import ./loads { LoadDetails }
import ./plan
import ./state { Hospital, State }
import ./wall_clock
import ./washer

// `truck` is how many minutes after the first load goes in that the hospital's truck leaves.
table Site  | title: Str            | distributor: Str | truck: Int {
  st_anne   | "St Anne's"           | "Tomas Novak"    | 105
  riverside | "Riverside General"   | "Rosa Delgado"   | 165
  childrens | "Children's Hospital" | "Priya Nair"     | 90
  northgate | "Northgate Infirmary" | "Tomas Novak"    | 135
  hillview  | "Hillview Hospice"    | "Rosa Delgado"   | 180
}

const batches: List<(Site, Linen, Int)> = [
  (:st_anne, :sheets, 2),
  (:st_anne, :gowns, 1),
  (:childrens, :scrubs, 1),
  (:riverside, :towels, 5),
  (:childrens, :sheets, 2),
  (:childrens, :gowns, 1),
  (:st_anne, :scrubs, 1),
  (:northgate, :sheets, 2),
  (:hillview, :blankets, 1),
  (:northgate, :gowns, 1),
  (:hillview, :sheets, 1),
  (:northgate, :scrubs, 1),
  (:riverside, :sheets, 1),
]

export mutation load(_: Staff, now: Now, edit db: State, edit tx: Tx, day: Date) {
  clock = wall_clock.read(db, now)
  clock.check_is_open(day)
  if not db.order_on(day).ids().is_empty() {
    fail calls.invalid("The sample can only go into a day that has no loads.")
  }

  begins = plan.next_entry(clock, day, washer.setup_on(db, day)).ceil_div(5) * 5
  for (site, linen, count) in batches {
    hospital_id = sample_hospital(edit db, edit tx, site) else continue
    (truck_day, truck_time) = minutes.on_calendar(day, begins + site.truck)
    details = LoadDetails {
      hospital_id,
      linen,
      drying: linen.usual_drying,
      day,
      truck_day,
      truck_time,
    }

    loads.join_order(edit db, edit tx, details, count)
  }
}

// Finds the hospital or adds it. It's none if a real one has its name.
fn sample_hospital(edit db: State, edit tx: Tx, site: Site) -> Text? {
  if hospitals.id_named(db, site.title) is some(id) {
    return if is_sample(db, id) { id } else { none }
  }

  (id, distributor_id) = (tx.new_id(), "sample-{site.distributor}")
  db.names.put(distributor_id, site.distributor)
  db.hospitals.insert(id, Hospital { name: site.title, distributor_id, is_sample: true })
  id
}

fn is_sample(db: State, hospital_id: Str) -> Bool {
  db.hospitals.get(hospital_id)?.is_sample == true
}

// Takes the sample's waiting loads out of a day, and removes its hospitals once they have no loads.
export mutation clear(_: Staff, edit db: State, day: Date) {
  for id in db.order_on(day).waiting {
    if db.loads.get((day, id)) is some(stored) and is_sample(db, stored.owner) {
      loads.leave_order(edit db, day, id)
    }
  }

  for id in db.hospitals.all().keys() {
    if is_sample(db, id) and db.loads.count_by(it => it.hospital, id) == 0 {
      db.hospitals.remove(id)
    }
  }
}
