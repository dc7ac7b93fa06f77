// A made-up day for a shift lead to try things on, in which Rosa's towels stall everyone else.
import calls
import time { Date, TimeOfDay }
import server/backend { Now, Staff, Tx }
import server/store
import ../share/linen { Linen }
import ./hospitals
import ./loads
import ./loads { LoadDetails }
import ./plan
import ./state { Hospital, HospitalTable, LoadTable, State, UserName, made_up_prefix }
import ./wall_clock
import ./wall_clock { WallClock }
import ./washer

// `truck` is how many minutes after the first load goes in that the hospital's truck leaves.
table Site  | title: Str            | distributor: Str | truck: Int {
  st_anne   | "St Anne's"           | "Tomas Novak"    | 105
  riverside | "Riverside General"   | "Rosa Delgado"   | 165
  childrens | "Children's Hospital" | "Priya Nair"     | 90
  northgate | "Northgate Infirmary" | "Tomas Novak"    | 135
  hillview  | "Hillview Hospice"    | "Rosa Delgado"   | 180
}

fn Site.id(self) -> Text { "sample-{Int(self)}" }

const batches: List<(Site, Linen, Int)> = [
  (:st_anne, :sheets, 2),
  (:st_anne, :gowns, 1),
  (:childrens, :scrubs, 1),
  (:riverside, :towels, 5),
  (:childrens, :sheets, 2),
  (:childrens, :gowns, 1),
  (:st_anne, :scrubs, 1),
  (:northgate, :sheets, 2),
  (:hillview, :blankets, 1),
  (:northgate, :gowns, 1),
  (:hillview, :sheets, 1),
  (:northgate, :scrubs, 1),
  (:riverside, :sheets, 1),
]

export mutation load(_: Staff, now: Now, edit db: State, edit tx: Tx, day: Date) {
  clock = wall_clock.read(db, now)
  clock.check_is_open(day)
  if not db.order_on(day).ids().is_empty() {
    fail calls.invalid("The sample can only go into a day that has no loads.")
  }

  add_hospitals(edit db.hospitals, edit db.names)
  begins = plan.earliest_turn(clock, day, washer.setup_on(db.setups, day)).ceil_div(5) * 5

  // A hospital that has been given to a real distributor gets no more made-up loads.
  batch =
    sample_loads(clock, day, begins).filter(details => is_sample(db.hospitals, details.hospital_id))
  loads.join_order(edit db, day, tx.new_id(), batch)
}

fn sample_loads(clock: WallClock, day: Date, begins: Int) -> List<LoadDetails> {
  batches.flat_map(((site, linen, count)) => {
    (truck_day, truck_time) = clock.shows(day, begins + site.truck)
    drying = linen.usual_drying
    List.filled(count, LoadDetails {
      hospital_id: site.id(),
      linen,
      drying,
      day,
      truck_day,
      truck_time,
    })
  })
}

fn add_hospitals(edit saved: HospitalTable, edit names: store.Table<Text, UserName>) {
  claim every id: Text {
    if (old saved).row(id) is not none { saved.row(id) is not none }
  }

  for site in Site.all {
    if saved.has(site.id()) or hospitals.id_named(saved, site.title) is not none { continue }
    distributor_id = "{made_up_prefix}{site.distributor}"
    names.put(distributor_id, site.distributor)
    saved.insert(site.id(), Hospital { name: site.title, distributor_id, is_sample: true })
  }
}

fn is_sample(saved: HospitalTable, id: Str) -> Bool { saved.get(id)?.is_sample == true }

// Takes the sample's waiting loads out of a day, and removes its hospitals once they have no loads.
export mutation clear(_: Staff, edit db: State, day: Date) {
  order = db.order_on(day)
  made_up = order.ids().filter(id => {
    not order.has_started(id)
      and db.loads.get((day, id)) is some(stored)
      and is_sample(db.hospitals, stored.owner)
  })

  loads.leave_order(edit db, day, made_up)
  remove_unused_hospitals(edit db.hospitals, db.loads)
}

fn remove_unused_hospitals(edit saved: HospitalTable, booked: LoadTable) {
  claim every id: Text {
    saved.row(id) == (old saved).row(id) or booked.count_by(it => it.hospital, id) == 0
  }

  for site in Site.all {
    id = site.id()
    if is_sample(saved, id) and booked.count_by(it => it.hospital, id) == 0 { saved.remove(id) }
  }
}
