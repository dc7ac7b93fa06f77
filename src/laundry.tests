// The people, hospitals and loads that the scenes share. A scene begins on Monday just after 09:00.
import calls { Edit, Seen }
import time { Date, TimeOfDay }
import server/scenarios { TestClient, wait }
import ../share/linen { Linen }
import ./board
import ./board { Board }
import ./forecast { DryerCount, DryingTime, Pace }
import ./loads
import ./loads { BookedLoad, LoadDetails }
import ./hospitals
import ./hospitals { HospitalDetails }
import ./order
import ./people { invited }
import ./time_zone
import ./washer { Settings }

pub const monday = Date { year: 2027, month: 3, day: 1 }
pub const tuesday = Date { year: 2027, month: 3, day: 2 }

pub type Distributor { pub client: TestClient, pub id: Text, pub hospital_id: Text }

// Lee leads the shift. Ann looks after Mercy, and Bo after Royal.
pub type Laundry { pub lead: TestClient, pub ann: Distributor, pub bo: Distributor }

pub fn open_laundry() -> Laundry {
  (lead, _) = invited("Lee", :lead)
  Laundry { ann: distributor(lead, "Ann", "Mercy"), bo: distributor(lead, "Bo", "Royal"), lead }
}

// The scene skips ahead to a time such as "2027-03-28T01:50:00+01:00".
pub fn open_laundry_at(zone: Str, when: Str) -> Laundry {
  wait((time.parse(when) else panic("that isn't a time")) - Clock.now() + 1s)
  laundry = open_laundry()
  laundry.lead.send(Server.time_zone.set(zone))
  laundry
}

pub fn distributor(lead: TestClient, name: Str, hospital: Str) -> Distributor {
  (client, id) = invited(name)
  details = HospitalDetails { name: hospital, distributor_id: id }
  Distributor { client, id, hospital_id: lead.send(Server.hospitals.add(details)) }
}

pub fn at(clock: Str) -> TimeOfDay { TimeOfDay.parse(clock) else panic("that isn't a time") }

pub fn Distributor.details(
  self,
  linen: Linen,
  drying: DryingTime,
  truck: Str,
  day: Date = monday,
) -> LoadDetails {
  LoadDetails {
    hospital_id: @hospital_id,
    linen,
    drying,
    day,
    truck_day: day,
    truck_time: at(truck),
  }
}

// Adds a load, and returns it.
pub fn Distributor.book(
  self,
  linen: Linen,
  drying: DryingTime,
  truck: Str,
  day: Date = monday,
) -> BookedLoad {
  @client.send(Server.loads.add(@details(linen, drying, truck, day), 1))
  copy (@client.send(Server.board.show(day)).rows.last() else panic("it was just added")).card.load
}

pub fn Laundry.board(self, day: Date = monday) -> Board { @lead.send(Server.board.show(day)) }

pub fn Laundry.order(self, day: Date = monday) -> List<BookedLoad> {
  @board(day).rows.map(row => row.card.load)
}

pub fn Laundry.start(self, load: BookedLoad) { @lead.send(Server.order.start(Seen.of(load))) }

pub fn Laundry.pin(self, load: BookedLoad, is_pinned: Bool = true) {
  @lead.send(Server.order.set_pinned(load.details.day, load.id, is_pinned))
}

// Four loads of Ann's towels, and then three of Bo's sheets, for tomorrow.
pub fn usual_day(mercy_truck: Str = "08:00", royal_truck: Str = "06:50") -> Laundry {
  laundry = open_laundry()
  laundry.ann.client.send(
    Server.loads.add(laundry.ann.details(:towels, 36, mercy_truck, tuesday), 4)
  )
  laundry.bo.client.send(Server.loads.add(laundry.bo.details(:sheets, 8, royal_truck, tuesday), 3))
  laundry
}

pub fn Laundry.set_dryers(self, day: Date, dryers: DryerCount) {
  seen = @board(day).settings
  _ = @lead.send(Server.washer.set_up(day, Edit.of(seen, Settings { ..seen, dryers })))
}

pub fn Laundry.set_pace(self, day: Date, pace: Pace) {
  seen = @board(day).settings
  _ = @lead.send(Server.washer.set_up(day, Edit.of(seen, Settings { ..seen, pace })))
}

pub fn Laundry.open_at(self, day: Date, clock: Str) {
  seen = @board(day).settings
  _ = @lead.send(Server.washer.set_up(day, Edit.of(seen, Settings { ..seen, opens: at(clock) })))
}
