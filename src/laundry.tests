// The people, hospitals and loads that the scenes share. A scene begins on Monday just after 09:00.
import time { Date, TimeOfDay }
import server/scenarios { TestClient }
import ../share/linen { Linen }
import ./board
import ./board { Board }
import ./forecast { DryingTime }
import ./loads
import ./loads { BookedLoad, LoadDetails }
import ./hospitals
import ./hospitals { HospitalDetails }
import ./people { invited }

pub const monday = Date { year: 2027, month: 3, day: 1 }
pub const tuesday = Date { year: 2027, month: 3, day: 2 }

pub type Distributor { pub client: TestClient, pub id: Text, pub hospital_id: Text }

// Lee leads the shift. Ann looks after Mercy, and Bo after Royal.
pub type Laundry { pub lead: TestClient, pub ann: Distributor, pub bo: Distributor }

pub fn open_laundry() -> Laundry {
  (lead, _) = invited("Lee", :lead)
  Laundry { ann: distributor(lead, "Ann", "Mercy"), bo: distributor(lead, "Bo", "Royal"), lead }
}

pub fn distributor(lead: TestClient, name: Str, hospital: Str) -> Distributor {
  (client, id) = invited(name)
  details = HospitalDetails { name: hospital, distributor_id: id }
  Distributor { client, id, hospital_id: lead.send(Server.hospitals.add(details)) }
}

pub fn at(clock: Str) -> TimeOfDay { TimeOfDay.parse(clock) else panic("that isn't a time") }

pub fn Distributor.details(
  self,
  linen: Linen,
  drying: DryingTime,
  truck: Str,
  day: Date = monday,
) -> LoadDetails {
  LoadDetails {
    hospital_id: @hospital_id,
    linen,
    drying,
    day,
    truck_day: day,
    truck_time: at(truck),
  }
}

// Adds a load, and returns it.
pub fn Distributor.book(
  self,
  linen: Linen,
  drying: DryingTime,
  truck: Str,
  day: Date = monday,
) -> BookedLoad {
  @client.send(Server.loads.add(@details(linen, drying, truck, day), 1))
  copy (@client.send(Server.board.show(day)).rows.last() else panic("it was just added")).card.load
}

pub fn Laundry.board(self, day: Date = monday) -> Board { @lead.send(Server.board.show(day)) }

pub fn Laundry.order(self, day: Date = monday) -> List<BookedLoad> {
  @board(day).rows.map(row => row.card.load)
}
