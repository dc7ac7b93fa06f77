// The people and the hospitals that the scenes share.
import server/scenarios { TestClient }
import ./hospitals
import ./hospitals { HospitalDetails }
import ./people { invited }

pub type Distributor { pub client: TestClient, pub id: Text, pub hospital_id: Text }

// Lee leads the shift. Ann looks after Mercy, and Bo after Royal.
pub type Laundry { pub lead: TestClient, pub ann: Distributor, pub bo: Distributor }

pub fn open_laundry() -> Laundry {
  (lead, _) = invited("Lee", :lead)
  Laundry { ann: distributor(lead, "Ann", "Mercy"), bo: distributor(lead, "Bo", "Royal"), lead }
}

pub fn distributor(lead: TestClient, name: Str, hospital: Str) -> Distributor {
  (client, id) = invited(name)
  details = HospitalDetails { name: hospital, distributor_id: id }
  Distributor { client, id, hospital_id: lead.send(Server.hospitals.add(details)) }
}
