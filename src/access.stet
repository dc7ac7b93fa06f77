// Who may see and do what. Queries and mutations don't test the user themselves. Those that are
// only for shift leads take `Staff`, and the rest ask these functions.
import calls
import server/backend { User }
import ./roles
import ./state { State }

// Someone who works with the laundry. Only this module can make one, so a query can't skip the
// test.
pub check Viewer { pub readonly id: Text, pub readonly is_lead: Bool }

// Anyone can join, so an account alone shows nothing. A distributor is let in by being given a
// hospital.
pub fn is_let_in(db: State, user: User) -> Bool {
  roles.is_lead(user.role)
    or db.hospitals.all().values().any(hospital => hospital.distributor_id == user.id)
}

pub fn viewer(db: State, user: User) -> Viewer {
  if not is_let_in(db, user) {
    fail calls.forbidden("Ask the shift lead to give you a hospital.").with_code("no_hospital")
  }

  Viewer { id: user.id, is_lead: roles.is_lead(user.role) }
}
