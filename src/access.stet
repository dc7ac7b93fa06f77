// Who may see and do what. Queries and mutations don't test the user themselves. Those that are
// only for shift leads take `Staff`, and the rest ask these functions.
import calls
import time { Date }
import server/backend { Staff, User }
import server/private_rows { Private }
import ./roles
import ./roles { Role }
import ./state { Hospital, Load, State }

// Someone who works with the laundry. Only this module can make one, so a query can't skip the
// test.
pub check Viewer { pub readonly id: Text, pub readonly is_lead: Bool }

pub fn has_hospital(db: State, user_id: Str) -> Bool {
  db.hospitals.all().values().any(hospital => hospital.distributor_id == user_id)
}

// Anyone can join, so an account alone shows nothing. A distributor is let in by being given a
// hospital.
pub fn viewer(db: State, user: User) -> Viewer {
  claim succeeds
    == (user.role >= Role.lead.rank()
      or any _, hospital in db.hospitals.contents() { hospital.distributor_id == user.id })

  if not roles.is_lead(user.role) and not has_hospital(db, user.id) {
    fail calls.forbidden("Ask the shift lead to give you a hospital.").with_code("no_hospital")
  }

  Viewer { id: user.id, is_lead: roles.is_lead(user.role) }
}

pub fn lead(staff: Staff) -> Viewer { Viewer { id: staff.id, is_lead: true } }

// Every viewer may read every load, since each can hold up the others.
pub fn open(_viewer: Viewer, stored: Private<Load>) -> Load {
  stored.read(private_rows.read_as(stored.owner)) else never
}

pub fn looks_after(viewer: Viewer, hospital: Hospital) -> Bool {
  hospital.distributor_id == viewer.id or (hospital.is_sample and viewer.is_lead)
}

pub fn check_looks_after(db: State, viewer: Viewer, hospital_id: Str) {
  if db.hospitals.get(hospital_id) is some(hospital) and looks_after(viewer, hospital) { return }
  fail calls.forbidden("You can only book loads for your own hospitals.")
}

pub type LoadAction = update | remove

// Returns why the viewer may not do this to one of the hospital's loads, or none if they may. The
// board asks this too, so the page offers only what the server would allow.
pub fn load_refusal(
  viewer: Viewer,
  hospital: Hospital,
  is_started: Bool,
  action: LoadAction,
) -> Str? {
  load_rules(action, is_started, is_own: looks_after(viewer, hospital), is_lead: viewer.is_lead)
}

// The first row that matches wins.
table load_rules(action: LoadAction, is_started: Bool, is_own: Bool, is_lead: Bool) -> Str? {
  _       | true | _    | _    => "That load has been started, so it can't be changed."
  _       | _    | true | _    => none
  :remove | _    | _    | true => none
  _       | _    | _    | _    => "Only its own distributor can change that load."
}

// Returns the load if the viewer may do `action` to it.
pub fn load(db: State, viewer: Viewer, day: Date, id: Str, action: LoadAction) -> Private<Load> {
  stored = db.loads.get((day, id))
    else fail calls.not_found("That load has been removed, or moved to another day.")
  hospital = db.hospitals.get(stored.owner) else panic("a load's hospital exists")
  refusal = load_refusal(viewer, hospital, db.order_on(day).has_started(id), action)
  if refusal is some(reason) { fail calls.forbidden(reason) }
  stored
}
