// What distributors do with their loads.
import calls { Edit, Seen }
import time { Date, TimeOfDay }
import server/backend { Now, Tx, User }
import server/private_rows { Private }
import ../share/linen { Linen }
import ../share/minutes
import ./access
import ./access { Viewer }
import ./forecast { DryingTime }
import ./state { Load, LoadTable, Reading, State }
import ./wall_clock
import ./wall_clock { WallClock }

// Finding the best swap takes time that grows with the cube of this.
pub const most_loads_a_day = 300

const longest_wait_for_truck = 7  // days

pub type LoadCount = Int where 1 <= it <= 20, "Add 1 to 20 loads at a time."

// All that a distributor says about a load. `day` is when it's to be washed.
pub data LoadDetails {
  hospital_id: Text,
  linen: Linen,
  drying: DryingTime,
  day: Date,
  truck_day: Date,
  truck_time: TimeOfDay,
}

// A load as someone saw it when they chose to start or remove it.
pub data BookedLoad { key id: Text, details: LoadDetails }

// The minute of `day` at which the load's truck leaves.
pub fn LoadDetails.departs(self, clock: WallClock, day: Date) -> Int {
  clock.reaches(day, Reading { minute: minutes.since_start_of(day, @truck_day, @truck_time) })
}

fn details_of(viewer: Viewer, day: Date, stored: Private<Load>) -> LoadDetails {
  Load { linen, drying, truck_day, truck_time } = access.open(viewer, stored)
  LoadDetails { hospital_id: stored.owner, linen, drying, day, truck_day, truck_time }
}

pub fn booked(table: LoadTable, viewer: Viewer, day: Date, id: Str) -> BookedLoad {
  stored = table.get((day, id)) else panic("an order only lists loads that exist")
  BookedLoad { id, details: details_of(viewer, day, stored) }
}

pub spec fn is_as_saved(load: BookedLoad, table: LoadTable, viewer: Viewer, day: Date) -> Bool {
  table.row((day, load.id)) is some(stored) and load.details == details_of(viewer, day, stored)
}

// Adds `count` loads that are alike, at the end of the order.
export mutation add(
  user: User,
  now: Now,
  edit db: State,
  edit tx: Tx,
  details: LoadDetails,
  count: LoadCount = 1,
) {
  access.check_looks_after(db, access.viewer(db, user), details.hospital_id)
  check_times(wall_clock.read(db, now), details)
  join_order(edit db, details.day, tx.new_id(), List.filled(count, details))
}

// A load keeps its place, unless it's moved to another day, where it joins the end.
export mutation update(
  user: User,
  now: Now,
  edit db: State,
  edit tx: Tx,
  day: Date,
  id: Text,
  change: Edit<LoadDetails>,
) -> LoadDetails {
  viewer = access.viewer(db, user)
  saved = details_of(viewer, day, access.load(db, viewer, day, id, :update))
  details = change.over(saved)
  access.check_looks_after(db, viewer, details.hospital_id)

  // A load that has missed its truck can still have its drying time corrected.
  clock = wall_clock.read(db, now)
  if details.day == day and details.departs(clock, day) == saved.departs(clock, day) {
    clock.check_is_open(day, field: "day")
  } else {
    check_times(clock, details)
  }

  if details.day == day {
    db.loads.put((day, id), as_stored(details))
  } else {
    leave_order(edit db, day, [id])
    join_order(edit db, details.day, tx.new_id(), [details])
  }

  details
}

export mutation remove(user: User, edit db: State, seen: Seen<BookedLoad>) {
  (viewer, day, id) = (access.viewer(db, user), seen.value.details.day, seen.value.id)
  details = details_of(viewer, day, access.load(db, viewer, day, id, :remove))
  seen.check_unchanged(BookedLoad { id, details })
  leave_order(edit db, day, [id])
}

fn check_times(clock: WallClock, details: LoadDetails) {
  clock.check_is_open(details.day, field: "day")
  days_waiting = time.days_between(details.day, details.truck_day)
  if days_waiting < 0 {
    fail calls.invalid("The truck can't leave before the day of washing.", field: "truck_day")
  }

  if days_waiting > longest_wait_for_truck {
    fail calls.invalid("Choose a truck that leaves within a week of washing.", field: "truck_day")
  }

  if details.day == clock.today and details.departs(clock, clock.today) < clock.minute {
    message = "That truck has left. It's {minutes.as_time(clock.reading.minute)} at the laundry."
    fail calls.invalid(message, field: "truck_time")
  }
}

fn as_stored(details: LoadDetails) -> Private<Load> {
  LoadDetails { linen, drying, truck_day, truck_time, .. } = details
  Private(details.hospital_id, Load { linen, drying, truck_day, truck_time })
}

pub fn join_order(edit db: State, day: Date, batch_id: Str, batch: [LoadDetails]) {
  var order = db.order_on(day)
  if order.started.size + order.waiting.size + batch.size > most_loads_a_day {
    fail calls.invalid("A day has room for {most_loads_a_day} loads. Choose another day.")
  }

  order.waiting.extend(insert_all(edit db.loads, day, batch_id, batch))
  db.orders.put(day, order)
}

// Returns the new loads' ids.
fn insert_all(edit table: LoadTable, day: Date, batch_id: Str, batch: [LoadDetails]) -> List<Text> {
  claim only_gains(old table, table, batch)

  var ids = List<Text>()
  for i, details in batch {
    invariant only_gains(old table, table, batch)

    id = "{batch_id}-{i}"
    table.insert((day, id), as_stored(details))
    ids.push(id)
  }

  ids
}

spec fn only_gains(before: LoadTable, after: LoadTable, batch: [LoadDetails]) -> Bool {
  every key: (Date, Text) {
    after.row(key) == before.row(key)
      or (before.row(key) is none
        and any details in batch { after.row(key)?.owner == details.hospital_id })
  }
}

pub fn leave_order(edit db: State, day: Date, ids: [Text]) {
  // The loads that stay are in the same order as before.
  claim db.order_on(day).waiting
    == (old db).order_on(day).waiting.filter(id => db.order_on(day).waiting.has(id))

  var order = db.order_on(day)
  order.waiting.retain(id => not ids.has(id))
  order.pinned.retain(id => not ids.has(id))
  db.orders.put(day, order)
  remove_all(edit db.loads, day, ids)
}

fn remove_all(edit table: LoadTable, day: Date, ids: [Text]) {
  claim only_loses(old table, table, day, ids)

  for id in ids {
    invariant only_loses(old table, table, day, ids)

    table.remove((day, id))
  }
}

spec fn only_loses(before: LoadTable, after: LoadTable, day: Date, ids: [Text]) -> Bool {
  every key: (Date, Text) {
    after.row(key) == before.row(key)
      or (after.row(key) is none and key.0 == day and ids.has(key.1))
  }
}
