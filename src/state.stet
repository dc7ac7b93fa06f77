// What the server saves, and the rules that it follows. Rows are held in memory, and each change is
// synced to a log on disk before the reply is sent.
import time { Date, TimeOfDay }
import server/members
import server/private_rows { Private }
import server/saved_state
import server/store
import ../share/linen { Linen }
import ./forecast { DryerCount, DryingTime, Origin, Washer }
import ./roles
import ./roles { Role }

// A form shows the message that follows each `where`.
pub type UserName = Text
  where not it.is_blank() and it.char_count() <= 100, "Enter a name of up to 100 characters."

pub type HospitalName = Text
  where not it.is_blank() and it.char_count() <= 60, "Enter a name of up to 60 characters."

// A sample hospital's distributor is made up, so shift leads play their part.
pub data Hospital { name: HospitalName, distributor_id: Text, is_sample: Bool = false }

pub const made_up_prefix = "sample-"  // No account's id begins with this.

pub type HospitalTable = store.Table<Text, Hospital>

// Dates and times are as the laundry's own clock shows them.
pub data Load { linen: Linen, drying: DryingTime, truck_day: Date, truck_time: TimeOfDay }

pub data LoadIndexes { hospital: store.Index<Text> }

pub LoadIndexes is store.Indexes<(Date, Text), Private<Load>> {
  fn add_keys(edit self, _key: (Date, Text), load: Private<Load>) { @hospital.add(load.owner) }
}

pub type LoadTable = store.Table<(Date, Text), Private<Load>, store.InMemory, LoadIndexes>

// The minutes since 00:00 by the clock's hands. When the clocks go back, an hour's readings come
// round again, and `is_repeat` means the second time.
pub data Reading { minute: Int, is_repeat: Bool = false }

pub Reading is Ordered

// A load keeps the washer's settings from when it went in, so that changing them at noon doesn't
// rewrite the morning. A change of dryers while it's still in there is in `dryer_changes`.
pub data Start { load_id: Text, minute: Int, washer: Washer, is_repeat: Bool = false }

pub fn Start.reading(self) -> Reading { Reading { minute: @minute, is_repeat: @is_repeat } }

// One day's loads. With two lists, there's no way to put a waiting load ahead of a started one.
// `pinned` are the waiting loads that a suggestion has to leave where they are.
pub data Order { started: List<Start> = [], waiting: List<Text> = [], pinned: List<Text> = [] }

pub fn Order.ids(self) -> List<Text> { @started.map(start => start.load_id) + @waiting }

pub fn Order.has_started(self, id: Str) -> Bool { @started.any(start => start.load_id == id) }

// The latest suggested order that was used on a day. `replaced` is how the waiting loads stood just
// before, and is none once the order has been undone.
pub data UsedOrder { id: Text, used_at: Moment, replaced: List<Text>? }

// A load that's in the plant when a later day begins. `day` and `number` are its place in its own
// day's order, and the minutes are the later day's. The last four say where it has got to. An older
// release didn't save `earliest_turn`, and `wash_from` then stands in for it.
pub data Leftover {
  day: Date,
  load_id: Text,
  number: Int,
  started_at: Int,
  wash_from: Int,
  washer: Washer,
  origin: Origin,
  earliest_turn: Int? = none,
}

// These are the names that the fields were first saved under.
pub Leftover is store.Row {
  wash_from as "enters"
  earliest_turn as "queued"
}

pub type OrderTable = store.Table<Date, Order>

pub data Setup { opens: TimeOfDay, washer: Washer }

pub type DryerChangeTable = store.Table<(Date, Reading), DryerCount>

pub type LeftoverTable = store.Table<Date, List<Leftover>>

pub type State {
  // By user id. Show these to others, and not email addresses.
  pub names: store.Table<Text, UserName> = store.Table(),
  pub hospitals: HospitalTable = store.Table(),  // by id
  // By the day of washing and the id. Each row's owner is its hospital.
  pub loads: LoadTable = store.Table(),
  pub orders: OrderTable = store.Table(),
  pub setups: store.Table<Date, Setup> = store.Table(),  // Each holds from its day until the next.
  // By the day and the time at which the number of dryers was changed, while that day ran.
  // A day that has any also has the number that it began with, at 00:00.
  pub dryer_changes: DryerChangeTable = store.Table(),
  pub zone: Text = "UTC",
  // What each day began with. This only saves working it out again from all the earlier orders.
  pub leftovers: LeftoverTable = store.Table(),
  pub used_orders: store.Table<Date, UsedOrder> = store.Table(),
}

pub State is store.Tables { dryer_changes as store.key_version(2, by: with_reading) }

fn with_reading(old: (Date, Size)) -> (Date, Reading)? { (old.0, Reading { minute: old.1 }) }

pub fn State.order_on(self, day: Date) -> Order { @orders.get(day) else Order {} }

pub const database = saved_state.Database<State>.new()

// Users sign in with an email address that they've shown is theirs. Their session is in a cookie.
pub const store_options: saved_state.Options = saved_state.Options {
  members: members.Options {
    token_transport: :cookie,
    names: :confirmed_emails,
    top_role: Role.admin.rank(),  // so that an admin who leaves can be removed by another
  },
}

pub State is saved_state.Stored {
  keeps_members = true
  keeps_jobs = true
  staff_role = Role.lead.rank()  // The lowest rank for an export that takes `Staff`.

  // This runs after every change, whichever mutation, job or sign-up made it. If a rule is broken,
  // nothing is saved.
  fn rules(before: State, after: State, edit tx: saved_state.Tx) {
    State { names, hospitals, loads, orders, setups, dryer_changes, zone, leftovers, used_orders } =
      after
    is_lead = roles.is_lead(tx.role)

    only_own_name = names.all_changes(before.names, (member_id, _, _) => member_id == tx.user_id)
    tx.guard_rule("only a shift lead sets someone else's name", only_own_name or is_lead)

    same_hospitals = hospitals.all_changes(before.hospitals, (_, _, _) => false)
    kept_hospitals =
      tx.keeps_rule("only a shift lead changes a hospital", is_lead or same_hospitals)
    proved require kept_hospitals

    // Any shift lead can edit a sample hospital's loads, and clearing the sample removes them.
    is_made_up = hospitals.all_new_values(
      before.hospitals,
      hospital => (hospital.is_sample, hospital.distributor_id),
      ((is_sample, id)) => not is_sample or id.starts_with(made_up_prefix),
    )

    kept_made_up = tx.keeps_rule("a sample hospital's distributor is made up", is_made_up)
    proved require kept_made_up

    same_setup = setups.all_changes(before.setups, (_, _, _) => false)
      and dryer_changes.all_changes(before.dryer_changes, (_, _, _) => false)
      and zone == before.zone
    kept_setup = tx.keeps_rule("only a shift lead sets up the washer", is_lead or same_setup)
    proved require kept_setup

    only_own_loads = loads.all_changes(before.loads, (_, old_load, new_load) => {
      (is_lead and new_load is none) or (after.is_own(old_load, tx) and after.is_own(new_load, tx))
    })

    kept_own_loads = tx.keeps_rule("only its distributor adds or edits a load", only_own_loads)
    proved require kept_own_loads

    starts_stay = orders.all_changes(before.orders, (day, _, _) => {
      begins_with(after.order_on(day).started, before.order_on(day).started)
    })

    kept_starts = tx.keeps_rule("a started load keeps its place", starts_stay)
    proved require kept_starts

    started_loads_stay = loads.all_changes(before.loads, ((day, id), old_load, _) => {
      old_load is none or not before.order_on(day).has_started(id)
    })

    kept_started_loads = tx.keeps_rule("a started load isn't edited or removed", started_loads_stay)
    proved require kept_started_loads

    nobody_jumps = orders.all_changes(before.orders, (day, _, _) => {
      only_joins_or_leaves(before.order_on(day), after.order_on(day))
    })

    kept_order = tx.keeps_rule("only a shift lead orders or starts loads", is_lead or nobody_jumps)
    proved require kept_order

    pins_stay = orders.all_changes(before.orders, (day, _, _) => {
      keeps_its_pins(before.order_on(day), after.order_on(day))
    })

    kept_pins = tx.keeps_rule("only a shift lead pins or unpins a load", is_lead or pins_stay)
    proved require kept_pins

    same_used_orders = used_orders.all_changes(before.used_orders, (_, _, _) => false)
    kept_used_orders =
      tx.keeps_rule("only a shift lead uses or undoes an order", is_lead or same_used_orders)
    proved require kept_used_orders

    same_leftovers = leftovers.all_changes(before.leftovers, (_, _, _) => false)
    kept_leftovers =
      tx.keeps_rule("only a shift lead saves what a day began with", is_lead or same_leftovers)
    proved require kept_leftovers
  }

  // These are also tested on the saved rows when a new release starts.
  fn invariants(before: State, after: State, edit checks: saved_state.Checks) {
    State { hospitals, loads, orders, .. } = after

    all_placed = orders.all_changes(before.orders, (day, _, _) => after.places_each_load_once(day))
      and loads.all_changes(before.loads, ((day, _), _, _) => after.places_each_load_once(day))
    checks.guard_rule("every load has exactly one place in the order", all_placed)

    pins_wait = orders.all_changes(before.orders, (day, _, _) => {
      order = after.order_on(day)
      order.pinned.all(id => order.waiting.has(id))
    })

    checks.guard_rule("only a waiting load is pinned", pins_wait)

    hospital_exists = loads.all_new_values(
      before.loads,
      load => load.owner,
      id => hospitals.has(id),
    )
      and hospitals.all_changes(before.hospitals, (id, _, _) => {
        hospitals.has(id) or loads.count_by(it => it.hospital, id) == 0
      })

    kept_hospital = checks.keeps_rule("a load's hospital exists", hospital_exists)
    proved require kept_hospital
  }
}

// A load is none before it's added and after it's removed, and is then nobody else's.
fn State.is_own(self, load: Private<Load>?, tx: saved_state.Tx) -> Bool {
  hospital_id = load?.owner else return true
  hospital = @hospitals.get(hospital_id) else return false
  hospital.distributor_id == tx.user_id or (hospital.is_sample and roles.is_lead(tx.role))
}

fn begins_with<T: Equal>(items: [T], front: [T]) -> Bool {
  front.size <= items.size and items[..front.size] == front
}

// Either new loads have joined the end, or some have left and the rest are in the same order.
fn only_joins_or_leaves(before: Order, after: Order) -> Bool {
  staying = before.waiting.filter(id => after.waiting.has(id))
  after.started == before.started
    and (begins_with(after.waiting, before.waiting) or after.waiting == staying)
}

// A pin only goes if its load does.
fn keeps_its_pins(before: Order, after: Order) -> Bool {
  after.pinned.all(id => before.pinned.has(id))
    and before.pinned.all(id => after.pinned.has(id) or not after.waiting.has(id))
}

fn State.places_each_load_once(self, day: Date) -> Bool {
  @order_on(day).ids().sorted() == @loads.all().under(day).keys().map(key => key.1)
}
