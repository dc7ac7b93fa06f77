// These tests break each rule on purpose. The mutations never do, so nothing else would notice if
// one were weakened or removed.

const monday = Date { year: 2027, month: 3, day: 1 }
const noon = TimeOfDay { hour: 12, minute: 0, second: 0, ms: 0 }
const usual_washer = Washer { pace: 5, dryers: 2, compartments: 2 }

fn load_for(hospital_id: Str, drying: DryingTime = 10) -> Private<Load> {
  Private(hospital_id, Load { linen: :towels, drying, truck_day: monday, truck_time: noon })
}

fn put_order(edit db: State, started: [Str], waiting: List<Text>, pinned: List<Text> = []) {
  starts = started.map(id => Start { load_id: id, minute: 540, washer: usual_washer })
  db.orders.put(monday, Order { started: starts, waiting, pinned })
}

// Ann looks after Mercy, and Bo after Royal. Each has a started load, and one that's waiting.
fn sample_state(pinned: List<Text>) -> State {
  var sample = State {}
  sample.hospitals.insert("mercy", Hospital { name: "Mercy", distributor_id: "ann" })
  sample.hospitals.insert("royal", Hospital { name: "Royal", distributor_id: "bo" })
  for id in ["a1", "a2"] { sample.loads.insert((monday, id), load_for("mercy")) }
  for id in ["b1", "b2"] { sample.loads.insert((monday, id), load_for("royal")) }
  put_order(edit sample, ["a1", "b1"], ["a2", "b2"], pinned)
  sample
}

// Returns the name of the rule that stops this edit, if any. Lee is a shift lead.
fn broken_rule(user_id: Str, make_edit: fn(edit State), pinned: List<Text> = []) -> Text? {
  role = if user_id == "lee" { Role.lead } else { Role.distributor }
  before = sample_state(pinned)
  var after = copy before, tx = saved_state.fake_tx(user_id, Moment.epoch(), role.rank())
  make_edit(edit after)
  saved_state.run_rules(before, after, edit tx)
  tx.broken_rule.map(error => "{error.text()}")
}

test "only a shift lead sets someone else's name" {
  expect broken_rule(each("ann", "lee"), db => db.names.put("ann", "Ann")) is none
  expect broken_rule("bo", db => db.names.put("ann", "Ann"))
    == "only a shift lead sets someone else's name"
}

test "only a shift lead changes a hospital" {
  (id, taken) = (each("mercy", "new"), Hospital { name: "Mercy", distributor_id: "bo" })
  expect broken_rule("lee", db => db.hospitals.put(id, taken)) is none
  expect broken_rule("bo", db => db.hospitals.put(id, taken))
    == "only a shift lead changes a hospital"
}

test "a sample hospital's distributor is made up" {
  id = each("mercy", "new")
  sample = Hospital { name: "Mercy", distributor_id: "sample-Rosa", is_sample: true }
  expect broken_rule("lee", db => db.hospitals.put(id, sample)) is none
  expect broken_rule("lee", db => db.hospitals.put(id, Hospital {
    ..sample,
    distributor_id: "ann",
  })) == "a sample hospital's distributor is made up"
}

test "only a shift lead sets up the washer" {
  setup = Setup { opens: noon, washer: usual_washer }
  rule = "only a shift lead sets up the washer"
  expect broken_rule("lee", db => db.setups.put(monday, setup)) is none
  expect broken_rule("ann", db => db.setups.put(monday, setup)) == rule
  expect broken_rule("ann", db => db.dryer_changes.put((monday, Reading { minute: 600 }), 5))
    == rule
  expect broken_rule("ann", db => { db.zone = "Asia/Tokyo" }) == rule
}

test "only its distributor adds or edits a load" {
  rule = "only its distributor adds or edits a load"
  expect broken_rule("ann", db => db.loads.put((monday, "a2"), load_for("mercy", 20))) is none
  expect broken_rule(each("bo", "lee"), db => db.loads.put((monday, "a2"), load_for("mercy", 20)))
    == rule
  expect broken_rule(each("ann", "bo"), db => db.loads.put((monday, "a2"), load_for("royal")))
    == rule
  expect broken_rule("bo", db => {
    db.loads.put((monday, "a3"), load_for("mercy"))
    put_order(edit db, ["a1", "b1"], ["a2", "b2", "a3"])
  }) == rule
}

test "a waiting load is removed only by its distributor or a shift lead" {
  user_id = each("ann", "lee", "bo")
  broken = broken_rule(user_id, db => {
    db.loads.remove((monday, "a2"))
    put_order(edit db, ["a1", "b1"], ["b2"])
  })

  expect (broken is none) == (user_id != "bo")
}

test "a started load keeps its place" {
  rule = "a started load keeps its place"
  expect broken_rule("lee", db => put_order(edit db, ["a1", "b1", "a2"], ["b2"])) is none
  expect broken_rule("lee", db => put_order(edit db, ["b1", "a1"], ["a2", "b2"])) == rule
  expect broken_rule("lee", db => put_order(edit db, ["a1"], ["b1", "a2", "b2"])) == rule
  expect broken_rule("lee", db => put_order(edit db, ["a1", "a2", "b1"], ["b2"])) == rule
  expect broken_rule("lee", db => db.orders.remove(monday)) == rule
}

test "a started load isn't edited or removed" {
  rule = "a started load isn't edited or removed"
  expect broken_rule("ann", db => db.loads.put((monday, "a1"), load_for("mercy", 20))) == rule
  expect broken_rule(each("ann", "lee"), db => db.loads.remove((monday, "a1"))) == rule
}

test "only a shift lead orders or starts loads" {
  rule = "only a shift lead orders or starts loads"
  expect broken_rule("lee", db => put_order(edit db, ["a1", "b1"], ["b2", "a2"])) is none
  expect broken_rule("bo", db => put_order(edit db, ["a1", "b1"], ["b2", "a2"])) == rule
  expect broken_rule("ann", db => put_order(edit db, ["a1", "b1", "a2"], ["b2"])) == rule
  expect broken_rule("bo", db => {
    db.loads.put((monday, "b3"), load_for("royal"))
    put_order(edit db, ["a1", "b1"], ["a2", "b3", "b2"])
  }) == rule
}

test "only a shift lead pins or unpins a load" {
  user_id = each("ann", "lee")
  changes: List<(List<Text>, List<Text>)> = [([], ["a2"]), (["a2"], []), (["a2"], ["b2"])]
  (was, is_now) = each(changes)
  broken = broken_rule(user_id, db => put_order(edit db, ["a1", "b1"], ["a2", "b2"], is_now), was)
  expect broken == if user_id == "lee" { none } else { "only a shift lead pins or unpins a load" }
}

test "only a waiting load is pinned" {
  id = each("a1", "gone")
  expect broken_rule("lee", db => put_order(edit db, ["a1", "b1"], ["a2", "b2"], [id]))
    == "only a waiting load is pinned"
}

test "only a shift lead uses or undoes an order" {
  used = UsedOrder { id: "first", used_at: Moment.epoch(), replaced: ["b2", "a2"] }
  expect broken_rule("lee", db => db.used_orders.put(monday, used)) is none
  expect broken_rule("ann", db => db.used_orders.put(monday, used))
    == "only a shift lead uses or undoes an order"
}

test "only a shift lead saves what a day began with" {
  expect broken_rule("lee", db => db.leftovers.put(monday, [])) is none
  expect broken_rule("ann", db => db.leftovers.put(monday, []))
    == "only a shift lead saves what a day began with"
}

test "every load has exactly one place in the order" {
  rule = "every load has exactly one place in the order"
  expect broken_rule("bo", db => put_order(edit db, ["a1", "b1"], ["b2"])) == rule
  expect broken_rule("lee", db => put_order(edit db, ["a1", "b1"], ["a2", "b2", "a1"])) == rule
  expect broken_rule("bo", db => db.loads.put((monday, "b3"), load_for("royal"))) == rule
}

test "a load's hospital exists" {
  expect broken_rule("lee", db => db.hospitals.remove("mercy")) == "a load's hospital exists"
}
