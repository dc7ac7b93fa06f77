// These tests break each rule on purpose. The mutations never do, so nothing else would notice if
// one were weakened or removed.

// Ann looks after Mercy, and Bo after Royal.
fn sample_state() -> State {
  var sample = State {}
  sample.hospitals.insert("mercy", Hospital { name: "Mercy", distributor_id: "ann" })
  sample.hospitals.insert("royal", Hospital { name: "Royal", distributor_id: "bo" })
  sample
}

// Returns the name of the rule that stops this edit, if any. Lee is a shift lead.
fn broken_rule(user_id: Str, make_edit: fn(edit State)) -> Text? {
  role = if user_id == "lee" { Role.lead } else { Role.distributor }
  before = sample_state()
  var after = copy before, tx = saved_state.fake_tx(user_id, Moment.epoch(), role.rank())
  make_edit(edit after)
  saved_state.run_rules(before, after, edit tx)
  tx.broken_rule.map(error => "{error.text()}")
}

test "only a shift lead sets someone else's name" {
  expect broken_rule(each("ann", "lee"), db => db.names.put("ann", "Ann")) is none
  expect broken_rule("bo", db => db.names.put("ann", "Ann"))
    == "only a shift lead sets someone else's name"
}

test "only a shift lead changes a hospital" {
  (id, taken) = (each("mercy", "new"), Hospital { name: "Mercy", distributor_id: "bo" })
  expect broken_rule("lee", db => db.hospitals.put(id, taken)) is none
  expect broken_rule("bo", db => db.hospitals.put(id, taken))
    == "only a shift lead changes a hospital"
}
