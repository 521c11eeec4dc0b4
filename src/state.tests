// These tests break each rule on purpose. The mutations never do, so nothing else would notice if a
// rule were weakened or removed.

fn storm(columns: Column = 6, rows: Row = 4) -> Storm {
  Storm { name: "Rosetown", date: time.date(Moment.epoch()), columns, rows }
}

fn sample_state() -> State {
  var sample = State {}
  sample.storms.insert("hail", storm())
  sample
}

// Returns whether the rules let this person make the edit. Sue is the only supervisor.
fn is_allowed(user_id: Str, make_edit: fn(edit State)) -> Bool {
  before = sample_state()
  role: Role = if user_id == "sue" { :supervisor } else { :adjuster }
  var after = copy before, tx = saved_state.fake_tx(user_id, Moment.epoch(), role.rank())
  make_edit(edit after)
  saved_state.run_rules(before, after, edit tx)
  tx.broken_rule is none
}

test "only a supervisor can set someone else's name" {
  expect is_allowed(each("ann", "sue"), db => db.names.put("ann", "Ann"))
  expect not is_allowed("bo", db => db.names.put("ann", "Ann"))
}

test "only a supervisor opens, changes or deletes a storm" {
  id = each("hail", "new")
  expect is_allowed("sue", db => db.storms.put(id, storm(columns: 9)))
  expect not is_allowed("ann", db => db.storms.put(id, storm(columns: 9)))
  expect not is_allowed("ann", db => db.storms.remove("hail"))
}
