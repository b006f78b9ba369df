// These tests break each rule on purpose. The mutations never do, so nothing else would notice if a
// rule were weakened or removed.

// Returns the name of the rule that stops Ann from making this edit, if any does.
fn broken_rule(role: Role, make_edit: fn(edit State)) -> Text? {
  before = State {}
  var after = copy before, tx = saved_state.fake_tx("ann", Moment.epoch(), role.rank())
  make_edit(edit after)
  saved_state.run_rules(before, after, edit tx)
  tx.broken_rule.map(rule => "{rule.text()}")
}

test "an officer can't set someone else's name" {
  expect broken_rule(:officer, db => db.names.put("ann", "Ann")) is none
  expect broken_rule(:officer, db => db.names.put("bo", "Bo"))
    == "an officer can't set someone else's name"
  expect broken_rule(:registrar, db => db.names.put("bo", "Bo")) is none
}

test "only the registrar sets the places" {
  expect broken_rule(:officer, db => db.places.put(0, 5)) == "only the registrar sets the places"
  expect broken_rule(each(Role.registrar, Role.admin), db => db.places.put(0, 5)) is none
}
