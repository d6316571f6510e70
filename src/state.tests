// These tests break each rule in rules.stet on purpose. The mutations never do, so nothing else
// would notice if a rule were weakened or removed.

const closes = Moment.epoch() + 24h
const terms = Terms { title: "The Chair", theme: "Llanw", notes: "", line_limit: 4, closes }

// Returns the rule that stops `user_id` from making this edit, if any does. Sian is the secretary.
fn broken_rule(before: State, user_id: Str, make_edit: fn(edit State)) -> Text? {
  role = if user_id == "sian" { Role.secretary } else { Role.member }
  var after = copy before, tx = saved_state.fake_tx(user_id, Moment.epoch(), role.rank())
  make_edit(edit after)
  saved_state.run_rules(before, after, edit tx)
  tx.broken_rule.map(error => "{error.text()}")
}

test "only a secretary can set someone else's name" {
  expect broken_rule(State {}, each("ann", "sian"), db => db.names.put("ann", "Ann")) is none
  expect broken_rule(State {}, "bo", db => db.names.put("ann", "Ann"))
    == "only a secretary can set someone else's name"
}

test "only a secretary runs a competition" {
  expect broken_rule(State {}, "sian", db => db.competitions.put("c", Competition { terms }))
    is none
  expect broken_rule(State {}, "ann", db => db.competitions.put("c", Competition { terms }))
    == "only a secretary runs a competition"
}
