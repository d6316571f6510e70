// These tests break each rule in rules.stet on purpose. The mutations never do, so nothing else
// would notice if a rule were weakened or removed.
import ../share/poem { PenName, Verse }

const closes = Moment.epoch() + 24h
const terms = Terms { title: "The Chair", theme: "Llanw", notes: "", line_limit: 4, closes }

// Returns the rule that stops `user_id` from making this edit, if any does. Sian is the secretary.
fn broken_rule(before: State, user_id: Str, make_edit: fn(edit State)) -> Text? {
  role = if user_id == "sian" { Role.secretary } else { Role.member }
  var after = copy before, tx = saved_state.fake_tx(user_id, Moment.epoch(), role.rank())
  make_edit(edit after)
  saved_state.run_rules(before, after, edit tx)
  tx.broken_rule.map(error => "{error.text()}")
}

test "only a secretary can set someone else's name" {
  expect broken_rule(State {}, each("ann", "sian"), db => db.names.put("ann", "Ann")) is none
  expect broken_rule(State {}, "bo", db => db.names.put("ann", "Ann"))
    == "only a secretary can set someone else's name"
}

// Ann has entered the poem "a" in the competition "c".
fn with_entry() -> State {
  var db = State {}
  db.competitions.put("c", Competition { terms })
  enter(edit db, "ann", "a")
  db
}

fn poem_row(pen_name: PenName, verse: Verse = "un\ndau") -> Private<Manuscript> {
  Private("c", Manuscript { poem: Poem { pen_name, title: "Cerdd", verse } })
}

fn enter(edit db: State, poet_id: Str, poem_id: PenName) {
  db.poems.put(("c", poem_id), poem_row(poem_id))
  db.envelopes.put(("c", poet_id), poem_id)
}

fn change(edit db: State, make_edit: fn(edit Competition)) {
  _ = db.competitions.update("c", competition => make_edit(edit competition))
}

fn add_note(edit db: State) {
  change(edit db, it => { it.terms.notes = "In Welsh, please." })
}

test "only an impartial secretary runs a competition" {
  rule = "only an impartial secretary runs a competition"
  var db = with_entry()
  expect broken_rule(db, "sian", add_note) is none
  expect broken_rule(db, "bo", add_note) == rule
  enter(edit db, "sian", "s")
  expect broken_rule(db, "sian", add_note) == rule
}

test "the task doesn't change under a poem" {
  (before, rule) = (with_entry(), "the task doesn't change under a poem")
  expect broken_rule(before, "sian", db => change(edit db, it => { it.terms.theme = "Trai" }))
    == rule
  expect broken_rule(before, "sian", db => change(edit db, it => { it.terms.line_limit = 1 }))
    == rule
  expect broken_rule(before, "sian", db => db.competitions.remove("c")) == rule
}

test "only its poet changes a poem" {
  (db, rule) = (with_entry(), "only its poet changes a poem")
  expect broken_rule(db, "ann", it => it.poems.put(("c", "a"), poem_row("Alaw"))) is none
  expect broken_rule(db, each("bo", "sian"), it => it.poems.put(("c", "a"), poem_row("Alaw")))
    == rule
  expect broken_rule(db, "sian", it => it.poems.remove(("c", "a"))) == rule
  expect broken_rule(db, "ann", it => it.poems.put(("c", "b"), poem_row("Alaw"))) == rule
}

test "an envelope stays with its poem" {
  (db, rule) = (with_entry(), "an envelope stays with its poem")
  expect broken_rule(db, "bo", it => enter(edit it, "bo", "b")) is none
  expect broken_rule(db, "bo", it => it.envelopes.put(("c", "bo"), "a")) == rule
  expect broken_rule(db, "ann", it => enter(edit it, "ann", "b")) == rule
  expect broken_rule(db, each("ann", "bo"), it => it.envelopes.remove(("c", "ann"))) == rule
}

test "poems don't change once entries close" {
  var db = with_entry()
  change(edit db, it => { it.terms.closes = Moment.epoch() })
  expect broken_rule(db, "bo", it => enter(edit it, "bo", "b"))
    == "poems don't change once entries close"
}

test "a poem is within the line limit" {
  (full, long) = (poem_row("a", "1\n2\n\n3\n4"), poem_row("a", "1\n2\n3\n4\n5"))
  expect broken_rule(with_entry(), "ann", it => it.poems.put(("c", "a"), full)) is none
  expect broken_rule(with_entry(), "ann", it => it.poems.put(("c", "a"), long))
    == "a poem is within the line limit"
}
