// These tests break each rule in rules.stet on purpose. The mutations never do, so nothing else
// would notice if a rule were weakened or removed.
import system
import ../share/poem { PenName, Verse }
import ./count { ranking_of }

const closes = Moment.epoch() + 24h
const terms = Terms { title: "The Chair", theme: "Llanw", notes: "", line_limit: 4, closes }

// Returns the rule that stops `user_id` from making this edit, if any does. Sian is the secretary.
fn broken_rule(before: State, user_id: Str, make_edit: fn(edit State)) -> Text? {
  role = if user_id == "sian" { Role.secretary } else { Role.member }
  var after = copy before, tx = saved_state.fake_tx(user_id, Moment.epoch(), role.rank())
  make_edit(edit after)
  saved_state.run_rules(before, after, edit tx)
  tx.broken_rule.map(error => "{error.text()}")
}

test "only a secretary can set someone else's name" {
  expect broken_rule(State {}, each("ann", "sian"), db => db.names.put("ann", "Ann")) is none
  expect broken_rule(State {}, "bo", db => db.names.put("ann", "Ann"))
    == "only a secretary can set someone else's name"
}

test "once someone has joined, only they change their name" {
  with Fs, Disk, FileInfo, FileControl = system.FakeDisk.new() {
    with saved_state.Store = database.open_in("data") {
      new_name = each(some(UserName("Former member")), none)
      expect rule_against_renaming(members.no_password(), new_name) is none
      expect rule_against_renaming(members.hash_password("a-password", database), new_name)
        == "once someone has joined, only they change their name"
    }
  }
}

// Returns the rule that stops an admin from changing or removing the name of someone who has this
// password. Someone who is only invited has none.
fn rule_against_renaming(password: members.PasswordHash, new_name: UserName?) -> Text? {
  var before = State {}, tx = saved_state.fake_tx("sian", Moment.epoch(), Role.admin.rank())
  ann = members.add_account(edit tx, "ann", password, database)
  before.names.put(ann.id, "Ann")
  var after = copy before
  if new_name is some(name) { after.names.put(ann.id, name) } else { after.names.remove(ann.id) }
  saved_state.run_rules(before, after, edit tx)
  tx.broken_rule.map(error => "{error.text()}")
}

// Ann has entered the poem "a" in the competition "c".
fn with_entry() -> State {
  var db = State {}
  db.competitions.put("c", Competition { terms })
  enter(edit db, "ann", "a")
  db
}

fn poem_row(pen_name: PenName, verse: Verse = "un\ndau") -> Private<Manuscript> {
  Private("c", Manuscript { poem: Poem { pen_name, title: "Cerdd", verse } })
}

fn enter(edit db: State, poet_id: Str, poem_id: PenName) {
  db.poems.put(("c", poem_id), poem_row(poem_id))
  db.envelopes.put(("c", poet_id), poem_id)
}

fn change(edit db: State, make_edit: fn(edit Competition)) {
  _ = db.competitions.update("c", competition => make_edit(edit competition))
}

fn hand_over(edit db: State) {
  change(edit db, it => { it.stage = :judging })
}

fn add_note(edit db: State) {
  change(edit db, it => { it.terms.notes = "In Welsh, please." })
}

test "only an impartial secretary runs a competition" {
  rule = "only an impartial secretary runs a competition"
  var db = with_entry()
  expect broken_rule(db, "sian", add_note) is none
  expect broken_rule(db, "bo", add_note) == rule
  if each(true, false) { enter(edit db, "sian", "s") } else { take_seat(edit db, "sian") }
  expect broken_rule(db, "sian", add_note) == rule
}

test "a competition only moves forward" {
  rule = "a competition only moves forward"
  var db = with_entry()
  expect broken_rule(db, "sian", hand_over) is none
  hand_over(edit db)
  expect broken_rule(db, "sian", state => change(edit state, it => { it.stage = :open })) == rule
  expect broken_rule(db, "sian", it => it.competitions.remove("c")) == rule
  expect broken_rule(with_entry(), "sian", it => announce(edit it, none)) == rule
  expect broken_rule(db, "sian", it => it.competitions.put("d", Competition {
    terms,
    stage: :judging,
  })) == rule
}

test "the task doesn't change under a poem" {
  (before, rule) = (with_entry(), "the task doesn't change under a poem")
  expect broken_rule(before, "sian", db => change(edit db, it => { it.terms.theme = "Trai" }))
    == rule
  expect broken_rule(before, "sian", db => change(edit db, it => { it.terms.line_limit = 1 }))
    == rule
  expect broken_rule(before, "sian", db => db.competitions.remove("c")) == rule
}

test "only its poet changes a poem" {
  (db, rule) = (with_entry(), "only its poet changes a poem")
  expect broken_rule(db, "ann", it => it.poems.put(("c", "a"), poem_row("Alaw"))) is none
  expect broken_rule(db, each("bo", "sian"), it => it.poems.put(("c", "a"), poem_row("Alaw")))
    == rule
  expect broken_rule(db, "sian", it => it.poems.remove(("c", "a"))) == rule
  expect broken_rule(db, "ann", it => it.poems.put(("c", "b"), poem_row("Alaw"))) == rule
}

test "an envelope stays with its poem" {
  (db, rule) = (with_entry(), "an envelope stays with its poem")
  expect broken_rule(db, "bo", it => enter(edit it, "bo", "b")) is none
  expect broken_rule(db, "bo", it => it.envelopes.put(("c", "bo"), "a")) == rule
  expect broken_rule(db, "ann", it => enter(edit it, "ann", "b")) == rule
  expect broken_rule(db, each("ann", "bo"), it => it.envelopes.remove(("c", "ann"))) == rule
}

test "poems don't change once entries close" {
  var db = with_entry()
  is_handed_over = each(true, false)
  if is_handed_over {
    hand_over(edit db)
  } else {
    change(edit db, it => { it.terms.closes = Moment.epoch() })
  }

  rule = "poems don't change once entries close"
  expect broken_rule(db, "bo", it => enter(edit it, "bo", "b")) == rule
  expect broken_rule(db, "ann", it => it.poems.put(("c", "a"), poem_row("Alaw"))) == rule
  expect broken_rule(db, "ann", it => {
    it.poems.remove(("c", "a"))
    it.envelopes.remove(("c", "ann"))
  }) == if is_handed_over { some(Text(rule)) } else { none }
}

test "a poem is within the line limit" {
  (full, long) = (poem_row("a", "1\n2\n\n3\n4"), poem_row("a", "1\n2\n3\n4\n5"))
  expect broken_rule(with_entry(), "ann", it => it.poems.put(("c", "a"), full)) is none
  expect broken_rule(with_entry(), "ann", it => it.poems.put(("c", "a"), long))
    == "a poem is within the line limit"
}

// Ceri and Dai have taken two of the seats, and Efa has been asked to take the third.
fn with_panel() -> State {
  var db = with_entry()
  change(edit db, it => {
    it.panel = Panel { senior: "ceri", second: "dai", third: "efa" }
  })

  for judge_id in ["ceri", "dai"] { take_seat(edit db, judge_id) }
  db
}

fn take_seat(edit db: State, judge_id: Str) {
  db.ballots.put(("c", judge_id), Ballot { adjudication: Private(judge_id, Adjudication {}) })
}

fn sign(edit db: State, judge_id: Str, ranking: Str) {
  var adjudication = Adjudication { ranking: ranking_of(ranking) }
  for poem_id in db.poem_ids("c") { adjudication.comments[poem_id] = "Da iawn." }
  db.ballots.put(("c", judge_id), Ballot {
    adjudication: Private(judge_id, adjudication),
    is_signed: true,
  })
}

fn release_ceri(edit db: State) {
  change(edit db, it => { it.panel.senior = none })
  db.ballots.remove(("c", "ceri"))
}

test "no judge has a poem in their competition" {
  rule = "no judge has a poem in their competition"
  var db = with_panel()
  expect broken_rule(db, "ceri", it => enter(edit it, "ceri", "b")) == rule
  expect broken_rule(db, "efa", it => take_seat(edit it, "efa")) is none
  enter(edit db, "efa", "b")
  expect broken_rule(db, "efa", it => take_seat(edit it, "efa")) == rule
}

test "only its judge writes on a ballot" {
  rule = "only its judge writes on a ballot"
  expect broken_rule(with_panel(), each("sian", "dai"), it => take_seat(edit it, "efa")) == rule
  expect broken_rule(with_judges(), "dai", it => sign(edit it, "ceri", "a | b")) == rule

  readable_by_dai = Ballot { adjudication: Private("dai", Adjudication {}) }
  expect broken_rule(with_panel(), "ceri", it => it.ballots.put(("c", "ceri"), readable_by_dai))
    == rule
}

test "a judge's ballot goes with their seat" {
  rule = "a judge's ballot goes with their seat"
  var db = with_panel()
  expect broken_rule(db, "sian", release_ceri) is none
  expect broken_rule(db, "bo", it => take_seat(edit it, "bo")) == rule
  expect broken_rule(db, "dai", it => it.ballots.remove(("c", "ceri"))) == rule

  sign(edit db, "ceri", "a |")
  swapped = Panel { senior: "dai", second: "ceri", third: "efa" }
  expect broken_rule(db, "sian", release_ceri) == rule
  expect broken_rule(db, "sian", state => change(edit state, it => { it.panel = swapped })) == rule
}

// Bo's poem "b" is in too, and all three judges are at work.
fn with_judges() -> State {
  var db = with_panel()
  enter(edit db, "bo", "b")
  take_seat(edit db, "efa")
  hand_over(edit db)
  db
}

fn set_signed(edit db: State, judge_id: Str, is_signed: Bool) {
  _ = db.ballots.update(("c", judge_id), ballot => { ballot.is_signed = is_signed })
}

test "what's signed doesn't change" {
  var db = with_judges()
  sign(edit db, "ceri", "a | b")
  expect broken_rule(db, "ceri", it => set_signed(edit it, "ceri", false)) is none
  expect broken_rule(db, each("sian", "dai"), it => set_signed(edit it, "ceri", false))
    == "only its judge writes on a ballot"
  expect broken_rule(db, "ceri", it => sign(edit it, "ceri", "b | a"))
    == "what's signed doesn't change"
}

test "a signed ballot covers every poem" {
  (db, rule) = (with_judges(), "a signed ballot covers every poem")
  expect broken_rule(db, "ceri", it => sign(edit it, "ceri", "a | b")) is none
  for ranking in ["a |", "a | a", "a | b a", "a | z"] {
    expect broken_rule(db, "ceri", it => sign(edit it, "ceri", ranking)) == rule
  }

  var adjudication = Adjudication { ranking: ranking_of("a | b") }
  if each(true, false) {
    for poem_id in ["a", "b"] { adjudication.comments[poem_id] = "\u{200b}" }
  }

  uncommented = Ballot { adjudication: Private("ceri", adjudication), is_signed: true }
  expect broken_rule(db, "ceri", it => it.ballots.put(("c", "ceri"), uncommented)) == rule
  expect broken_rule(with_panel(), "ceri", it => sign(edit it, "ceri", "a |")) == rule
}

test "a judge's work isn't edited in passing" {
  expect broken_rule(with_judges(), "ceri", it => {
    it.names.put("ceri", "Ceri Wyn")
    sign(edit it, "ceri", "a | b")
  }) == "a judge's work isn't edited in passing"
}

const exit_rule = "a poem goes out only by its poet or on an objection"
const return_rule = "only an impartial secretary puts a poem back, and only a disqualified one"

fn withdraw_a(edit db: State) { db.exits.put(("c", "a"), :withdrawn) }

test "only its poet withdraws a poem, while it's being judged, and for good" {
  var db = with_judges()
  expect broken_rule(db, "ann", withdraw_a) is none
  expect broken_rule(db, each("bo", "ceri", "sian"), withdraw_a) == exit_rule
  expect broken_rule(with_panel(), "ann", withdraw_a) == exit_rule
  withdraw_a(edit db)
  expect broken_rule(db, each("ann", "sian"), it => it.exits.remove(("c", "a"))) == return_rule
}

test "a ballot is signed without a poem that's out, but not without one that's in" {
  var db = with_judges()
  sign(edit db, "ceri", "a | b")
  set_signed(edit db, "ceri", false)
  withdraw_a(edit db)
  expect broken_rule(db, "ceri", it => sign(edit it, "ceri", each("b |", "a | b"))) is none
  expect broken_rule(db, "ceri", it => sign(edit it, "ceri", "a |"))
    == "a signed ballot covers every poem"
}

test "a list that's changed has no poem that's out" {
  var db = with_judges()
  sign(edit db, "ceri", "a | b")
  set_signed(edit db, "ceri", false)
  withdraw_a(edit db)
  rule = "a list that's changed has no poem that's out"
  expect broken_rule(db, "ceri", it => sign(edit it, "ceri", each("a b |", "| a b", "b | a")))
    == rule
  expect broken_rule(db, "dai", it => sign(edit it, "dai", "a | b")) == rule
}

const objection_rule = "a judge objects, and an impartial secretary rules once"

fn object(edit db: State, judge_id: Str, poem_id: Str) {
  db.objections.put(("c", poem_id, judge_id), Objection { reason: Private(judge_id, "Copied.") })
}

// Ceri's objection to Ann's poem is waiting.
fn with_objection() -> State {
  var db = with_judges()
  object(edit db, "ceri", "a")
  db
}

fn settle(edit db: State, fate: Fate) { db.settle(("c", "a", "ceri"), fate) }

test "only a seated judge objects, in their own name, to a poem that's being judged" {
  var db = with_judges()
  expect broken_rule(db, "ceri", it => object(edit it, "ceri", "a")) is none
  expect broken_rule(db, "dai", it => object(edit it, "ceri", "a")) == objection_rule
  expect broken_rule(db, "sian", it => object(edit it, "sian", "a")) == objection_rule
  expect broken_rule(db, "ceri", it => object(edit it, "ceri", "z")) == objection_rule
  expect broken_rule(with_panel(), "ceri", it => object(edit it, "ceri", "a")) == objection_rule
  expect broken_rule(db, "ceri", it => {
    object(edit it, "ceri", "a")
    sign(edit it, "ceri", "b | a")
  }) == "a judge's work isn't edited in passing"

  withdraw_a(edit db)
  expect broken_rule(db, "ceri", it => object(edit it, "ceri", "a")) == objection_rule
}

test "only an impartial secretary dismisses an objection, and it doesn't lapse or go for nothing" {
  var db = with_objection()
  expect broken_rule(db, "sian", it => settle(edit it, :dismissed)) is none
  expect broken_rule(db, each("ann", "ceri", "efa"), it => settle(edit it, :dismissed))
    == objection_rule
  expect broken_rule(db, "sian", it => settle(edit it, :lapsed)) == objection_rule
  expect broken_rule(db, "ceri", it => it.objections.remove(("c", "a", "ceri"))) == objection_rule
  if each(true, false) { enter(edit db, "sian", "s") } else { take_seat(edit db, "sian") }
  expect broken_rule(db, "sian", it => settle(edit it, :dismissed)) == objection_rule
}

fn disqualify(edit db: State, poem_id: Str) {
  db.exits.put(("c", poem_id), :disqualified)
  db.exit_reasons.put(("c", poem_id), Private(poem_id, "Published before."))
}

fn uphold(edit db: State) {
  settle(edit db, :upheld)
  disqualify(edit db, "a")
}

test "a poem is disqualified just when an impartial secretary upholds an objection to it" {
  db = with_objection()
  expect broken_rule(db, "sian", uphold) is none
  expect broken_rule(db, each("ann", "ceri"), uphold) == objection_rule
  expect broken_rule(db, "sian", it => settle(edit it, :upheld)) == objection_rule
  expect broken_rule(db, "sian", it => disqualify(edit it, "b")) == exit_rule
  expect broken_rule(db, "sian", it => {
    uphold(edit it)
    disqualify(edit it, "b")
  }) == exit_rule

  expect broken_rule(db, "sian", it => {
    settle(edit it, each(Fate.dismissed, Fate.lapsed))
    disqualify(edit it, "a")
  }) == exit_rule
}

test "a disqualification keeps its reason" {
  rule = "a disqualification keeps its reason"
  var db = with_objection()
  expect broken_rule(db, "sian", it => {
    uphold(edit it)
    it.exit_reasons.remove(("c", "a"))
  }) == rule

  uphold(edit db)
  expect broken_rule(db, "sian", it => it.exit_reasons.remove(("c", "a"))) == rule
  expect broken_rule(db, "sian", it => {
    it.exits.remove(("c", "a"))
    settle(edit it, :overturned)
  }) == rule

  poem_id = each("a", "b")
  expect broken_rule(db, "sian", it => it.exit_reasons.put(("c", poem_id), Private(poem_id, "No.")))
    == rule
}

fn put_back_a(edit db: State) { db.put_back("c", "a") }

test "only an impartial secretary puts a poem back, and the ruling is overturned just then" {
  var db = with_objection()
  expect broken_rule(db, "sian", it => settle(edit it, :overturned)) == objection_rule
  uphold(edit db)
  expect broken_rule(db, "sian", put_back_a) is none
  expect broken_rule(db, each("ann", "ceri", "cy"), put_back_a) == objection_rule
  expect broken_rule(db, "sian", it => settle(edit it, :overturned)) == objection_rule
  expect broken_rule(db, "sian", it => it.exits.remove(("c", "a"))) == return_rule

  // With no ruling to overturn, the rule about poems has to stop it alone.
  db.objections.remove(("c", "a", "ceri"))
  expect broken_rule(db, "cy", put_back_a) == return_rule
  if each(true, false) { enter(edit db, "sian", "s") } else { take_seat(edit db, "sian") }
  expect broken_rule(db, "sian", put_back_a) == return_rule
}

test "a poem isn't put back under a signature that doesn't cover it" {
  var db = with_objection()
  uphold(edit db)
  sign(edit db, "dai", "a | b")
  expect broken_rule(db, "sian", put_back_a) is none
  sign(edit db, "efa", each("b |", "a b | a"))
  expect broken_rule(db, "sian", put_back_a) == "a signed ballot covers every poem"
}

test "an objection that's settled isn't made again" {
  var db = with_objection()
  settle(edit db, each(Fate.dismissed, Fate.lapsed, Fate.overturned))
  expect broken_rule(db, "ceri", it => object(edit it, "ceri", "a")) == objection_rule
}

test "no objection waits once its poem, its judge or the judging has gone" {
  rule = "no objection waits once its poem, its judge or the judging has gone"
  expect broken_rule(with_objection(), "ann", withdraw_a) == rule
  expect broken_rule(with_objection(), "sian", release_ceri) == rule
  var db = with_signatures()
  object(edit db, "ceri", "a")
  expect broken_rule(db, "sian", it => announce(edit it, bo_wins)) == rule
}

// Every judge has signed, and Bo's poem has won.
fn with_signatures() -> State {
  var db = with_judges()
  for (id, name) in [
    ("ann", "Ann"), ("bo", "Bo"), ("ceri", "Ceri"), ("dai", "Dai"), ("efa", "Efa"),
  ] {
    db.names.put(id, name)
  }

  sign(edit db, "ceri", "a b |")
  sign(edit db, "dai", "b | a")
  sign(edit db, "efa", "b a |")
  db
}

const judge_names = JudgeNames { senior: "Ceri", second: "Dai", third: "Efa" }

fn announce(edit db: State, winner: Winner?) {
  db.judge_names.put("c", judge_names)
  change(edit db, it => {
    it.stage = :announced(Announcement { at: Moment.epoch(), winner })
  })
}

const bo_wins = Winner { poem_id: "b", name: "Bo" }

test "the announcement follows the count" {
  rule = "the announcement follows the count"
  var db = with_signatures()
  expect broken_rule(db, "sian", it => announce(edit it, bo_wins)) is none
  expect broken_rule(db, "sian", it => announce(edit it, none)) == rule
  expect broken_rule(db, "sian", it => announce(edit it, Winner { poem_id: "a", name: "Ann" }))
    == rule
  expect broken_rule(db, "sian", it => announce(edit it, Winner { poem_id: "b", name: "Ann" }))
    == rule
  set_signed(edit db, each("ceri", "dai", "efa"), false)
  expect broken_rule(db, "sian", it => announce(edit it, bo_wins)) == rule
}

test "a poem that's out isn't announced" {
  var db = with_signatures()
  db.exits.put(("c", "b"), each(Exit.withdrawn, Exit.disqualified))
  expect broken_rule(db, "sian", it => announce(edit it, bo_wins))
    == "the announcement follows the count"
  expect broken_rule(db, "sian", it => announce(edit it, Winner { poem_id: "a", name: "Ann" }))
    is none
}

test "nothing changes after the announcement" {
  var db = with_signatures()
  announce(edit db, bo_wins)
  expect broken_rule(db, "sian", add_note) == "a competition only moves forward"
  expect broken_rule(db, "sian", hand_over) == "a competition only moves forward"
  expect broken_rule(db, "sian", it => announce(edit it, none))
    == "a competition only moves forward"
  expect broken_rule(db, "sian", it => it.competitions.remove("c"))
    == "a competition only moves forward"
  expect broken_rule(db, "dai", it => set_signed(edit it, "dai", false))
    == "no ballot changes after the announcement"
  expect broken_rule(db, "ann", withdraw_a) == exit_rule
  expect broken_rule(db, "dai", it => object(edit it, "dai", "a")) == objection_rule
  disqualify(edit db, "a")
  expect broken_rule(db, "sian", put_back_a) == return_rule
}

test "a result keeps its judges' names" {
  rule = "a result keeps its judges' names"
  others = JudgeNames { ..judge_names, second: "Someone Else" }
  var db = with_signatures()
  expect broken_rule(db, "sian", it => it.judge_names.put("c", judge_names)) == rule
  expect broken_rule(db, "sian", it => {
    announce(edit it, bo_wins)
    it.judge_names.remove("c")
  }) == rule

  expect broken_rule(db, "sian", it => {
    announce(edit it, bo_wins)
    it.judge_names.put("c", others)
  }) == rule

  announce(edit db, bo_wins)
  db.names.put("dai", "Someone Else")
  expect broken_rule(db, each("dai", "sian", ""), it => it.judge_names.put("c", others)) == rule
  expect broken_rule(db, "sian", it => it.judge_names.remove("c")) == rule

  // An earlier release's result can be given only the names that its judges have now.
  db.judge_names.remove("c")
  expect broken_rule(db, "", it => it.judge_names.put("c", others)) is none
  expect broken_rule(db, "", it => it.judge_names.put("c", judge_names)) == rule
}

// ## The rows that a release starts on

test "a start refuses a signed ballot whose poems aren't the competition's" {
  var db = with_signatures()
  expect db.all_ballots_are_complete()
  match each(0..5) {
    0 => sign(edit db, "dai", "a | a")
    1 => sign(edit db, "dai", "a | z")
    2 => enter(edit db, "cy", "late")
    3 => db.poems.remove(("c", "a"))
    else => change(edit db, it => { it.stage = :open })
  }

  expect not db.all_ballots_are_complete()
}

test "a start refuses a result that the ballots don't give" {
  var db = with_signatures()
  announce(edit db, bo_wins)
  expect db.all_results_are_counted()
  if each(true, false) { sign(edit db, "dai", "a | b") } else { set_signed(edit db, "dai", false) }
  expect not db.all_results_are_counted()
}

test "a start refuses an envelope for another's poem, or for none" {
  var db = with_signatures()
  expect db.all_poems_have_one_poet()
  db.envelopes.put(("c", "cy"), each("a", "z"))
  expect not db.all_poems_have_one_poet()
}
