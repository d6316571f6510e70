// The people and the first steps that the scenes share.
import calls { Edit, ExportCall, Seen }
import tasks
import time
import server/scenarios { TestClient, anonymous }
import ../share/fields { Notes }
import ../share/poem { PenName, Poem }
import ../share/ranking { Pile }
import ../share/seats { Seat }
import ./account { UserName, joined, signed_in }
import ./competitions { Terms }
import ./count { ranking_of }
import ./desk { Work }
import ./entries
import ./objections { Disqualified, Waiting }
import ./office
import ./panel
import ./people { invited }
import ./results { Outcome, Standing }

// A scene starts on 1 March 2027, so these close in a month.
pub fn usual_terms() -> Terms {
  closes = time.parse("2027-04-01T12:00:00Z") else panic("that's a time")
  Terms { title: "Eisteddfod Llanfair", theme: "Llanw", notes: "", line_limit: 4, closes }
}

pub fn open_competition(secretary: TestClient) -> Text {
  secretary.send(Server.office.open(usual_terms()))
}

pub fn poem_by(pen_name: PenName) -> Poem {
  Poem { pen_name, title: "Cerdd {pen_name}", verse: "Daw'r llanw\n\na'r trai" }
}

// Returns a new judge, who has been asked and has taken the seat.
pub fn seated(secretary: TestClient, id: Str, seat: Seat, name: Str) -> TestClient {
  (judge, judge_id) = invited(name)
  secretary.send(Server.panel.ask(id, seat, judge_id))
  judge.send(Server.panel.take_seat(id))
  judge
}

pub fn hand_over(secretary: TestClient, id: Str) {
  secretary.send(
    Server.office.hand_over(id, Seen.of(secretary.send(Server.competitions.one(id)).terms))
  )
}

// Ann Jones is Alaw, Bo Evans is Brân and Cy Rees is Cadno. Mair is the senior judge, with Huw and
// Non. The secretary is the first admin.
pub data Festival {
  id: Text,
  secretary: TestClient,
  ann: TestClient,
  bo: TestClient,
  cy: TestClient,
  mair: TestClient,
  huw: TestClient,
  non: TestClient,
}

pub fn Festival.poets(self) -> List<TestClient> { [@ann, @bo, @cy] }
pub fn Festival.judges(self) -> List<TestClient> { [@mair, @huw, @non] }

// Entries are open, and the judges have taken their seats. Without `has_poems`, nobody has entered.
pub fn open_festival(has_poems: Bool = true) -> Festival {
  secretary = signed_in("admin")
  id = open_competition(secretary)
  (ann, bo, cy) = (joined("Ann Jones"), joined("Bo Evans"), joined("Cy Rees"))
  if has_poems {
    // Cadno comes first, so that the order of entry can't pass for that of the pen names.
    cy.send(Server.entries.enter(id, poem_by("Cadno")))
    ann.send(Server.entries.enter(id, poem_by("Alaw")))
    bo.send(Server.entries.enter(id, poem_by("Brân")))
  }

  mair = seated(secretary, id, :senior, "Mair")
  huw = seated(secretary, id, :second, "Huw")
  non = seated(secretary, id, :third, "Non")
  Festival { id, secretary, ann, bo, cy, mair, huw, non }
}

// The same once the poems have been handed over. No judge has begun.
pub fn festival() -> Festival {
  f = open_festival()
  hand_over(f.secretary, f.id)
  f
}

// After the hand-over.
pub fn withdraw_for_good(poet: TestClient, id: Str) {
  poem = poet.send(Server.entries.mine(id)).poem else panic("they have no poem")
  poet.send(Server.entries.withdraw_late(id, Seen.of(poem)))
}

pub fn rename(person: TestClient, name: UserName) {
  _ = person.send(Server.account.set_name(Edit.of(person.send(Server.account.my_name()), name)))
}

pub fn set_remarks(judge: TestClient, id: Str, remarks: Notes) {
  _ = judge.send(Server.desk.set_remarks(id, Edit.of(work_of(judge, id).remarks, remarks)))
}

pub fn work_of(judge: TestClient, id: Str) -> Work {
  :working(work) = judge.send(Server.desk.overview(id)) else panic("they have no poems")
  work
}

pub fn poem_id_of(judge: TestClient, id: Str, pen_name: Str) -> Text {
  work = work_of(judge, id)
  (work.poems + work.out).first_where(it => it.pen_name == pen_name)?.id else panic("no such poem")
}

// A judge's list as their desk has it, as in "Alaw | Brân".
pub fn list_of(judge: TestClient, id: Str) -> Text {
  work = work_of(judge, id)
  var words = work.ranking.order.map(
    poem_id => work.poems.first_where(it => it.id == poem_id)?.pen_name else "?"
  )
  words.insert(work.ranking.worthy_count, "|")
  words.join(" ")
}

// Puts a poem just above another, or else last in its pile.
pub fn place(judge: TestClient, id: Str, pen_name: Str, pile: Pile, before: Str? = none) {
  before_id = before.map(other => poem_id_of(judge, id, other))
  judge.send(Server.desk.place(id, poem_id_of(judge, id, pen_name), pile, before_id))
}

// Draws the line under a poem, or over them all.
pub fn draw_line(judge: TestClient, id: Str, last_worthy: Str?) {
  poem_id = last_worthy.map(pen_name => poem_id_of(judge, id, pen_name))
  judge.send(Server.desk.draw_line(id, poem_id))
}

pub fn adjudicate(judge: TestClient, id: Str, written: Str) {
  rank_and_comment(judge, id, written)
  sign(judge, id)
}

// Ranks the pen names as they're written, as in "Alaw | Brân", and comments on each.
pub fn rank_and_comment(judge: TestClient, id: Str, written: Str) {
  (ranking, name) = (ranking_of(written), judge.send(Server.account.me())?.name else "")
  for pen_name in ranking.order {
    poem_id = poem_id_of(judge, id, pen_name)
    pile = if ranking.finds_worthy(pen_name) { Pile.worthy } else { Pile.unworthy }
    judge.send(Server.desk.place(id, poem_id, pile, none))
    saved = judge.send(Server.desk.reading(id, poem_id)).comment
    _ = judge.send(
      Server.desk.set_comment(id, poem_id, Edit.of(saved, "From {name} to {pen_name}."))
    )
  }
}

pub fn sign(judge: TestClient, id: Str) {
  judge.send(Server.desk.sign(id, Seen.of(work_of(judge, id).ranking)))
}

pub fn Festival.adjudicate(self, senior: Str, second: Str, third: Str) {
  for i, written in [senior, second, third] { adjudicate(@judges()[i], @id, written) }
}

pub fn object(judge: TestClient, id: Str, pen_name: Str, reason: Notes = "It's copied.") {
  judge.send(Server.objections.object(id, poem_id_of(judge, id, pen_name), reason))
}

// What has become of each of a judge's objections, as in "Alaw waiting".
pub fn objections_of(judge: TestClient, id: Str) -> List<Text> {
  work = work_of(judge, id)
  (work.poems + work.out).filter_map(
    poem => poem.objection.map(it => "{poem.pen_name} {it.fate.name}")
  )
}

pub fn Festival.waiting(self) -> List<Waiting> { @secretary.send(Server.objections.waiting(@id)) }

pub fn Festival.objection(self, judge: Str, pen_name: Str) -> Waiting {
  @waiting().first_where(it => it.judge == judge and it.poem.pen_name == pen_name)
    else panic("it isn't waiting")
}

pub fn dismiss(secretary: TestClient, id: Str, objection: Waiting) {
  secretary.send(Server.objections.dismiss(id, objection.poem_id, objection.judge_id))
}

pub fn uphold(
  secretary: TestClient,
  id: Str,
  objection: Waiting,
  reason: Notes = "Published before.",
) {
  secretary.send(Server.objections.uphold(id, objection.poem_id, objection.judge_id, reason))
}

// A judge objects to the poem, and the secretary upholds that. It's Non unless another is given.
pub fn Festival.disqualify(self, pen_name: Str, objector: TestClient? = none) {
  judge = objector else @non
  object(judge, @id, pen_name)
  uphold(@secretary, @id, @objection(judge.send(Server.account.my_name()), pen_name))
}

pub fn Festival.disqualified(self) -> List<Disqualified> {
  @secretary.send(Server.objections.disqualified(@id))
}

pub fn put_back(secretary: TestClient, id: Str, poem: Disqualified) {
  secretary.send(Server.objections.put_back(id, Seen.of(poem)))
}

pub fn Festival.put_back(self, pen_name: Str) {
  poem = @disqualified().first_where(it => it.pen_name == pen_name) else panic("it isn't out")
  put_back(@secretary, @id, poem)
}

pub fn Festival.release(self, seat: Seat) {
  places = @secretary.send(Server.panel.places(@id))
  @secretary.send(Server.panel.release(@id, Seen.of(places[Int(seat)])))
}

// Each row of a count, with a star for each mark, as in "Alaw 1* 1 2 = 4".
pub fn rows_of(standings: [Standing]) -> List<Text> {
  standings.map(row => {
    ranks = [row.senior, row.second, row.third].map(mark => if mark.is_worthy {
      "{mark.rank}*"
    } else {
      "{mark.rank}"
    })

    "{row.pen_name} {ranks.join(" ")} = {row.total}"
  })
}

pub fn Festival.count(self) -> List<Standing> {
  @secretary.send(Server.results.preview(@id)) else panic("there's no count")
}

pub fn Festival.outcome(self) -> Outcome {
  anonymous().send(Server.results.outcome(@id)) else panic("it isn't announced")
}

pub fn announce(secretary: TestClient, id: Str) {
  count = secretary.send(Server.results.preview(id)) else []
  secretary.send(Server.results.announce(id, Seen.of(count)))
}

// ## Races and faults

// Sends each person's call at the same moment, and returns the replies' statuses. The rest of the
// scene is played for each order that's tried.
pub fn race(calls: [(TestClient, ExportCall<()>)]) -> List<Int> {
  simulate(only: [], () => {
    tasks.map_index(calls.size, i => calls[i].0.post_call(calls[i].1).status())
  })
}

// Sends a call while the server crashes or its disk fails, and then again, as the page would.
pub fn send_through_faults(person: TestClient, call: ExportCall<()>) {
  same_call = person.with_header("idempotency-key", "once")
  _ = simulate(() => same_call.post_call(call))
  same_call.send(call)
}
