// The people and the first steps that the scenes share.
import calls { Edit, Seen }
import time
import server/scenarios { TestClient, anonymous }
import ../share/fields { Notes }
import ../share/poem { PenName, Poem }
import ../share/ranking { Pile }
import ../share/seats { Seat }
import ./account { UserName, joined, signed_in }
import ./competitions { Terms }
import ./count { ranking_of }
import ./desk { Work }
import ./entries
import ./objections { Disqualified, Waiting }
import ./office
import ./panel
import ./people { invited }
import ./results { Outcome, Standing }

// A scene starts on 1 March 2027, so these close in a month.
pub fn usual_terms() -> Terms {
  closes = time.parse("2027-04-01T12:00:00Z") else panic("that's a time")
  Terms { title: "Eisteddfod Llanfair", theme: "Llanw", notes: "", line_limit: 4, closes }
}

pub fn open_competition(secretary: TestClient) -> Text {
  secretary.send(Server.office.open(usual_terms()))
}

pub fn poem_by(pen_name: PenName) -> Poem {
  Poem { pen_name, title: "Cerdd {pen_name}", verse: "Daw'r llanw\n\na'r trai" }
}

// Returns a new judge, who has been asked and has taken the seat.
pub fn seated(secretary: TestClient, id: Str, seat: Seat, name: Str) -> TestClient {
  (judge, judge_id) = invited(name)
  secretary.send(Server.panel.ask(id, seat, judge_id))
  judge.send(Server.panel.take_seat(id))
  judge
}

pub fn hand_over(secretary: TestClient, id: Str) {
  secretary.send(
    Server.office.hand_over(id, Seen.of(secretary.send(Server.competitions.one(id)).terms))
  )
}

pub data Festival {
  id: Text,
  secretary: TestClient,
  poets: List<TestClient>,
  judges: List<TestClient>,  // with the senior one first
}

// A competition whose poems have just been handed over to Ceri, Dai and Efa. Ann has entered as
// Alaw, Bo as Brân and Cy as Cadno.
pub fn festival() -> Festival {
  secretary = signed_in("admin")
  id = open_competition(secretary)
  poets = ["ann", "bo", "cy"].map(joined)
  poets[2].send(Server.entries.enter(id, poem_by("Cadno")))
  poets[0].send(Server.entries.enter(id, poem_by("Alaw")))
  poets[1].send(Server.entries.enter(id, poem_by("Brân")))
  judges = [(Seat.senior, "ceri"), (Seat.second, "dai"), (Seat.third, "efa")].map(
    ((seat, name)) => seated(secretary, id, seat, name)
  )
  hand_over(secretary, id)
  Festival { id, secretary, poets, judges }
}

// A competition that's still open, in which Mair, Huw and Non have taken their seats. Ann Jones has
// entered as Alaw, and Bo Evans as Brân.
pub fn open_festival() -> Festival {
  secretary = signed_in("admin")
  id = open_competition(secretary)
  (ann, bo) = (joined("ann"), joined("bo"))
  rename(ann, "Ann Jones")
  rename(bo, "Bo Evans")
  ann.send(Server.entries.enter(id, poem_by("Alaw")))
  bo.send(Server.entries.enter(id, poem_by("Brân")))
  judges = [(Seat.senior, "Mair"), (Seat.second, "Huw"), (Seat.third, "Non")].map(
    ((seat, name)) => seated(secretary, id, seat, name)
  )
  Festival { id, secretary, poets: [ann, bo], judges }
}

// The same once Cy Rees has entered as Cadno too, and the poems have been handed over.
pub fn judged_festival() -> Festival {
  var f = open_festival()
  cy = joined("cy")
  rename(cy, "Cy Rees")
  cy.send(Server.entries.enter(f.id, poem_by("Cadno")))
  f.poets.push(cy)
  hand_over(f.secretary, f.id)
  f
}

pub fn withdraw_late(poet: TestClient, id: Str) {
  poem = poet.send(Server.entries.mine(id)).poem else panic("they have no poem")
  poet.send(Server.entries.withdraw_late(id, Seen.of(poem)))
}

pub fn rename(person: TestClient, name: UserName) {
  _ = person.send(Server.account.set_name(Edit.of(person.send(Server.account.my_name()), name)))
}

pub fn set_remarks(judge: TestClient, id: Str, remarks: Notes) {
  _ = judge.send(Server.desk.set_remarks(id, Edit.of(work_of(judge, id).remarks, remarks)))
}

pub fn work_of(judge: TestClient, id: Str) -> Work {
  :working(work) = judge.send(Server.desk.overview(id)) else panic("they have no poems")
  work
}

pub fn poem_id_of(judge: TestClient, id: Str, pen_name: Str) -> Text {
  work = work_of(judge, id)
  (work.poems + work.out).first_where(it => it.pen_name == pen_name)?.id else panic("no such poem")
}

// A judge's list as their desk has it, as in "Alaw | Brân".
pub fn list_of(judge: TestClient, id: Str) -> Text {
  work = work_of(judge, id)
  var words = work.ranking.order.map(
    poem_id => work.poems.first_where(it => it.id == poem_id)?.pen_name else "?"
  )
  words.insert(work.ranking.worthy_count, "|")
  words.join(" ")
}

pub fn adjudicate(judge: TestClient, id: Str, written: Str) {
  rank_and_comment(judge, id, written)
  sign(judge, id)
}

// Ranks the pen names as they're written, as in "Alaw | Brân", and comments on each.
pub fn rank_and_comment(judge: TestClient, id: Str, written: Str) {
  (ranking, name) = (ranking_of(written), judge.send(Server.account.me())?.name else "")
  for pen_name in ranking.order {
    poem_id = poem_id_of(judge, id, pen_name)
    pile = if ranking.finds_worthy(pen_name) { Pile.worthy } else { Pile.unworthy }
    judge.send(Server.desk.place(id, poem_id, pile, none))
    saved = judge.send(Server.desk.reading(id, poem_id)).comment
    _ = judge.send(
      Server.desk.set_comment(id, poem_id, Edit.of(saved, "From {name} to {pen_name}."))
    )
  }
}

pub fn sign(judge: TestClient, id: Str) {
  judge.send(Server.desk.sign(id, Seen.of(work_of(judge, id).ranking)))
}

pub fn Festival.adjudicate(self, senior: Str, second: Str, third: Str) {
  for i, written in [senior, second, third] { adjudicate(@judges[i], @id, written) }
}

pub fn object(judge: TestClient, id: Str, pen_name: Str, reason: Notes = "It's copied.") {
  judge.send(Server.objections.object(id, poem_id_of(judge, id, pen_name), reason))
}

// What has become of each of a judge's objections, as in "Alaw waiting".
pub fn objections_of(judge: TestClient, id: Str) -> List<Text> {
  work = work_of(judge, id)
  (work.poems + work.out).filter_map(
    poem => poem.objection.map(it => "{poem.pen_name} {it.fate.name}")
  )
}

pub fn Festival.waiting(self) -> List<Waiting> { @secretary.send(Server.objections.waiting(@id)) }

pub fn Festival.objection(self, judge: Str, pen_name: Str) -> Waiting {
  @waiting().first_where(it => it.judge == judge and it.poem.pen_name == pen_name)
    else panic("it isn't waiting")
}

pub fn dismiss(secretary: TestClient, id: Str, objection: Waiting) {
  secretary.send(Server.objections.dismiss(id, objection.poem_id, objection.judge_id))
}

pub fn uphold(
  secretary: TestClient,
  id: Str,
  objection: Waiting,
  reason: Notes = "Published before.",
) {
  secretary.send(Server.objections.uphold(id, objection.poem_id, objection.judge_id, reason))
}

// Non objects to the poem, and the secretary upholds that.
pub fn Festival.disqualify(self, pen_name: Str) {
  object(@judges[2], @id, pen_name)
  uphold(@secretary, @id, @objection("Non", pen_name))
}

pub fn Festival.disqualified(self) -> List<Disqualified> {
  @secretary.send(Server.objections.disqualified(@id))
}

pub fn put_back(secretary: TestClient, id: Str, poem: Disqualified) {
  secretary.send(Server.objections.put_back(id, Seen.of(poem)))
}

pub fn Festival.release(self, seat: Seat) {
  places = @secretary.send(Server.panel.places(@id))
  @secretary.send(Server.panel.release(@id, Seen.of(places[Int(seat)])))
}

// Each row of a count, with a star for each mark, as in "Alaw 1* 1 2 = 4".
pub fn rows_of(standings: [Standing]) -> List<Text> {
  standings.map(row => {
    ranks = [row.senior, row.second, row.third].map(mark => if mark.is_worthy {
      "{mark.rank}*"
    } else {
      "{mark.rank}"
    })

    "{row.pen_name} {ranks.join(" ")} = {row.total}"
  })
}

pub fn Festival.count(self) -> List<Standing> {
  @secretary.send(Server.results.preview(@id)) else panic("there's no count")
}

pub fn Festival.outcome(self) -> Outcome {
  anonymous().send(Server.results.outcome(@id)) else panic("it isn't announced")
}

pub fn announce(secretary: TestClient, id: Str) {
  count = secretary.send(Server.results.preview(id)) else []
  secretary.send(Server.results.announce(id, Seen.of(count)))
}
