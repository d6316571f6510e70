// Runs a competition on the real server and on a plain model of NOTES.md, and compares them. The
// rules only say what's refused, so this is also what shows that the rest is allowed.
import calls { Edit, Seen }
import server/scenarios { TestClient, anonymous, kill, start, wait }
import ../share/fields { Notes }
import ../share/seats { Seat }
import ./account { signed_in }
import ./cast {
  adjudicate, announce, hand_over, object, objections_of, poem_by, put_back, rename, usual_terms,
}
import ./competitions { Terms }
import ./desk { Exit, Fate }
import ./entries
import ./main { play }
import ./objections { Disqualified }
import ./office
import ./panel
import ./people { invited }
import ./results

table Person | pen_name: Str {
  ann        | "Alaw"
  bo         | "Brân"
  cy         | "Cadno"
  dai        | "Dryw"
  efa        | "Eos"
  fflur      | "Ffion"
}

type NewName = gwen | huw | mair
type Digit = Int where 0 <= it <= 5

// A judge's list is the entries turned round by `turn`, with up to `worthy` above the line.
data Taste { turn: Digit, is_reversed: Bool, worthy: Digit }

type Action =
  | enter(Person)
  | withdraw(Person, is_warned: Bool)
  | ask(Seat, Person)
  | release(Seat)
  | take_seat(Person)
  | hand_over
  | remark(Person, Digit)
  | sign(Person, Taste)
  | take_back(Person)
  | withdraw_for_good(Person)
  // Here and in the next two, the first is the judge and the second the poet.
  | object(Person, Person)
  | dismiss(Person, Person)
  | uphold(Person, Person)
  | put_back(Person)
  | announce
  | rename(Person, NewName)
  | suspend(Person, Person)  // The first is made an admin while they disable and enable the second.
  | pass_closing_time
  | crash

type Detours = List<(u8, Action)> where it.size <= 8

// Detours would seldom make an objection and then settle it, so these steps come in pairs.
type Ending = dismissal | upholding | overturning | withdrawal | release

data Dispute {
  judge: Seat,
  poet: Digit,
  ending: Ending,
  starts: u8,
  lasts: Digit,
  stays_out: Digit,
}

type Disputes = List<Dispute> where it.size <= 4

data Signed { order: List<Person>, worthy: Int }

data Model {
  is_past_closing: Bool = false,
  is_handed_over: Bool = false,
  is_announced: Bool = false,
  poets: List<Person> = [],
  asked: Map<Seat, Person> = Map(),
  seated: Set<Person> = Set(),
  remarks: Map<Person, Notes> = Map(),
  signed: Map<Person, Signed> = Map(),
  unstruck: Map<Person, Signed> = Map(),  // each judge's last list, with the poems that are out
  written_as: Map<(Person, Person), Text> = Map(),  // the name in a comment, by judge and poet
  out: Map<Person, Exit> = Map(),
  objections: Map<(Person, Person), Fate> = Map(),  // by judge and poet
  names: List<Text> = Person.all.map(person => Text(person.name)),
  announced_names: List<Text> = [],
}

// The name that the competition gives a judge or its winner.
fn Model.shown_name(self, person: Person) -> Text {
  if @is_announced { @announced_names[Int(person)] } else { @names[Int(person)] }
}

fn Model.still_in(self) -> List<Person> { @poets.filter(poet => not @out.has(poet)) }

fn Model.waiting(self) -> List<(Person, Person)> {
  @objections.keys().filter(key => @objections.get(key) == :waiting)
}

fn Model.allows(self, action: Action) -> Bool {
  if @is_announced {
    return action is :rename(_, _) | :pass_closing_time | :crash
      or (action is :take_seat(person) and @seated.has(person))
      or (action is :suspend(admin, other) and admin != other)
  }

  is_open = not @is_past_closing and not @is_handed_over
  match action {
    :enter(person) => is_open and not @poets.has(person) and not @seated.has(person)
    :withdraw(person, is_warned) =>
      @poets.has(person) and (is_open or (is_warned and not @is_handed_over))
    :ask(seat, person) => not @asked.has(seat) and not @asked.values().has(person)
    :release(seat) => @asked.get(seat) is not some(person) or not @signed.has(person)
    :take_seat(person) => @asked.values().has(person) and not @poets.has(person)
    :hand_over => not @is_handed_over and not @poets.is_empty()
    :remark(person, _) | :sign(person, _) =>
      @is_handed_over and @seated.has(person) and not @signed.has(person)
    :take_back(person) => @is_handed_over and @seated.has(person)
    :withdraw_for_good(poet) => @is_handed_over and @still_in().has(poet)
    :object(judge, poet) => @is_handed_over
      and @seated.has(judge)
      and @still_in().has(poet)
      and not @objections.has((judge, poet))
    :dismiss(judge, poet) | :uphold(judge, poet) => @waiting().has((judge, poet))
    :put_back(poet) => @out.get(poet) == :disqualified
      and @signed.keys().all(judge => @unstruck.get(judge)?.order.has(poet) == true)
    :announce => @signed.size == 3 and @waiting().is_empty()
    :suspend(admin, other) => admin != other and not @poets.has(admin) and not @seated.has(admin)
    :rename(_, _) | :pass_closing_time | :crash => true
  }
}

fn Model.apply(edit self, action: Action) {
  match action {
    :enter(person) => @poets.push(person)
    :withdraw(person, _) => @poets.retain(other => other != person)
    :ask(seat, person) => @asked[seat] = person
    :release(seat) => if @asked.swap_remove(seat) is some(person) {
      _ = @seated.swap_remove(person)
      _ = @remarks.swap_remove(person)
      _ = @unstruck.swap_remove(person)
      for key in @waiting() {
        if key.0 == person { @objections[key] = :lapsed }
      }
    }
    :take_seat(person) => _ = @seated.add(person)
    :hand_over => @is_handed_over = true
    :remark(person, draft) => @remarks[person] = "Draft {draft}."
    :sign(person, taste) => @sign(person, @list_for(taste))
    :take_back(person) => _ = @signed.swap_remove(person)
    :withdraw_for_good(poet) => @take_out(poet, :withdrawn)
    :object(judge, poet) => @objections[(judge, poet)] = :waiting
    :dismiss(judge, poet) => @objections[(judge, poet)] = :dismissed
    :uphold(judge, poet) => {
      @objections[(judge, poet)] = :upheld
      @take_out(poet, :disqualified)
    }
    :put_back(poet) => @put_back(poet)
    :announce => {
      @is_announced = true
      @announced_names = @names
    }
    :rename(person, new) => @names[Int(person)] = new.name
    :pass_closing_time => @is_past_closing = true
    :suspend(_, _) | :crash => {}
  }
}

// The server leaves the signed lists alone. This strikes the poem from each, as if on paper.
fn Model.take_out(edit self, poet: Person, exit: Exit) {
  @out[poet] = exit
  for key in @waiting() {
    if key.1 == poet { @objections[key] = :lapsed }
  }

  for judge in @signed.keys() {
    edit list = @signed.get(judge) else continue
    list.strike(poet)
  }
}

fn Signed.strike(edit self, poet: Person) {
  at = @order.find(poet) else panic("every poem is ranked")
  _ = @order.remove(at)
  if at < @worthy { @worthy -= 1 }
}

fn Model.put_back(edit self, poet: Person) {
  _ = @out.swap_remove(poet)
  for judge in Person.all {
    if @objections.get((judge, poet)) == :upheld { @objections[(judge, poet)] = :overturned }
  }

  for judge in @signed.keys() {
    var list = @unstruck.get(judge) else panic("they've made a list")
    for other in list.order.filter(it => @out.has(it)) { list.strike(other) }
    @signed[judge] = list
  }
}

// The judge puts each poem in turn last on its side of the line. If that moves any, even for a
// moment, those that are out lose their places.
fn Model.sign(edit self, judge: Person, list: Signed) {
  var shown = copy @unstruck.get(judge) else Signed { order: [], worthy: 0 }
  for poet in shown.order.filter(it => @out.has(it)) { shown.strike(poet) }
  if shown != list or list.worthy > 1 or list.order.size - list.worthy > 1 {
    @unstruck[judge] = list
  }

  @signed[judge] = list
  for poet in list.order { @written_as[(judge, poet)] = @names[Int(judge)] }
}

fn Model.list_for(self, taste: Taste) -> Signed {
  poets = @still_in()
  turned = List.filled_by(poets.size, i => poets[(i + taste.turn) % poets.size])
  Signed {
    order: if taste.is_reversed { turned.reversed() } else { turned },
    worthy: min(Int(taste.worthy), poets.size),
  }
}

// The three judges, with the senior one first.
fn Model.judges(self) -> List<Person> { Seat.all.filter_map(seat => @asked.get(seat)) }

// Where each judge put a poet's poem, and whether that's above their line.
fn Model.marks(self, poet: Person) -> List<(Int, Bool)> {
  @judges().filter_map(judge => @signed.get(judge)).map(list => {
    rank = (list.order.find(poet) else panic("every poem is ranked")) + 1
    (rank, rank <= list.worthy)
  })
}

fn Model.standings(self) -> List<Person> {
  @still_in().sorted_by(poet => (@marks(poet).sum(mark => mark.0), @marks(poet)[0].0))
}

fn Model.winner(self) -> Person? {
  @standings().first_where(poet => @marks(poet).count(mark => mark.1) >= 2)
}

// ## The real server

data Hall {
  id: Text,
  secretary: TestClient,
  people: List<(TestClient, Text)>,
  poem_ids: Map<Text, Text> = Map(),  // by pen name, once a judge has seen them
}

fn Hall.client(self, person: Person) -> TestClient { @people[Int(person)].0 }

fn Hall.poem_id(self, poet: Person) -> Text { @poem_ids.get(poet.pen_name) else "unknown" }

fn Hall.perform(edit self, action: Action, model: Model) {
  match action {
    :enter(person) => @client(person).send(Server.entries.enter(@id, poem_by(person.pen_name)))
    :withdraw(person, is_warned) => @client(person)
      .send(Server.entries.withdraw(@id, Seen.of(poem_by(person.pen_name)), is_warned))
    :ask(seat, person) => @secretary.send(Server.panel.ask(@id, seat, @people[Int(person)].1))
    :release(seat) => {
      places = @secretary.send(Server.panel.places(@id))
      @secretary.send(Server.panel.release(@id, Seen.of(places[Int(seat)])))
    }
    :take_seat(person) => @client(person).send(Server.panel.take_seat(@id))
    :hand_over => hand_over(@secretary, @id)
    :remark(person, draft) => {
      saved = model.remarks.get(person) else ""
      _ = @client(person).send(Server.desk.set_remarks(@id, Edit.of(saved, "Draft {draft}.")))
    }
    :sign(person, taste) => {
      list = model.list_for(taste)
      var words = list.order.map(poet => Text(poet.pen_name))
      words.insert(list.worthy, "|")

      // refused if they can't write
      saved = model.remarks.get(person) else ""
      _ = @client(person).send(Server.desk.set_remarks(@id, Edit.of(saved, saved)))
      adjudicate(@client(person), @id, words.join(" "))
    }
    :take_back(person) => @client(person).send(Server.desk.take_back_signature(@id))
    :withdraw_for_good(poet) =>
      @client(poet).send(Server.entries.withdraw_late(@id, Seen.of(poem_by(poet.pen_name))))
    :object(judge, poet) => {
      if @client(judge).send(Server.desk.overview(@id)) is :working(work) {
        for poem in work.poems + work.out { @poem_ids[poem.pen_name] = poem.id }
      }

      @client(judge).send(Server.objections.object(@id, @poem_id(poet), "Says {judge.name}."))
    }
    :dismiss(judge, poet) =>
      @secretary.send(Server.objections.dismiss(@id, @poem_id(poet), @people[Int(judge)].1))
    :uphold(judge, poet) => @secretary.send(
      Server.objections.uphold(@id, @poem_id(poet), @people[Int(judge)].1, "To {poet.name}.")
    )
    :put_back(poet) => put_back(@secretary, @id, Disqualified {
      poem_id: @poem_id(poet),
      pen_name: poet.pen_name,
      times_put_back: model.objections.count((key, fate) => key.1 == poet and fate is :overturned),
    })
    :announce => announce(@secretary, @id)
    :rename(person, new) => rename(@client(person), new.name)
    :suspend(admin, other) => @suspend(admin, other)
    :pass_closing_time => wait(10m)
    :crash => {
      kill()
      start([])
    }
  }
}

fn Hall.suspend(edit self, admin: Person, other: Person) {
  (admin_id, other_id) = (@people[Int(admin)].1, @people[Int(other)].1)
  @secretary.send(Server.people.set_role(admin_id, :admin))
  for is_disabled in [true, false] {
    @client(admin).send(Server.people.set_disabled(other_id, is_disabled)) catch refusal {
      @secretary.send(Server.people.set_role(admin_id, :member))
      fail refusal
    }
  }

  @secretary.send(Server.people.set_role(admin_id, :member))
  @people[Int(other)].0 = signed_in(other.name)
}

// A broken rule or a panic would be another kind of failure, and isn't a refusal.
fn Hall.accepts(edit self, action: Action, model: Model) -> Bool {
  @perform(action, model) catch e {
    expect e.kind is :invalid | :forbidden | :not_found
    return false
  }

  true
}

fn Hall.expect_names(self, model: Model) {
  expect Person.all.map(person => Text(@client(person).send(Server.account.my_name())))
    == model.names
  expect @secretary.send(Server.panel.places(@id)).filter_map(it => it.holder?.name)
    == model.judges().map(judge => model.shown_name(judge))
  seated = model.judges().filter(judge => model.seated.has(judge))
  for summary in anonymous().send(Server.competitions.list())
      + [anonymous().send(Server.competitions.one(@id))] {
    expect summary.judges.map(it => it.name) == seated.map(judge => model.shown_name(judge))
  }
}

fn Hall.expect_objections(self, model: Model) {
  waiting = @secretary.send(Server.objections.waiting(@id))
  expect waiting.map(it => "{it.judge} on {it.poem.pen_name}: {it.reason}").sorted()
    == model.waiting()
      .map(((judge, poet)) => {
        "{model.shown_name(judge)} on {poet.pen_name}: Says {judge.name}."
      })
      .sorted()
  expect (@secretary.send(Server.results.preview(@id)) is not none)
    == (model.signed.size == 3 and waiting.is_empty())
  expect @secretary.send(Server.objections.disqualified(@id)).map(it => it.pen_name)
    == Person.all
      .filter(poet => not model.is_announced and model.out.get(poet) == :disqualified)
      .map(poet => Text(poet.pen_name))
  for person in Person.all {
    entry = @client(person).send(Server.entries.mine(@id))
    expect entry.exit == model.out.get(person)
    expect entry.exit_reason
      == if entry.exit == :disqualified { some("To {person.name}.") } else { none }
    if not model.is_handed_over or not model.seated.has(person) { continue }
    expect objections_of(@client(person), @id).sorted() == Person.all.filter_map(poet => {
      model.objections.get((person, poet)).map(fate => "{poet.pen_name} {fate.name}")
    })
  }
}

fn Hall.expect_result(self, model: Model) {
  outcome = anonymous().send(Server.results.outcome(@id))
  expect (outcome is not none) == model.is_announced
  for person in Person.all {
    writers = if model.is_announced and model.still_in().has(person) { model.judges() } else { [] }
    comments = @client(person).send(Server.results.my_comments(@id))
    expect comments.map(it => it.judge) == writers.map(judge => model.shown_name(judge))
    expect comments.map(it => it.text)
      == writers
        .filter_map(judge => model.written_as.get((judge, person)))
        .map(name => "From {name} to {person.pen_name}.")
  }

  shown = outcome else return
  expect shown.disqualified_count == model.out.count((_, exit) => exit is :disqualified)
  expect shown.withdrawn_count == model.out.count((_, exit) => exit is :withdrawn)
  expect shown.remarks.map(it => (it.judge, it.text)) == model.judges().filter_map(judge => {
    model.remarks.get(judge).map(text => (model.shown_name(judge), Text(text)))
  })

  expect shown.chaired.map(it => (it.name, Text(it.poem.pen_name)))
    == model.winner().map(it => (model.shown_name(it), Text(it.pen_name)))
  expect shown.standings.map(row => row.pen_name) == model.standings().map(it => Text(it.pen_name))
  for at, poet in model.standings() {
    row = shown.standings[at]
    expect [row.senior, row.second, row.third].map(it => (it.rank, it.is_worthy))
      == model.marks(poet)
    expect (row.verdict is :chaired) == (model.winner() == poet)
  }
}

// Random actions would seldom reach an announcement, so they're detours from a usual competition.
fn usual_actions(tastes: [Taste], disputes: [Dispute]) -> List<Action> {
  var actions: List<Action> = [:enter(:bo), :enter(:ann), :enter(:cy)]
  judges = [Person.dai, Person.efa, Person.fflur]
  for at, judge in judges {
    actions.extend([Action.ask(Seat.all[at], judge), Action.take_seat(judge)])
  }

  actions.push(:hand_over)
  judging_starts = actions.size
  actions.push(:remark(:efa, 1))
  for at, judge in judges { actions.push(:sign(judge, tastes[at])) }
  for dispute in disputes {
    (judge, poet) = (judges[Int(dispute.judge)], Person.all[dispute.poet % 3])
    at = judging_starts + Int(dispute.starts) % (actions.size - judging_starts + 1)
    ending: List<Action> = match dispute.ending {
      :dismissal => [:dismiss(judge, poet)]
      :upholding | :overturning => [:uphold(judge, poet)]
      :withdrawal => [:withdraw_for_good(poet)]
      :release => [
        :take_back(judge),
        :release(dispute.judge),
        :ask(dispute.judge, judge),
        :take_seat(judge),
        :sign(judge, tastes[0]),
      ]
    }

    ends = min(at + dispute.lasts, actions.size)
    actions =
      actions[..at] + [Action.object(judge, poet)] + actions[at..ends] + ending + actions[ends..]
    if dispute.ending is :overturning {
      actions.insert(min(ends + 2 + dispute.stays_out, actions.size), :put_back(poet))
    }
  }

  actions.push(:announce)
  actions
}

test "the server agrees with a plain model" (
  senior: Taste,
  second: Taste,
  third: Taste,
  disputes: Disputes,
  detours: Detours,
) with scenarios {
  set_time_limit(10m)
  var actions = usual_actions([senior, second, third], disputes)
  for (at, detour) in detours { actions.insert(Int(at) % (actions.size + 1), detour) }
  for person in Person.all { actions.push(:rename(person, :gwen)) }
  play(() => {
    (secretary, people) = (signed_in("admin"), Person.all.map(person => invited(person.name)))
    id = secretary.send(Server.office.open(Terms { ..usual_terms(), closes: Clock.now() + 10m }))
    var hall = Hall { id, secretary, people }
    var model = Model {}
    for action in actions {
      expect hall.accepts(action, model) == model.allows(action)
      if model.allows(action) { model.apply(action) }
    }

    hall.expect_names(model)
    hall.expect_objections(model)
    hall.expect_result(model)
  })
}
