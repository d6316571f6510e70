// Runs a competition on the real server and on a plain model of NOTES.md, and compares them. The
// rules only say what's refused, so this is also what shows that the rest is allowed.
import calls { Edit, Seen }
import server/scenarios { TestClient, anonymous, kill, start, wait }
import ../share/fields { Notes }
import ../share/seats { Seat }
import ./account { signed_in }
import ./cast { adjudicate, announce, hand_over, poem_by, rename, usual_terms }
import ./competitions { Terms }
import ./desk
import ./entries
import ./main { play }
import ./office
import ./panel
import ./people { invited }
import ./results

table Person | pen_name: Str {
  ann        | "Alaw"
  bo         | "Brân"
  cy         | "Cadno"
  dai        | "Dryw"
  efa        | "Eos"
  fflur      | "Ffion"
}

type NewName = gwen | huw | mair
type Digit = Int where 0 <= it <= 5

// A judge's list is the entries turned round by `turn`, with up to `worthy` above the line.
data Taste { turn: Digit, is_reversed: Bool, worthy: Digit }

type Action =
  | enter(Person)
  | withdraw(Person)
  | ask(Seat, Person)
  | release(Seat)
  | take_seat(Person)
  | hand_over
  | remark(Person, Digit)
  | sign(Person, Taste)
  | take_back(Person)
  | announce
  | rename(Person, NewName)
  | suspend(Person, Person)  // The first is made an admin while they disable and enable the second.
  | pass_closing_time
  | crash

type Detours = List<(u8, Action)> where it.size <= 8

// The judge's comments mention the name that they had as they wrote them.
data Signed { order: List<Person>, worthy: Int, written_as: Text }

data Model {
  is_past_closing: Bool = false,
  is_handed_over: Bool = false,
  is_announced: Bool = false,
  poets: List<Person> = [],
  asked: Map<Seat, Person> = Map(),
  seated: Set<Person> = Set(),
  remarks: Map<Person, Notes> = Map(),
  signed: Map<Person, Signed> = Map(),
  names: List<Text> = Person.all.map(person => Text(person.name)),
  announced_names: List<Text> = [],
}

// The name that the competition gives a judge or its winner.
fn Model.shown_name(self, person: Person) -> Text {
  if @is_announced { @announced_names[Int(person)] } else { @names[Int(person)] }
}

fn Model.allows(self, action: Action) -> Bool {
  if @is_announced {
    return action is :rename(_, _) | :pass_closing_time | :crash
      or (action is :take_seat(person) and @seated.has(person))
      or (action is :suspend(admin, other) and admin != other)
  }

  is_open = not @is_past_closing and not @is_handed_over
  match action {
    :enter(person) => is_open and not @poets.has(person) and not @seated.has(person)
    :withdraw(person) => not @is_handed_over and @poets.has(person)
    :ask(seat, person) => not @asked.has(seat) and not @asked.values().has(person)
    :release(seat) => @asked.get(seat) is not some(person) or not @signed.has(person)
    :take_seat(person) => @asked.values().has(person) and not @poets.has(person)
    :hand_over => not @is_handed_over and not @poets.is_empty()
    :remark(person, _) | :sign(person, _) =>
      @is_handed_over and @seated.has(person) and not @signed.has(person)
    :take_back(person) => @is_handed_over and @seated.has(person)
    :announce => @signed.size == 3
    :suspend(admin, other) => admin != other and not @poets.has(admin) and not @seated.has(admin)
    :rename(_, _) | :pass_closing_time | :crash => true
  }
}

fn Model.apply(edit self, action: Action) {
  match action {
    :enter(person) => @poets.push(person)
    :withdraw(person) => @poets.retain(other => other != person)
    :ask(seat, person) => @asked[seat] = person
    :release(seat) => if @asked.swap_remove(seat) is some(person) {
      _ = @seated.swap_remove(person)
      _ = @remarks.swap_remove(person)
    }
    :take_seat(person) => _ = @seated.add(person)
    :hand_over => @is_handed_over = true
    :remark(person, draft) => @remarks[person] = "Draft {draft}."
    :sign(person, taste) => @signed[person] = @list_for(person, taste)
    :take_back(person) => _ = @signed.swap_remove(person)
    :announce => {
      @is_announced = true
      @announced_names = @names
    }
    :rename(person, new) => @names[Int(person)] = new.name
    :pass_closing_time => @is_past_closing = true
    :suspend(_, _) | :crash => {}
  }
}

fn Model.list_for(self, judge: Person, taste: Taste) -> Signed {
  turned = List.filled_by(@poets.size, i => @poets[(i + taste.turn) % @poets.size])
  Signed {
    order: if taste.is_reversed { turned.reversed() } else { turned },
    worthy: min(Int(taste.worthy), @poets.size),
    written_as: @names[Int(judge)],
  }
}

// The three judges, with the senior one first.
fn Model.judges(self) -> List<Person> { Seat.all.filter_map(seat => @asked.get(seat)) }

// Where each judge put a poet's poem, and whether that's above their line.
fn Model.marks(self, poet: Person) -> List<(Int, Bool)> {
  @judges().filter_map(judge => @signed.get(judge)).map(list => {
    rank = (list.order.find(poet) else panic("every poem is ranked")) + 1
    (rank, rank <= list.worthy)
  })
}

fn Model.standings(self) -> List<Person> {
  @poets.sorted_by(poet => (@marks(poet).sum(mark => mark.0), @marks(poet)[0].0))
}

fn Model.winner(self) -> Person? {
  @standings().first_where(poet => @marks(poet).count(mark => mark.1) >= 2)
}

// ## The real server

data Hall { id: Text, secretary: TestClient, people: List<(TestClient, Text)> }

fn Hall.client(self, person: Person) -> TestClient { @people[Int(person)].0 }

fn Hall.perform(edit self, action: Action, model: Model) {
  match action {
    :enter(person) => @client(person).send(Server.entries.enter(@id, poem_by(person.pen_name)))
    :withdraw(person) =>
      @client(person).send(Server.entries.withdraw(@id, Seen.of(poem_by(person.pen_name))))
    :ask(seat, person) => @secretary.send(Server.panel.ask(@id, seat, @people[Int(person)].1))
    :release(seat) => {
      places = @secretary.send(Server.panel.places(@id))
      @secretary.send(Server.panel.release(@id, Seen.of(places[Int(seat)])))
    }
    :take_seat(person) => @client(person).send(Server.panel.take_seat(@id))
    :hand_over => hand_over(@secretary, @id)
    :remark(person, draft) => {
      saved = model.remarks.get(person) else ""
      _ = @client(person).send(Server.desk.set_remarks(@id, Edit.of(saved, "Draft {draft}.")))
    }
    :sign(person, taste) => {
      list = model.list_for(person, taste)
      var words = list.order.map(poet => Text(poet.pen_name))
      words.insert(list.worthy, "|")

      // refused if they can't write
      saved = model.remarks.get(person) else ""
      _ = @client(person).send(Server.desk.set_remarks(@id, Edit.of(saved, saved)))
      adjudicate(@client(person), @id, words.join(" "))
    }
    :take_back(person) => @client(person).send(Server.desk.take_back_signature(@id))
    :announce => announce(@secretary, @id)
    :rename(person, new) => rename(@client(person), new.name)
    :suspend(admin, other) => @suspend(admin, other)
    :pass_closing_time => wait(10m)
    :crash => {
      kill()
      start([])
    }
  }
}

fn Hall.suspend(edit self, admin: Person, other: Person) {
  (admin_id, other_id) = (@people[Int(admin)].1, @people[Int(other)].1)
  @secretary.send(Server.people.set_role(admin_id, :admin))
  for is_disabled in [true, false] {
    @client(admin).send(Server.people.set_disabled(other_id, is_disabled)) catch refusal {
      @secretary.send(Server.people.set_role(admin_id, :member))
      fail refusal
    }
  }

  @secretary.send(Server.people.set_role(admin_id, :member))
  @people[Int(other)].0 = signed_in(other.name)
}

// A broken rule or a panic would be another kind of failure, and isn't a refusal.
fn Hall.accepts(edit self, action: Action, model: Model) -> Bool {
  @perform(action, model) catch e {
    expect e.kind is :invalid | :forbidden | :not_found
    return false
  }

  true
}

fn Hall.expect_names(self, model: Model) {
  expect Person.all.map(person => Text(@client(person).send(Server.account.my_name())))
    == model.names
  expect @secretary.send(Server.panel.places(@id)).filter_map(it => it.holder?.name)
    == model.judges().map(judge => model.shown_name(judge))
  seated = model.judges().filter(judge => model.seated.has(judge))
  for summary in anonymous().send(Server.competitions.list())
      + [anonymous().send(Server.competitions.one(@id))] {
    expect summary.judges.map(it => it.name) == seated.map(judge => model.shown_name(judge))
  }
}

fn Hall.expect_result(self, model: Model) {
  outcome = anonymous().send(Server.results.outcome(@id))
  expect (outcome is not none) == model.is_announced
  for person in Person.all {
    writers = if model.is_announced and model.poets.has(person) { model.judges() } else { [] }
    comments = @client(person).send(Server.results.my_comments(@id))
    expect comments.map(it => it.judge) == writers.map(judge => model.shown_name(judge))
    expect comments.map(it => it.text) == writers
      .filter_map(judge => model.signed.get(judge))
      .map(list => "From {list.written_as} to {person.pen_name}.")
  }

  shown = outcome else return
  expect shown.remarks.map(it => (it.judge, it.text)) == model.judges().filter_map(judge => {
    model.remarks.get(judge).map(text => (model.shown_name(judge), Text(text)))
  })

  expect shown.chaired.map(it => (it.name, Text(it.poem.pen_name)))
    == model.winner().map(it => (model.shown_name(it), Text(it.pen_name)))
  expect shown.standings.map(row => row.pen_name) == model.standings().map(it => Text(it.pen_name))
  for at, poet in model.standings() {
    row = shown.standings[at]
    expect [row.senior, row.second, row.third].map(it => (it.rank, it.is_worthy))
      == model.marks(poet)
    expect (row.verdict is :chaired) == (model.winner() == poet)
  }
}

// Random actions would seldom reach an announcement, so they're detours from a usual competition.
fn usual_actions(tastes: [Taste]) -> List<Action> {
  var actions: List<Action> = [:enter(:bo), :enter(:ann), :enter(:cy)]
  judges = [Person.dai, Person.efa, Person.fflur]
  for at, judge in judges {
    actions.extend([Action.ask(Seat.all[at], judge), Action.take_seat(judge)])
  }

  actions.push(:hand_over)
  actions.push(:remark(:efa, 1))
  for at, judge in judges { actions.push(:sign(judge, tastes[at])) }
  actions.push(:announce)
  actions
}

test "the server agrees with a plain model" (
  senior: Taste,
  second: Taste,
  third: Taste,
  detours: Detours,
) with scenarios {
  set_time_limit(10m)
  var actions = usual_actions([senior, second, third])
  for (at, detour) in detours { actions.insert(Int(at) % (actions.size + 1), detour) }
  for person in Person.all { actions.push(:rename(person, :gwen)) }
  play(() => {
    (secretary, people) = (signed_in("admin"), Person.all.map(person => invited(person.name)))
    id = secretary.send(Server.office.open(Terms { ..usual_terms(), closes: Clock.now() + 10m }))
    var hall = Hall { id, secretary, people }
    var model = Model {}
    for action in actions {
      expect hall.accepts(action, model) == model.allows(action)
      if model.allows(action) { model.apply(action) }
    }

    hall.expect_names(model)
    hall.expect_result(model)
  })
}
