// Each of these plays a scene twice, changing only a secret. The outsiders then call every route,
// including any that's added later, and the test fails if any of them is sent something different.
import calls { Edit, Seen }
import server/scenarios { TestClient, anonymous }
import server/two_worlds
import ../share/poem { Poem }
import ../share/seats { Seat }
import ./account { joined, signed_in }
import ./cast {
  Festival, adjudicate, announce, dismiss, festival, hand_over, object, open_competition,
  open_festival, poem_by, poem_id_of, put_back, seated, set_remarks, sign, uphold, usual_terms,
  withdraw_for_good,
}
import ./desk
import ./entries
import ./main { play }
import ./objections
import ./office
import ./panel
import ./people { id_of, invited }
import ./results

with scenarios

// two_worlds makes up the outsiders' writes from calls that have worked. So this makes, in other
// competitions, those that a scene wouldn't: deleting one, taking a poem out and putting one back.
// Its judge and its two poets are three people whom the scene already has, since each new one
// multiplies the reads to try.
fn warm_up(secretary: TestClient, three: [TestClient]) {
  (id, judge) = (open_competition(secretary), three[0])
  secretary.send(
    Server.panel.ask(id, :senior, id_of(secretary, judge.send(Server.account.my_name())))
  )
  judge.send(Server.panel.take_seat(id))
  three[1].send(Server.entries.enter(id, poem_by("Un")))
  three[1].send(Server.entries.withdraw(id, Seen.of(poem_by("Un"))))
  for at, pen_name in ["Un", "Dau"] {
    three[at + 1].send(Server.entries.enter(id, poem_by(pen_name)))
  }

  hand_over(secretary, id)
  set_remarks(judge, id, "Un")
  object(judge, id, "Un", "Un")
  dismiss(secretary, id, secretary.send(Server.objections.waiting(id))[0])
  object(judge, id, "Dau", "Un")
  uphold(secretary, id, secretary.send(Server.objections.waiting(id))[0], "Un")
  put_back(secretary, id, secretary.send(Server.objections.disqualified(id))[0])
  withdraw_for_good(three[1], id)
  secretary.send(Server.office.delete(open_competition(secretary), Seen.of(usual_terms())))
}

fn warmed_up(take f: Festival) -> Festival {
  warm_up(f.secretary, f.judges())
  f
}

// Warms up the announcement, for a scene that won't reach its own. Returns the other one's judges.
fn announce_another(secretary: TestClient) -> List<TestClient> {
  id = open_competition(secretary)
  judges = Seat.all.map(seat => seated(secretary, id, seat, seat.name))
  joined("iwan").send(Server.entries.enter(id, poem_by("Eos")))
  hand_over(secretary, id)
  for judge in judges { adjudicate(judge, id, "Eos |") }
  announce(secretary, id)
  judges
}

// Each outsider tries to take a poem out, in every way that there is. If one is the judge and
// another a secretary, the objection is dismissed.
fn try_to_take_out(outsiders: [TestClient], id: Str, poem_id: Str, judge_id: Str) {
  attempts = [
    Server.entries.withdraw(id, Seen.of(poem_by("Alaw"))),
    Server.entries.withdraw_late(id, Seen.of(poem_by("Alaw"))),
    Server.objections.object(id, poem_id, "It's copied."),
    Server.objections.dismiss(id, poem_id, judge_id),
    Server.objections.uphold(id, poem_id, judge_id, "Published before."),
  ]
  for attempt in attempts {
    for outsider in outsiders { _ = outsider.post_call(attempt) }
  }
}

test "no judge, secretary or rival can tell who wrote a poem that didn't win" {
  set_time_limit(15m)
  two_worlds.run(play, worlds => {
    f = warmed_up(open_festival(has_poems: false))
    f.cy.send(Server.entries.enter(f.id, poem_by("Cadno")))
    _ = worlds.secretly_either(
      owner: f.ann,
      outsiders: [copy f.mair, copy f.secretary, copy f.cy, anonymous()],
      () => f.ann.post_call(Server.entries.enter(f.id, poem_by("Alaw"))),
      () => f.bo.post_call(Server.entries.enter(f.id, poem_by("Alaw"))),
    )

    hand_over(f.secretary, f.id)
    alaw = poem_id_of(f.mair, f.id, "Alaw")
    outsiders = [copy f.mair, copy f.secretary, copy f.cy]
    try_to_take_out(outsiders, f.id, alaw, id_of(f.secretary, "Mair"))
    for judge in f.judges() { adjudicate(judge, f.id, "Cadno Alaw |") }
    announce(f.secretary, f.id)
  })
}

test "a secretary can't find out who has entered by asking them to judge" {
  set_time_limit(15m)
  two_worlds.run(play, worlds => {
    (admin, (ann, ann_id), bo) = (signed_in("admin"), invited("ann"), joined("bo"))
    warm_up(admin, announce_another(admin))
    id = open_competition(admin)
    _ = worlds.secretly_either(
      owner: ann,
      outsiders: [copy admin],
      () => ann.post_call(Server.entries.enter(id, poem_by("Alaw"))),
      () => bo.post_call(Server.entries.enter(id, poem_by("Alaw"))),
    )

    admin.send(Server.panel.ask(id, :senior, ann_id))
    try_to_take_out([copy admin], id, "unknown", ann_id)
    expect announce(admin, id) fails e
      and e.message == "The judges haven't been given the poems yet."
    expect admin.send(Server.office.delete(id, Seen.of(usual_terms()))) fails e
      and e.message.starts_with("A poem has been entered")
  })
}

test "no admin, even a competing one, can tell from the accounts who else has entered" {
  set_time_limit(15m)
  two_worlds.run(play, worlds => {
    (admin, (ann, ann_id), (bo, bo_id)) = (signed_in("admin"), invited("ann"), invited("bo"))
    (cy, cy_id) = invited("cy")
    warm_up(admin, announce_another(admin))
    id = open_competition(admin)
    bo.send(Server.entries.enter(id, poem_by("Brân")))
    admin.send(Server.people.set_role(bo_id, :admin))
    _ = worlds.secretly_either(
      owner: ann,
      outsiders: [copy admin, copy bo],
      () => ann.post_call(Server.entries.enter(id, poem_by("Alaw"))),
      () => cy.post_call(Server.entries.enter(id, poem_by("Alaw"))),
    )

    // Ann is barred from the accounts in only one of the worlds.
    admin.send(Server.people.set_role(ann_id, :secretary))
    for rival_id in [ann_id, cy_id] {
      expect bo.send(Server.people.set_disabled(rival_id, true)) fails e and e.kind is :forbidden
      expect bo.send(Server.people.withdraw(rival_id)) fails e and e.kind is :forbidden
      _ = admin.post_call(Server.people.withdraw(rival_id))
    }

    try_to_take_out([copy admin, copy bo], id, "unknown", ann_id)

    // two_worlds finds no arguments of its own for these calls.
    for outsider in [admin, bo] {
      _ = outsider.post_call(Server.desk.set_remarks(id, Edit.of("", "Da iawn.")))
      _ = outsider.post_call(Server.desk.draw_line(id, none))
    }
  })
}

test "nobody can tell how a judge is ranking" {
  set_time_limit(15m)
  two_worlds.run(play, worlds => {
    f = festival()  // With a warm-up too, there would be more reads than two_worlds tries.
    alaw = poem_id_of(f.mair, f.id, "Alaw")
    _ = announce_another(f.secretary)

    // The secretary keeps this table, which is still right in only one of the worlds.
    f.adjudicate("Brân | Cadno Alaw", "Alaw | Brân Cadno", "Alaw | Brân Cadno")
    guess = f.count()
    for judge in [copy f.mair, copy f.non] { judge.send(Server.desk.take_back_signature(f.id)) }
    _ = worlds.secretly_either(
      owner: f.mair,
      outsiders: [copy f.huw, copy f.secretary, copy f.ann],
      () => f.mair.post_call(Server.desk.place(f.id, alaw, :worthy, none)),
      () => f.mair.post_call(Server.desk.place(f.id, alaw, :unworthy, none)),
    )

    sign(f.mair, f.id)
    expect announce(f.secretary, f.id) fails e and e.message.starts_with("All three judges")
    expect f.secretary.send(Server.results.announce(f.id, Seen.of(guess))) fails e
      and e.message.starts_with("All three judges")
  })
}

test "nobody but its poet can read a comment, even on the winning poem" {
  set_time_limit(15m)
  two_worlds.run(play, worlds => {
    f = warmed_up(festival())
    _ = f.huw.send(Server.desk.set_remarks(f.id, Edit.of("", "A good year.")))
    f.adjudicate("Alaw | Brân Cadno", "Alaw | Brân Cadno", "Alaw | Brân Cadno")
    alaw = poem_id_of(f.mair, f.id, "Alaw")
    f.mair.send(Server.desk.take_back_signature(f.id))
    _ = worlds.secretly_either(
      owner: f.mair,
      outsiders: [copy f.huw, copy f.secretary, copy f.bo, anonymous()],
      () => f.mair.post_call(
        Server.desk.set_comment(f.id, alaw, Edit.of("From Mair to Alaw.", "Superb."))
      ),
      () => f.mair.post_call(
        Server.desk.set_comment(f.id, alaw, Edit.of("From Mair to Alaw.", "Middling."))
      ),
    )

    sign(f.mair, f.id)
    outsiders = [copy f.huw, copy f.secretary, copy f.bo]
    try_to_take_out(outsiders, f.id, alaw, id_of(f.secretary, "Huw"))
    announce(f.secretary, f.id)
  })
}

test "while entries are open, no judge, rival or visitor can tell that someone has entered" {
  set_time_limit(15m)
  two_worlds.run(play, worlds => {
    (admin, ann, bo) = (signed_in("admin"), joined("ann"), joined("bo"))
    id = open_competition(admin)
    mair = seated(admin, id, :senior, "Mair")
    _ = worlds.secretly(
      owner: ann,
      outsiders: [mair, copy bo, anonymous()],
      () => ann.post_call(Server.entries.enter(id, poem_by("Alaw"))),
    )

    bo.send(Server.entries.enter(id, poem_by("Brân")))
    _ = bo.send(Server.entries.revise(id, Edit.of(poem_by("Brân"), poem_by("Cadno"))))
  })
}

test "no secretary, rival or visitor can read a poem that didn't win, or its title" {
  set_time_limit(15m)
  two_worlds.run(play, worlds => {
    f = warmed_up(open_festival(has_poems: false))
    f.bo.send(Server.entries.enter(f.id, poem_by("Brân")))
    _ = worlds.secretly_either(
      owner: f.ann,
      outsiders: [copy f.secretary, copy f.bo, anonymous()],
      () => f.ann.post_call(Server.entries.enter(f.id, poem_by("Alaw"))),
      () => f.ann.post_call(Server.entries.enter(f.id, Poem {
        pen_name: "Alaw",
        title: "Trai",
        verse: "Un",
      })),
    )

    hand_over(f.secretary, f.id)
    outsiders = [copy f.secretary, copy f.bo]
    try_to_take_out(outsiders, f.id, poem_id_of(f.mair, f.id, "Alaw"), id_of(f.secretary, "Mair"))
    for judge in f.judges() { adjudicate(judge, f.id, "Brân Alaw |") }
    announce(f.secretary, f.id)
  })
}

// ## Objections, and poems that are out

test "no other judge, poet or competing secretary can tell that a judge has objected" {
  set_time_limit(15m)
  two_worlds.run(play, worlds => {
    f = festival()
    f.secretary.send(Server.people.set_role(id_of(f.secretary, "cy"), :secretary))
    f.adjudicate("Alaw | Brân Cadno", "Alaw | Brân Cadno", "Alaw | Brân Cadno")
    bran = poem_id_of(f.huw, f.id, "Brân")
    _ = worlds.secretly(
      owner: f.huw,
      outsiders: [copy f.mair, copy f.bo, copy f.cy, anonymous()],
      () => f.huw.post_call(Server.objections.object(f.id, bran, "It's copied.")),
    )

    object(f.mair, f.id, "Brân")
    withdraw_for_good(f.bo, f.id)
  })
}

test "a disqualified poet can't tell who objected, or why" {
  set_time_limit(15m)
  two_worlds.run(play, worlds => {
    f = warmed_up(festival())
    f.adjudicate("Alaw | Brân Cadno", "Alaw | Brân Cadno", "Alaw | Brân Cadno")
    cadno = poem_id_of(f.huw, f.id, "Cadno")
    _ = worlds.secretly_either(
      owner: f.huw,
      outsiders: [copy f.mair, copy f.cy, anonymous()],
      () => f.huw.post_call(Server.objections.object(f.id, cadno, "It's copied.")),
      () => f.non.post_call(Server.objections.object(f.id, cadno, "It's in print.")),
    )

    try_to_take_out([copy f.mair, copy f.cy], f.id, cadno, id_of(f.secretary, "Huw"))
    uphold(f.secretary, f.id, f.objection("Mair", "Cadno"))
    announce(f.secretary, f.id)
  })
}

test "no judge, rival or visitor can read why a poem was disqualified" {
  set_time_limit(15m)
  two_worlds.run(play, worlds => {
    f = warmed_up(festival())
    f.adjudicate("Alaw | Brân Cadno", "Alaw | Brân Cadno", "Alaw | Brân Cadno")
    object(f.huw, f.id, "Cadno")
    (poem_id, judge_id) = (f.waiting()[0].poem_id, f.waiting()[0].judge_id)
    _ = worlds.secretly_either(
      owner: f.cy,
      outsiders: [copy f.huw, copy f.bo, anonymous()],
      () => f.secretary.post_call(Server.objections.uphold(f.id, poem_id, judge_id, "Copied.")),
      () => f.secretary.post_call(Server.objections.uphold(f.id, poem_id, judge_id, "In print.")),
    )

    try_to_take_out([copy f.huw, copy f.bo], f.id, poem_id, judge_id)
    announce(f.secretary, f.id)
  })
}

test "no judge, secretary or rival can tell who wrote a poem that's out" {
  set_time_limit(15m)
  two_worlds.run(play, worlds => {
    f = warmed_up(open_festival(has_poems: false))
    f.cy.send(Server.entries.enter(f.id, poem_by("Cadno")))

    // Ann and Bo swap pen names between the worlds.
    _ = worlds.secretly_either(
      owner: f.ann,
      outsiders: [copy f.mair, copy f.secretary, copy f.cy, anonymous()],
      () => {
        f.ann.send(Server.entries.enter(f.id, poem_by("Alaw")))
        f.bo.post_call(Server.entries.enter(f.id, poem_by("Brân")))
      },
      () => {
        f.bo.send(Server.entries.enter(f.id, poem_by("Alaw")))
        f.ann.post_call(Server.entries.enter(f.id, poem_by("Brân")))
      },
    )

    hand_over(f.secretary, f.id)
    f.disqualify("Alaw", objector: f.mair)
    for poet in [copy f.ann, copy f.bo] {
      if poet.send(Server.entries.mine(f.id)).exit is none { withdraw_for_good(poet, f.id) }
    }

    alaw = poem_id_of(f.mair, f.id, "Alaw")
    outsiders = [copy f.mair, copy f.secretary, copy f.cy]
    try_to_take_out(outsiders, f.id, alaw, id_of(f.secretary, "Mair"))
    for judge in f.judges() { adjudicate(judge, f.id, "Cadno |") }
    announce(f.secretary, f.id)
  })
}

test "no judge, secretary or rival can tell who wrote a poem that's put back" {
  set_time_limit(15m)
  two_worlds.run(play, worlds => {
    f = warmed_up(open_festival(has_poems: false))
    f.cy.send(Server.entries.enter(f.id, poem_by("Cadno")))
    f.secretary.send(Server.people.set_role(id_of(f.secretary, "cy"), :secretary))
    _ = worlds.secretly_either(
      owner: f.ann,
      outsiders: [copy f.mair, copy f.secretary, copy f.cy, anonymous()],
      () => f.ann.post_call(Server.entries.enter(f.id, poem_by("Alaw"))),
      () => f.bo.post_call(Server.entries.enter(f.id, poem_by("Alaw"))),
    )

    hand_over(f.secretary, f.id)
    f.disqualify("Alaw", objector: f.mair)
    alaw = copy f.disqualified()[0]
    for outsider in [copy f.mair, copy f.cy] {
      expect put_back(outsider, f.id, alaw) fails e and e.kind is :forbidden
    }

    put_back(f.secretary, f.id, alaw)
    outsiders = [copy f.mair, copy f.secretary, copy f.cy]
    try_to_take_out(outsiders, f.id, alaw.poem_id, id_of(f.secretary, "Mair"))
    for judge in f.judges() { adjudicate(judge, f.id, "Cadno Alaw |") }
    announce(f.secretary, f.id)
  })
}
