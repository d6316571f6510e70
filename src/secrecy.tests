// Each of these plays a scene twice, changing only a secret. The outsiders then call every route,
// including any that's added later, and the test fails if any of them is sent something different.
import calls { Edit, Seen }
import server/scenarios { TestClient, anonymous }
import server/two_worlds
import ../share/poem { Poem }
import ../share/seats { Seat }
import ./account { joined, signed_in }
import ./cast {
  adjudicate, announce, festival, hand_over, open_competition, poem_by, poem_id_of, seated, sign,
  usual_terms,
}
import ./desk
import ./entries
import ./main { play }
import ./office
import ./panel
import ./people { invited }
import ./results

with scenarios

// Takes another competition to its end, since two_worlds makes up its own calls to announce from
// one that has worked.
fn announce_another(secretary: TestClient) {
  id = open_competition(secretary)
  judges = Seat.all.map(seat => seated(secretary, id, seat, seat.name))
  joined("huw").send(Server.entries.enter(id, poem_by("Eos")))
  hand_over(secretary, id)
  for judge in judges { adjudicate(judge, id, "Eos |") }
  announce(secretary, id)
}

test "no judge, secretary or rival can tell who wrote a poem that didn't win" {
  set_time_limit(15m)
  two_worlds.run(play, worlds => {
    (admin, ann, bo, cy) = (signed_in("admin"), joined("ann"), joined("bo"), joined("cy"))
    id = open_competition(admin)
    judges = Seat.all.map(seat => seated(admin, id, seat, seat.name))
    cy.send(Server.entries.enter(id, poem_by("Cadno")))
    _ = worlds.secretly_either(
      owner: ann,
      outsiders: [copy judges[0], copy admin, cy, anonymous()],
      () => ann.post_call(Server.entries.enter(id, poem_by("Alaw"))),
      () => bo.post_call(Server.entries.enter(id, poem_by("Alaw"))),
    )

    hand_over(admin, id)
    for judge in judges { adjudicate(judge, id, "Cadno Alaw |") }
    announce(admin, id)
  })
}

test "a secretary can't find out who has entered by asking them to judge" {
  set_time_limit(15m)
  two_worlds.run(play, worlds => {
    (admin, (ann, ann_id), bo) = (signed_in("admin"), invited("ann"), joined("bo"))
    announce_another(admin)

    // two_worlds needs a call to delete that has worked, too.
    admin.send(Server.office.delete(open_competition(admin), Seen.of(usual_terms())))
    id = open_competition(admin)
    _ = worlds.secretly_either(
      owner: ann,
      outsiders: [copy admin],
      () => ann.post_call(Server.entries.enter(id, poem_by("Alaw"))),
      () => bo.post_call(Server.entries.enter(id, poem_by("Alaw"))),
    )

    admin.send(Server.panel.ask(id, :senior, ann_id))
    expect announce(admin, id) fails e
      and e.message == "The judges haven't been given the poems yet."
    expect admin.send(Server.office.delete(id, Seen.of(usual_terms()))) fails e
      and e.message.starts_with("A poem has been entered")
  })
}

test "no admin, even a competing one, can tell from the accounts who else has entered" {
  set_time_limit(15m)
  two_worlds.run(play, worlds => {
    (admin, (ann, ann_id), (bo, bo_id)) = (signed_in("admin"), invited("ann"), invited("bo"))
    (cy, cy_id) = invited("cy")
    announce_another(admin)
    admin.send(Server.office.delete(open_competition(admin), Seen.of(usual_terms())))
    id = open_competition(admin)
    bo.send(Server.entries.enter(id, poem_by("Brân")))
    admin.send(Server.people.set_role(bo_id, :admin))
    _ = worlds.secretly_either(
      owner: ann,
      outsiders: [copy admin, copy bo],
      () => ann.post_call(Server.entries.enter(id, poem_by("Alaw"))),
      () => cy.post_call(Server.entries.enter(id, poem_by("Alaw"))),
    )

    // Ann is barred from the accounts in only one of the worlds.
    admin.send(Server.people.set_role(ann_id, :secretary))
    for rival_id in [ann_id, cy_id] {
      expect bo.send(Server.people.set_disabled(rival_id, true)) fails e and e.kind is :forbidden
      expect bo.send(Server.people.withdraw(rival_id)) fails e and e.kind is :forbidden
      _ = admin.post_call(Server.people.withdraw(rival_id))
    }

    // two_worlds finds no arguments of its own for this call.
    for outsider in [admin, bo] {
      _ = outsider.post_call(Server.desk.set_remarks(id, Edit.of("", "Da iawn.")))
    }
  })
}

test "nobody can tell how a judge is ranking" {
  set_time_limit(15m)
  two_worlds.run(play, worlds => {
    f = festival()
    (ceri, alaw) = (f.judges[0], poem_id_of(f.judges[0], f.id, "Alaw"))
    announce_another(f.secretary)

    // The secretary keeps this table, which is still right in only one of the worlds.
    f.adjudicate("Brân | Cadno Alaw", "Alaw | Brân Cadno", "Alaw | Brân Cadno")
    guess = f.secretary.send(Server.results.preview(f.id)) else panic("they've all signed")
    for judge in [copy ceri, copy f.judges[2]] { judge.send(Server.desk.take_back_signature(f.id)) }
    _ = worlds.secretly_either(
      owner: ceri,
      outsiders: [copy f.judges[1], copy f.secretary, copy f.poets[0]],
      () => ceri.post_call(Server.desk.place(f.id, alaw, :worthy, none)),
      () => ceri.post_call(Server.desk.place(f.id, alaw, :unworthy, none)),
    )

    sign(ceri, f.id)
    expect announce(f.secretary, f.id) fails e and e.message.starts_with("All three judges")
    expect f.secretary.send(Server.results.announce(f.id, Seen.of(guess))) fails e
      and e.message.starts_with("All three judges")
  })
}

test "nobody but its poet can read a comment, even on the winning poem" {
  set_time_limit(15m)
  two_worlds.run(play, worlds => {
    f = festival()
    _ = f.judges[1].send(Server.desk.set_remarks(f.id, Edit.of("", "A good year.")))
    f.adjudicate("Alaw | Brân Cadno", "Alaw | Brân Cadno", "Alaw | Brân Cadno")
    (ceri, alaw) = (f.judges[0], poem_id_of(f.judges[0], f.id, "Alaw"))
    ceri.send(Server.desk.take_back_signature(f.id))
    _ = worlds.secretly_either(
      owner: ceri,
      outsiders: [copy f.judges[1], copy f.secretary, copy f.poets[1], anonymous()],
      () => ceri.post_call(
        Server.desk.set_comment(f.id, alaw, Edit.of("From ceri to Alaw.", "Superb."))
      ),
      () => ceri.post_call(
        Server.desk.set_comment(f.id, alaw, Edit.of("From ceri to Alaw.", "Middling."))
      ),
    )

    sign(ceri, f.id)
    announce(f.secretary, f.id)
  })
}

test "while entries are open, no judge, rival or visitor can tell that someone has entered" {
  set_time_limit(15m)
  two_worlds.run(play, worlds => {
    (admin, ann, bo) = (signed_in("admin"), joined("ann"), joined("bo"))
    id = open_competition(admin)
    ceri = seated(admin, id, :senior, "ceri")
    _ = worlds.secretly(
      owner: ann,
      outsiders: [ceri, copy bo, anonymous()],
      () => ann.post_call(Server.entries.enter(id, poem_by("Alaw"))),
    )

    bo.send(Server.entries.enter(id, poem_by("Brân")))
    _ = bo.send(Server.entries.revise(id, Edit.of(poem_by("Brân"), poem_by("Cadno"))))
  })
}

test "no secretary, rival or visitor can read a poem that didn't win, or its title" {
  set_time_limit(15m)
  two_worlds.run(play, worlds => {
    (admin, ann, bo) = (signed_in("admin"), joined("ann"), joined("bo"))
    id = open_competition(admin)
    judges = Seat.all.map(seat => seated(admin, id, seat, seat.name))
    bo.send(Server.entries.enter(id, poem_by("Brân")))
    _ = worlds.secretly_either(
      owner: ann,
      outsiders: [copy admin, bo, anonymous()],
      () => ann.post_call(Server.entries.enter(id, poem_by("Alaw"))),
      () => ann.post_call(Server.entries.enter(id, Poem {
        pen_name: "Alaw",
        title: "Trai",
        verse: "Un",
      })),
    )

    hand_over(admin, id)
    for judge in judges { adjudicate(judge, id, "Brân Alaw |") }
    announce(admin, id)
  })
}
