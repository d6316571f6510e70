import tasks
import server/scenarios { anonymous, kill, start }
import ./cast { Festival, adjudicate, announce, festival, sign }
import ./desk
import ./main { play }
import ./competitions

with scenarios

// Alaw has the best total, 5, and only one mark. Brân has 6 and two marks, and Cadno 7 and one.
fn won_by_bo() -> Festival {
  f = festival()
  f.adjudicate("Alaw Brân Cadno |", "Brân | Cadno Alaw", "| Alaw Cadno Brân")
  f
}

test "nothing is counted or announced until all three have signed" {
  play(() => {
    f = festival()
    for judge in f.judges[..2] { adjudicate(judge, f.id, "Alaw | Brân Cadno") }
    expect f.secretary.send(Server.results.preview(f.id)) is none
    expect announce(f.secretary, f.id) fails e and e.message.starts_with("All three judges")
  })
}

test "only the secretary sees the count or announces it, and comments wait for that" {
  play(() => {
    f = won_by_bo()
    count = f.secretary.send(Server.results.preview(f.id)) else panic("they've all signed")
    for other in [copy f.judges[0], copy f.poets[1]] {
      expect other.send(Server.results.preview(f.id)) fails e and e.kind is :forbidden
      expect other.send(Server.results.announce(f.id, Seen.of(count))) fails e
        and e.kind is :forbidden
      expect other.send(Server.results.outcome(f.id)) is none
      expect other.send(Server.results.my_comments(f.id)).is_empty()
    }
  })
}

test "the winner is named to everyone, and each poet gets just their own comments" {
  play(() => {
    f = won_by_bo()
    announce(f.secretary, f.id)
    kill()
    start([])
    chaired = anonymous().send(Server.results.outcome(f.id))?.chaired else panic("it has a winner")
    expect chaired.name == "bo" and chaired.poem.pen_name == "Brân"
    for i, pen_name in ["Alaw", "Brân", "Cadno"] {
      expect f.poets[i].send(Server.results.my_comments(f.id)).map(it => it.text)
        == ["ceri", "dai", "efa"].map(judge => "From {judge} to {pen_name}.")
    }

    expect f.secretary.send(Server.results.my_comments(f.id)).is_empty()
  })
}

test "a count that has changed since the secretary saw it isn't announced" {
  play(() => {
    f = won_by_bo()
    count = f.secretary.send(Server.results.preview(f.id)) else panic("they've all signed")
    f.judges[1].send(Server.desk.take_back_signature(f.id))
    f.judges[1].send(Server.desk.draw_line(f.id, none))
    sign(f.judges[1], f.id)
    expect f.secretary.send(Server.results.announce(f.id, Seen.of(count))) fails e
      and e.code == "changed_elsewhere"
    announce(f.secretary, f.id)
    expect anonymous().send(Server.competitions.one(f.id)).phase is :withheld
  })
}

test "the announcement is final" {
  play(() => {
    f = won_by_bo()
    announce(f.secretary, f.id)
    too_late = "The result has already been announced."
    expect announce(f.secretary, f.id) fails e and e.message == too_late
    expect f.judges[0].send(Server.desk.take_back_signature(f.id)) fails e and e.message == too_late
    expect f.judges[0].send(Server.desk.draw_line(f.id, none)) fails e and e.message == too_late
  })
}

test "of an announcement and a signature that's taken back at that moment, one is refused" {
  play(() => {
    f = won_by_bo()
    count = f.secretary.send(Server.results.preview(f.id)) else panic("they've all signed")
    both = [
      (copy f.secretary, Server.results.announce(f.id, Seen.of(count))),
      (copy f.judges[2], Server.desk.take_back_signature(f.id)),
    ]

    statuses =
      simulate(only: [], () => tasks.map_index(2, i => both[i].0.post_call(both[i].1).status()))
    expect statuses.sorted() == [200, 400]
    expect (anonymous().send(Server.results.outcome(f.id)) is not none) == (statuses[0] == 200)
  })
}

test "an announcement is made once, even if the server crashes or its disk fails" {
  play(() => {
    f = won_by_bo()
    count = f.secretary.send(Server.results.preview(f.id)) else panic("they've all signed")
    same_call = f.secretary.with_header("idempotency-key", "announce")
    _ = simulate(() => same_call.post_call(Server.results.announce(f.id, Seen.of(count))))
    same_call.send(Server.results.announce(f.id, Seen.of(count)))
    expect anonymous().send(Server.competitions.one(f.id)).phase == :chaired("bo")
  })
}
