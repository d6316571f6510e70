import tasks
import server/scenarios { anonymous, kill, start }
import ./account { joined }
import ./cast { adjudicate, festival, open_competition, poem_by, poem_id_of, seated, sign, work_of }
import ./count { ranking_of }
import ./entries
import ./main { play }
import ./panel

with scenarios

test "a judge gets the poems in the order of their pen names, once they're handed over" {
  play(() => {
    f = festival()
    expect work_of(f.judges[0], f.id).poems.map(it => it.pen_name) == ["Alaw", "Brân", "Cadno"]

    id = open_competition(f.secretary)
    gwen = seated(f.secretary, id, :senior, "gwen")
    joined("huw").send(Server.entries.enter(id, poem_by("Eos")))
    expect gwen.send(Server.desk.overview(id)) is :waiting
    expect gwen.send(Server.desk.set_remarks(id, Edit.of("", "Early."))) fails e
      and e.message == "The poems haven't been handed over yet."
  })
}

test "only a competition's judges read its poems or rank them" {
  play(() => {
    f = festival()
    alaw = poem_id_of(f.judges[0], f.id, "Alaw")
    other_judge = seated(f.secretary, open_competition(f.secretary), :senior, "gwen")
    for outsider in [copy f.secretary, copy f.poets[1], other_judge] {
      expect outsider.send(Server.desk.overview(f.id)) fails e and e.kind is :forbidden
      expect outsider.send(Server.desk.reading(f.id, alaw)) fails e and e.kind is :forbidden
      expect outsider.send(Server.desk.place(f.id, alaw, :worthy, none)) fails e
        and e.kind is :forbidden
    }

    expect anonymous().send(Server.desk.reading(f.id, alaw)) fails e and e.kind is :signed_out
    expect f.judges[0].send(Server.desk.place(f.id, "made-up", :worthy, none)) fails e
      and e.kind is :not_found
    expect f.judges[0].send(Server.desk.draw_line(f.id, alaw)) fails e
      and e.message == "That poem isn't in your list."
  })
}

test "signing takes a rank and a comment for every poem" {
  play(() => {
    f = festival()
    (ceri, unfinished) = (f.judges[0], "Rank every poem and comment on each before you sign.")
    expect adjudicate(ceri, f.id, "Alaw | Brân") fails e and e.message == unfinished
    cadno = poem_id_of(ceri, f.id, "Cadno")
    ceri.send(Server.desk.place(f.id, cadno, :unworthy, none))
    _ = ceri.send(Server.desk.set_comment(f.id, cadno, Edit.of("", " \n")))
    expect sign(ceri, f.id) fails e and e.message == unfinished

    _ = ceri.send(Server.desk.set_comment(f.id, cadno, Edit.of("", "Promising.")))
    on_old_screen = work_of(ceri, f.id).ranking
    ceri.send(Server.desk.draw_line(f.id, none))
    expect ceri.send(Server.desk.sign(f.id, Seen.of(on_old_screen))) fails e
      and e.code == "changed_elsewhere"
    sign(ceri, f.id)
  })
}

test "a judge who has signed is neither replaced nor changes a thing, until they take it back" {
  play(() => {
    f = festival()
    ceri = f.judges[0]
    adjudicate(ceri, f.id, "Alaw | Brân Cadno")
    kill()
    start([])
    expect ceri.send(Server.desk.draw_line(f.id, none)) fails e
      and e.message.starts_with("You've signed")
    expect f.secretary.send(
      Server.panel.release(f.id, Seen.of(f.secretary.send(Server.panel.places(f.id))[0]))
    ) fails e and e.message.starts_with("They've signed")

    ceri.send(Server.desk.take_back_signature(f.id))
    ceri.send(Server.desk.draw_line(f.id, none))
    f.secretary.send(
      Server.panel.release(f.id, Seen.of(f.secretary.send(Server.panel.places(f.id))[0]))
    )
    expect ceri.send(Server.desk.overview(f.id)) fails e and e.kind is :forbidden
    expect work_of(seated(f.secretary, f.id, :senior, "gwen"), f.id).ranking == Ranking {}
  })
}

test "three judges who work at once each keep their own list" {
  play(() => {
    simulate(only: [], () => {
      f = festival()
      lists = ["Alaw | Brân Cadno", "Cadno Brân | Alaw", "| Brân Cadno Alaw"]
      _ = tasks.map_index(3, i => adjudicate(f.judges[i], f.id, lists[i]))
      for i, judge in f.judges {
        ranking = work_of(judge, f.id).ranking
        pen_names = ranking.order.map(it => judge.send(Server.desk.reading(f.id, it)).poem.pen_name)
        expect Ranking { ..ranking, order: pen_names.map(it => Text(it)) } == ranking_of(lists[i])
      }
    })
  })
}
