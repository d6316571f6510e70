// A secretary puts back a poem that was disqualified by mistake.
import test_tabs { css }
import server/scenarios
import ./cast { announce, judged_festival, withdraw_late }
import ./main { play }
import ./objections
import ./people { id_of }

with scenarios

test "only a secretary who may run the competition sees its disqualified poems, until it's announced" {
  play(() => {
    f = judged_festival()
    f.adjudicate("Alaw | Brân Cadno", "Alaw | Brân Cadno", "Alaw | Brân Cadno")
    expect f.disqualified().is_empty()
    withdraw_late(f.poets[1], f.id)
    for pen_name in ["Cadno", "Alaw"] { f.disqualify(pen_name) }
    expect f.disqualified().map(it => it.pen_name) == ["Alaw", "Cadno"]

    for name in ["cy", "mair"] {
      f.secretary.send(Server.people.set_role(id_of(f.secretary, name), :secretary))
    }

    for other in f.judges + f.poets {
      expect other.send(Server.objections.disqualified(f.id)) fails e and e.kind is :forbidden
    }

    announce(f.secretary, f.id)
    expect f.disqualified().is_empty()
  })
}

// ## Through the page

test "the Office lists a disqualified poem without its title or its words" with test_tabs {
  play(() => {
    f = judged_festival()
    withdraw_late(f.poets[1], f.id)
    expect f.secretary.open_tab("/competitions/{f.id}/office").count(css(".disqualified")) == 0
    f.disqualify("Cadno")
    office = f.secretary.open_tab("/competitions/{f.id}/office")
    expect office.texts(css(".disqualified :is(h2, strong)")) == ["1 poem is disqualified", "Cadno"]
    expect ["Cerdd", "a'r trai", "Brân"].all(word => not office.received_text().contains(word))
  })
}
