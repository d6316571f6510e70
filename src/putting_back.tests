// A secretary puts back a poem that was disqualified by mistake. moves.tests has what a judge's
// moves do to it meanwhile.
import calls { Edit, Seen }
import test_tabs { BrowserTab, css }
import server/scenarios { becomes_true, checkpoint, kill, start, wait }
import ./cast {
  adjudicate, announce, festival, list_of, object, objections_of, place, poem_id_of, put_back, race,
  rank_and_comment, rows_of, seated, send_through_faults, sign, uphold, withdraw_for_good, work_of,
}
import ./desk { piles }
import ./entries
import ./main { play }
import ./notices { mail_to }
import ./objections { Disqualified }
import ./people { id_of, invited }
import ./results { cells }

with scenarios

test "only a secretary who may run the competition sees its disqualified poems, until it's announced" {
  play(() => {
    f = festival()
    f.adjudicate("Alaw | Brân Cadno", "Alaw | Brân Cadno", "Alaw | Brân Cadno")
    expect f.disqualified().is_empty()
    withdraw_for_good(f.bo, f.id)
    for pen_name in ["Cadno", "Alaw"] { f.disqualify(pen_name) }
    expect f.disqualified().map(it => it.pen_name) == ["Alaw", "Cadno"]

    for name in ["cy", "mair"] {
      f.secretary.send(Server.people.set_role(id_of(f.secretary, name), :secretary))
    }

    for other in f.judges() + f.poets() {
      expect other.send(Server.objections.disqualified(f.id)) fails e and e.kind is :forbidden
    }

    announce(f.secretary, f.id)
    expect f.disqualified().is_empty()
  })
}

test "a poem that's put back wins the chair, and nothing says that it was ever out" {
  play(() => {
    f = festival()
    f.adjudicate("Cadno Alaw | Brân", "Cadno | Alaw Brân", "Cadno | Brân Alaw")
    f.disqualify("Cadno")
    expect f.count().all(row => row.verdict is :not_worthy)
    f.put_back("Cadno")
    announce(f.secretary, f.id)
    if each(false, true) {
      kill()
      start([])
    }

    shown = f.outcome()
    expect shown.chaired?.name == "Cy Rees"
    expect rows_of(shown.standings) == ["Cadno 1* 1* 1* = 3", "Alaw 2* 2 3 = 7", "Brân 3 3 2 = 8"]
    expect (shown.disqualified_count, shown.withdrawn_count) == (0, 0)
    entry = f.cy.send(Server.entries.mine(f.id))
    expect entry.exit is none and entry.exit_reason is none
    expect f.cy.send(Server.results.my_comments(f.id)).map(it => it.text)
      == ["From Mair to Cadno.", "From Huw to Cadno.", "From Non to Cadno."]
  })
}

test "the count follows each poem that's put back, and nobody has to sign again" {
  play(() => {
    f = festival()
    f.adjudicate("Cadno Brân Alaw |", "Alaw Cadno | Brân", "Brân | Alaw Cadno")
    for pen_name in ["Alaw", "Brân", "Cadno"] { f.disqualify(pen_name) }
    expect f.count().is_empty()
    f.put_back("Alaw")
    expect rows_of(f.count()) == ["Alaw 1* 1* 1 = 3"] and f.count()[0].verdict is :chaired
    f.put_back("Brân")
    expect rows_of(f.count()) == ["Brân 1* 2 1* = 4", "Alaw 2* 1* 2 = 5"]
    expect f.count()[0].verdict is :chaired
    f.put_back("Cadno")
    expect rows_of(f.count()) == ["Cadno 1* 2* 3 = 6", "Brân 2* 3 1* = 6", "Alaw 3* 1* 2 = 6"]
    announce(f.secretary, f.id)
    expect f.outcome().chaired?.name == "Cy Rees"
  })
}

test "a count that was opened before a poem was put back can't be announced" {
  play(() => {
    f = festival()
    f.adjudicate("Alaw Cadno Brân |", "Brân Alaw | Cadno", "Brân Alaw | Cadno")
    f.disqualify("Cadno")
    seen = f.count()
    expect rows_of(seen)[0] == "Brân 2* 1* 1* = 4"
    put_back(invited("sian", :secretary).0, f.id, f.disqualified()[0])
    expect f.secretary.send(Server.results.announce(f.id, Seen.of(seen))) fails e
      and e.code == "changed_elsewhere"
    expect rows_of(f.count()) == ["Alaw 1* 2* 2* = 5", "Brân 3* 1* 1* = 5", "Cadno 2* 3 3 = 8"]
    announce(f.secretary, f.id)
    expect f.outcome().chaired?.name == "Ann Jones"
  })
}

test "a poem returns to where each judge had it, with their comment" {
  play(() => {
    f = festival()
    rank_and_comment(f.huw, f.id, "Alaw Cadno | Brân")
    (cadno, huws_desk) = (poem_id_of(f.huw, f.id, "Cadno"), work_of(f.huw, f.id))
    f.disqualify("Cadno")
    f.put_back("Cadno")
    expect list_of(f.huw, f.id) == "Alaw Cadno | Brân" and work_of(f.huw, f.id) == huws_desk
    expect f.huw.send(Server.desk.reading(f.id, cadno)).comment == "From Huw to Cadno."
    place(f.huw, f.id, "Cadno", :unworthy)
    expect list_of(f.huw, f.id) == "Alaw | Brân Cadno"
    expect list_of(f.mair, f.id) == "|" and work_of(f.mair, f.id).poems.size == 3
  })
}

test "the ruling is overturned, and only a judge who hasn't objected can have it disqualified again" {
  play(() => {
    f = festival()
    for judge in [copy f.huw, copy f.non] { object(judge, f.id, "Cadno") }
    uphold(f.secretary, f.id, f.objection("Huw", "Cadno"), "Published before.")
    first_time = copy f.disqualified()[0]
    put_back(f.secretary, f.id, first_time)
    expect f.waiting().is_empty()
    for judge in [copy f.huw, copy f.non] {
      expect object(judge, f.id, "Cadno") fails e and e.message.starts_with("You've already")
    }

    object(f.mair, f.id, "Cadno")
    uphold(f.secretary, f.id, f.objection("Mair", "Cadno"), "Copied.")
    expect f.judges().flat_map(judge => objections_of(judge, f.id))
      == ["Cadno upheld", "Cadno overturned", "Cadno lapsed"]
    expect f.cy.send(Server.entries.mine(f.id)).exit_reason == "Copied."

    // A secretary who knows only of the first ruling doesn't overturn the second.
    expect put_back(f.secretary, f.id, first_time) fails e and e.code == "changed_elsewhere"
    f.adjudicate("Alaw | Brân", "Alaw | Brân", "Alaw | Brân")
    announce(f.secretary, f.id)
    expect f.outcome().disqualified_count == 1
  })
}

const not_disqualified = "That poem isn't disqualified. It may have been put back already."

test "only a poem that's disqualified is put back" {
  play(() => {
    f = festival()
    withdraw_for_good(f.bo, f.id)
    f.disqualify("Cadno")
    [cadno] = f.disqualified() else panic("only Cadno is offered")
    for pen_name in ["Alaw", "Brân"] {
      other = Disqualified { ..cadno, poem_id: poem_id_of(f.mair, f.id, pen_name), pen_name }
      expect put_back(f.secretary, f.id, other) fails e and e.message == not_disqualified
    }

    put_back(f.secretary, f.id, cadno)
    expect put_back(f.secretary, f.id, cadno) fails e and e.message == not_disqualified
    withdraw_for_good(f.cy, f.id)
    expect put_back(f.secretary, f.id, cadno) fails e and e.message == not_disqualified
    expect f.disqualified().is_empty()
  })
}

test "only a secretary who may run the competition puts a poem back, and not after the announcement" {
  play(() => {
    f = festival()
    f.adjudicate("Alaw | Brân Cadno", "Alaw | Brân Cadno", "Alaw | Brân Cadno")
    f.disqualify("Cadno")
    cadno = copy f.disqualified()[0]
    for (name, person) in [("cy", copy f.cy), ("mair", copy f.mair)] {
      expect put_back(person, f.id, cadno) fails e and e.kind is :forbidden
      f.secretary.send(Server.people.set_role(id_of(f.secretary, name), :secretary))
      expect put_back(person, f.id, cadno) fails e and e.message.starts_with("You're taking part")
    }

    announce(f.secretary, f.id)
    expect put_back(f.secretary, f.id, cadno) fails e
      and e.message == "The result has already been announced."
    expect f.outcome().disqualified_count == 1
  })
}

test "a poem isn't put back until a judge who signed without it takes their signature back" {
  play(() => {
    f = festival()
    adjudicate(f.mair, f.id, "Cadno | Alaw Brân")
    rank_and_comment(f.non, f.id, "Cadno | Alaw Brân")
    poem_id = poem_id_of(f.huw, f.id, "Cadno")
    match each("neither", "rank", "comment") {
      "rank" => place(f.huw, f.id, "Cadno", :worthy)
      "comment" => _ = f.huw.send(Server.desk.set_comment(f.id, poem_id, Edit.of("", "Da.")))
      else => {}
    }

    f.disqualify("Cadno")
    adjudicate(f.huw, f.id, "Alaw | Brân")
    sign(f.non, f.id)
    (cadno, seen) = (copy f.disqualified()[0], f.count())
    expect put_back(f.secretary, f.id, cadno) fails e
      and e.message.starts_with("A judge has signed without")
    expect f.count() == seen

    // Non signed while it was out too, but she had ranked it and commented on it.
    f.huw.send(Server.desk.take_back_signature(f.id))
    put_back(f.secretary, f.id, cadno)
    expect sign(f.huw, f.id) fails e and e.message.starts_with("Rank every poem")
    adjudicate(f.huw, f.id, "Alaw Cadno | Brân")
    expect rows_of(f.count())[0] == "Cadno 1* 2* 1* = 4"
  })
}

test "a poem is put back after the judge who objected has been replaced" {
  play(() => {
    f = festival()
    f.disqualify("Cadno")
    f.release(:third)
    efa = seated(f.secretary, f.id, :third, "Efa")
    f.put_back("Cadno")
    expect work_of(efa, f.id).poems.size == 3 and objections_of(efa, f.id).is_empty()
  })
}

test "of putting a poem back and an announcement or a signature without it, one is refused" {
  play(() => {
    f = festival()
    is_announcing = each(true, false)
    for judge in f.judges()[..2] { adjudicate(judge, f.id, "Cadno Alaw | Brân") }
    if is_announcing { adjudicate(f.non, f.id, "Cadno Alaw | Brân") }
    f.disqualify("Cadno")
    other = if is_announcing {
      (copy f.secretary, Server.results.announce(f.id, Seen.of(f.count())))
    } else {
      rank_and_comment(f.non, f.id, "Alaw | Brân")
      (copy f.non, Server.desk.sign(f.id, Seen.of(work_of(f.non, f.id).ranking)))
    }

    (sian, _) = invited("sian", :secretary)
    both = [(sian, Server.objections.put_back(f.id, Seen.of(f.disqualified()[0]))), other]
    statuses = race(both)
    is_in = f.cy.send(Server.entries.mine(f.id)).exit is none
    expect statuses == if is_in { [200, 400] } else { [400, 200] }
  })
}

test "its poet and the seated judges are mailed once, with no pen name or ruling" {
  play(() => {
    f = festival()
    f.adjudicate("Cadno Alaw | Brân", "Cadno | Alaw Brân", "Cadno | Brân Alaw")
    f.disqualify("Cadno")
    wait(1m)
    (since, cadno) = (checkpoint(), copy f.disqualified()[0])
    put_back(f.secretary, f.id, cadno)
    expect put_back(f.secretary, f.id, cadno) fails e and e.message == not_disqualified
    wait(1m)
    expect ["ann", "bo", "admin"].all(name => mail_to(name, since).is_empty())
    for (name, screen) in [("cy", "entry"), ("mair", "desk"), ("huw", "desk"), ("non", "desk")] {
      [mail] = mail_to(name, since) else panic("each gets one")
      expect mail.contains("/competitions/{f.id}/{screen}")
      expect ["Cadno", "Published", "isqualif", "verturn", "put back", "fewer"].all(
        word => not mail.contains(word)
      )
    }

    later = checkpoint()
    announce(f.secretary, f.id)
    wait(1m)
    expect mail_to("cy", later).size == 1 and mail_to("cy", later) == mail_to("ann", later)
  })
}

test "a poem is put back once, even if the server crashes or its disk fails" {
  play(() => {
    f = festival()
    f.disqualify("Cadno")
    putting_back = Server.objections.put_back(f.id, Seen.of(f.disqualified()[0]))
    send_through_faults(f.secretary, putting_back)
    entry = f.cy.send(Server.entries.mine(f.id))
    expect entry.exit is none and entry.exit_reason is none
    expect objections_of(f.non, f.id) == ["Cadno overturned"]
  })
}

// ## Through the page

test "the Office lists a disqualified poem without its title or its words" with test_tabs {
  play(() => {
    f = festival()
    withdraw_for_good(f.bo, f.id)
    expect f.secretary.open_tab("/competitions/{f.id}/office").count(css(".disqualified")) == 0
    f.disqualify("Cadno")
    office = f.secretary.open_tab("/competitions/{f.id}/office")
    expect office.texts(css(".disqualified :is(h2, strong)")) == ["1 poem is disqualified", "Cadno"]
    expect ["Cerdd", "a'r trai", "Brân"].all(word => not office.received_text().contains(word))
  })
}

test "a secretary is asked before a poem is put back, and then everyone sees that it's in"
    with test_tabs {
  set_time_limit(2m)
  play(() => {
    f = festival()
    f.adjudicate("Cadno Alaw | Brân", "Cadno | Alaw Brân", "Cadno | Brân Alaw")
    f.disqualify("Cadno")
    desk = f.non.open_tab("/competitions/{f.id}/desk")
    entry = f.cy.open_tab("/competitions/{f.id}/entry")
    office = f.secretary.open_tab("/competitions/{f.id}/office")
    expect entry.is_visible("Published before.") and office.is_visible("The chair is withheld")
    office.click("Put back Cadno")
    expect office.has_text(css("dialog"), "since it went out has to place it again.")
    office.click("Cancel")
    expect f.disqualified().size == 1
    office.click("Put back Cadno")
    office.click("Put it back")
    expect office.is_visible("Cadno is back in the competition.")
    expect office.count(css(".disqualified")) == 0 and office.is_visible("The chair goes to Cadno")

    expect becomes_true(15s, () => piles(desk) == ["1 Cadno", "2 Brân 3 Alaw", ""])
    desk.click("Read Cadno")
    expect desk.count(css(".pile-out")) == 0 and not desk.is_visible("Object to this poem")
    expect desk.texts(css(".fate")) == ["Your objection: overturned"]
    expect desk.is_visible("A secretary upheld it, and that ruling was overturned.")
    expect becomes_true(15s, () => entry.is_visible("Your poem is in"))
    expect entry.is_visible("Withdraw") and not entry.is_visible("Published before.")

    office.click("Announce the result")
    office.click("Announce")
    expect cells(office).size == 3 and not office.screen().contains("isqualified")
  })
}

test "the Office says why a poem can't be put back yet" with test_tabs {
  play(() => {
    f = festival()
    f.disqualify("Cadno")
    adjudicate(f.huw, f.id, "Alaw | Brân")
    office = f.secretary.open_tab("/competitions/{f.id}/office")
    office.click("Put back Cadno")
    office.click("Put it back")
    expect office.screen().contains("to take back their signatures, and then put it back.")
    expect office.is_visible("Put back Cadno") and not office.screen().contains("is back")
  })
}

const never_sent = "Its poet won't be sent this."
const sent_if_back = "Its poet will be sent this if the poem is put back."

// What a judge's desk says will become of their comment on a poem.
fn note_under_comment(desk: BrowserTab, pen_name: Str) -> List<Text> {
  desk.click("Read {pen_name}")
  desk.texts(css("#reading .card .muted"))
}

test "a desk says that a comment will be sent if its poem is put back, until it can't be"
    with test_tabs {
  play(() => {
    f = festival()
    f.adjudicate("Alaw | Brân Cadno", "Alaw | Brân Cadno", "Alaw | Brân Cadno")
    withdraw_for_good(f.bo, f.id)
    f.disqualify("Cadno")
    desk = f.huw.open_tab("/competitions/{f.id}/desk")
    expect note_under_comment(desk, "Brân") == [never_sent]
    expect note_under_comment(desk, "Cadno") == [sent_if_back]

    announce(f.secretary, f.id)
    wait(15s)
    for pen_name in ["Brân", "Cadno"] { expect note_under_comment(desk, pen_name) == [never_sent] }
  })
}

test "a judge or a poet is told that a comment won't be sent only when nothing could send it"
    with test_tabs {
  set_time_limit(3m)
  play(() => {
    f = festival()
    f.adjudicate("Alaw | Brân Cadno", "Alaw | Brân Cadno", "Alaw | Brân Cadno")
    if each(true, false) { f.disqualify("Cadno") } else { withdraw_for_good(f.cy, f.id) }
    match each("signed", "unsigned", "signed without it", "announced") {
      "signed" => {}
      "announced" => announce(f.secretary, f.id)
      stage => {
        f.huw.send(Server.desk.take_back_signature(f.id))
        if stage != "unsigned" { adjudicate(f.huw, f.id, "Brân Alaw |") }
      }
    }

    to_judge = note_under_comment(f.huw.open_tab("/competitions/{f.id}/desk"), "Cadno")
    to_poet = f.cy.open_tab("/competitions/{f.id}/entry").screen()

    // Everyone then does all that they can to have it sent.
    if f.disqualified().first() is some(cadno) {
      f.huw.send(Server.desk.take_back_signature(f.id))
      put_back(f.secretary, f.id, cadno)
      adjudicate(f.huw, f.id, "Alaw | Brân Cadno")
      announce(f.secretary, f.id)
    }

    is_sent = not f.cy.send(Server.results.my_comments(f.id)).is_empty()
    expect to_judge == [if is_sent { sent_if_back } else { never_sent }]
    expect to_poet.contains("you'll get no comments")
      and to_poet.contains("puts it back") == is_sent
  })
}
