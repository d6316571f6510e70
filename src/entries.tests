import tasks
import test_tabs { css, open_tab }
import server/saved_state
import server/scenarios { anonymous, kill, start, wait }
import ./account { join_by_form, joined, signed_in }
import ./cast { open_competition, open_festival, poem_by, usual_terms }
import ./competitions { Terms }
import ./main { play }
import ./people { invited }
import ./office

with scenarios

test "nobody else sees or changes a poem" {
  play(() => {
    (id, ann, bo) = (open_competition(signed_in("admin")), joined("ann"), joined("bo"))
    ann.send(Server.entries.enter(id, poem_by("Alaw")))
    expect bo.send(Server.entries.mine(id)).poem is none
    expect bo.send(Server.entries.withdraw(id, Seen.of(poem_by("Alaw")))) fails e
      and e.kind is :not_found
    expect anonymous().send(Server.entries.mine(id)) fails e and e.kind is :signed_out
  })
}

test "a pen name isn't the poet's own name, or one from any competition" {
  play(() => {
    (admin, ann) = (signed_in("admin"), joined("ann"))
    (first, second) = (open_competition(admin), open_competition(admin))
    expect ann.send(Server.entries.enter(first, poem_by(" ANN"))) fails e
      and e.message.starts_with("That's your own name")
    ann.send(Server.entries.enter(first, poem_by("Gŵr y Llan")))
    expect ann.send(Server.entries.enter(second, poem_by("GŴR Y LLAN "))) fails e
      and e.message.starts_with("That pen name has been used")
  })
}

test "nor can it pass for one of those by a difference that doesn't show" {
  play(() => {
    (id, ann, bo) = (open_competition(signed_in("admin")), joined("ann"), joined("bo"))
    ann.send(Server.entries.enter(id, poem_by("Gŵr y Llan")))
    expect bo.send(Server.entries.enter(id, poem_by("Gŵr\u{200b} y  Llan"))) fails e
      and e.message.starts_with("That pen name has been used")
    expect bo.send(Server.entries.enter(id, poem_by("b\u{ad}o"))) fails e
      and e.message.starts_with("That's your own name")
    expect bo.send(Server.entries.enter(id, poem_by("\u{200b}"))) fails e
      and e.message == "Enter a pen name."
    bo.send(Server.entries.enter(id, poem_by("Gwr y Llan")))
  })
}

test "nor by being written backward, or by a symbol that's drawn as nothing" {
  play(() => {
    (id, ann, bo) = (open_competition(signed_in("admin")), joined("ann"), joined("bo"))
    ann.send(Server.entries.enter(id, poem_by("Alaw")))
    disguised = poem_by(each("\u{202e}walA", "Alaw\u{2800}", "Alaw\u{fffc}"))
    expect bo.send(Server.entries.enter(id, disguised)) fails e
      and e.message.starts_with("That pen name has a hidden character")
  })
}

test "a stanza break that has a zero-width space in it isn't a line" {
  play(() => {
    poem = Poem { ..poem_by("Alaw"), verse: "un\ndau\n\u{200b}\ntri\npedwar" }
    joined("ann").send(Server.entries.enter(open_competition(signed_in("admin")), poem))
  })
}

test "a poem that's only a zero-width space isn't entered" {
  play(() => {
    (id, poem) =
      (open_competition(signed_in("admin")), Poem { ..poem_by("Alaw"), verse: "\u{200b}" })
    expect joined("ann").send(Server.entries.enter(id, poem)) fails e
      and e.message == "Enter a poem."
  })
}

test "of several poets who want one pen name at the same moment, one gets it" {
  play(() => {
    simulate(only: [], () => {
      (id, poets) = (open_competition(signed_in("admin")), ["ann", "bo", "cy"].map(joined))
      entering = Server.entries.enter(id, poem_by("Alaw"))
      replies = tasks.map_index(poets.size, i => poets[i].post_call(entering))
      expect replies.count(reply => reply.status() == 200) == 1
      expect replies.count(reply => reply.contains("That pen name has been used")) == 2
    })
  })
}

test "nothing is entered or revised after the closing time, unless that's moved" {
  play(() => {
    (admin, ann, bo) = (signed_in("admin"), joined("ann"), joined("bo"))
    terms = Terms { ..usual_terms(), closes: Clock.now() + 1h }
    (id, poem) = (admin.send(Server.office.open(terms)), poem_by("Alaw"))
    ann.send(Server.entries.enter(id, poem))
    wait(1h)
    closed = "Entries have closed."
    expect bo.send(Server.entries.enter(id, poem_by("Eos"))) fails e and e.message == closed
    expect ann.send(Server.entries.revise(id, Edit.of(poem, poem_by("Eos")))) fails e
      and e.message == closed

    saved = admin.send(Server.competitions.one(id)).terms
    _ = admin.send(Server.office.set_terms(id, Edit.of(saved, usual_terms())))
    bo.send(Server.entries.enter(id, poem_by("Eos")))
  })
}

test "the theme is fixed once a poem is in" {
  play(() => {
    (admin, terms) = (signed_in("admin"), usual_terms())
    id = open_competition(admin)
    joined("ann").send(Server.entries.enter(id, poem_by("Alaw")))
    expect admin.send(Server.office.set_terms(id, Edit.of(terms, Terms {
      ..terms,
      theme: "Trai",
    }))) fails e and e.message.starts_with("Poems have been entered")
  })
}

test "a secretary can't enter, and a poet who becomes one can't run that competition" {
  play(() => {
    (admin, (ann, ann_id)) = (signed_in("admin"), invited("ann"))
    id = open_competition(admin)
    expect admin.send(Server.entries.enter(id, poem_by("Eos"))) fails e
      and e.message == "A secretary can't enter."
    ann.send(Server.entries.enter(id, poem_by("Alaw")))
    admin.send(Server.people.set_role(ann_id, :secretary))
    expect ann.send(Server.office.set_terms(id, Edit.of(usual_terms(), usual_terms()))) fails e
      and e.message.starts_with("You're taking part")
  })
}

test "an entry that's sent again after the server is killed is accepted once" {
  play(() => {
    (id, ann) = (open_competition(signed_in("admin")), joined("ann"))
    same_call = ann.with_header("idempotency-key", "k1")
    same_call.send(Server.entries.enter(id, poem_by("Alaw")))
    kill()
    start([])
    same_call.send(Server.entries.enter(id, poem_by("Alaw")))
    expect ann.send(Server.entries.mine(id)).poem == poem_by("Alaw")
  })
}

test "poems' ids don't show the order in which they came" {
  var tx = saved_state.fake_tx("ann", Moment.epoch()), ids = List<Text>()
  for _ in 0..20 { ids.push(new_poem_id(edit tx)) }
  expect ids != ids.sorted() and Set.of(ids).size == 20
}

// ## Through the page

test "a visitor joins, enters a poem, revises it and withdraws it" with test_tabs {
  play(() => {
    tab = open_tab("/competitions/{open_competition(signed_in("admin"))}")
    tab.click("Enter a poem")
    join_by_form(tab, "ann")
    tab.type("Pen name", "Alaw")
    tab.type("Title", "Trai")
    tab.type("Poem", "un\ndau\n\ntri\npedwar\npump")
    expect tab.texts(css("output")) == ["5 of 4 lines"]
    tab.click("Enter this poem")
    expect tab.is_visible("Your poem has 5 lines, and the limit is 4.")

    tab.type("Poem", "un\ndau\n\ntri\npedwar")
    tab.click("Enter this poem")
    expect tab.is_visible("Your poem is in") and tab.texts(css(".pen-name")) == ["Alaw"]

    tab.click("Revise")
    tab.type("Title", "Penllanw")
    tab.click("Save the revision")
    expect tab.is_visible("Your poem is in") and tab.texts(css(".sheet h2")) == ["Penllanw"]

    tab.click("Withdraw")
    tab.click("Withdraw it")
    expect tab.value("Poem") == ""
  })
}

test "a revision that's canceled is forgotten" with test_tabs {
  play(() => {
    f = open_festival()
    tab = f.ann.open_tab("/competitions/{f.id}/entry")
    tab.click("Revise")
    tab.type("Title", "Penllanw")
    tab.click("Cancel")
    expect tab.texts(css(".sheet h2")) == ["Cerdd Alaw"] and not tab.screen().contains("Penllanw")
    tab.click("Revise")
    expect tab.value("Title") == "Cerdd Alaw"
  })
}

// Some word processors end a line of verse with U+2028, and it survives being pasted.
test "a poem whose lines end in line separators keeps its lines, and is held to the limit"
    with test_tabs {
  play(() => {
    tab = joined("ann").open_tab("/competitions/{open_competition(signed_in("admin"))}/entry")
    tab.type("Pen name", "Alaw")
    tab.type("Title", "Trai")
    tab.type("Poem", "un\u{2028}dau\u{2028}tri\u{2028}pedwar\u{2028}pump")
    tab.click("Enter this poem")
    expect tab.is_visible("Your poem has 5 lines, and the limit is 4.")

    tab.type("Poem", "un\u{2028}dau")
    tab.click("Enter this poem")
    expect tab.is_visible("Your poem is in") and tab.texts(css(".verse p")) == ["un", "dau"]
  })
}

test "a half-written poem survives a reload, and a lost reply doesn't refuse it" with test_tabs {
  play(() => {
    tab = joined("ann").open_tab("/competitions/{open_competition(signed_in("admin"))}/entry")
    tab.type("Poem", "Daw'r llanw")
    tab.reload()
    expect tab.value("Poem") == "Daw'r llanw"
    tab.type("Pen name", "Alaw")
    tab.type("Title", "Trai")
    tab.set_network(:lost_reply(1))
    tab.click("Enter this poem")
    wait(45s)
    expect tab.is_visible("Your poem is in") and not tab.screen().contains("already entered")
  })
}

test "a poet who is still writing at the closing time is told, and can copy their poem"
    with test_tabs {
  play(() => {
    terms = Terms { ..usual_terms(), closes: Clock.now() + 10m }
    id = signed_in("admin").send(Server.office.open(terms))
    tab = joined("ann").open_tab("/competitions/{id}/entry")
    tab.type("Poem", "Daw'r llanw")
    wait(11m)
    tab.reload()
    expect tab.is_visible("Entries have closed.") and tab.screen().contains("Daw'r llanw")
  })
}
