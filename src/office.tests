import test_tabs { css }
import server/scenarios { anonymous, becomes_true }
import ./account { joined, signed_in }
import ./cast { hand_over, open_competition, poem_by, race, seated, usual_terms }
import ./main { play }
import ./people { invited }
import ./entries

test "a secretary opens a competition, but not in the past" with scenarios, test_tabs {
  play(() => {
    tab = signed_in("admin").open_tab("/")
    tab.click("Open a competition")
    tab.type("Title", "Eisteddfod y Bont")
    tab.type("Theme", "Drysau")
    tab.type("Line limit", "60")
    tab.type("Entries close", "2027-02-01T12:00")
    tab.click("Open for entries")
    expect tab.is_visible("That time has already passed.")

    tab.type("Entries close", "2027-05-01T12:00")
    tab.click("Open for entries")
    tab.visit("/")
    expect tab.texts(css(".tile p")) == ["Up to 60 lines, by May 1, 2027 at 12:00 PM"]
    tab.click("Eisteddfod y Bont")
    expect tab.texts(css("h1")) == ["Drysau"] and tab.is_visible("Up to 60 lines")
  })
}

test "nobody else can open a competition or change its terms" with scenarios {
  play(() => {
    (id, ann) = (open_competition(signed_in("admin")), joined("ann"))
    change = Edit.of(usual_terms(), Terms { ..usual_terms(), line_limit: 9 })
    expect ann.send(Server.office.open(usual_terms())) fails e and e.kind is :forbidden
    expect ann.send(Server.office.set_terms(id, change)) fails e and e.kind is :forbidden
    expect anonymous().send(Server.office.set_terms(id, change)) fails e and e.kind is :signed_out
  })
}

test "one secretary's old form doesn't undo another's change" with scenarios {
  play(() => {
    (admin, terms) = (signed_in("admin"), usual_terms())
    id = open_competition(admin)
    _ = admin.send(Server.office.set_terms(id, Edit.of(terms, Terms { ..terms, line_limit: 9 })))
    late = Edit.of(terms, Terms { ..terms, theme: "Trai" })
    expect admin.send(Server.office.set_terms(id, late)) fails e and e.code == "changed_elsewhere"
    expect admin.send(Server.competitions.one(id)).terms == Terms { ..terms, line_limit: 9 }
  })
}

test "once the judges have the poems, the entries and the terms are fixed" with scenarios {
  play(() => {
    (admin, ann, terms) = (signed_in("admin"), joined("ann"), usual_terms())
    id = open_competition(admin)
    expect hand_over(admin, id) fails e and e.message == "There are no poems to hand over."
    ann.send(Server.entries.enter(id, poem_by("Alaw")))
    expect ann.send(Server.competitions.one(id)).entry_count is none
    expect ann.send(Server.office.hand_over(id, Seen.of(terms))) fails e and e.kind is :forbidden
    expect admin.send(Server.office.delete(id, Seen.of(terms))) fails e
      and e.message.starts_with("A poem has been entered")

    hand_over(admin, id)
    summary = ann.send(Server.competitions.one(id))
    expect summary.entry_count == 1 and summary.terms.closes <= Clock.now()
    expect ann.send(Server.entries.withdraw(id, Seen.of(poem_by("Alaw")))) fails e
      and e.message.starts_with("The judges now have your poem")
    expect admin.send(Server.office.set_terms(id, Edit.of(summary.terms, terms))) fails e
      and e.message == "The judges already have the poems."
  })
}

test "a poem that's sent as the entries are handed over is either judged or refused"
    with scenarios {
  play(() => {
    (admin, ann, bo) = (signed_in("admin"), joined("ann"), joined("bo"))
    id = open_competition(admin)
    ann.send(Server.entries.enter(id, poem_by("Alaw")))
    at_once = [
      (copy admin, Server.office.hand_over(id, Seen.of(usual_terms()))),
      (copy bo, Server.entries.enter(id, poem_by("Brân"))),
      (copy ann, Server.entries.withdraw(id, Seen.of(poem_by("Alaw")))),
    ]

    [handing, entering, withdrawing] = race(at_once) else panic("there are three")
    expect handing is 200 | 400 and entering is 200 | 403 and withdrawing is 200 | 403
    summary = admin.send(Server.competitions.one(id))
    expect summary.entry_count == [entering == 200, withdrawing != 200].count(is_in => is_in)
    expect (summary.phase is :judging) == (handing == 200)
    if handing == 200 {
      expect summary.entry_count != 0
    } else {
      expect entering == 200 and withdrawing == 200
    }
  })
}

test "a secretary asks a judge, sees them seated, and hands over early" with scenarios, test_tabs {
  play(() => {
    (admin, (mair, _)) = (signed_in("admin"), invited("Mair"))
    id = open_competition(admin)
    for name in ["ann", "bo"] {
      joined(name).send(Server.entries.enter(id, poem_by("Bardd {name}")))
    }

    tab = admin.open_tab("/competitions/{id}/office")
    tab.type("Second judge", "mai")
    tab.click("Mair (mair@example.com)")
    tab.click("Ask the second judge")
    expect tab.texts(css(".seat .status")) == ["Asked"] and tab.texts(css(".figure")) == ["2 poems"]
    expect anonymous().send(Server.competitions.one(id)).judges.is_empty()
    mair.send(Server.panel.take_seat(id))
    expect becomes_true(15s, () => tab.texts(css(".seat .status")) == ["Seated"])

    tab.click("Hand over to the judges")
    expect tab.has_text(css("dialog"), "Poets were told that they had until April 1, 2027")
    tab.click("Hand them over")
    tab.click("Overview")
    expect tab.is_visible("With the judges")
    expect tab.texts(css(".judges dd")) == ["To be named", "Mair", "To be named"]
    expect tab.is_visible("2 poems")
    tab.visit("/")
    expect tab.texts(css(".tile p")) == ["The judges are reading 2 poems."]
  })
}

test "a competition that nobody has entered can be deleted" with scenarios, test_tabs {
  play(() => {
    admin = signed_in("admin")
    id = open_competition(admin)
    _ = seated(admin, id, :senior, "Mair")
    tab = admin.open_tab("/competitions/{id}/office")
    tab.click("Delete")
    tab.click("Delete it")
    expect tab.is_visible("No competition has been opened yet.")
  })
}

test "a secretary extends the closing time, and a member isn't offered the form"
    with scenarios, test_tabs {
  play(() => {
    admin = signed_in("admin")
    id = open_competition(admin)
    tab = admin.open_tab("/competitions/{id}/office")
    tab.click("Change the terms")
    tab.type("Entries close", "2027-04-15T17:00")
    tab.click("Save the terms")
    expect tab.screen().contains("Entries close on April 15, 2027")
    expect not joined("ann").open_tab("/competitions/{id}/terms").is_visible("Save the terms")
  })
}
