import test_tabs { css }
import server/scenarios { anonymous }
import ./account { joined, signed_in }
import ./cast { open_competition, usual_terms }
import ./main { play }

test "a secretary opens a competition, but not in the past" with scenarios, test_tabs {
  play(() => {
    tab = signed_in("admin").open_tab("/")
    tab.click("Open a competition")
    tab.type("Title", "Eisteddfod y Bont")
    tab.type("Theme", "Drysau")
    tab.type("Line limit", "60")
    tab.type("Entries close", "2027-02-01T12:00")
    tab.click("Open for entries")
    expect tab.is_visible("That time has already passed.")

    tab.type("Entries close", "2027-05-01T12:00")
    tab.click("Open for entries")
    tab.visit("/")
    expect tab.texts(css(".tile p")) == ["Up to 60 lines, by May 1, 2027"]
    tab.click("Eisteddfod y Bont")
    expect tab.texts(css("h1")) == ["Drysau"] and tab.is_visible("Up to 60 lines")
  })
}

test "nobody else can open a competition or change its terms" with scenarios {
  play(() => {
    (id, ann) = (open_competition(signed_in("admin")), joined("ann"))
    change = Edit.of(usual_terms(), Terms { ..usual_terms(), line_limit: 9 })
    expect ann.send(Server.office.open(usual_terms())) fails e and e.kind is :forbidden
    expect ann.send(Server.office.set_terms(id, change)) fails e and e.kind is :forbidden
    expect anonymous().send(Server.office.set_terms(id, change)) fails e and e.kind is :signed_out
  })
}

test "one secretary's old form doesn't undo another's change" with scenarios {
  play(() => {
    (admin, terms) = (signed_in("admin"), usual_terms())
    id = open_competition(admin)
    _ = admin.send(Server.office.set_terms(id, Edit.of(terms, Terms { ..terms, line_limit: 9 })))
    late = Edit.of(terms, Terms { ..terms, theme: "Trai" })
    expect admin.send(Server.office.set_terms(id, late)) fails e and e.code == "changed_elsewhere"
    expect admin.send(Server.competitions.one(id)).terms == Terms { ..terms, line_limit: 9 }
  })
}
