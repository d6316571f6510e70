import calls { Edit }
import test_tabs { css, open_blank_tab, open_tab }
import time
import server/scenarios
import ./account { join_by_form, signed_in }
import ./cast { usual_terms }
import ./main { play }
import ./office

test "a visitor is told that there's no competition yet, and can join" with scenarios, test_tabs {
  play(() => {
    tab = open_tab("/")
    expect tab.is_visible("No competition has been opened yet.")
    tab.click("Sign in")
    join_by_form(tab, "ann")
    expect tab.address() == "/" and tab.is_visible("Sign out")
    open_tab("/").click("Sign out")
    expect tab.is_visible("Sign in") and not tab.is_visible("Sign out")
  })
}

test "the list and the form for entering give the closing time as the Overview does"
    with scenarios, test_tabs {
  play(() => {
    (zone, offset) = each(("Europe/London", "Z"), ("America/Argentina/Buenos_Aires", "-03:00"))
    (admin, tab) = (signed_in("admin"), open_blank_tab())
    tab.set_time_zone(zone)
    tab.visit("/sign-in")
    join_by_form(tab, "ann")
    var terms = usual_terms()
    id = admin.send(Server.office.open(terms))
    for (hour, written) in [("00:00", "12:00"), ("17:30", "5:30")] {
      closes = time.parse("2027-03-05T{hour}:00{offset}") else panic("that's a time")
      terms = admin.send(Server.office.set_terms(id, Edit.of(terms, Terms { ..terms, closes })))
      tab.visit("/competitions/{id}")
      on_overview = copy tab.texts(css(".facts dd"))[1]
      expect on_overview.starts_with("March 5, 2027 at {written}")
      tab.visit("/")
      expect tab.texts(css(".tile p")) == ["Up to 4 lines, by {on_overview}"]
      tab.visit("/competitions/{id}/entry")
      expect tab.has_text(css("form"), "Entries close on {on_overview}.")
    }
  })
}
