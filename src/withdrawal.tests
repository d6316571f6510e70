// A poet withdraws their poem: while entries are open, once they've closed, or after the hand-over.
import calls { Edit, Seen }
import test_tabs { BrowserTab, css, role }
import server/scenarios { TestClient, becomes_true, checkpoint, wait }
import ../share/withdrawing { closed_warning, needs_warning }
import ./account { joined, signed_in }
import ./cast {
  Festival, adjudicate, announce, draw_line, festival, hand_over, list_of, object, open_competition,
  open_festival, place, poem_by, poem_id_of, race, rank_and_comment, rows_of, seated, sign,
  usual_terms, withdraw_for_good, work_of,
}
import ./competitions { Terms }
import ./desk { piles }
import ./entries
import ./main { play }
import ./notices { mail_to }
import ./office
import ./panel
import ./people { id_of }
import ./results { cells }

with scenarios

fn move_closing_time(f: Festival, closes: Moment) {
  terms = f.secretary.send(Server.competitions.one(f.id)).terms
  _ = f.secretary.send(Server.office.set_terms(f.id, Edit.of(terms, Terms { ..terms, closes })))
}

// ## Until the hand-over, when the poem is deleted

test "a poet has one poem in a competition, and may enter again after withdrawing it" {
  play(() => {
    (id, ann) = (open_competition(signed_in("admin")), joined("ann"))
    ann.send(Server.entries.enter(id, poem_by("Alaw")))
    expect ann.send(Server.entries.enter(id, poem_by("Eos"))) fails e
      and e.message.starts_with("You've already entered")
    expect ann.send(Server.entries.withdraw(id, Seen.of(poem_by("Eos")))) fails e
      and e.code == "changed_elsewhere"
    ann.send(Server.entries.withdraw(id, Seen.of(poem_by("Alaw"))))
    ann.send(Server.entries.enter(id, poem_by("Eos")))
    expect ann.send(Server.entries.mine(id)).poem == poem_by("Eos")
  })
}

test "a poem is withdrawn after the closing time, and the judges never see it" {
  play(() => {
    f = open_festival()
    poem = poem_by("Brân")
    move_closing_time(f, Clock.now() + 1h)
    wait(1h)
    closed = "Entries have closed."
    expect f.bo.send(Server.entries.revise(f.id, Edit.of(poem, poem))) fails e
      and e.message == closed
    expect f.bo.send(Server.entries.withdraw(f.id, Seen.of(poem))) fails e
      and e.code == needs_warning
    f.bo.send(Server.entries.withdraw(f.id, Seen.of(poem), is_warned: true))
    expect f.bo.send(Server.entries.enter(f.id, poem)) fails e and e.message == closed

    hand_over(f.secretary, f.id)
    expect work_of(f.mair, f.id).poems.map(it => it.pen_name) == ["Alaw", "Cadno"]
    expect f.bo.send(Server.competitions.one(f.id)).entry_count == 2
  })
}

test "once the closing time is moved later, a poet enters again, and another needs no warning" {
  play(() => {
    f = open_festival()
    move_closing_time(f, Clock.now() + 1h)
    wait(1h)
    expect f.bo.send(Server.entries.mine(f.id)).withdrawal_warning == closed_warning
    f.bo.send(Server.entries.withdraw(f.id, Seen.of(poem_by("Brân")), is_warned: true))
    move_closing_time(f, Clock.now() + 1h)
    f.bo.send(Server.entries.enter(f.id, poem_by("Brân")))
    expect f.secretary.send(Server.competitions.one(f.id)).entry_count == 3
    expect f.ann.send(Server.entries.mine(f.id)).withdrawal_warning is none
    f.ann.send(Server.entries.withdraw(f.id, Seen.of(poem_by("Alaw"))))
    expect f.ann.send(Server.entries.mine(f.id)).poem is none
  })
}

test "before the hand-over, a poem is deleted and not put out" {
  play(() => {
    f = open_festival()
    expect withdraw_for_good(f.ann, f.id) fails e
      and e.message == "The poems haven't been handed over yet."
  })
}

// ## After the hand-over, when the poem goes out

test "a withdrawal changes the count, and its poet gets no comments and no mail" {
  play(() => {
    f = festival()
    f.adjudicate("Alaw Cadno Brân |", "Brân Alaw | Cadno", "Brân Alaw | Cadno")
    seen = f.count()
    expect rows_of(seen) == ["Alaw 1* 2* 2* = 5", "Brân 3* 1* 1* = 5", "Cadno 2* 3 3 = 8"]
    expect seen[0].verdict is :chaired
    wait(1m)
    since = checkpoint()
    withdraw_for_good(f.cy, f.id)
    expect f.secretary.send(Server.results.announce(f.id, Seen.of(seen))) fails e
      and e.code == "changed_elsewhere"
    expect rows_of(f.count()) == ["Brân 2* 1* 1* = 4", "Alaw 1* 2* 2* = 5"]

    announce(f.secretary, f.id)
    shown = f.outcome()
    expect shown.chaired?.name == "Bo Evans" and shown.standings == f.count()
    expect (shown.disqualified_count, shown.withdrawn_count) == (0, 1)
    expect f.ann.send(Server.competitions.one(f.id)).entry_count == 3
    expect f.poets().map(it => it.send(Server.results.my_comments(f.id)).size) == [3, 3, 0]
    wait(1m)
    expect ["ann", "bo", "cy"].map(name => mail_to(name, since).size) == [1, 1, 0]
  })
}

test "a judge signs without a poem that's out, and so does one who comes later" {
  play(() => {
    f = festival()
    cadno = poem_id_of(f.huw, f.id, "Cadno")
    rank_and_comment(f.huw, f.id, "Alaw | Brân")
    place(f.huw, f.id, "Cadno", :worthy)
    expect sign(f.huw, f.id) fails e and e.message.starts_with("Rank every poem and comment")
    on_old_screen = work_of(f.huw, f.id).ranking

    withdraw_for_good(f.cy, f.id)
    expect list_of(f.huw, f.id) == "Alaw | Brân"
    expect work_of(f.huw, f.id).out.map(it => (it.pen_name, it.exit))
      == [("Cadno", some(:withdrawn))]
    is_out = "That poem is out of the competition."
    expect place(f.huw, f.id, "Cadno", :unworthy) fails e and e.message == is_out
    expect f.huw.send(Server.desk.set_comment(f.id, cadno, Edit.of("", "Da."))) fails e
      and e.message == is_out
    expect object(f.huw, f.id, "Cadno") fails e and e.message == is_out
    expect draw_line(f.huw, f.id, "Cadno") fails e and e.message == "That poem isn't in your list."
    expect f.huw.send(Server.desk.sign(f.id, Seen.of(on_old_screen))) fails e
      and e.code == "changed_elsewhere"
    sign(f.huw, f.id)

    f.release(:third)
    efa = seated(f.secretary, f.id, :third, "Efa")
    expect adjudicate(efa, f.id, "Alaw |") fails e and e.message.starts_with("Rank every poem")
    adjudicate(efa, f.id, "Alaw | Brân")
  })
}

test "a poet withdraws for good only their own poem, once, and before the announcement" {
  play(() => {
    f = festival()
    expect f.mair.send(Server.entries.withdraw_late(f.id, Seen.of(poem_by("Alaw")))) fails e
      and e.kind is :not_found
    expect f.bo.send(Server.entries.withdraw_late(f.id, Seen.of(poem_by("Alaw")))) fails e
      and e.code == "changed_elsewhere"
    withdraw_for_good(f.cy, f.id)
    expect withdraw_for_good(f.cy, f.id) fails e and e.message == "Your poem is already out."
    expect f.cy.send(Server.entries.withdraw(f.id, Seen.of(poem_by("Cadno")))) fails e
      and e.kind is :forbidden
    expect f.cy.send(Server.entries.mine(f.id)).poem == poem_by("Cadno")

    f.adjudicate("Alaw | Brân", "Alaw | Brân", "Alaw | Brân")
    announce(f.secretary, f.id)
    announced = "The result has already been announced."
    expect withdraw_for_good(f.ann, f.id) fails e and e.message == announced
    expect object(f.mair, f.id, "Alaw") fails e and e.message == announced
  })
}

test "the seated judges are mailed, without the pen name, and one who's only asked isn't" {
  play(() => {
    f = festival()
    f.release(:third)
    f.secretary.send(Server.panel.ask(f.id, :third, id_of(f.secretary, "non")))
    wait(1m)
    since = checkpoint()
    withdraw_for_good(f.cy, f.id)
    wait(1m)
    [mail] = mail_to("mair", since) else panic("she gets one")
    expect mail.contains("/competitions/{f.id}/desk") and not mail.contains("Cadno")
    expect mail_to("huw", since) == [mail]
    expect ["non", "admin", "ann", "cy"].all(name => mail_to(name, since).is_empty())
  })
}

test "of an announcement and the winner's withdrawal at that moment, one is refused" {
  play(() => {
    f = festival()
    f.adjudicate("Alaw | Brân Cadno", "Alaw | Brân Cadno", "Alaw | Brân Cadno")
    statuses = race([
      (copy f.secretary, Server.results.announce(f.id, Seen.of(f.count()))),
      (copy f.ann, Server.entries.withdraw_late(f.id, Seen.of(poem_by("Alaw")))),
    ])
    is_out = f.ann.send(Server.entries.mine(f.id)).exit is not none
    phase = f.secretary.send(Server.competitions.one(f.id)).phase
    expect if is_out {
      statuses == [400, 200] and phase is :judging
    } else {
      statuses == [200, 400] and phase == :chaired("Ann Jones")
    }
  })
}

// ## Through the page

test "a poet who withdraws after the closing time is warned, even on a screen from before it"
    with test_tabs {
  play(() => {
    terms = Terms { ..usual_terms(), closes: Clock.now() + 10m }
    (id, ann) = (signed_in("admin").send(Server.office.open(terms)), joined("ann"))
    ann.send(Server.entries.enter(id, poem_by("Alaw")))
    tab = ann.open_tab("/competitions/{id}/entry")
    wait(11m)
    if each(false, true) {
      tab.reload()
      expect not tab.is_visible("Revise")
    }

    tab.click("Withdraw")
    expect tab.has_text(css("dialog"), "Entries have closed, so you can't enter again.")
    tab.click("Withdraw it")
    expect ann.send(Server.entries.mine(id)).poem is none
  })
}

const promise = "It will be deleted. You can enter again until entries close."
const too_late = "It will be deleted. Entries have closed, so you can't enter again."

// Bo has entered as Brân, and has his poem's screen open. Entries close in two minutes.
fn near_closing_time() -> (Text, TestClient, BrowserTab) {
  (admin, bo) = (signed_in("admin"), joined("bo"))
  id = admin.send(Server.office.open(Terms { ..usual_terms(), closes: Clock.now() + 2m }))
  bo.send(Server.entries.enter(id, poem_by("Brân")))
  (id, copy bo, bo.open_tab("/competitions/{id}/entry"))
}

test "a poet who was told that they could enter again is asked afresh after the closing time"
    with test_tabs {
  play(() => {
    (id, bo, tab) = near_closing_time()
    wait(1m)
    tab.click("Withdraw")
    expect tab.has_text(css("dialog"), promise)

    // The page sends a slow call again, so he confirms too late for that to arrive in time.
    is_slow_to_arrive = each(false, true)
    wait(if is_slow_to_arrive { 58s } else { 2m })
    if is_slow_to_arrive { tab.set_network(:late_request(each(5s, 62s))) }
    tab.click("Withdraw it")
    wait(3m)
    expect bo.send(Server.entries.mine(id)).poem == poem_by("Brân")
    expect tab.has_text(css("dialog"), too_late)

    is_sure = each(true, false)
    tab.click(if is_sure { "Withdraw it" } else { "Cancel" })
    expect (bo.send(Server.entries.mine(id)).poem is none) == is_sure
    expect tab.is_visible("Your poem has been withdrawn.") == is_sure
  })
}

test "a poet who withdraws in time is asked once, and enters again" with test_tabs {
  play(() => {
    (id, bo, tab) = near_closing_time()
    tab.click("Withdraw")
    tab.click("Withdraw it")
    expect tab.count(css("dialog")) == 0 and tab.is_visible("Enter this poem")
    bo.send(Server.entries.enter(id, poem_by("Brân")))
  })
}

test "a poet who has been made a secretary isn't promised that they can enter again"
    with test_tabs {
  play(() => {
    (id, bo, tab) = near_closing_time()
    (admin, is_already_asked) = (signed_in("admin"), each(false, true))
    if is_already_asked { tab.click("Withdraw") }
    admin.send(Server.people.set_role(id_of(admin, "bo"), :secretary))
    wait(15s)
    tab.click(if is_already_asked { "Withdraw it" } else { "Withdraw" })
    expect tab.has_text(css("dialog"), "You're now a secretary, so you can't enter again.")
    expect bo.send(Server.entries.mine(id)).poem == poem_by("Brân")
    tab.click("Withdraw it")
    expect bo.send(Server.entries.mine(id)).poem is none
  })
}

test "a poet who was told that they could enter again is asked afresh after the hand-over"
    with test_tabs {
  play(() => {
    f = open_festival()
    tab = f.ann.open_tab("/competitions/{f.id}/entry")
    tab.click("Withdraw")
    hand_over(f.secretary, f.id)
    tab.click("Withdraw it")
    expect tab.screen().contains("You can still withdraw it for good.")
    expect f.ann.send(Server.entries.mine(f.id)).exit is none
    wait(15s)
    tab.click("Withdraw")
    expect tab.has_text(css("dialog"), "It will be out for good")
  })
}

test "a poet is asked before they withdraw, and then isn't offered any comments" with test_tabs {
  play(() => {
    f = festival()
    f.adjudicate("Alaw Cadno Brân |", "Brân Alaw | Cadno", "Brân Alaw | Cadno")
    tab = f.cy.open_tab("/competitions/{f.id}/entry")
    tab.click("Withdraw")
    expect tab.has_text(css("dialog"), "It will be out for good")
    tab.click("Cancel")
    expect f.count().size == 3
    tab.click("Withdraw")
    tab.click("Withdraw it")
    expect tab.is_visible("Your poem was withdrawn") and not tab.is_visible("Withdraw")
    expect tab.texts(css(".sheet h2")) == ["Cerdd Cadno"]

    announce(f.secretary, f.id)
    tab.visit("/competitions/{f.id}")
    expect tab.texts(css(".exits")) == ["1 poem was withdrawn."]
    expect cells(tab) == [
      "Brân | worthy, 2 | worthy, 1 | worthy, 1 | 4 | Wins the chair",
      "Alaw | worthy, 1 | worthy, 2 | worthy, 2 | 5 | Worthy",
    ]

    expect tab.is_visible("3 poems") and not tab.screen().contains("The judges have written")
  })
}

test "a desk lists a withdrawn poem apart, and an unsaved comment on it stops no signature"
    with test_tabs {
  play(() => {
    f = festival()
    rank_and_comment(f.huw, f.id, "Alaw | Brân")
    place(f.huw, f.id, "Cadno", :worthy)
    tab = f.huw.open_tab("/competitions/{f.id}/desk")
    tab.click("Read Cadno")
    tab.type("Your comment to Cadno", "Half a thought")
    expect tab.is_disabled("Sign my adjudication")

    withdraw_for_good(f.cy, f.id)
    expect becomes_true(15s, () => piles(tab) == ["1 Alaw", "2 Brân", ""])
    expect tab.texts(css(".pile-out :is(strong, .badge)")) == ["Cadno", "Withdrawn"]
    expect tab.is_visible("Ranked 2 of 2") and tab.is_visible("Commented 2 of 2")
    expect tab.is_visible("This poem was withdrawn, so it's out of your list.")
    expect ["Move Cadno", "Worthy", "Save comment"].all(name => tab.count(role(:button, name)) == 0)
    tab.click("Next poem")
    expect tab.texts(css(".sheet h2")) == ["Cerdd Alaw"]
    tab.click("Sign my adjudication")
    expect tab.has_text(css("dialog"), "You put Alaw first, and find 1 of 2 worthy of the chair.")
    tab.click("Sign")

    // The list changed while it was on the screen, so the page has him look at it once more.
    expect tab.screen().contains("changed") and not work_of(f.huw, f.id).is_signed
    tab.click("Sign my adjudication")
    tab.click("Sign")
    expect work_of(f.huw, f.id).is_signed
  })
}
