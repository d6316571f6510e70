import calls { Seen }
import test_tabs { css, open_tab }
import server/scenarios { becomes_true, checkpoint, kill, start, wait }
import ./cast {
  announce, dismiss, draw_line, festival, object, objections_of, open_competition, poem_by,
  poem_id_of, race, rows_of, send_through_faults, sign, uphold, withdraw_for_good, work_of,
}
import ./competitions
import ./desk { piles }
import ./entries
import ./main { play }
import ./notices { mail_to }
import ./panel
import ./people { id_of, invited }
import ./results { cells }

with scenarios

test "an objection holds up the count until it's dismissed, and each judge has one for a poem" {
  play(() => {
    f = festival()
    f.adjudicate("Brân Alaw | Cadno", "Brân | Alaw Cadno", "Alaw Brân | Cadno")
    (seen, mairs_desk) = (f.count(), work_of(f.mair, f.id))
    expect object(f.huw, f.id, "Brân", "  ") fails e and e.field == "reason"
    object(f.huw, f.id, "Brân", "I've read it before.")
    expect objections_of(f.huw, f.id) == ["Brân waiting"] and work_of(f.huw, f.id).is_signed
    expect work_of(f.mair, f.id) == mairs_desk
    expect f.waiting().map(it => (it.judge, it.reason, it.poem))
      == [("Huw", "I've read it before.", poem_by("Brân"))]
    expect f.secretary.send(Server.results.preview(f.id)) is none
    expect f.secretary.send(Server.results.announce(f.id, Seen.of(seen))) fails e
      and e.message.starts_with("Every objection has to be ruled on")

    huws = f.objection("Huw", "Brân")
    dismiss(f.secretary, f.id, huws)
    expect f.waiting().is_empty() and objections_of(f.huw, f.id) == ["Brân dismissed"]
    expect dismiss(f.secretary, f.id, huws) fails e and e.message.contains("isn't waiting")
    expect object(f.huw, f.id, "Brân") fails e and e.message.starts_with("You've already objected")

    object(f.mair, f.id, "Brân")
    dismiss(f.secretary, f.id, f.objection("Mair", "Brân"))
    expect f.count() == seen and rows_of(seen)[0] == "Brân 1* 1* 2* = 4"
  })
}

test "only a seated judge objects, and only a secretary sees an objection or rules on it" {
  play(() => {
    f = festival()
    object(f.huw, f.id, "Brân")
    huws = f.objection("Huw", "Brân")
    for other in [copy f.secretary, copy f.ann] {
      expect other.send(Server.objections.object(f.id, huws.poem_id, "No.")) fails e
        and e.kind is :forbidden
    }

    expect f.mair.send(Server.objections.object(f.id, "made-up", "No.")) fails e
      and e.kind is :not_found
    for other in f.judges() + f.poets() {
      expect other.send(Server.objections.waiting(f.id)) fails e and e.kind is :forbidden
      expect dismiss(other, f.id, huws) fails e and e.kind is :forbidden
      expect uphold(other, f.id, huws) fails e and e.kind is :forbidden
    }
  })
}

test "an objection lapses when its poem is withdrawn, and the others still wait" {
  play(() => {
    f = festival()
    for judge in f.judges() { object(judge, f.id, "Cadno") }
    object(f.mair, f.id, "Alaw")
    dismiss(f.secretary, f.id, f.objection("Non", "Cadno"))
    withdraw_for_good(f.cy, f.id)
    expect f.judges().map(judge => objections_of(judge, f.id).join(", "))
      == ["Alaw waiting, Cadno lapsed", "Cadno lapsed", "Cadno dismissed"]
    expect f.waiting().map(it => it.poem.pen_name) == ["Alaw"]
  })
}

test "an objection that lapsed with its judge's release doesn't come back with them" {
  play(() => {
    f = festival()
    for judge in [copy f.huw, copy f.non] { object(judge, f.id, "Alaw") }
    f.release(:third)
    f.secretary.send(Server.panel.ask(f.id, :third, id_of(f.secretary, "non")))
    bran = poem_id_of(f.huw, f.id, "Brân")
    expect f.non.send(Server.objections.object(f.id, bran, "No.")) fails e and e.kind is :forbidden
    f.non.send(Server.panel.take_seat(f.id))
    expect objections_of(f.non, f.id) == ["Alaw lapsed"]
      and f.waiting().map(it => it.judge) == ["Huw"]
    expect object(f.non, f.id, "Alaw") fails e and e.message.starts_with("You've already objected")
  })
}

test "a secretary whose poem is out still takes part, and hears nothing of an objection" {
  play(() => {
    f = festival()
    ann_id = id_of(f.secretary, "ann")
    _ = invited("sian", :secretary)
    for name in ["cy", "mair"] {
      f.secretary.send(Server.people.set_role(id_of(f.secretary, name), :secretary))
    }

    withdraw_for_good(f.cy, f.id)
    f.adjudicate("Alaw | Brân", "Alaw | Brân", "Alaw | Brân")
    seen = f.count()
    wait(1m)
    since = checkpoint()
    object(f.huw, f.id, "Alaw", "It's copied.")
    wait(1m)
    [mail] = mail_to("admin", since) else panic("they get one")
    expect mail.contains("/competitions/{f.id}/office") and mail_to("sian", since) == [mail]
    expect ["Alaw", "Huw", "copied"].all(word => not mail.contains(word))
    expect ["cy", "mair", "huw", "non", "ann"].all(name => mail_to(name, since).is_empty())

    (huws, barred) = (f.objection("Huw", "Alaw"), "You're taking part")
    for staff in [copy f.cy, copy f.mair] {
      expect staff.send(Server.objections.waiting(f.id)) fails e and e.message.starts_with(barred)
      expect dismiss(staff, f.id, huws) fails e and e.message.starts_with(barred)
      expect uphold(staff, f.id, huws) fails e and e.message.starts_with(barred)
      expect staff.send(Server.results.announce(f.id, Seen.of(seen))) fails e
        and e.message.starts_with(barred)
    }

    expect f.cy.send(Server.people.set_disabled(ann_id, true)) fails e and e.kind is :forbidden
    next = open_competition(f.secretary)
    expect f.ann.send(Server.entries.enter(next, poem_by("Cadno"))) fails e
      and e.message.starts_with("That pen name has been used")

    dismiss(f.secretary, f.id, huws)
    announce(f.secretary, f.id)
    f.cy.send(Server.people.set_disabled(ann_id, true))
  })
}

test "a poet whose poem is out can't take a seat" {
  play(() => {
    f = festival()
    withdraw_for_good(f.cy, f.id)
    f.release(:third)
    f.secretary.send(Server.panel.ask(f.id, :third, id_of(f.secretary, "cy")))
    expect f.cy.send(Server.panel.take_seat(f.id)) fails e
      and e.message.starts_with("You have a poem")
  })
}

// ## Upholding

test "an objection that's upheld takes the leader out, and a judge reconsiders his line" {
  play(() => {
    f = festival()
    f.adjudicate("Cadno Alaw | Brân", "Cadno | Alaw Brân", "Cadno | Brân Alaw")
    expect rows_of(f.count())[0] == "Cadno 1* 1* 1* = 3"
    object(f.non, f.id, "Cadno", "It was printed last spring.")
    expect f.waiting().map(it => it.poem) == [poem_by("Cadno")]
    uphold(f.secretary, f.id, f.objection("Non", "Cadno"), "Published before.")
    expect f.judges().all(judge => work_of(judge, f.id).is_signed)
    expect objections_of(f.non, f.id) == ["Cadno upheld"] and f.waiting().is_empty()
    expect rows_of(f.count()) == ["Alaw 1* 1 2 = 4", "Brân 2 2 1 = 5"]
    expect f.count().all(row => row.verdict is :not_worthy)

    f.huw.send(Server.desk.take_back_signature(f.id))
    draw_line(f.huw, f.id, "Alaw")
    sign(f.huw, f.id)
    announce(f.secretary, f.id)
    if each(false, true) {
      kill()
      start([])
    }

    shown = f.outcome()
    expect shown.chaired?.name == "Ann Jones"
    expect rows_of(shown.standings) == ["Alaw 1* 1* 2 = 4", "Brân 2 2 1 = 5"]
    expect (shown.disqualified_count, shown.withdrawn_count) == (1, 0)
    expect not f.cy.post_call(Server.results.outcome(f.id)).contains("Cadno")
    expect f.cy.send(Server.competitions.one(f.id)).entry_count == 3
    entry = f.cy.send(Server.entries.mine(f.id))
    expect entry.poem == poem_by("Cadno") and entry.exit == :disqualified
    expect entry.exit_reason == "Published before."
    expect f.cy.send(Server.results.my_comments(f.id)).is_empty()
  })
}

test "an objection that has lapsed, or was never made, can't be upheld" {
  play(() => {
    f = festival()
    for judge in [copy f.huw, copy f.non] { object(judge, f.id, "Cadno") }
    object(f.non, f.id, "Alaw")
    (huws, to_cadno, to_alaw) =
      (f.objection("Huw", "Cadno"), f.objection("Non", "Cadno"), f.objection("Non", "Alaw"))
    uphold(f.secretary, f.id, huws)
    expect objections_of(f.non, f.id) == ["Alaw waiting", "Cadno lapsed"]
    f.release(:third)
    for gone in [copy huws, to_cadno, copy to_alaw, Waiting { ..huws, poem_id: to_alaw.poem_id }] {
      expect uphold(f.secretary, f.id, gone) fails e and e.message.contains("isn't waiting")
    }

    expect work_of(f.huw, f.id).poems.map(it => it.pen_name) == ["Alaw", "Brân"]
    expect f.waiting().is_empty()
    expect withdraw_for_good(f.cy, f.id) fails e and e.message == "Your poem is already out."
  })
}

test "a disqualified poet and the judges are mailed, with no pen name, reason or ruling" {
  play(() => {
    f = festival()
    f.adjudicate("Alaw | Brân Cadno", "Alaw | Brân Cadno", "Alaw | Brân Cadno")
    for pen_name in ["Alaw", "Cadno"] { object(f.non, f.id, pen_name) }
    wait(1m)
    since = checkpoint()
    dismiss(f.secretary, f.id, f.objection("Non", "Alaw"))
    uphold(f.secretary, f.id, f.objection("Non", "Cadno"))
    wait(1m)
    expect ["ann", "bo", "admin"].all(name => mail_to(name, since).is_empty())
    announce(f.secretary, f.id)
    wait(1m)
    for (name, screen) in [("cy", "entry"), ("mair", "desk"), ("huw", "desk"), ("non", "desk")] {
      [mail] = mail_to(name, since) else panic("each gets one")
      expect mail.contains("/competitions/{f.id}/{screen}")
      expect ["Cadno", "Published", "copied", "isqualif", "pheld"].all(
        word => not mail.contains(word)
      )
    }
  })
}

test "each reason can be as long as a comment" {
  play(() => {
    f = festival()
    longest = "ŵ".repeat(5_000)
    object(f.mair, f.id, "Alaw", longest)
    expect f.waiting()[0].reason == longest
    uphold(f.secretary, f.id, f.waiting()[0], longest)
    expect f.ann.send(Server.entries.mine(f.id)).exit_reason == longest
  })
}

test "of two rulings, a withdrawal and a release at the same moment, one settles the objection" {
  play(() => {
    f = festival()
    (sian, _) = invited("sian", :secretary)
    object(f.non, f.id, "Cadno")
    Waiting { poem_id, judge_id, .. } = f.objection("Non", "Cadno")
    third = copy f.secretary.send(Server.panel.places(f.id))[2]
    statuses = race([
      (copy f.secretary, Server.objections.uphold(f.id, poem_id, judge_id, "Published before.")),
      (copy sian, Server.objections.dismiss(f.id, poem_id, judge_id)),
      (copy f.cy, Server.entries.withdraw_late(f.id, Seen.of(poem_by("Cadno")))),
      (sian, Server.panel.release(f.id, Seen.of(third))),
    ])
    entry = f.cy.send(Server.entries.mine(f.id))
    expect f.waiting().is_empty()
      and if statuses[0] == 200 {
        statuses == [200, 400, 400, 200] and entry.exit == :disqualified
      } else {
        statuses is [400, 200 | 400, 200, 200]
          and entry.exit == :withdrawn
          and entry.exit_reason is none
      }
  })
}

test "of an announcement and an objection at that moment, one is refused" {
  play(() => {
    f = festival()
    f.adjudicate("Alaw | Brân Cadno", "Alaw | Brân Cadno", "Alaw | Brân Cadno")
    alaw = poem_id_of(f.mair, f.id, "Alaw")
    statuses = race([
      (copy f.secretary, Server.results.announce(f.id, Seen.of(f.count()))),
      (copy f.mair, Server.objections.object(f.id, alaw, "It's copied.")),
    ])
    expect statuses.sorted() == [200, 400] and f.waiting().is_empty() == (statuses[0] == 200)
  })
}

test "a poem is disqualified once, even if the server crashes or its disk fails" {
  play(() => {
    f = festival()
    object(f.non, f.id, "Cadno")
    Waiting { poem_id, judge_id, .. } = f.objection("Non", "Cadno")
    upholding = Server.objections.uphold(f.id, poem_id, judge_id, "Published before.")
    send_through_faults(f.secretary, upholding)
    expect f.cy.send(Server.entries.mine(f.id)).exit_reason == "Published before."
  })
}

// ## Through the page

test "a judge objects, the secretary upholds it, and the poet reads only the secretary's reason"
    with test_tabs {
  set_time_limit(2m)
  play(() => {
    f = festival()
    f.adjudicate("Cadno Alaw | Brân", "Cadno | Alaw Brân", "Cadno | Brân Alaw")
    desk = f.non.open_tab("/competitions/{f.id}/desk")
    desk.click("Read Cadno")
    desk.click("Object to this poem")
    desk.type("Your reason", "   ")
    desk.click("Send the objection")
    expect desk.is_visible("Enter a reason.")
    desk.type("Your reason", "It was printed last spring.")
    desk.click("Send the objection")
    expect desk.texts(css(".objection p"))
      == ["It was printed last spring.", "It's waiting for a secretary's ruling."]
    expect desk.is_visible("Take back my signature") and not desk.is_visible("Object to this poem")

    office = f.secretary.open_tab("/competitions/{f.id}/office")
    expect office.texts(css(".objection :is(h3, p)"))
      == ["Non's objection to Cadno", "It was printed last spring."]
    expect office.texts(css(".sheet :is(h2, p)"))
      == ["Cerdd Cadno", "Cadno", "Daw'r llanw", "", "a'r trai"]
    expect not office.is_visible("Announce the result")
      and not office.received_text().contains("Alaw")
    office.click("Uphold Non's objection to Cadno")
    expect office.has_text(css("dialog"), "The poem will be out, unless a secretary puts it back")
    office.type("Your reason, for the poet", "Published before.")
    office.click("Disqualify it")
    expect office.count(css(".sheet")) == 0 and office.is_visible("The chair is withheld")
    expect cells(office)
      == ["Alaw | worthy, 1 | 1 | 2 | 4 | Not worthy", "Brân | 2 | 2 | 1 | 5 | Not worthy"]

    expect becomes_true(15s, () => desk.is_visible("A secretary upheld it."))
    expect piles(desk) == ["", "1 Brân 2 Alaw", ""]
    expect desk.texts(css(".pile-out :is(strong, .fate, .badge)"))
      == ["Cadno", "Your objection: upheld", "Disqualified"]

    announce(f.secretary, f.id)
    hall = open_tab("/competitions/{f.id}", browser: "visitor")
    expect hall.texts(css(".exits")) == ["1 poem was disqualified."]
    expect not hall.received_text().contains("Cadno")
    entry = f.cy.open_tab("/competitions/{f.id}/entry")
    expect entry.is_visible("Your poem was disqualified") and entry.is_visible("Published before.")
    expect not entry.received_text().contains("spring") and entry.count(css(".letter")) == 0
    desk.reload()
    desk.click("Read Alaw")
    expect not desk.is_visible("Object to this poem")
  })
}

test "a secretary dismisses one of two objections, and what they typed for it isn't offered for the other"
    with test_tabs {
  play(() => {
    f = festival()
    object(f.mair, f.id, "Alaw")
    object(f.huw, f.id, "Brân")
    office = f.secretary.open_tab("/competitions/{f.id}/office")
    expect office.is_visible("2 objections are waiting")
    office.click("Uphold Huw's objection to Brân")
    office.type("Your reason, for the poet", "Half a thought")
    office.press("escape")
    office.click("Dismiss Huw's objection to Brân")
    office.click("Dismiss it")
    expect office.is_visible("1 objection is waiting")
    expect office.texts(css(".sheet h2")) == ["Cerdd Alaw"]
    office.click("Uphold Mair's objection to Alaw")
    expect office.value("Your reason, for the poet") == ""
    office.click("Cancel")
    expect f.waiting().size == 1

    desk = f.huw.open_tab("/competitions/{f.id}/desk")
    expect desk.texts(css(".fate")) == ["Your objection: dismissed"]
  })
}

test "a reason that's canceled is forgotten, and a blank one is refused in its dialog"
    with test_tabs {
  play(() => {
    f = festival()
    desk = f.huw.open_tab("/competitions/{f.id}/desk")
    desk.click("Read Brân")
    desk.click("Object to this poem")
    desk.type("Your reason", "Half a thought")
    desk.click("Cancel")
    expect f.waiting().is_empty() and not desk.screen().contains("Half a thought")
    desk.click("Object to this poem")
    expect desk.value("Your reason") == ""
    desk.type("Your reason", "Copied.")
    desk.click("Send the objection")

    office = f.secretary.open_tab("/competitions/{f.id}/office")
    office.click("Uphold Huw's objection to Brân")
    office.type("Your reason, for the poet", "   ")
    office.click("Disqualify it")
    expect office.texts(css("dialog .field-error")) == ["Enter a reason."]
    expect f.waiting().map(it => it.reason) == ["Copied."]
    office.type("Your reason, for the poet", "Published before.")
    office.click("Disqualify it")
    expect office.count(css("dialog")) == 0
    expect f.bo.send(Server.entries.mine(f.id)).exit_reason == "Published before."
  })
}

test "a reason that's half typed for one poem isn't offered for another" with test_tabs {
  play(() => {
    f = festival()
    desk = f.mair.open_tab("/competitions/{f.id}/desk")
    desk.click("Object to this poem")
    desk.type("Your reason", "Half a thought")
    desk.press("escape")
    desk.click("Next poem")
    desk.click("Object to this poem")
    expect desk.value("Your reason") == ""
  })
}
