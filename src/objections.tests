import calls { Seen }
import server/scenarios { checkpoint, wait }
import ./cast {
  announce, dismiss, judged_festival, object, objections_of, open_competition, poem_by, poem_id_of,
  rows_of, withdraw_late, work_of,
}
import ./entries
import ./main { play }
import ./notices { mail_to }
import ./panel
import ./people { id_of, invited }
import ./results

with scenarios

test "an objection holds up the count until it's dismissed, and each judge has one for a poem" {
  play(() => {
    f = judged_festival()
    (mair, huw) = (f.judges[0], f.judges[1])
    f.adjudicate("Brân Alaw | Cadno", "Brân | Alaw Cadno", "Alaw Brân | Cadno")
    (seen, mairs_desk) = (f.count(), work_of(mair, f.id))
    expect object(huw, f.id, "Brân", "  ") fails e and e.field == "reason"
    object(huw, f.id, "Brân", "I've read it before.")
    expect objections_of(huw, f.id) == ["Brân waiting"] and work_of(huw, f.id).is_signed
    expect work_of(mair, f.id) == mairs_desk
    expect f.waiting().map(it => (it.judge, it.reason, it.poem))
      == [("Huw", "I've read it before.", poem_by("Brân"))]
    expect f.secretary.send(Server.results.preview(f.id)) is none
    expect f.secretary.send(Server.results.announce(f.id, Seen.of(seen))) fails e
      and e.message.starts_with("Every objection has to be ruled on")

    huws = f.objection("Huw", "Brân")
    dismiss(f.secretary, f.id, huws)
    expect f.waiting().is_empty() and objections_of(huw, f.id) == ["Brân dismissed"]
    expect dismiss(f.secretary, f.id, huws) fails e and e.message.contains("isn't waiting")
    expect object(huw, f.id, "Brân") fails e and e.message.starts_with("You've already objected")

    object(mair, f.id, "Brân")
    dismiss(f.secretary, f.id, f.objection("Mair", "Brân"))
    expect f.count() == seen and rows_of(seen)[0] == "Brân 1* 1* 2* = 4"
  })
}

test "only a seated judge objects, and only a secretary sees an objection or rules on it" {
  play(() => {
    f = judged_festival()
    object(f.judges[1], f.id, "Brân")
    huws = f.objection("Huw", "Brân")
    for other in [copy f.secretary, copy f.poets[0]] {
      expect other.send(Server.objections.object(f.id, huws.poem_id, "No.")) fails e
        and e.kind is :forbidden
    }

    expect f.judges[0].send(Server.objections.object(f.id, "made-up", "No.")) fails e
      and e.kind is :not_found
    for other in f.judges + f.poets {
      expect other.send(Server.objections.waiting(f.id)) fails e and e.kind is :forbidden
      expect dismiss(other, f.id, huws) fails e and e.kind is :forbidden
    }
  })
}

test "an objection lapses when its poem is withdrawn, and the others still wait" {
  play(() => {
    f = judged_festival()
    for judge in f.judges { object(judge, f.id, "Cadno") }
    object(f.judges[0], f.id, "Alaw")
    dismiss(f.secretary, f.id, f.objection("Non", "Cadno"))
    withdraw_late(f.poets[2], f.id)
    expect f.judges.map(judge => objections_of(judge, f.id).join(", "))
      == ["Alaw waiting, Cadno lapsed", "Cadno lapsed", "Cadno dismissed"]
    expect f.waiting().map(it => it.poem.pen_name) == ["Alaw"]
  })
}

test "an objection that lapsed with its judge's release doesn't come back with them" {
  play(() => {
    f = judged_festival()
    (huw, non) = (f.judges[1], f.judges[2])
    for judge in [copy huw, copy non] { object(judge, f.id, "Alaw") }
    f.release(:third)
    f.secretary.send(Server.panel.ask(f.id, :third, id_of(f.secretary, "non")))
    bran = poem_id_of(huw, f.id, "Brân")
    expect non.send(Server.objections.object(f.id, bran, "No.")) fails e and e.kind is :forbidden
    non.send(Server.panel.take_seat(f.id))
    expect objections_of(non, f.id) == ["Alaw lapsed"]
      and f.waiting().map(it => it.judge) == ["Huw"]
    expect object(non, f.id, "Alaw") fails e and e.message.starts_with("You've already objected")
  })
}

test "a secretary whose poem is out still takes part, and hears nothing of an objection" {
  play(() => {
    f = judged_festival()
    (cy, ann_id) = (f.poets[2], id_of(f.secretary, "ann"))
    _ = invited("sian", :secretary)
    for name in ["cy", "mair"] {
      f.secretary.send(Server.people.set_role(id_of(f.secretary, name), :secretary))
    }

    withdraw_late(cy, f.id)
    f.adjudicate("Alaw | Brân", "Alaw | Brân", "Alaw | Brân")
    seen = f.count()
    wait(1m)
    since = checkpoint()
    object(f.judges[1], f.id, "Alaw", "It's copied.")
    wait(1m)
    [mail] = mail_to("admin", since) else panic("they get one")
    expect mail.contains("/competitions/{f.id}/office") and mail_to("sian", since) == [mail]
    expect ["Alaw", "Huw", "copied"].all(word => not mail.contains(word))
    expect ["cy", "mair", "huw", "non", "ann"].all(name => mail_to(name, since).is_empty())

    (huws, barred) = (f.objection("Huw", "Alaw"), "You're taking part")
    for staff in [copy cy, copy f.judges[0]] {
      expect staff.send(Server.objections.waiting(f.id)) fails e and e.message.starts_with(barred)
      expect dismiss(staff, f.id, huws) fails e and e.message.starts_with(barred)
      expect staff.send(Server.results.announce(f.id, Seen.of(seen))) fails e
        and e.message.starts_with(barred)
    }

    expect cy.send(Server.people.set_disabled(ann_id, true)) fails e and e.kind is :forbidden
    next = open_competition(f.secretary)
    expect f.poets[0].send(Server.entries.enter(next, poem_by("Cadno"))) fails e
      and e.message.starts_with("That pen name has been used")

    dismiss(f.secretary, f.id, huws)
    announce(f.secretary, f.id)
    cy.send(Server.people.set_disabled(ann_id, true))
  })
}

test "a poet whose poem is out can't take a seat" {
  play(() => {
    f = judged_festival()
    withdraw_late(f.poets[2], f.id)
    f.release(:third)
    f.secretary.send(Server.panel.ask(f.id, :third, id_of(f.secretary, "cy")))
    expect f.poets[2].send(Server.panel.take_seat(f.id)) fails e
      and e.message.starts_with("You have a poem")
  })
}
