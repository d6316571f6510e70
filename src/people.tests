import calls { Seen }
import test_tabs { css }
import server/scenarios { TestClient, anonymous, becomes_true, checkpoint }
import ./account { login_of, mailed_code, signed_in }
import ./cast { announce, hand_over, open_competition, open_festival, poem_by }
import ./entries
import ./main { play }
import ./panel
import ./people
import ./reset
import ./roles { Role }

// Returns someone whom the admin has invited, and their account's id.
pub fn invited(name: Str, role: Role = :member) -> (TestClient, Text) {
  (admin, since, login) = (signed_in("admin"), checkpoint(), login_of(name))
  admin.send(Server.people.invite(name, "{login}@example.com", role))
  anonymous().send(Server.reset.set_password(mailed_code(name, since), "a-password"))
  (signed_in(login), id_of(admin, login))
}

pub fn id_of(staff: TestClient, name: Str) -> Text {
  (everyone, email) = (staff.send(Server.people.list()), "{login_of(name)}@example.com")
  copy (everyone.first_where(it => it.email == email) else panic("not listed")).id
}

test "an admin invites someone as a secretary, demotes them, and disables them"
    with scenarios, test_tabs {
  play(() => {
    (office, since) = (signed_in("admin").open_tab("/account"), checkpoint())
    office.click("People")
    office.click("Invite someone")
    office.type("Their name", "ann")
    office.type("Their email", "ann@example.com")
    office.type("Their role", "secretary")
    office.click("Invite")
    anonymous().send(Server.reset.set_password(mailed_code("ann", since), "a-password"))

    ann = signed_in("ann")
    expect ann.send(Server.people.list()).size == 2
    office.click("Change ann@example.com")
    office.click("Make member")
    expect ann.send(Server.people.list()) fails e and e.kind is :forbidden
    office.click("Change ann@example.com")
    office.click("Disable")
    expect ann.send(Server.people.list()) fails e and e.kind is :signed_out
  })
}

test "a secretary can't give a role, or change their equals or an admin" with scenarios {
  play(() => {
    ((ann, _), _) = (invited("ann", :secretary), invited("bo", :secretary))
    inviting = Server.people.invite("cy", "cy@example.com", :secretary)
    expect ann.send(inviting) fails e and e.kind is :forbidden
    for person in ann.send(Server.people.list()) {
      expect ann.send(Server.people.set_disabled(person.id, true)) fails e and e.kind is :forbidden
    }
  })
}

test "an admin can disable another, even the first, but not themselves" with scenarios {
  play(() => {
    ((ann, ann_id), first) = (invited("ann", :admin), signed_in("admin"))
    ann.send(Server.people.set_disabled(id_of(ann, "admin"), true))
    expect first.send(Server.people.list()) fails e and e.kind is :signed_out
    expect ann.send(Server.people.set_disabled(ann_id, true)) fails e and e.kind is :forbidden
  })
}

// ## Staff who are competing or judging

const taking_part = "You can't change anyone's account while you have a poem or a seat in a competition that hasn't been announced."

test "a poet who is made an admin changes no account until they withdraw" with scenarios {
  play(() => {
    f = open_festival()
    (admin, bo, (sian, _)) = (f.secretary, f.bo, invited("sian", :secretary))
    ((_, eleri), (_, dai), mair) = (invited("eleri"), invited("dai"), id_of(admin, "mair"))
    admin.send(Server.people.set_disabled(dai, true))
    admin.send(Server.people.invite("Efa", "efa@example.com", :member))
    admin.send(Server.people.set_role(id_of(admin, "bo"), :admin))
    accounts = admin.send(Server.people.list())
    changes = [
      Server.people.set_disabled(mair, true),
      Server.people.set_disabled(id_of(admin, "ann"), true),
      Server.people.set_disabled(eleri, true),
      Server.people.set_role(id_of(admin, "huw"), :secretary),
      Server.people.invite("Gwen", "gwen@example.com", :member),
      Server.people.withdraw(id_of(admin, "efa")),
      Server.people.set_disabled(dai, false),
    ]

    for change in changes {
      expect bo.send(change) fails e and e.kind is :forbidden and e.message == taking_part
    }

    expect admin.send(Server.people.list()) == accounts
    disable_and_enable(sian, mair)
    bo.send(Server.entries.withdraw(f.id, Seen.of(poem_by("Brân")), is_warned: true))
    disable_and_enable(bo, mair)
  })
}

fn disable_and_enable(staff: TestClient, id: Str) {
  for is_disabled in [true, false] {
    staff.send(Server.people.set_disabled(id, is_disabled))
    expect staff.send(Server.people.list()).any(it => it.id == id and it.is_disabled == is_disabled)
  }
}

test "a judge who is made a secretary still judges, and changes no account until the announcement"
    with scenarios {
  play(() => {
    f = open_festival()
    huw = id_of(f.secretary, "huw")
    f.secretary.send(Server.people.set_role(id_of(f.secretary, "non"), :secretary))
    hand_over(f.secretary, f.id)
    f.adjudicate("Alaw | Brân Cadno", "Alaw | Brân Cadno", "Alaw | Brân Cadno")
    expect f.non.send(Server.people.set_disabled(huw, true)) fails e and e.message == taking_part
    announce(f.secretary, f.id)
    disable_and_enable(f.non, huw)
  })
}

test "the refusal is the same for every change, whoever it's aimed at" with scenarios {
  play(() => {
    f = open_festival()
    (admin, name) = (f.secretary, each("bo", "non"))
    (_, dai) = invited("dai")
    admin.send(Server.people.set_disabled(dai, true))
    admin.send(Server.people.invite("Efa", "efa@example.com", :member))
    admin.send(Server.panel.ask(open_competition(admin), :senior, id_of(admin, "efa")))
    admin.send(Server.people.set_role(id_of(admin, name), each(Role.secretary, Role.admin)))
    if each(false, true) { hand_over(admin, f.id) }

    (staff, accounts) = (signed_in(name), admin.send(Server.people.list()))
    stranger: (Text, Text) = ("made-up", "gwen@example.com")
    for (id, email) in accounts.map(it => (it.id, it.email)) + [stranger] {
      changes = [Server.people.withdraw(id)]
        + [true, false].map(is_disabled => Server.people.set_disabled(id, is_disabled))
        + Role.all.map(role => Server.people.set_role(id, role))
        + Role.all.map(role => Server.people.invite("Gwen", email, role))
      for change in changes {
        expect staff.send(change) fails e and e.kind is :forbidden and e.message == taking_part
      }
    }

    expect admin.send(Server.people.list()) == accounts
  })
}

test "someone who was only asked to judge, or has been released, can change accounts"
    with scenarios {
  play(() => {
    f = open_festival()
    (admin, non) = (f.secretary, id_of(f.secretary, "non"))
    admin.send(Server.panel.ask(open_competition(admin), :senior, non))
    admin.send(Server.people.set_role(non, :secretary))
    f.release(:third)
    disable_and_enable(f.non, id_of(admin, "huw"))
  })
}

test "their People screen says why and offers no change, and nobody else's tells"
    with scenarios, test_tabs {
  play(() => {
    f = open_festival()
    f.secretary.send(Server.people.set_role(id_of(f.secretary, "bo"), :admin))
    (own, other) = (f.bo.open_tab("/people"), f.secretary.open_tab("/people"))
    menus = css(`button[aria-label^="Change "]`)
    expect own.is_visible(taking_part) and own.is_visible("mair@example.com")
    expect own.count(menus) == 0 and not own.is_visible("Invite someone")
    expect not other.is_visible(taking_part)
    expect other.count(menus) == 6 and other.is_visible("Invite someone")

    f.bo.send(Server.entries.withdraw(f.id, Seen.of(poem_by("Brân")), is_warned: true))
    expect becomes_true(15s, () => not own.is_visible(taking_part))
    expect own.count(menus) == 6 and own.is_visible("Invite someone")
  })
}
