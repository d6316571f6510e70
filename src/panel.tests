import server/scenarios
import ./account { joined, signed_in }
import ./cast { open_competition, poem_by, race, seated }
import ./entries
import ./main { play }
import ./people { invited }

with scenarios

test "only someone who was asked takes a seat, and then they can't enter" {
  play(() => {
    (admin, bo) = (signed_in("admin"), joined("bo"))
    id = open_competition(admin)
    mair = seated(admin, id, :second, "Mair")
    expect admin.send(Server.panel.places(id)).map(it => it.holder?.progress)
      == [none, some(:seated), none]
    expect bo.send(Server.panel.take_seat(id)) fails e and e.kind is :forbidden
    expect mair.send(Server.panel.places(id)) fails e and e.kind is :forbidden
    expect mair.send(Server.entries.enter(id, poem_by("Alaw"))) fails e
      and e.message.starts_with("You're judging")
  })
}

test "a poet can be asked like anyone else, but has to withdraw before they judge" {
  play(() => {
    (admin, (ann, ann_id)) = (signed_in("admin"), invited("ann"))
    id = open_competition(admin)
    ann.send(Server.entries.enter(id, poem_by("Alaw")))
    admin.send(Server.panel.ask(id, :senior, ann_id))
    expect ann.send(Server.panel.take_seat(id)) fails e and e.message.starts_with("You have a poem")
    ann.send(Server.entries.withdraw(id, Seen.of(poem_by("Alaw"))))
    ann.send(Server.panel.take_seat(id))
  })
}

test "someone who enters and takes their seat at the same moment does only one" {
  play(() => {
    (admin, (ann, ann_id)) = (signed_in("admin"), invited("ann"))
    id = open_competition(admin)
    admin.send(Server.panel.ask(id, :senior, ann_id))
    statuses = race([
      (copy ann, Server.panel.take_seat(id)),
      (copy ann, Server.entries.enter(id, poem_by("Alaw"))),
    ])
    expect statuses.sorted() == [200, 403]
  })
}

test "a seat has one judge, who has no other seat and isn't a secretary" {
  play(() => {
    (admin, (_, mair), (_, huw)) = (signed_in("admin"), invited("Mair"), invited("Huw"))
    (id, (_, sian)) = (open_competition(admin), invited("sian", :secretary))
    admin.send(Server.panel.ask(id, :senior, mair))
    expect admin.send(Server.panel.ask(id, :third, mair)) fails e
      and e.message.contains("already have")
    expect admin.send(Server.panel.ask(id, :senior, huw)) fails e
      and e.message.contains("just been asked")
    expect admin.send(Server.panel.ask(id, :third, sian)) fails e
      and e.message == "A secretary can't judge."
    expect admin.send(Server.people.withdraw(mair)) fails e and e.message.contains("asked to judge")
    admin.send(Server.people.set_disabled(huw, true))
    expect admin.send(Server.panel.ask(id, :third, huw)) fails e and e.message.contains("disabled")
  })
}

test "a judge isn't released from a screen that's out of date" {
  play(() => {
    (admin, (mair, mair_id)) = (signed_in("admin"), invited("Mair"))
    id = open_competition(admin)
    admin.send(Server.panel.ask(id, :senior, mair_id))
    as_asked = copy admin.send(Server.panel.places(id))[0]
    mair.send(Server.panel.take_seat(id))
    expect admin.send(Server.panel.release(id, Seen.of(as_asked))) fails e
      and e.code == "changed_elsewhere"

    admin.send(Server.panel.release(id, Seen.of(admin.send(Server.panel.places(id))[0])))
    expect mair.send(Server.panel.take_seat(id)) fails e and e.kind is :forbidden
    mair.send(Server.entries.enter(id, poem_by("Alaw")))
  })
}
