import calls { Edit }
import tasks
import test_tabs { BrowserTab, css, open_tab, role }
import server/scenarios { anonymous, becomes_true, kill, start, wait }
import ./account
import ./cast {
  Festival, adjudicate, announce, draw_line, festival, hand_over, open_competition, open_festival,
  race, rank_and_comment, rename, send_through_faults, set_remarks, sign, withdraw_for_good,
}
import ./desk
import ./main { play }
import ./competitions
import ./panel
import ./people { id_of }

with scenarios

// Alaw has the best total, 5, and only one mark. Brân has 6 and two marks, and Cadno 7 and one.
fn won_by_bo() -> Festival {
  f = festival()
  f.adjudicate("Alaw Brân Cadno |", "Brân | Cadno Alaw", "| Alaw Cadno Brân")
  f
}

test "nothing is counted or announced until all three have signed" {
  play(() => {
    f = festival()
    for judge in f.judges()[..2] { adjudicate(judge, f.id, "Alaw | Brân Cadno") }
    expect f.secretary.send(Server.results.preview(f.id)) is none
    expect announce(f.secretary, f.id) fails e and e.message.starts_with("All three judges")
  })
}

test "only the secretary sees the count or announces it, and comments wait for that" {
  play(() => {
    f = won_by_bo()
    count = f.count()
    for other in [copy f.mair, copy f.bo] {
      expect other.send(Server.results.preview(f.id)) fails e and e.kind is :forbidden
      expect other.send(Server.results.announce(f.id, Seen.of(count))) fails e
        and e.kind is :forbidden
      expect other.send(Server.results.outcome(f.id)) is none
      expect other.send(Server.results.my_comments(f.id)).is_empty()
    }
  })
}

test "the winner is named to everyone, and each poet gets just their own comments" {
  play(() => {
    f = won_by_bo()
    announce(f.secretary, f.id)
    kill()
    start([])
    chaired = f.outcome().chaired else panic("it has a winner")
    expect chaired.name == "Bo Evans" and chaired.poem.pen_name == "Brân"
    for i, pen_name in ["Alaw", "Brân", "Cadno"] {
      expect f.poets()[i].send(Server.results.my_comments(f.id)).map(it => it.text)
        == ["Mair", "Huw", "Non"].map(judge => "From {judge} to {pen_name}.")
    }

    expect f.secretary.send(Server.results.my_comments(f.id)).is_empty()
  })
}

test "a count that has changed since the secretary saw it isn't announced" {
  play(() => {
    f = won_by_bo()
    count = f.count()
    f.huw.send(Server.desk.take_back_signature(f.id))
    draw_line(f.huw, f.id, none)
    sign(f.huw, f.id)
    expect f.secretary.send(Server.results.announce(f.id, Seen.of(count))) fails e
      and e.code == "changed_elsewhere"
    announce(f.secretary, f.id)
    expect anonymous().send(Server.competitions.one(f.id)).phase is :withheld
  })
}

test "the announcement is final" {
  play(() => {
    f = won_by_bo()
    announce(f.secretary, f.id)
    too_late = "The result has already been announced."
    expect announce(f.secretary, f.id) fails e and e.message == too_late
    expect f.mair.send(Server.desk.take_back_signature(f.id)) fails e and e.message == too_late
    expect draw_line(f.mair, f.id, none) fails e and e.message == too_late
  })
}

test "a poet can't take their pen name as their own until the result is announced" {
  play(() => {
    f = won_by_bo()
    renaming = Server.account.set_name(Edit.of("Bo Evans", "BRÂN"))
    expect f.bo.send(renaming) fails e and e.message.starts_with("That's your pen name")

    // A refusal here would tell Ann that someone has entered as Brân.
    _ = f.ann.send(Server.account.set_name(Edit.of("Ann Jones", "Brân")))
    announce(f.secretary, f.id)
    expect f.bo.send(renaming) == "BRÂN"
  })
}

test "a winner can't be announced under a name that doesn't show" {
  play(() => {
    f = won_by_bo()
    _ = f.bo.post_call(Server.account.set_name(Edit.of("Bo Evans", "\u{200e}")))
    announce(f.secretary, f.id)
    expect anonymous().send(Server.competitions.one(f.id)).phase == :chaired("Bo Evans")
  })
}

test "a secretary can't change a poet's name by inviting them again" {
  play(() => {
    f = won_by_bo()
    expect f.secretary.send(Server.people.invite("Sian", "bo@example.com", :member)) fails _
    announce(f.secretary, f.id)
    expect anonymous().send(Server.competitions.one(f.id)).phase == :chaired("Bo Evans")
  })
}

test "a winner whose account has been disabled is announced by their own name" {
  play(() => {
    f = festival()
    f.adjudicate("Alaw | Brân Cadno", "Alaw | Brân Cadno", "Alaw | Brân Cadno")
    f.secretary.send(Server.people.set_disabled(id_of(f.secretary, "ann"), true))
    announce(f.secretary, f.id)
    expect f.outcome().chaired?.name == "Ann Jones"
  })
}

test "of an announcement and a signature that's taken back at that moment, one is refused" {
  play(() => {
    f = won_by_bo()
    statuses = race([
      (copy f.secretary, Server.results.announce(f.id, Seen.of(f.count()))),
      (copy f.non, Server.desk.take_back_signature(f.id)),
    ])
    expect statuses.sorted() == [200, 400]
    expect (anonymous().send(Server.results.outcome(f.id)) is not none) == (statuses[0] == 200)
  })
}

test "an announcement is made once, even if the server crashes or its disk fails" {
  play(() => {
    f = won_by_bo()
    send_through_faults(f.secretary, Server.results.announce(f.id, Seen.of(f.count())))
    expect anonymous().send(Server.competitions.one(f.id)).phase == :chaired("Bo Evans")
  })
}

test "remarks that are saved last make no poem worthy" {
  play(() => {
    f = festival()
    for judge in f.judges() {
      rank_and_comment(judge, f.id, "| Alaw Brân Cadno")
      set_remarks(judge, f.id, "A thin year.")
      sign(judge, f.id)
    }

    announce(f.secretary, f.id)
    shown = f.outcome()
    expect shown.chaired is none
    expect shown.standings.map(row => [row.senior, row.second, row.third].count(it => it.is_worthy))
      == [0, 0, 0]
  })
}

test "remarks that are saved before the line is drawn are published" {
  play(() => {
    f = festival()
    rank_and_comment(f.mair, f.id, "| Alaw Brân Cadno")
    set_remarks(f.mair, f.id, "A good year.")
    draw_line(f.mair, f.id, "Alaw")
    sign(f.mair, f.id)
    for judge in f.judges()[1..] { adjudicate(judge, f.id, "Alaw | Brân Cadno") }
    announce(f.secretary, f.id)
    shown = f.outcome()
    expect shown.remarks == [Letter { seat: :senior, judge: "Mair", text: "A good year." }]
  })
}

// ## The judges' names

// Looks at the competition, its row in the list, the seats and each poet's comments.
fn expect_judges(f: Festival, names: [Text]) {
  expect anonymous().send(Server.competitions.one(f.id)).judges.map(it => it.name) == names
  listed = anonymous().send(Server.competitions.list()).filter(it => it.id == f.id)
  expect listed[0].judges.map(it => it.name) == names
  expect f.secretary.send(Server.panel.places(f.id)).filter_map(it => it.holder?.name) == names
  for poet in f.poets() {
    expect poet.send(Server.results.my_comments(f.id)).map(it => it.judge) == names
  }
}

test "a judge's new name shows only in the competitions that aren't announced" with test_tabs {
  play(() => {
    f = open_festival()
    next = open_competition(f.secretary)
    f.secretary.send(Server.panel.ask(next, :senior, id_of(f.secretary, "mair")))
    f.mair.send(Server.panel.take_seat(next))
    hand_over(f.secretary, f.id)
    set_remarks(f.mair, f.id, "A good year.")
    f.adjudicate("Alaw | Brân Cadno", "Alaw | Brân Cadno", "Alaw | Brân Cadno")
    announce(f.secretary, f.id)
    rename(f.mair, "Someone Else")
    if each(false, true) {
      kill()
      start([])
    }

    expect_judges(f, ["Mair", "Huw", "Non"])
    hall = open_tab("/competitions/{f.id}")
    expect hall.texts(css(".judges dd")) == ["Mair", "Huw", "Non"]
    expect hall.texts(css("th")) == ["Pen name", "Mair (senior)", "Huw", "Non", "Total", "Verdict"]
    expect hall.texts(css(".letter :is(p, strong)")) == ["A good year.", "Mair"]
    hall.visit("/competitions/{next}")
    expect hall.texts(css(".judges dd")) == ["Someone Else", "To be named", "To be named"]
  })
}

test "a judge who corrects their name after signing is announced by it, for good" {
  play(() => {
    f = festival()
    f.adjudicate("Alaw | Brân Cadno", "Alaw | Brân Cadno", "Alaw | Brân Cadno")
    rename(f.huw, "Huw Prys")
    announce(f.secretary, f.id)
    expect_judges(f, ["Mair", "Huw Prys", "Non"])
    rename(f.huw, "Someone Else")
    expect_judges(f, ["Mair", "Huw Prys", "Non"])
  })
}

test "a judge who is renamed at the moment of the announcement has one name on it, for good" {
  play(() => {
    f = won_by_bo()
    simulate(only: [], () => {
      _ = tasks.map_index(2, i => if i == 0 {
        announce(f.secretary, f.id)
      } else {
        rename(f.huw, "Huw Prys")
      })
    })

    name = copy anonymous().send(Server.competitions.one(f.id)).judges[1].name
    expect name == "Huw" or name == "Huw Prys"
    rename(f.huw, "Someone Else")
    expect_judges(f, ["Mair", name, "Non"])
  })
}

// ## Through the page

pub fn cells(tab: BrowserTab) -> List<Text> {
  tab.texts(css("tbody td")).chunks(6).map(row => row.join(" | "))
}

test "the secretary sees the count and announces it, and a visitor's screen follows"
    with test_tabs {
  play(() => {
    f = won_by_bo()
    (office, hall) =
      (f.secretary.open_tab("/competitions/{f.id}/office"), open_tab("/competitions/{f.id}"))
    count: List<Text> = [
      "Alaw | worthy, 1 | 3 | 1 | 5 | Not worthy",
      "Brân | worthy, 2 | worthy, 1 | 3 | 6 | Wins the chair",
      "Cadno | worthy, 3 | 2 | 2 | 7 | Not worthy",
    ]

    expect cells(office) == count and office.is_visible("The chair goes to Brân")
    expect office.texts(css(".seat .status")) == ["Signed", "Signed", "Signed"]
    expect not hall.screen().contains("Brân")

    office.click("Announce the result")
    office.click("Announce")
    expect office.texts(css(".banner h2")) == ["Bo Evans"]
    expect becomes_true(15s, () => hall.texts(css(".banner h2")) == ["Bo Evans"])
    expect cells(hall) == count and hall.texts(css(".sheet h2")) == ["Cerdd Brân"]
    expect hall.texts(css("th")) == ["Pen name", "Mair (senior)", "Huw", "Non", "Total", "Verdict"]
    expect hall.has_text(css(".reasons"), "Alaw heads the table, but has fewer than two marks.")
    expect not hall.has_text(css(".reasons"), "shared")
    hall.visit("/")
    expect hall.is_visible("Won by Bo Evans")
  })
}

test "a tie is explained, and a runner-up reads their comments" with test_tabs {
  play(() => {
    f = festival()
    f.adjudicate("Cadno Brân Alaw |", "Alaw Cadno | Brân", "Brân | Alaw Cadno")
    announce(f.secretary, f.id)
    tab = f.ann.open_tab("/competitions/{f.id}")
    expect tab.texts(css(".banner h2")) == ["Cy Rees"]
    expect tab.has_text(
      css(".reasons"),
      "That total is shared, so the senior judge's order decides.",
    )
    expect tab.texts(css("tbody .badge")) == ["Wins the chair", "Worthy", "Worthy"]

    tab.click("Read your comments")
    expect tab.texts(css(".letter p"))
      == ["From Mair to Alaw.", "From Huw to Alaw.", "From Non to Alaw."]
    expect tab.texts(css(".letter strong")) == ["Mair", "Huw", "Non"]
    expect tab.is_visible(
      "Your poem didn't win, and your name stays sealed. The judges placed it 3rd, 1st and 2nd of 3, and two found it worthy."
    )
  })
}

test "a withheld chair names nobody and publishes no poem, only a judge's remarks" with test_tabs {
  play(() => {
    f = festival()
    desk = f.huw.open_tab("/competitions/{f.id}/desk")
    desk.click("General remarks")
    desk.type("Your remarks on the competition", "A thin year.")
    desk.click("Save remarks")
    f.adjudicate("Alaw | Brân Cadno", "Brân | Alaw Cadno", "| Alaw Brân Cadno")
    announce(f.secretary, f.id)

    hall = open_tab("/competitions/{f.id}", browser: "visitor")
    expect hall.texts(css(".banner h2")) == ["The chair is withheld"]
    expect hall.texts(css(".letter :is(p, strong)")) == ["A thin year.", "Huw"]
    expect hall.count(css(".sheet")) == 0 and not hall.received_text().contains("Cerdd")
    expect becomes_true(15s, () => not desk.is_visible("Take back my signature"))
  })
}

test "a poet who corrects their name is announced by it, and can't change that afterward"
    with test_tabs {
  play(() => {
    f = won_by_bo()
    tab = f.bo.open_tab("/account")
    tab.type("Your real name", "Bo ap Rhys")
    tab.click("Save name")
    announce(f.secretary, f.id)
    tab.type("Your real name", "Someone Else")
    tab.click("Save name")
    expect f.bo.send(Server.account.my_name()) == "Someone Else"
    expect anonymous().send(Server.competitions.one(f.id)).phase == :chaired("Bo ap Rhys")
  })
}

// ## A result with poems out

test "a result with every poem in says nothing of any that are out" with test_tabs {
  play(() => {
    f = festival()
    f.adjudicate("Alaw | Brân Cadno", "Alaw | Brân Cadno", "Alaw | Brân Cadno")
    announce(f.secretary, f.id)
    expect open_tab("/competitions/{f.id}").count(css(".exits")) == 0
    expect not f.bo.open_tab("/competitions/{f.id}/entry").is_visible("Withdraw")
  })
}

test "with no poem left, the judges sign and the chair is withheld" with test_tabs {
  play(() => {
    f = festival()
    for poet in f.poets()[..2] { withdraw_for_good(poet, f.id) }
    f.disqualify("Cadno", objector: f.mair)
    desk = f.huw.open_tab("/competitions/{f.id}/desk")
    expect desk.texts(css(".pile-out .badge")) == ["Withdrawn", "Withdrawn", "Disqualified"]
    expect desk.count(role(:button, "Object to this poem")) == 0
    desk.click("Sign my adjudication")
    desk.click("Sign")
    for judge in [copy f.mair, copy f.non] { sign(judge, f.id) }

    office = f.secretary.open_tab("/competitions/{f.id}/office")
    office.click("Announce the result")
    office.click("Announce")
    expect office.texts(css(".banner h2")) == ["The chair is withheld"]
    expect f.outcome().standings.is_empty() and office.count(css("table")) == 0
    expect office.texts(css(".exits")) == ["1 poem was disqualified and 2 were withdrawn."]
  })
}

const none_worthy = "No poem that's still in was found worthy by two judges"

test "a withheld result speaks only of the poems that are still in" with test_tabs {
  play(() => {
    f = festival()
    list = each("Cadno | Alaw Brân", "| Cadno Alaw Brân")
    f.adjudicate(list, list, list)
    f.disqualify("Cadno")
    tab = f.secretary.open_tab("/competitions/{f.id}/office")
    expect tab.texts(css(".reasons")) == ["{none_worthy}, so the chair is withheld."]
    announce(f.secretary, f.id)
    tab.visit("/competitions/{f.id}")
    expect tab.texts(css(".banner p"))
      == ["Atal y Gadair", "{none_worthy}, and every name stays sealed."]
    expect tab.texts(css(".reasons")) == ["{none_worthy}, so the chair is withheld."]
    tab.visit("/")
    expect tab.texts(css(".tile p")) == ["{none_worthy}."]
  })
}

test "a judge's own verdict speaks of the poems that are still in while one is out" with test_tabs {
  play(() => {
    f = festival()
    f.adjudicate("Cadno | Alaw Brân", "| Alaw Brân Cadno", "| Alaw Brân Cadno")
    address = "/competitions/{f.id}/desk"
    (mairs, huws) = (f.mair.open_tab(address), f.huw.open_tab(address))
    expect huws.has_text(css(".signing"), "You find no poem worthy of the chair.")
    f.disqualify("Cadno")
    wait(15s)
    for desk in [mairs, huws] {
      expect desk.has_text(css(".signing"), "You find no poem that's still in worthy of the chair.")
    }

    f.put_back("Cadno")
    wait(15s)
    expect mairs.has_text(
      css(".signing"),
      "You put Cadno first, and find 1 of 3 worthy of the chair.",
    )
  })
}

test "no screen says that no poem was worthy, when one that's out was" with test_tabs {
  set_time_limit(3m)
  play(() => {
    f = festival()
    f.adjudicate("Cadno | Alaw Brân", "Cadno | Alaw Brân", "Cadno | Alaw Brân")
    if each(true, false) { f.disqualify("Cadno") } else { withdraw_for_good(f.cy, f.id) }
    for poet in f.poets()[..each(0, 2)] { withdraw_for_good(poet, f.id) }
    if each(false, true) { announce(f.secretary, f.id) }

    for (person, own) in [
      (copy f.secretary, "office"),
      (copy f.mair, "desk"),
      (copy f.ann, "entry"),
    ] {
      for address in ["/", "/competitions/{f.id}", "/competitions/{f.id}/{own}"] {
        tab = person.open_tab(address)
        words = tab.screen().lower_ascii()
        tab.close()
        expect words.contains("llanw") and not words.contains("neb yn deilwng")  // "none worthy"
        for rest in words.split_text("no poem ").list()[1..] {
          expect rest.starts_with("that's still in") or rest.starts_with("is left")
        }
      }
    }
  })
}
