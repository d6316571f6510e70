import tasks
import test_tabs { BrowserTab, css }
import server/scenarios { anonymous, kill, start, wait }
import ./account { joined, signed_in }
import ./cast {
  Festival, adjudicate, draw_line, festival, open_competition, place, poem_by, poem_id_of, race,
  rank_and_comment, seated, sign, work_of,
}
import ./count { ranking_of }
import ./entries
import ./main { play }
import ./panel
import ./people { invited }

with scenarios

test "a judge gets the poems in the order of their pen names, once they're handed over" {
  play(() => {
    f = festival()
    expect work_of(f.mair, f.id).poems.map(it => it.pen_name) == ["Alaw", "Brân", "Cadno"]

    id = open_competition(f.secretary)
    gwen = seated(f.secretary, id, :senior, "gwen")
    joined("iwan").send(Server.entries.enter(id, poem_by("Eos")))
    expect gwen.send(Server.desk.overview(id)) is :waiting
    expect gwen.send(Server.desk.set_remarks(id, Edit.of("", "Early."))) fails e
      and e.message == "The poems haven't been handed over yet."
  })
}

test "only a competition's judges read its poems or rank them" {
  play(() => {
    f = festival()
    alaw = poem_id_of(f.mair, f.id, "Alaw")
    other_judge = seated(f.secretary, open_competition(f.secretary), :senior, "gwen")
    for outsider in [copy f.secretary, copy f.bo, other_judge] {
      expect outsider.send(Server.desk.overview(f.id)) fails e and e.kind is :forbidden
      expect outsider.send(Server.desk.reading(f.id, alaw)) fails e and e.kind is :forbidden
      expect outsider.send(Server.desk.place(f.id, alaw, :worthy, none)) fails e
        and e.kind is :forbidden
    }

    expect anonymous().send(Server.desk.reading(f.id, alaw)) fails e and e.kind is :signed_out
    expect f.mair.send(Server.desk.place(f.id, "made-up", :worthy, none)) fails e
      and e.kind is :not_found
    expect f.mair.send(Server.desk.draw_line(f.id, alaw)) fails e
      and e.message == "That poem isn't in your list."
  })
}

test "signing takes a rank and a comment for every poem" {
  play(() => {
    f = festival()
    unfinished = "Rank every poem and comment on each before you sign."
    rank_and_comment(f.mair, f.id, "Alaw | Brân")
    expect sign(f.mair, f.id) fails e and e.message == unfinished
    cadno = poem_id_of(f.mair, f.id, "Cadno")
    place(f.mair, f.id, "Cadno", :unworthy)
    _ = f.mair.send(Server.desk.set_comment(f.id, cadno, Edit.of("", " \n")))
    expect sign(f.mair, f.id) fails e and e.message == unfinished

    _ = f.mair.send(Server.desk.set_comment(f.id, cadno, Edit.of("", "Promising.")))
    on_old_screen = work_of(f.mair, f.id).ranking
    draw_line(f.mair, f.id, none)
    expect f.mair.send(Server.desk.sign(f.id, Seen.of(on_old_screen))) fails e
      and e.code == "changed_elsewhere"
    sign(f.mair, f.id)
  })
}

// This once let a judge sign, and the poet then got only two comments.
test "a comment that has only invisible characters doesn't count" {
  play(() => {
    f = festival()
    adjudicate(f.mair, f.id, "Alaw | Brân Cadno")
    f.mair.send(Server.desk.take_back_signature(f.id))
    erasing: Edit<Notes> = Edit.of("From Mair to Alaw.", each("\u{200b} \u{2060}", "\u{200e}"))
    _ = f.mair.send(Server.desk.set_comment(f.id, poem_id_of(f.mair, f.id, "Alaw"), erasing))
    expect work_of(f.mair, f.id).poems.map(it => it.has_comment) == [false, true, true]
    expect sign(f.mair, f.id) fails e and e.message.starts_with("Rank every poem and comment")
  })
}

test "a judge who has signed is neither replaced nor changes a thing, until they take it back" {
  play(() => {
    f = festival()
    adjudicate(f.mair, f.id, "Alaw | Brân Cadno")
    kill()
    start([])
    expect draw_line(f.mair, f.id, none) fails e and e.message.starts_with("You've signed")
    expect f.release(:senior) fails e and e.message.starts_with("They've signed")

    f.mair.send(Server.desk.take_back_signature(f.id))
    draw_line(f.mair, f.id, none)
    f.release(:senior)
    expect f.mair.send(Server.desk.overview(f.id)) fails e and e.kind is :forbidden
    expect work_of(seated(f.secretary, f.id, :senior, "gwen"), f.id).ranking == Ranking {}
  })
}

test "three judges who work at once each keep their own list" {
  play(() => {
    simulate(only: [], () => {
      f = festival()
      lists = ["Alaw | Brân Cadno", "Cadno Brân | Alaw", "| Brân Cadno Alaw"]
      _ = tasks.map_index(3, i => adjudicate(f.judges()[i], f.id, lists[i]))
      for i, judge in f.judges() {
        ranking = work_of(judge, f.id).ranking
        pen_names = ranking.order.map(it => judge.send(Server.desk.reading(f.id, it)).poem.pen_name)
        expect Ranking { ..ranking, order: pen_names.map(it => Text(it)) } == ranking_of(lists[i])
      }
    })
  })
}

test "of a signature and that judge's release at the same moment, one is refused" {
  play(() => {
    f = festival()
    adjudicate(f.mair, f.id, "Alaw | Brân Cadno")
    f.mair.send(Server.desk.take_back_signature(f.id))
    statuses = race([
      (copy f.mair, Server.desk.sign(f.id, Seen.of(work_of(f.mair, f.id).ranking))),
      (
        copy f.secretary,
        Server.panel.release(f.id, Seen.of(f.secretary.send(Server.panel.places(f.id))[0])),
      ),
    ])
    holder = f.secretary.send(Server.panel.places(f.id))[0].holder
    expect if statuses[0] == 200 {
      statuses[1] == 400 and holder?.progress == :signed
    } else {
      statuses == [403, 200] and holder is none
    }
  })
}

// ## Through the page

// The ranks and pen names above the line, below it, and still to be placed.
pub fn piles(tab: BrowserTab) -> List<Text> {
  Pile.all.map(
    pile => tab.texts(css(".pile-{pile.name} :is(.rank, strong)")).filter(it => it != "").join(" ")
  )
}

fn comment_on(tab: BrowserTab, pen_name: Str) {
  tab.click("Read {pen_name}")
  tab.type("Your comment to {pen_name}", "Diolch, {pen_name}.")
  tab.click("Save comment")
}

test "someone who is asked finds their way to the seat" with test_tabs {
  play(() => {
    (admin, (mair, mair_id)) = (signed_in("admin"), invited("Mair"))
    admin.send(Server.panel.ask(open_competition(admin), :third, mair_id))
    tab = mair.open_tab("/")
    expect tab.is_visible("You're asked to judge")
    tab.click("Eisteddfod Llanfair")
    tab.click("Your desk")
    tab.click("Take my seat")
    expect tab.screen().contains("You have your seat.")
  })
}

test "a judge reads, places, moves the line, comments and signs" with test_tabs {
  play(() => {
    f = festival()
    tab = f.mair.open_tab("/competitions/{f.id}/desk")
    expect piles(tab) == ["", "", "Alaw Brân Cadno"] and tab.is_visible("Cerdd Alaw")
    tab.click(css("button", text: "Not worthy"))
    tab.click("Next poem")
    tab.click("Worthy")
    expect piles(tab) == ["1 Brân", "2 Alaw", "Cadno"] and tab.is_visible("Ranked 2 of 3")
    expect tab.is_visible("Number 1 in your list, above the line.")
    tab.click("Next poem")
    tab.click("Worthy")
    tab.click("Move the line up")
    expect piles(tab) == ["1 Brân", "2 Cadno 3 Alaw", ""]
    tab.click("Move the line up")
    expect piles(tab) == ["", "1 Brân 2 Cadno 3 Alaw", ""]
    for _ in 0..2 { tab.click("Move the line down") }

    for pen_name in ["Alaw", "Brân"] { comment_on(tab, pen_name) }
    expect tab.is_visible("Commented 2 of 3") and tab.is_disabled("Sign my adjudication")
    comment_on(tab, "Cadno")
    tab.click("Sign my adjudication")
    expect tab.has_text(css("dialog"), "You put Brân first, and find 2 of 3 worthy of the chair.")
    tab.click("Sign")
    expect piles(tab) == ["1 Brân 2 Cadno", "3 Alaw", ""] and tab.is_visible("Diolch, Cadno.")
    expect work_of(f.mair, f.id).is_signed
  })
}

test "a move shows at once, and goes back if it can't be saved" with test_tabs {
  play(() => {
    f = festival()
    rank_and_comment(f.mair, f.id, "Alaw Brân |")
    tab = f.mair.open_tab("/competitions/{f.id}/desk")
    move_up(tab, "Brân")
    tab.reload()
    expect piles(tab) == ["1 Brân 2 Alaw", "", "Cadno"]
    tab.set_network(:offline)
    move_up(tab, "Alaw")
    expect piles(tab) == ["1 Alaw 2 Brân", "", "Cadno"]
    wait(1m)
    expect piles(tab) == ["1 Brân 2 Alaw", "", "Cadno"]
  })
}

fn move_up(tab: BrowserTab, pen_name: Str) {
  tab.click("Move {pen_name}")
  tab.press("arrowup")
  tab.press("enter")
}

// Mair's desk, with everything ranked and commented on, and Alaw open.
fn desk_ready_to_sign(f: Festival, written: Str) -> BrowserTab {
  adjudicate(f.mair, f.id, written)
  f.mair.send(Server.desk.take_back_signature(f.id))
  f.mair.open_tab("/competitions/{f.id}/desk")
}

// Goes as far as the page lets them, and returns the verdict that it asked them to confirm.
fn try_to_sign(tab: BrowserTab) -> Text? {
  tab.click("Sign my adjudication")
  if not tab.is_visible("Sign your adjudication?") { return none }
  verdict = tab.texts(css("dialog p")).join(" ")
  tab.click("Sign")
  verdict
}

test "a move that's lost on the way doesn't leave the old order signed" with test_tabs {
  play(() => {
    f = festival()
    tab = desk_ready_to_sign(f, "Alaw Brân | Cadno")
    tab.set_network(:offline)
    move_up(tab, "Brân")
    wait(25s)
    expect piles(tab) == ["1 Brân 2 Alaw", "3 Cadno", ""]
    expect try_to_sign(tab) is none and tab.screen().contains("Your last move is still being saved")
    wait(10s)
    tab.set_network(:ok)
    wait(1m)
    expect piles(tab) == ["1 Alaw 2 Brân", "3 Cadno", ""]
    expect not work_of(f.mair, f.id).is_signed
  })
}

test "whatever becomes of their last move, a judge signs only what they saw and confirmed"
    with test_tabs {
  set_time_limit(5m)
  play(() => {
    f = festival()
    tab = desk_ready_to_sign(f, "Alaw Brân | Cadno")
    tab.set_network(each(:ok, :offline, :late_request(28s), :lost_reply(1)))
    match each(0..3) {
      0 => move_up(tab, "Brân")
      1 => tab.click("Move the line up")
      else => tab.click("Move the line down")
    }

    wait(each(0s, 25s))
    on_screen = piles(tab)
    confirmed = try_to_sign(tab)
    wait(10s)
    tab.set_network(:ok)
    wait(2m)
    if work_of(f.mair, f.id).is_signed {
      tab.reload()
      expect piles(tab) == on_screen
      expect confirmed is some(verdict) and tab.has_text(css(".signing"), verdict)
    } else {
      _ = try_to_sign(tab)
      expect work_of(f.mair, f.id).is_signed
    }
  })
}

test "a judge can't sign over a comment that they haven't saved" with test_tabs {
  play(() => {
    f = festival()
    adjudicate(f.mair, f.id, "Alaw | Brân Cadno")
    tab = f.mair.open_tab("/competitions/{f.id}/desk")
    tab.click("Take back my signature")
    tab.type("Your comment to Alaw", "On second thoughts.")
    tab.click("Next poem")
    tab.click("Sign my adjudication")
    expect tab.screen().contains("Your comment to Alaw has changes that aren't saved.")

    tab.click("Read Alaw")
    expect tab.value("Your comment to Alaw") == "On second thoughts."
    tab.click("Save comment")
    tab.click("Sign my adjudication")
    expect tab.is_visible("Sign your adjudication?")
  })
}

test "nor over general remarks that they closed without saving" with test_tabs {
  play(() => {
    f = festival()
    tab = desk_ready_to_sign(f, "Alaw | Brân Cadno")
    tab.click("General remarks")
    tab.type("Your remarks on the competition", "A thin year.")
    tab.press("escape")
    expect try_to_sign(tab) is none
    expect tab.screen().contains("Your general remarks have changes that aren't saved.")

    tab.click("General remarks")
    tab.click("Save remarks")
    expect try_to_sign(tab) is not none and work_of(f.mair, f.id).remarks == "A thin year."
  })
}

test "remarks that were canceled, or only looked at, don't stop a signature" with test_tabs {
  play(() => {
    tab = desk_ready_to_sign(festival(), "Alaw | Brân Cadno")
    tab.click("General remarks")
    tab.type("Your remarks on the competition", "A thin year.")
    tab.click("Cancel")
    tab.click("General remarks")
    tab.press("escape")
    expect try_to_sign(tab) is not none
  })
}

test "a judge can sign just when what they've typed has been saved, wherever they typed it"
    with test_tabs {
  set_time_limit(5m)
  play(() => {
    f = festival()
    tab = desk_ready_to_sign(f, "Alaw | Brân Cadno")
    (opener, field, save) = each(
      ("Read Alaw", "Your comment to Alaw", "Save comment"),
      ("Read Cadno", "Your comment to Cadno", "Save comment"),
      ("General remarks", "Your remarks on the competition", "Save remarks"),
    )

    tab.click(opener)
    tab.type(field, "On second thoughts.")
    if each(false, true) {
      tab.set_network(each(:ok, :offline))
      tab.click(save)
      wait(1m)
      tab.set_network(:ok)
    }

    if each(false, true) { tab.reload() } else { tab.press("escape") }
    tab.click("Read Brân")
    _ = try_to_sign(tab)
    work = work_of(f.mair, f.id)
    comments = work.poems.map(poem => f.mair.send(Server.desk.reading(f.id, poem.id)).comment)
    expect work.is_signed == (comments + [work.remarks]).has("On second thoughts.")
  })
}

test "a poem is dragged from the unplaced to just above another, across the line" with test_tabs {
  play(() => {
    f = festival()
    rank_and_comment(f.mair, f.id, "Alaw | Brân")
    tab = f.mair.open_tab("/competitions/{f.id}/desk")
    tab.resize(1280, 1200)
    tab.point_at(css("li", showing: "Cadno"), 20.0, 20.0)
    tab.pointer_down()
    for y in [20.0, 2.0] { tab.point_at(css(".pile-worthy ul"), 20.0, y) }
    tab.pointer_up()
    tab.reload()
    expect piles(tab) == ["1 Cadno 2 Alaw", "3 Brân", ""]
  })
}
