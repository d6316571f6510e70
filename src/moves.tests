// A judge's moves while a poem is out, and where they leave it once it's put back.
import calls { Edit, Seen }
import test_tabs { role }
import server/scenarios { checkpoint, kill, start, wait }
import ../share/fields { Notes }
import ../share/ranking { Pile }
import ./cast {
  Festival, adjudicate, announce, draw_line, festival, hand_over, list_of, open_competition, place,
  poem_by, poem_id_of, race, rank_and_comment, rows_of, set_remarks, sign, withdraw_for_good,
  work_of,
}
import ./desk { piles }
import ./entries
import ./main { play }
import ./notices { mail_to }
import ./objections
import ./panel
import ./people { id_of }

with scenarios

test "the poems under one that's out keep their side of the line, and still move as they should" {
  play(() => {
    f = festival()
    (ranked, left) = each(
      ("Cadno | Alaw Brân", "| Alaw Brân"),
      ("Cadno Alaw | Brân", "Alaw | Brân"),
      ("Alaw Cadno | Brân", "Alaw | Brân"),
      ("Alaw | Cadno Brân", "Alaw | Brân"),
      ("Alaw Brân | Cadno", "Alaw Brân |"),
    )

    rank_and_comment(f.mair, f.id, ranked)
    withdraw_for_good(f.cy, f.id)
    expect list_of(f.mair, f.id) == left
    draw_line(f.mair, f.id, "Alaw")
    expect list_of(f.mair, f.id) == "Alaw | Brân"
    place(f.mair, f.id, "Brân", :worthy, before: "Alaw")
    expect list_of(f.mair, f.id) == "Brân Alaw |"
  })
}

test "a poem that's put back doesn't win by a mark that nobody gave" {
  play(() => {
    f = festival()
    f.adjudicate("Cadno Alaw | Brân", "Alaw | Cadno Brân", "| Cadno Brân Alaw")
    f.disqualify("Cadno")
    f.huw.send(Server.desk.take_back_signature(f.id))
    draw_line(f.huw, f.id, "Brân")
    sign(f.huw, f.id)
    wait(1m)
    since = checkpoint()
    expect f.put_back("Cadno") fails e and e.message.starts_with("A judge has signed without")
    wait(1m)
    expect ["cy", "mair", "huw", "non", "admin"].all(name => mail_to(name, since).is_empty())
    expect rows_of(f.count()) == ["Alaw 1* 1* 2 = 4", "Brân 2 2* 1 = 5"]

    f.huw.send(Server.desk.take_back_signature(f.id))
    f.put_back("Cadno")
    expect f.judges().map(judge => (list_of(judge, f.id), work_of(judge, f.id).is_signed))
      == [("Cadno Alaw | Brân", true), ("Alaw Brân |", false), ("| Cadno Brân Alaw", true)]
    expect f.huw.send(Server.desk.reading(f.id, poem_id_of(f.huw, f.id, "Cadno"))).comment
      == "From Huw to Cadno."
    expect sign(f.huw, f.id) fails e and e.message.starts_with("Rank every poem")

    place(f.huw, f.id, "Cadno", :unworthy)
    sign(f.huw, f.id)
    announce(f.secretary, f.id)
    expect rows_of(f.outcome().standings)
      == ["Cadno 1* 3 1 = 5", "Alaw 2* 1* 3 = 6", "Brân 3 2* 2 = 7"]
    expect f.outcome().chaired?.name == "Ann Jones"
  })
}

test "a poem comes back unranked if the line was moved while it was out, wherever it stood" {
  play(() => {
    f = festival()

    // Huw draws his line under each of the second in turn, where "top" is above them all.
    (ranked, lines, returned) = each(
      ("Cadno Alaw | Brân", "top", "| Alaw Brân"),
      ("Cadno | Alaw Brân", "Alaw", "Alaw | Brân"),
      ("Alaw Cadno Brân |", "Alaw", "Alaw | Brân"),
      ("| Alaw Cadno Brân", "Alaw", "Alaw | Brân"),
      ("Alaw | Cadno Brân", "Brân", "Alaw Brân |"),
      ("Alaw | Cadno Brân", "Brân Alaw", "Alaw | Brân"),
      ("Alaw Cadno | Brân", "top", "| Alaw Brân"),
      ("Alaw Cadno | Brân", "top Alaw", "Alaw | Brân"),
    )

    rank_and_comment(f.huw, f.id, ranked)
    f.disqualify("Cadno")
    for last in lines.words() {
      draw_line(f.huw, f.id, if last == "top" { none } else { some(last) })
    }

    f.put_back("Cadno")
    expect list_of(f.huw, f.id) == returned
  })
}

test "a poem comes back unranked if another was moved while it was out" {
  play(() => {
    f = festival()
    rank_and_comment(f.huw, f.id, "Alaw Cadno | Brân")
    f.disqualify("Cadno")
    place(f.huw, f.id, "Brân", :worthy, before: "Alaw")
    f.put_back("Cadno")
    expect list_of(f.huw, f.id) == "Brân Alaw |"
  })
}

// Mair and Non have signed, and Huw has "Alaw Cadno | Brân", unsigned.
fn with_cadno_out() -> Festival {
  f = festival()
  adjudicate(f.mair, f.id, "Alaw Cadno | Brân")
  rank_and_comment(f.huw, f.id, "Alaw Cadno | Brân")
  adjudicate(f.non, f.id, "Cadno Alaw | Brân")
  f.disqualify("Cadno")
  f
}

test "a poem comes back unranked even after a move that was undone" {
  play(() => {
    f = with_cadno_out()
    (leaves_by_line, returns_by_line) = each((false, false), (true, true), (true, false))
    if leaves_by_line {
      draw_line(f.huw, f.id, none)
    } else {
      place(f.huw, f.id, "Alaw", :unworthy)
    }

    if returns_by_line {
      draw_line(f.huw, f.id, "Alaw")
    } else {
      place(f.huw, f.id, "Alaw", :worthy)
    }

    f.put_back("Cadno")
    expect list_of(f.huw, f.id) == "Alaw | Brân" and work_of(f.huw, f.id).poems.size == 3
  })
}

test "a comment, remarks, a signature and a move that changes nothing leave a poem where it was" {
  play(() => {
    f = with_cadno_out()
    comment: Edit<Notes> = Edit.of("From Huw to Alaw.", "Better each time.")
    _ = f.huw.send(Server.desk.set_comment(f.id, poem_id_of(f.huw, f.id, "Alaw"), comment))
    set_remarks(f.huw, f.id, "A good year.")
    if each(false, true) {
      place(f.huw, f.id, "Alaw", :worthy)
      draw_line(f.huw, f.id, "Alaw")
    }

    sign(f.huw, f.id)
    f.put_back("Cadno")
    expect list_of(f.huw, f.id) == "Alaw Cadno | Brân" and work_of(f.huw, f.id).is_signed
    announce(f.secretary, f.id)
    expect rows_of(f.outcome().standings)[..2] == ["Alaw 1* 1* 2* = 4", "Cadno 2* 2* 1* = 5"]
    expect f.outcome().chaired?.name == "Ann Jones"
  })
}

test "only the moves since a poem last went out count against it" {
  play(() => {
    f = festival()
    rank_and_comment(f.huw, f.id, "Alaw | Cadno Brân")
    f.disqualify("Cadno")
    draw_line(f.huw, f.id, "Brân")
    f.put_back("Cadno")
    place(f.huw, f.id, "Cadno", :worthy, before: "Brân")
    sign(f.huw, f.id)

    f.disqualify("Cadno", objector: f.mair)
    is_moving = each(false, true)
    if is_moving {
      f.huw.send(Server.desk.take_back_signature(f.id))
      draw_line(f.huw, f.id, "Alaw")
    }

    f.put_back("Cadno")
    expect (list_of(f.huw, f.id), work_of(f.huw, f.id).is_signed)
      == if is_moving { ("Alaw | Brân", false) } else { ("Alaw Cadno Brân |", true) }
  })
}

test "a poem that's put back twice returns to where the judge last had it" {
  play(() => {
    f = festival()
    rank_and_comment(f.huw, f.id, "Alaw | Cadno Brân")
    f.disqualify("Cadno")
    draw_line(f.huw, f.id, "Alaw")
    f.put_back("Cadno")
    if each(true, false) {
      place(f.huw, f.id, "Cadno", :worthy)
    } else {
      draw_line(f.huw, f.id, "Cadno")
    }

    f.disqualify("Cadno", objector: f.mair)
    draw_line(f.huw, f.id, "Alaw")
    f.put_back("Cadno")
    expect list_of(f.huw, f.id) == "Alaw Cadno | Brân"
  })
}

test "a move counts only against the poems that were out then, even after a restart" {
  play(() => {
    f = festival()
    rank_and_comment(f.huw, f.id, "Alaw Cadno | Brân")
    f.disqualify("Cadno")
    draw_line(f.huw, f.id, "Brân")
    f.disqualify("Brân")
    kill()
    start([])
    for pen_name in each(["Cadno", "Brân"], ["Brân", "Cadno"]) { f.put_back(pen_name) }
    expect list_of(f.huw, f.id) == "Alaw Brân |"
    expect work_of(f.huw, f.id).poems.size == 3
  })
}

test "a move unranks every poem that's out, and keeps the comments on them" {
  play(() => {
    f = festival()
    rank_and_comment(f.huw, f.id, "Alaw Cadno | Brân")
    for pen_name in ["Cadno", "Brân"] { f.disqualify(pen_name) }
    draw_line(f.huw, f.id, none)
    for pen_name in ["Cadno", "Brân"] { f.put_back(pen_name) }
    expect list_of(f.huw, f.id) == "| Alaw"
    poems = work_of(f.huw, f.id).poems
    expect poems.map(poem => f.huw.send(Server.desk.reading(f.id, poem.id)).comment)
      == ["From Huw to Alaw.", "From Huw to Brân.", "From Huw to Cadno."]
    expect sign(f.huw, f.id) fails e and e.message.starts_with("Rank every poem")
  })
}

test "a move in another competition, or one that's refused, leaves a poem where it was" {
  play(() => {
    f = festival()
    other = open_competition(f.secretary)
    f.secretary.send(Server.panel.ask(other, :senior, id_of(f.secretary, "Huw")))
    f.huw.send(Server.panel.take_seat(other))
    for at, pen_name in ["Un", "Dau", "Tri"] {
      f.poets()[at].send(Server.entries.enter(other, poem_by(pen_name)))
    }

    hand_over(f.secretary, other)
    rank_and_comment(f.huw, other, "Un Dau | Tri")
    rank_and_comment(f.huw, f.id, "Alaw Cadno | Brân")
    f.disqualify("Cadno")
    draw_line(f.huw, other, "Un")
    expect place(f.huw, f.id, "Cadno", :unworthy) fails e
      and e.message == "That poem is out of the competition."
    f.put_back("Cadno")
    expect list_of(f.huw, f.id) == "Alaw Cadno | Brân" and list_of(f.huw, other) == "Un | Dau Tri"
  })
}

test "a move and putting the poem back at the same moment leave it unranked, whichever is first" {
  play(() => {
    f = with_cadno_out()
    (bran, cadno) = (poem_id_of(f.huw, f.id, "Brân"), poem_id_of(f.huw, f.id, "Cadno"))
    statuses = race([
      (copy f.huw, Server.desk.draw_line(f.id, bran, shown_out: [cadno])),
      (copy f.secretary, Server.objections.put_back(f.id, Seen.of(f.disqualified()[0]))),
    ])
    expect statuses == [200, 200] and list_of(f.huw, f.id) == "Alaw Brân |"
  })
}

test "a move that's made while a poem is out unranks it, even if it arrives once the poem is back"
    with test_tabs {
  set_time_limit(3m)
  play(() => {
    (button, above, below) = each(
      ("Move the line down", "1 Alaw 2 Brân", ""),
      ("Move the line up", "", "1 Alaw 2 Brân"),
      ("Move Brân", "1 Alaw 2 Brân", ""),
      ("Worthy", "1 Alaw 2 Brân", ""),
      ("Not worthy", "1 Alaw", "2 Brân"),
    )

    f = festival()
    rank_and_comment(f.huw, f.id, "Alaw Cadno | Brân")
    if button is "Worthy" | "Not worthy" { place(f.huw, f.id, "Brân", :unplaced) }
    f.disqualify("Cadno")
    desk = f.huw.open_tab("/competitions/{f.id}/desk")
    desk.click("Read Brân")
    if each(false, true) { desk.set_network(:late_request(10s)) }
    desk.click(role(:button, button))
    if button == "Move Brân" {
      for key in ["arrowleft", "arrowdown", "enter"] { desk.press(key) }
    }

    wait(1s)
    f.put_back("Cadno")
    wait(1m)
    expect piles(desk) == [above, below, "Cadno"]
    desk.click("Read Cadno")
    expect desk.value("Your comment to Cadno") == "From Huw to Cadno."
    expect desk.is_disabled("Sign my adjudication")
  })
}

// ## Any moves, with poems going out and coming back between them

table Entry | pen_name: Str {
  alaw      | "Alaw"
  bran      | "Brân"
  cadno     | "Cadno"
}

// Huw takes the first three. The last disqualifies a poem that's in, and puts back one that's out.
type Step = place(Entry, Pile) | draw_line(Entry?) | sign_or_take_back | out_or_back(Entry)
type Steps = List<Step> where it.size <= 24

// The list as it's written, as in "Alaw | Brân", without these pen names.
fn struck(list: Str, out: [Text]) -> Text {
  list.words().list().filter(word => not out.has(word)).join(" ")
}

test "a judge's list is always the last one that they made, less the poems that are out" (
  first_out: Entry,
  steps: Steps,
) {
  set_time_limit(5m)
  play(() => {
    f = festival()
    var made = "Alaw Cadno | Brân"
    var is_signed = false
    var out = List<Text>()
    var times_out = Map<Entry, Int>()
    rank_and_comment(f.huw, f.id, made)
    for step in [Step.out_or_back(first_out)] + steps {
      shown = struck(made, out)
      match step {
        :place(entry, pile) => if not is_signed and not out.has(entry.pen_name) {
          place(f.huw, f.id, entry.pen_name, pile)
        }
        :draw_line(entry) => if not is_signed and shown.contains(entry?.pen_name else "|") {
          draw_line(f.huw, f.id, entry?.pen_name)
        }
        :sign_or_take_back => if is_signed {
          f.huw.send(Server.desk.take_back_signature(f.id))
          is_signed = false
        } else if Entry.all.all(it => out.has(it.pen_name) or shown.contains(it.pen_name)) {
          sign(f.huw, f.id)
          is_signed = true
        }
        :out_or_back(entry) => if not out.has(entry.pen_name) {
          // Each judge can object to it once.
          objector = f.judges().get(times_out.get(entry) else 0) else continue
          times_out.get_or_insert(entry, 0) += 1
          f.disqualify(entry.pen_name, objector)
          out.push(entry.pen_name)
        } else if is_signed and not made.contains(entry.pen_name) {
          expect f.put_back(entry.pen_name) fails e and e.message.starts_with("A judge has signed")
        } else {
          f.put_back(entry.pen_name)
          out.retain(pen_name => pen_name != entry.pen_name)
        }
      }

      now = list_of(f.huw, f.id)
      if step is :place(_, _) | :draw_line(_) and now != shown { made = now }
      expect now == struck(made, out) and work_of(f.huw, f.id).is_signed == is_signed
    }
  })
}
