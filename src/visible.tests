// Tries every character that a page doesn't draw, wherever people type.
import calls { Edit }
import unicode
import server/scenarios { Reply, anonymous }
import ../share/poem { Poem }
import ./account { joined, signed_in }
import ./cast {
  announce, festival, object, open_competition, poem_by, poem_id_of, uphold, usual_terms,
}
import ./competitions { Terms }
import ./desk
import ./entries
import ./main { play }
import ./office
import ./people

with scenarios

fn characters_with(property: Str) -> List<Char> {
  ranges = unicode.property_ranges(property) else panic("that's a property")
  var found = List<Char>()
  for range in ranges.chunks(2) {
    for code in range[0]..=range[1] { found.push(Char.of(u32(code)) else panic("it's in range")) }
  }

  found.filter(c => unicode.category(c) is not :unassigned)
}

// This goes by Unicode's tables, and adds the three symbols that are drawn as nothing.
fn unseen_characters() -> List<Char> {
  ["Z", "Cc", "Cf", "Default_Ignorable_Code_Point"].flat_map(it => characters_with(it))
    + ['\u{2800}', '\u{fffc}', '\u{1d159}']
}

// Between them these have every such character. Each begins with one that a form's types let by.
fn unseen_texts() -> List<Text> {
  unseen_characters().chunks(39).map(chunk => "\u{200e}" + chunk.map(c => "{c}").join(""))
}

test "no name, title, theme or poem is saved with nothing to see in it" {
  play(() => {
    (admin, ann, terms, poem) = (signed_in("admin"), joined("ann"), usual_terms(), poem_by("Alaw"))
    (empty, entered) = (open_competition(admin), open_competition(admin))
    ann.send(Server.entries.enter(entered, poem_by("Eos")))
    for text in unseen_texts() {
      var replies: List<Reply> = [
        anonymous().post_call(Server.account.join(text, "bo@example.com", "a-password", none)),
        ann.post_call(Server.account.set_name(Edit.of("ann", text))),
        admin.post_call(Server.people.invite(text, "cy@example.com", :member)),
      ]

      for bad in [Terms { ..terms, title: text }, Terms { ..terms, theme: text }] {
        replies.push(admin.post_call(Server.office.open(bad)))
        replies.push(admin.post_call(Server.office.set_terms(empty, Edit.of(terms, bad))))
      }

      for bad in [
        Poem { ..poem, pen_name: text },
        Poem { ..poem, title: text },
        Poem { ..poem, verse: text },
      ] {
        replies.push(ann.post_call(Server.entries.enter(empty, bad)))
        replies.push(ann.post_call(Server.entries.revise(entered, Edit.of(poem_by("Eos"), bad))))
      }

      for reply in replies { expect reply.status() == 400 and reply.contains("Enter a") }
    }
  })
}

test "a line that has nothing to see doesn't count, and one that has a single mark does" {
  play(() => {
    (id, ann) = (open_competition(signed_in("admin")), joined("ann"))
    verse = (unseen_texts() + ["un", "\u{200e}…", "詩", "🌊", "7"]).join("\n")
    expect ann.send(Server.entries.enter(id, Poem { ..poem_by("Alaw"), verse })) fails e
      and e.message == "Your poem has 5 lines, and the limit is 4."
  })
}

test "a comment or a remark that has nothing to see is none" {
  play(() => {
    f = festival()
    text = unseen_texts().join("")
    alaw = poem_id_of(f.mair, f.id, "Alaw")
    expect f.mair.send(Server.desk.set_comment(f.id, alaw, Edit.of("", text))) == ""
    _ = f.mair.send(Server.desk.set_remarks(f.id, Edit.of("", text)))
    f.adjudicate("Alaw | Brân Cadno", "Alaw | Brân Cadno", "Alaw | Brân Cadno")
    announce(f.secretary, f.id)
    expect f.outcome().remarks.is_empty()
  })
}

test "a reason that has nothing to see is refused" {
  play(() => {
    f = festival()
    object(f.huw, f.id, "Alaw")
    huws = f.objection("Huw", "Alaw")
    for text in unseen_texts() + [""] {
      expect uphold(f.secretary, f.id, huws, text) fails e and e.message == "Enter a reason."
      expect object(f.mair, f.id, "Alaw", text) fails e and e.message == "Enter a reason."
    }
  })
}

test "no character that doesn't show makes a new pen name of one that's taken" {
  play(() => {
    (id, ann, bo) = (open_competition(signed_in("admin")), joined("ann"), joined("bo"))
    ann.send(Server.entries.enter(id, poem_by("Alaw")))
    disguises = unseen_characters().map(c => "Alaw{c}")
      + characters_with("Cc").map(c => "Al{c}aw")
      + characters_with("Bidi_Control").map(c => "{c}walA")
    for pen_name in disguises {
      expect bo.send(Server.entries.enter(id, poem_by(pen_name))) fails e and e.field == "pen_name"
    }
  })
}

test "a pen name can be in any language, even one that needs a joiner" {
  play(() => {
    (id, ann) = (open_competition(signed_in("admin")), joined("ann"))
    poem =
      poem_by(each("Gŵr o’r Llan", "Gw\u{302}r\u{a0}Llŷn", "李白", "دل\u{200c}تنگ", "❤\u{fe0f}"))
    ann.send(Server.entries.enter(id, poem))
  })
}
