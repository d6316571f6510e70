// A judge's own work: reading, ranking, commenting and signing.
import calls { Edit, Seen }
import unicode
import server/backend { User }
import server/private_rows { Private }
import ../share/fields { Notes }
import ../share/poem { Poem }
import ../share/ranking { Pile, Ranking }
import ../share/visible { is_visible }
import ./access
import ./state { Adjudication, Ballot, State }

pub type Exit = state.Exit
pub type Fate = state.Fate
pub type OwnObjection = access.OwnObjection

pub data Listed {
  key id: Text,
  pen_name: Text,
  title: Text,
  has_comment: Bool,
  exit: Exit?,
  objection: OwnObjection?,
}

// The poems are in the order of their pen names, which says nothing about who entered when. Those
// that are out are only in `out`.
pub data Work {
  poems: List<Listed>,
  out: List<Listed>,
  ranking: Ranking,
  remarks: Notes,
  is_signed: Bool,
}

pub type Desk = asked | barred(reason: Text) | waiting | working(Work)

pub data Reading { poem: Poem, comment: Notes }

export query overview(user: User, db: State, id: Text) -> Desk {
  access.check_was_asked(db, user, id)
  progress = access.progress(db, id, user.id)
  if progress is :asked {
    return if access.seat_refusal(db, user, id) is some(reason) { :barred(reason) } else { :asked }
  }

  if access.competition(db, id).stage is :open { return :waiting }
  adjudication = access.own_adjudication(db, user, id)
  poems = access.headings_to_judge(db, user, id).map(poem => Listed {
    id: poem.id,
    pen_name: poem.pen_name,
    title: poem.title,
    has_comment: adjudication.has_comment(poem.id),
    exit: poem.exit,
    objection: access.own_objection(db, user, id, poem.id),
  })

  by_pen_name = poems.sorted_by(poem => unicode.name_key(poem.pen_name))
  :working(Work {
    poems: by_pen_name.filter(poem => poem.exit is none),
    out: by_pen_name.filter(poem => poem.exit is not none),
    ranking: db.as_counted(id, adjudication.ranking),
    remarks: adjudication.remarks,
    is_signed: progress is :signed,
  })
}

export query reading(user: User, db: State, id: Text, poem_id: Text) -> Reading {
  claim if succeeds {
    result.poem == db.saved_poem(id, poem_id)
      and db.saved_adjudication(id, user.id) is some(own)
      and result.comment == (own.comments.get(poem_id) else "")
  }

  Reading {
    poem: access.poem_to_judge(db, user, id, poem_id),
    comment: access.own_adjudication(db, user, id).comments.get(poem_id) else "",
  }
}

export mutation place(
  user: User,
  edit db: State,
  id: Text,
  poem_id: Text,
  pile: Pile,
  before: Text?,
) {
  claim succeeds == (may_write(old db, user, id) and (old db).is_in(id, poem_id))
  claim if succeeds {
    (old db).saved_adjudication(id, user.id) is some(was)
      and db.saved_adjudication(id, user.id) is some(now)
      and db.as_counted(id, now.ranking)
        .has_placed(db.as_counted(id, was.ranking), poem_id, pile, before)
      and drops_just_if_moved(db, id, was.ranking, now.ranking)
      and has_saved_just(db, old db, user, id, Adjudication { ..was, ranking: now.ranking })
  }

  var adjudication = access.adjudication_to_write(db, user, id)
  access.check_still_in(db, user, id, poem_id)
  shown = db.as_counted(id, adjudication.ranking)
  var moved = copy shown
  moved.place(poem_id, pile, before)
  if moved != shown { adjudication.ranking = moved }
  save(edit db, user, id, adjudication)
}

export mutation draw_line(user: User, edit db: State, id: Text, last_worthy: Text?) {
  claim if succeeds {
    (old db).saved_adjudication(id, user.id) is some(was)
      and db.saved_adjudication(id, user.id) is some(now)
      and db.as_counted(id, now.ranking).has_drawn_line(db.as_counted(id, was.ranking), last_worthy)
      and drops_just_if_moved(db, id, was.ranking, now.ranking)
      and has_saved_just(db, old db, user, id, Adjudication { ..was, ranking: now.ranking })
  }

  var adjudication = access.adjudication_to_write(db, user, id)
  shown = db.as_counted(id, adjudication.ranking)
  if last_worthy is some(poem_id) and not shown.order.has(poem_id) {
    fail calls.invalid("That poem isn't in your list.")
  }

  var moved = copy shown
  moved.draw_line(last_worthy)
  if moved != shown { adjudication.ranking = moved }
  save(edit db, user, id, adjudication)
}

export mutation set_comment(
  user: User,
  edit db: State,
  id: Text,
  poem_id: Text,
  change: Edit<Notes>,
) -> Notes {
  claim if succeeds { (old db).is_in(id, poem_id) }

  // What the judge is told was saved is filed under this poem, and nothing else is touched.
  claim if succeeds {
    (old db).saved_adjudication(id, user.id) is some(was)
      and db.saved_adjudication(id, user.id) is some(now)
      and (now.comments.get(poem_id) else "") == result
      and (every other: Text {
        other == poem_id or now.comments.get(other) == was.comments.get(other)
      })
      and has_saved_just(db, old db, user, id, Adjudication { ..was, comments: now.comments })
  }

  var adjudication = access.adjudication_to_write(db, user, id)
  access.check_still_in(db, user, id, poem_id)
  comment = change.over(adjudication.comments.get(poem_id) else "")
  is_blank = not is_visible(comment)
  if is_blank {
    _ = adjudication.comments.swap_remove(poem_id)
  } else {
    adjudication.comments[poem_id] = comment
  }

  save(edit db, user, id, adjudication)
  if is_blank { "" } else { comment }
}

export mutation set_remarks(user: User, edit db: State, id: Text, change: Edit<Notes>) -> Notes {
  claim if succeeds {
    (old db).saved_adjudication(id, user.id) is some(was)
      and has_saved_just(db, old db, user, id, Adjudication { ..was, remarks: result })
  }

  var adjudication = access.adjudication_to_write(db, user, id)
  remarks = change.over(adjudication.remarks)
  adjudication.remarks = remarks
  save(edit db, user, id, adjudication)
  remarks
}

export mutation sign(user: User, edit db: State, id: Text, seen: Seen<Ranking>) {
  claim succeeds
    == (may_write(old db, user, id)
      and (old db).saved_adjudication(id, user.id) is some(own)
      and (old db).as_counted(id, own.ranking) == seen.value
      and Adjudication { ..own, ranking: seen.value }.covers((old db).ids_still_in(id)))
  claim if succeeds {
    identical(db.signed_adjudication(id, user.id), (old db).saved_adjudication(id, user.id))
      and db.ballots.differs_only_at((old db).ballots, (id, user.id))
  }

  adjudication = access.adjudication_to_write(db, user, id)
  seen.check_unchanged(db.as_counted(id, adjudication.ranking))
  if not db.is_ready_to_sign(id, adjudication) {
    fail calls.invalid("Rank every poem and comment on each before you sign.")
  }

  db.ballots.put((id, user.id), Ballot {
    adjudication: Private(user.id, adjudication),
    is_signed: true,
  })
}

export mutation take_back_signature(user: User, edit db: State, id: Text) {
  claim if succeeds {
    (old db).saved_adjudication(id, user.id) is some(was)
      and has_saved_just(db, old db, user, id, was)
  }

  access.check_not_announced(db, id)
  save(edit db, user, id, access.own_adjudication(db, user, id))
}

// Saves it unsigned.
fn save(edit db: State, user: User, id: Str, take adjudication: Adjudication) {
  db.ballots.put((id, user.id), Ballot { adjudication: Private(user.id, adjudication) })
}

// Whether this is now the judge's work, unsigned, and every other ballot is as it was.
spec fn has_saved_just(db: State, before: State, user: User, id: Str, work: Adjudication) -> Bool {
  identical(db.ballots.row((id, user.id)), some(Ballot { adjudication: Private(user.id, work) }))
    and db.ballots.differs_only_at(before.ballots, (id, user.id))
}

// A move leaves the poems that are out unranked, since only the judge could say where they now
// belong. A call that leaves the list looking as it did isn't a move.
spec fn drops_just_if_moved(db: State, id: Str, was: Ranking, now: Ranking) -> Bool {
  now == if db.as_counted(id, now) == db.as_counted(id, was) { was } else { db.as_counted(id, now) }
}

// A judge writes from when the poems are handed over until they sign.
spec fn may_write(db: State, user: User, id: Str) -> Bool {
  db.competitions.row(id)?.stage == :judging and db.ballots.row((id, user.id))?.is_signed == false
}
