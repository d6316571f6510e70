// A judge's own work: reading, ranking, commenting and signing.
import calls { Edit, Seen }
import unicode
import server/backend { User }
import server/private_rows { Private }
import ../share/fields { Notes }
import ../share/poem { Poem }
import ../share/ranking { Pile, Ranking }
import ../share/visible { is_visible }
import ./access
import ./state { Adjudication, Ballot, State }

pub type Exit = state.Exit
pub type Fate = state.Fate
pub type OwnObjection = access.OwnObjection

pub data Listed {
  key id: Text,
  pen_name: Text,
  title: Text,
  has_comment: Bool,
  exit: Exit?,
  objection: OwnObjection?,
}

// The poems are in the order of their pen names, which says nothing about who entered when. Those
// that are out are only in `out`.
pub data Work {
  poems: List<Listed>,
  out: List<Listed>,
  ranking: Ranking,
  remarks: Notes,
  is_signed: Bool,
}

pub type Desk = asked | barred(reason: Text) | waiting | working(Work)

pub data Reading { poem: Poem, comment: Notes }

export query overview(user: User, db: State, id: Text) -> Desk {
  access.check_was_asked(db, user, id)
  progress = access.progress(db, id, user.id)
  if progress is :asked {
    return if access.seat_refusal(db, user, id) is some(reason) { :barred(reason) } else { :asked }
  }

  if access.competition(db, id).stage is :open { return :waiting }
  adjudication = access.own_adjudication(db, user, id)
  poems = access.headings_to_judge(db, user, id).map(poem => Listed {
    id: poem.id,
    pen_name: poem.pen_name,
    title: poem.title,
    has_comment: adjudication.has_comment(poem.id),
    exit: poem.exit,
    objection: access.own_objection(db, user, id, poem.id),
  })

  by_pen_name = poems.sorted_by(poem => unicode.name_key(poem.pen_name))
  :working(Work {
    poems: by_pen_name.filter(poem => poem.exit is none),
    out: by_pen_name.filter(poem => poem.exit is not none),
    ranking: db.as_counted(id, adjudication.ranking),
    remarks: adjudication.remarks,
    is_signed: progress is :signed,
  })
}

export query reading(user: User, db: State, id: Text, poem_id: Text) -> Reading {
  claim if succeeds {
    result.poem == db.saved_poem(id, poem_id)
      and db.saved_adjudication(id, user.id) is some(own)
      and result.comment == (own.comments.get(poem_id) else "")
  }

  Reading {
    poem: access.poem_to_judge(db, user, id, poem_id),
    comment: access.own_adjudication(db, user, id).comments.get(poem_id) else "",
  }
}

// Every move goes through this. It's made on the list that the judge was shown, which then replaces
// the saved one. So a poem that's out loses its rank, and comes back unranked, since only the judge
// could say where it now belongs. A call that changes nothing isn't a move, and keeps the saved
// list.
//
// `shown_out` has the poems that were out on the judge's screen. One of them may have been put back
// by the time that the move arrives.
fn move_as_shown<E>(
  db: State,
  id: Str,
  edit saved: Ranking,
  shown_out: [Text],
  make_move: fn(edit Ranking) fails E,
) fails E {
  shown = db.as_counted(id, saved.without(shown_out))
  var moved = copy shown
  make_move(edit moved)
  if moved != shown { saved = moved }
}

export mutation place(
  user: User,
  edit db: State,
  id: Text,
  poem_id: Text,
  pile: Pile,
  before: Text?,
  shown_out: List<Text> = [],
) {
  claim succeeds == (may_write(old db, user, id) and (old db).is_in(id, poem_id))
  claim if succeeds {
    has_saved_move(db, old db, user, id, shown_out, (moved, shown) => {
      moved.has_placed(shown, poem_id, pile, before)
    })
  }

  // The rule about poems that are out needs this spelled out.
  claim if succeeds {
    (old db).saved_adjudication(id, user.id) is some(was)
      and db.saved_adjudication(id, user.id) is some(now)
      and (now.ranking == was.ranking
        or (every listed in now.ranking.order { not db.exits.has((id, listed)) }))
  }

  var adjudication = access.adjudication_to_write(db, user, id)
  access.check_still_in(db, user, id, poem_id)
  move_as_shown(db, id, edit adjudication.ranking, shown_out, shown => {
    shown.place(poem_id, pile, before)
  })

  spec work = adjudication
  save(edit db, user, id, adjudication)
  prove identical(db.saved_adjudication(id, user.id), some(work))
}

export mutation draw_line(
  user: User,
  edit db: State,
  id: Text,
  last_worthy: Text?,
  shown_out: List<Text> = [],
) {
  claim if succeeds {
    has_saved_move(db, old db, user, id, shown_out, (moved, shown) => {
      moved.has_drawn_line(shown, last_worthy)
    })
  }

  var adjudication = access.adjudication_to_write(db, user, id)
  move_as_shown(db, id, edit adjudication.ranking, shown_out, shown => {
    if last_worthy is some(poem_id) and not shown.order.has(poem_id) {
      fail calls.invalid("That poem isn't in your list.")
    }

    shown.draw_line(last_worthy)
  })

  save(edit db, user, id, adjudication)
}

export mutation set_comment(
  user: User,
  edit db: State,
  id: Text,
  poem_id: Text,
  change: Edit<Notes>,
) -> Notes {
  claim if succeeds { (old db).is_in(id, poem_id) }

  // What the judge is told was saved is filed under this poem, and nothing else is touched.
  claim if succeeds {
    (old db).saved_adjudication(id, user.id) is some(was)
      and db.saved_adjudication(id, user.id) is some(now)
      and (now.comments.get(poem_id) else "") == result
      and (every other: Text {
        other == poem_id or now.comments.get(other) == was.comments.get(other)
      })
      and has_saved_just(db, old db, user, id, Adjudication { ..was, comments: now.comments })
  }

  var adjudication = access.adjudication_to_write(db, user, id)
  access.check_still_in(db, user, id, poem_id)
  comment = change.over(adjudication.comments.get(poem_id) else "")
  is_blank = not is_visible(comment)
  if is_blank {
    _ = adjudication.comments.swap_remove(poem_id)
  } else {
    adjudication.comments[poem_id] = comment
  }

  save(edit db, user, id, adjudication)
  if is_blank { "" } else { comment }
}

export mutation set_remarks(user: User, edit db: State, id: Text, change: Edit<Notes>) -> Notes {
  claim if succeeds {
    (old db).saved_adjudication(id, user.id) is some(was)
      and has_saved_just(db, old db, user, id, Adjudication { ..was, remarks: result })
  }

  var adjudication = access.adjudication_to_write(db, user, id)
  remarks = change.over(adjudication.remarks)
  adjudication.remarks = remarks
  save(edit db, user, id, adjudication)
  remarks
}

export mutation sign(user: User, edit db: State, id: Text, seen: Seen<Ranking>) {
  claim succeeds
    == (may_write(old db, user, id)
      and (old db).saved_adjudication(id, user.id) is some(own)
      and (old db).as_counted(id, own.ranking) == seen.value
      and Adjudication { ..own, ranking: seen.value }.covers((old db).ids_still_in(id)))
  claim if succeeds {
    identical(db.signed_adjudication(id, user.id), (old db).saved_adjudication(id, user.id))
      and db.ballots.differs_only_at((old db).ballots, (id, user.id))
  }

  adjudication = access.adjudication_to_write(db, user, id)
  seen.check_unchanged(db.as_counted(id, adjudication.ranking))
  if not db.is_ready_to_sign(id, adjudication) {
    fail calls.invalid("Rank every poem and comment on each before you sign.")
  }

  db.ballots.put((id, user.id), Ballot {
    adjudication: Private(user.id, adjudication),
    is_signed: true,
  })
}

export mutation take_back_signature(user: User, edit db: State, id: Text) {
  claim if succeeds {
    (old db).saved_adjudication(id, user.id) is some(was)
      and has_saved_just(db, old db, user, id, was)
  }

  access.check_not_announced(db, id)
  save(edit db, user, id, access.own_adjudication(db, user, id))
}

// Saves it unsigned.
fn save(edit db: State, user: User, id: Str, take adjudication: Adjudication) {
  db.ballots.put((id, user.id), Ballot { adjudication: Private(user.id, adjudication) })
}

// Whether this is now the judge's work, unsigned, and every other ballot is as it was.
spec fn has_saved_just(db: State, before: State, user: User, id: Str, work: Adjudication) -> Bool {
  identical(db.ballots.row((id, user.id)), some(Ballot { adjudication: Private(user.id, work) }))
    and db.ballots.differs_only_at(before.ballots, (id, user.id))
}

// What `move_as_shown` has to do. This works out the shown list for itself, so that a slip there
// can't change both.
spec fn has_saved_move(
  db: State,
  before: State,
  user: User,
  id: Str,
  shown_out: [Text],
  is_move: fn(Ranking, Ranking) -> Bool,
) -> Bool {
  was = before.saved_adjudication(id, user.id) else return false
  now = db.saved_adjudication(id, user.id)?.ranking else return false
  shown = before.as_counted(id, was.ranking.without(shown_out))
  has_saved_just(db, before, user, id, Adjudication { ..was, ranking: now })
    and ((now != shown and is_move(now, shown)) or (now == was.ranking and is_move(shown, shown)))
}

// A judge writes from when the poems are handed over until they sign.
spec fn may_write(db: State, user: User, id: Str) -> Bool {
  db.competitions.row(id)?.stage == :judging and db.ballots.row((id, user.id))?.is_signed == false
}
