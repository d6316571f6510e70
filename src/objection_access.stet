// Who may make an objection, read one, rule on it or overturn that ruling.
part of access

// A judge may object whether or not they've signed.
pub fn check_may_object(db: State, user: User, id: Str, poem_id: Str) {
  check_not_announced(db, id)
  check_still_in(db, user, id, poem_id)
  if db.objections.has((id, poem_id, user.id)) {
    fail calls.invalid("You've already objected to this poem.")
  }
}

pub data OwnObjection { reason: Text, fate: Fate }

pub fn own_objection(db: State, user: User, id: Str, poem_id: Str) -> OwnObjection? {
  claim (result is none) == (db.objections.row((id, poem_id, user.id)) is none)
  claim if result is some(own) {
    db.objections.row((id, poem_id, user.id)) is some(saved)
      and saved.fate == own.fate
      and saved.reason.read(private_rows.read_as(user.id)) == own.reason
  }

  objection = try db.objections.get((id, poem_id, user.id))
  OwnObjection { reason: reason_given(objection, user.id), fate: objection.fate }
}

// The caller decides who may read it.
fn reason_given(objection: Objection, judge_id: Str) -> Text {
  objection.reason.read(private_rows.read_as(judge_id)) else panic("a reason's owner is its judge")
}

pub data Waiting { poem_id: Text, judge_id: Text, judge: Text, reason: Text, poem: Poem }

// This is the only way in which a secretary reads a poem that hasn't won.
pub fn objections_to_rule_on(db: State, staff: Staff, id: Str) -> List<Waiting> {
  claim succeeds == (db.competitions.has(id) and is_impartial(db, staff, id))
  claim if succeeds {
    every shown in result {
      db.objections.row((id, shown.poem_id, shown.judge_id)) is some(saved)
        and saved.fate is :waiting
        and saved.reason.read(private_rows.read_as(shown.judge_id)) == shown.reason
        and shown.poem == db.saved_poem(id, shown.poem_id)
    }
  }

  competition = competition_to_run(db, staff, id)
  db.waiting_objections(id).map(((_, poem_id, judge_id)) => {
    objection = db.objections.get((id, poem_id, judge_id)) else panic("it's waiting")
    seat = Seat.all.first_where(it => competition.panel.get(it) == judge_id)
      else panic("an objection lapses when its judge is released")
    Waiting {
      poem_id,
      judge_id,
      judge: db.judge_name(id, competition, seat),
      reason: reason_given(objection, judge_id),
      poem: read_poem(db.poems, id, poem_id),
    }
  })
}

pub fn check_may_rule(db: State, staff: Staff, tx: Tx, key: ObjectionKey) {
  if competition_to_change(db, staff, tx, key.0).stage is :open or not db.is_waiting(key) {
    fail calls.invalid("That objection isn't waiting. It may have lapsed, or been ruled on.")
  }
}

// ## Putting a poem back

// This is all that a secretary is sent of a disqualified poem. `times_put_back` tells one of its
// disqualifications from the next.
pub data Disqualified { key poem_id: Text, pen_name: Text, times_put_back: Int }

pub fn poems_to_put_back(db: State, staff: Staff, id: Str) -> List<Disqualified> {
  claim if succeeds { is_impartial(db, staff, id) }

  if competition_to_run(db, staff, id).stage is not :judging { return [] }
  db.disqualified_ids(id).map(poem_id => disqualified(db, id, poem_id))
}

pub fn poem_to_put_back(db: State, staff: Staff, tx: Tx, id: Str, poem_id: Str) -> Disqualified {
  claim if succeeds { is_impartial(db, staff, id) }

  if competition_to_change(db, staff, tx, id).stage is :open
      or db.exits.get((id, poem_id)) != :disqualified {
    fail calls.invalid("That poem isn't disqualified. It may have been put back already.")
  }

  // A secretary isn't shown a judge's work, so this doesn't say whose it is.
  if not db.do_signatures_cover(id, poem_id) {
    fail calls.invalid(
      "A judge has signed without a rank or a comment for this poem. Ask those who signed while it was out to take back their signatures, and then put it back."
    )
  }

  disqualified(db, id, poem_id)
}

fn disqualified(db: State, id: Str, poem_id: Str) -> Disqualified {
  Disqualified {
    poem_id,
    pen_name: read_poem(db.poems, id, poem_id).pen_name,
    times_put_back: db.objections_to(id, poem_id, :overturned).size,
  }
}
