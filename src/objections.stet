// A judge objects to a poem, and a secretary rules on that. A poem that was disqualified by mistake
// is put back.
import calls { Seen }
import unicode
import server/backend { Staff, Tx, User }
import server/private_rows { Private }
import ../share/fields { Notes }
import ../share/visible { check_visible, is_visible }
import ./access
import ./impartiality { is_impartial }
import ./state { Fate, Objection, ObjectionKey, State }

pub type Waiting = access.Waiting
pub type Disqualified = access.Disqualified

export mutation object(
  user: User,
  edit db: State,
  edit tx: Tx,
  id: Text,
  poem_id: Text,
  reason: Notes,
) {
  claim succeeds
    == ((old db).competitions.row(id)?.stage == :judging
      and (old db).ballots.has((id, user.id))
      and (old db).is_in(id, poem_id)
      and not (old db).objections.has((id, poem_id, user.id))
      and is_visible(reason))
  claim if succeeds {
    db.objections.row((id, poem_id, user.id)) == Objection { reason: Private(user.id, reason) }
      and db.objections.differs_only_at((old db).objections, (id, poem_id, user.id))
  }

  access.check_may_object(db, user, id, poem_id)
  check_visible(reason, "Enter a reason.", field: "reason")
  db.objections.insert((id, poem_id, user.id), Objection { reason: Private(user.id, reason) })
  db.tell_secretaries(edit tx, id)
}

export query waiting(staff: Staff, db: State, id: Text) -> List<Waiting> {
  // One that was left out would hold up the result for ever.
  claim if succeeds {
    every poem_id: Text, judge_id: Text {
      if db.objections.row((id, poem_id, judge_id))?.fate == :waiting {
        any shown in result { shown.poem_id == poem_id and shown.judge_id == judge_id }
      }
    }
  }

  access.objections_to_rule_on(db, staff, id)
}

// An objection and its poem never change, so there's nothing else for the secretary to confirm.
export mutation dismiss(
  staff: Staff,
  edit db: State,
  edit tx: Tx,
  id: Text,
  poem_id: Text,
  judge_id: Text,
) {
  claim succeeds == awaits_ruling_by(old db, staff, (id, poem_id, judge_id))
  claim if succeeds {
    db.objections.row((id, poem_id, judge_id))?.fate == :dismissed
      and db.objections.differs_only_at((old db).objections, (id, poem_id, judge_id))
  }

  access.check_may_rule(db, staff, tx, (id, poem_id, judge_id))
  db.settle((id, poem_id, judge_id), :dismissed)
}

// Disqualifies the poem. The reason is for its poet, who never sees the judge's.
export mutation uphold(
  staff: Staff,
  edit db: State,
  edit tx: Tx,
  id: Text,
  poem_id: Text,
  judge_id: Text,
  reason: Notes,
) {
  claim succeeds
    == (awaits_ruling_by(old db, staff, (id, poem_id, judge_id)) and is_visible(reason))
  claim if succeeds {
    db.objections.row((id, poem_id, judge_id))?.fate == :upheld
      and db.exits.row((id, poem_id)) == :disqualified
      and db.exits.differs_only_at((old db).exits, (id, poem_id))
      and db.exit_reasons.row((id, poem_id)) == Private(poem_id, reason)
  }

  access.check_may_rule(db, staff, tx, (id, poem_id, judge_id))
  check_visible(reason, "Enter a reason.", field: "reason")
  db.settle((id, poem_id, judge_id), :upheld)
  db.put_out(edit tx, id, poem_id, :disqualified)
  db.exit_reasons.insert((id, poem_id), Private(poem_id, reason))
  db.tell_poet_of(edit tx, :news_of_poem, id, poem_id)
  proof state.stays_valid(old db, db, id, poem_id)
}

// The list is empty once the result is announced.
export query disqualified(staff: Staff, db: State, id: Text) -> List<Disqualified> {
  claim succeeds == (db.competitions.has(id) and is_impartial(db, staff, id))
  claim if succeeds {
    every poem_id: Text {
      (any shown in result { shown.poem_id == poem_id }) == may_put_back(db, staff, id, poem_id)
    }
  }

  claim if succeeds {
    every shown in result { is_current(db, id, shown) }
  }

  access.poems_to_put_back(db, staff, id).sorted_by(poem => unicode.name_key(poem.pen_name))
}

export mutation put_back(
  staff: Staff,
  edit db: State,
  edit tx: Tx,
  id: Text,
  seen: Seen<Disqualified>,
) {
  spec chosen = seen.value.poem_id
  claim succeeds
    == (may_put_back(old db, staff, id, chosen)
      and (old db).do_signatures_cover(id, chosen)
      and is_current(old db, id, seen.value))

  // Every list and comment is as it was saved, and this poem alone is no longer passed over.
  claim if succeeds {
    db.is_in(id, chosen)
      and db.exits.differs_only_at((old db).exits, (id, chosen))
      and not db.exit_reasons.has((id, chosen))
      and identical(db.ballots, (old db).ballots)
  }

  claim if succeeds {
    every key: ObjectionKey {
      was = (old db).objections.row(key)?.fate
      is_ruling = key.0 == id and key.1 == chosen and was == :upheld
      db.objections.row(key)?.fate == if is_ruling { some(Fate.overturned) } else { was }
    }
  }

  poem_id = seen.value.poem_id
  seen.check_unchanged(access.poem_to_put_back(db, staff, tx, id, poem_id))
  db.put_back(id, poem_id)
  db.tell_judges(edit tx, :list_grew, id)
  db.tell_poet_of(edit tx, :poem_back, id, poem_id)
  proof state.stays_valid_when_put_back(old db, db, id, poem_id)
}

spec fn is_current(db: State, id: Str, shown: Disqualified) -> Bool {
  shown.pen_name == db.saved_poem(id, shown.poem_id)?.pen_name
    and shown.times_put_back == db.objections_to(id, shown.poem_id, :overturned).size
}

spec fn may_put_back(db: State, staff: Staff, id: Str, poem_id: Str) -> Bool {
  db.competitions.row(id)?.stage == :judging
    and db.exits.row((id, poem_id)) == :disqualified
    and is_impartial(db, staff, id)
}

spec fn awaits_ruling_by(db: State, staff: Staff, key: ObjectionKey) -> Bool {
  db.competitions.row(key.0)?.stage == :judging
    and db.objections.row(key)?.fate == :waiting
    and is_impartial(db, staff, key.0)
}
