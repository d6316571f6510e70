// The secrets that secrecy.stet's proofs are about, and what it means to keep one.
part of secrecy

// A change to a secret in the competition `id`.
pub type Change =
  | envelope(id: Text, poet: User, poem_id: Text?)  // makes them the author of a poem, or of none
  | adjudication(id: Text, judge_id: Text, other: Adjudication)  // before the announcement
  | comment(id: Text, judge_id: Text, poem_id: Text, other: Notes)  // a signed one, at any time
  // or whether there is one
  | objection(id: Text, judge_id: Text, poem_id: Text, other: Objection?)
  | exit_reason(id: Text, poem_id: Text, other: Notes)  // why a poem was disqualified

// Whether the change makes no difference to a query's reply. Its owner may see it, of course.
fn is_kept<T: Owned, E: Owned>(
  edit db: State,
  change: Change,
  asker_id: Text?,
  query: fn(State) -> T fails E,
) -> ProofOnly<Bool> fails nothing {
  if asker_id is some(person_id) and change.owner_id() == person_id { return proof_only(true) }
  before = reply(() => query(db))
  change.apply(edit db)
  after = reply(() => query(db))
  proof_only(identical(before, after))
}

fn Change.owner_id(self) -> Text? {
  match self {
    :envelope(_, poet, _) => poet.id
    :adjudication(_, judge_id, _) | :comment(_, judge_id, _, _) => judge_id
    :objection(_, judge_id, _, _) => judge_id
    :exit_reason(_, _, _) => none
  }
}

fn Change.rewrites_in(self, id: Str) -> Bool {
  self is :adjudication(changed_id, _, _) and changed_id == id
}

fn Change.is_comment_on(self, id: Str, poem_id: Str) -> Bool {
  self is :comment(changed_id, _, changed_poem, _) and changed_id == id and changed_poem == poem_id
}

fn Change.is_reason_for(self, id: Str, poem_id: Str) -> Bool {
  self is :exit_reason(changed_id, changed_poem, _) and changed_id == id and changed_poem == poem_id
}

fn Change.is_objection_in(self, id: Str) -> Bool {
  self is :objection(changed_id, _, _, _) and changed_id == id
}

fn Change.apply(self, edit db: State) {
  // What it leaves alone, which the proofs need spelled out.
  claim every id: Text, judge_id: Text {
    access.progress(db, id, judge_id) == access.progress(old db, id, judge_id)
  }

  claim every id: Text, panel: Panel {
    @rewrites_in(id)
      or identical(db.signed_rankings(id, panel), (old db).signed_rankings(id, panel))
  }

  claim every id: Text, judge_id: Text {
    (was, now) = ((old db).signed_adjudication(id, judge_id), db.signed_adjudication(id, judge_id))
    @rewrites_in(id) or identical(now?.remarks, was?.remarks)
  }

  claim every id: Text, judge_id: Text, poem_id: Text {
    (was, now) = ((old db).signed_adjudication(id, judge_id), db.signed_adjudication(id, judge_id))
    @rewrites_in(id)
      or @is_comment_on(id, poem_id)
      or identical(now?.comments.get(poem_id), was?.comments.get(poem_id))
  }

  claim every id: Text, poem_id: Text {
    @rewrites_in(id)
      or @is_comment_on(id, poem_id)
      or db.do_signatures_cover(id, poem_id) == (old db).do_signatures_cover(id, poem_id)
  }

  claim every id: Text {
    @is_objection_in(id) or db.has_waiting_objection(id) == (old db).has_waiting_objection(id)
  }

  match self {
    :envelope(id, poet, some(poem_id)) => db.seal_envelope(poet, id, poem_id)
    :envelope(id, poet, none) => db.return_envelope(poet, id)
    :adjudication(id, judge_id, other) => {
      ballot = db.ballots.get((id, judge_id)) else return
      if db.is_announced(id) or ballot.adjudication.owner != judge_id { return }
      db.ballots.put((id, judge_id), Ballot { ..ballot, adjudication: Private(judge_id, other) })
    }
    :comment(id, judge_id, poem_id, other) => {
      var signed = db.signed_adjudication(id, judge_id) else return
      signed.comments[poem_id] = other
      db.ballots.put((id, judge_id), Ballot {
        adjudication: Private(judge_id, signed),
        is_signed: true,
      })
    }
    :objection(id, judge_id, poem_id, some(other)) =>
      db.objections.put((id, poem_id, judge_id), other)
    :objection(id, judge_id, poem_id, none) => db.objections.remove((id, poem_id, judge_id))
    :exit_reason(id, poem_id, other) => db.exit_reasons.put((id, poem_id), Private(poem_id, other))
  }
}

// A refusal could give a secret away too, so that's compared as well.
type Reply<T, E> = sent(T) | refused(E)

fn reply<T, E>(query: fn() -> T fails E) -> Reply<T, E> {
  :sent(query() catch refusal { return :refused(refusal) })
}
