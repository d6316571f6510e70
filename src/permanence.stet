// Proofs that what an announced competition shows doesn't depend on what anyone is called now. Each
// asks a query, renames someone, and asks again. Nothing calls them. Add one for each new query
// that names a judge or a poet.
import server/backend { Now, Staff, User }
import ./competitions
import ./objections
import ./panel
import ./results
import ./state { State, UserName }

pub data Renaming { person_id: Text, name: UserName }

pub fn summary_keeps_names(
  edit db: State,
  renaming: Renaming,
  user: User?,
  now: Now,
  id: Text,
) -> ProofOnly<Bool> fails nothing {
  claim result

  outlasts(edit db, renaming, id, state => competitions.one(user, state, now, id))
}

pub fn seats_keep_names(
  edit db: State,
  renaming: Renaming,
  staff: Staff,
  id: Text,
) -> ProofOnly<Bool> fails nothing {
  claim result

  outlasts(edit db, renaming, id, state => panel.places(staff, state, id))
}

pub fn objections_keep_names(
  edit db: State,
  renaming: Renaming,
  staff: Staff,
  id: Text,
) -> ProofOnly<Bool> fails nothing {
  claim result

  outlasts(edit db, renaming, id, state => objections.waiting(staff, state, id))
}

pub fn outcome_keeps_names(
  edit db: State,
  renaming: Renaming,
  user: User?,
  id: Text,
) -> ProofOnly<Bool> fails nothing {
  claim result

  outlasts(edit db, renaming, id, state => results.outcome(user, state, id))
}

pub fn comments_keep_names(
  edit db: State,
  renaming: Renaming,
  user: User,
  id: Text,
) -> ProofOnly<Bool> fails nothing {
  claim result

  outlasts(edit db, renaming, id, state => results.my_comments(user, state, id))
}

// Whether the query still gives the same answer, if the competition has been announced.
fn outlasts<T: Owned, E: Owned>(
  edit db: State,
  renaming: Renaming,
  id: Str,
  query: fn(State) -> T fails E,
) -> ProofOnly<Bool> fails nothing {
  if not db.is_announced(id) { return proof_only(true) }
  before = query(db) catch _ { return proof_only(true) }
  db.names.put(renaming.person_id, renaming.name)
  after = query(db) catch _ { return proof_only(false) }
  proof_only(identical(before, after))
}
