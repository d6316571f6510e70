// Proofs that what someone is shown doesn't depend on anyone else's envelope: not on whether it
// exists, nor on which poem it's for. Each asks a query, changes an envelope, and asks again.
// Nothing calls them. secrecy.tests tries the same on the whole server, writes included.
import server/backend { User }
import ./desk
import ./results
import ./state { State }

// Makes `poet` the author of a poem, or of none.
pub data Swap { competition_id: Text, poem_id: Text? }

pub fn desk_hides_names(
  edit db: State,
  judge: User,
  id: Text,
  poet: User,
  swap: Swap,
) -> ProofOnly<Bool> fails nothing {
  claim result

  if judge.id == poet.id { return proof_only(true) }
  before = reply(() => desk.overview(judge, db, id))
  swap.apply(edit db, poet)
  after = reply(() => desk.overview(judge, db, id))
  proof_only(identical(before, after))
}

pub fn poem_hides_name(
  edit db: State,
  judge: User,
  id: Text,
  poem_id: Text,
  poet: User,
  swap: Swap,
) -> ProofOnly<Bool> fails nothing {
  claim result

  if judge.id == poet.id { return proof_only(true) }
  before = reply(() => desk.reading(judge, db, id, poem_id))
  swap.apply(edit db, poet)
  after = reply(() => desk.reading(judge, db, id, poem_id))
  proof_only(identical(before, after))
}

// The winner's name is copied out at the announcement, so this holds for them too.
pub fn result_hides_names(
  edit db: State,
  user: User?,
  id: Text,
  poet: User,
  swap: Swap,
) -> ProofOnly<Bool> fails nothing {
  claim result

  before = reply(() => results.outcome(user, db, id))
  swap.apply(edit db, poet)
  after = reply(() => results.outcome(user, db, id))
  proof_only(identical(before, after))
}

fn Swap.apply(self, edit db: State, poet: User) {
  match @poem_id {
    some(poem_id) => db.seal_envelope(poet, @competition_id, poem_id)
    none => db.return_envelope(poet, @competition_id)
  }
}

// A refusal could give a name away too, so that's compared as well.
type Reply<T, E> = sent(T) | refused(E)

fn reply<T, E>(query: fn() -> T fails E) -> Reply<T, E> {
  :sent(query() catch refusal { return :refused(refusal) })
}
