// Proofs that what someone is shown doesn't depend on another's secret. Each asks any query,
// changes the secret, and asks again. Nothing calls them. secrecy.tests tries the same on the whole
// server, writes included.
part replies

import server/backend { Now, Staff, User }
import ./account
import ./competitions { Summary }
import ./desk
import ./entries
import ./panel
import ./results
import ./state { State }

// Makes `poet` the author of a poem, or of none.
pub data Swap { competition_id: Text, poem_id: Text? }

fn Swap.apply(self, edit db: State, poet: User) {
  match @poem_id {
    some(poem_id) => db.seal_envelope(poet, @competition_id, poem_id)
    none => db.return_envelope(poet, @competition_id)
  }
}

// No reply depends on whether someone else has an envelope, or on which poem it's for. The winner's
// name is copied out at the announcement, so this holds for them too.
pub fn replies_hide_names(edit db: State, query: Query, poet: User, swap: Swap) -> ProofOnly<Bool>
    fails nothing {
  claim result

  if query.is_from(poet.id) { return proof_only(true) }
  before = reply(() => answer(query, db))
  swap.apply(edit db, poet)
  after = reply(() => answer(query, db))
  proof_only(identical(before, after))
}
