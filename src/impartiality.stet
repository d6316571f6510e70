// The claims' word for a secretary who may run a competition. `access.has_part` and rules.stet each
// test this in words of their own, so that one slip can't change both a check and what it checks.
import server/backend { Staff }
import ./state { State }

// Whether they have no poem and no ballot there. A poem that's out counts.
//
// This isn't a spec function, since the bodies of secrecy.stet's proofs test it. main.stet keeps
// the server from calling it.
pub fn is_impartial(db: State, staff: Staff, id: Str) -> Bool {
  not db.has_own_poem(staff, id) and not db.ballots.has((id, staff.id))
}
