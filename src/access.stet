// Who may see and do what. Queries and mutations get their rows from these functions, and don't
// test the user themselves.
import ./state { Competition, State }

// Competitions are public. The newest comes first.
pub fn competitions(db: State) -> List<(Text, Competition)> {
  db.competitions.all().reversed().to_list()
}
