// Who may see and do what. Queries and mutations get their rows from these functions, and don't
// test the user themselves.
import calls
import server/backend { Staff, User }
import ./roles { Role }
import ./state { Competition, State }

// Competitions are public. The newest comes first.
pub fn competitions(db: State) -> List<(Text, Competition)> {
  db.competitions.all().reversed().to_list()
}

pub fn competition(db: State, id: Str) -> Competition {
  db.competitions.get(id) else fail calls.not_found("There's no such competition.")
}

// ## The secretary

pub fn may_run(user: User) -> Bool { user.role >= Role.secretary.rank() }

pub fn competition_to_run(db: State, _staff: Staff, id: Str) -> Competition { competition(db, id) }
