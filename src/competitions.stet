// What anyone may see of the competitions, whether or not they're signed in.
import server/backend { User }
import ./access
import ./state { State }

pub type Terms = state.Terms

pub data Summary { key id: Text, terms: Terms }

export query list(_user: User?, db: State) -> List<Summary> by anyone {
  access.competitions(db).map(((id, competition)) => Summary { id, terms: competition.terms })
}
