// What anyone may see of the competitions, whether or not they're signed in.
import server/backend { Now, User }
import ./access
import ./state { Competition, State }

pub type Terms = state.Terms

// A competition is `closed` from its closing time until the judges are given the poems.
pub type Phase = open | closed

// What the person who is asking has to do with a competition.
pub type Part = access.Part

pub data Summary { key id: Text, terms: Terms, phase: Phase, part: Part }

export query list(user: User?, db: State, now: Now) -> List<Summary> by anyone {
  access.competitions(db).map(((id, competition)) => summary(db, user, now, id, competition))
}

export query one(user: User?, db: State, now: Now, id: Text) -> Summary by anyone {
  summary(db, user, now, id, access.competition(db, id))
}

fn summary(db: State, user: User?, now: Moment, id: Str, competition: Competition) -> Summary {
  Summary {
    id,
    terms: competition.terms,
    phase: if competition.takes_entries(now) { :open } else { :closed },
    part: if user is some(known) { access.part_in(db, known, id) } else { :onlooker },
  }
}
