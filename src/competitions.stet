// What anyone may see of the competitions, whether or not they're signed in.
import server/backend { Now, User }
import ../share/seats { Seat }
import ./access
import ./roles { Role }
import ./state { Announcement, Competition, State }

pub type Terms = state.Terms

// A competition is `closed` from its closing time until the judges are given the poems.
pub type Phase = open | closed | judging | chaired(name: Text) | withheld

// What the person who is asking has to do with a competition.
pub type Part = access.Part

pub data Judge { key seat: Seat, name: Text }

pub data Summary {
  key id: Text,
  terms: Terms,
  phase: Phase,
  judges: List<Judge>,  // those who have taken their seats
  entry_count: Int?,
  part: Part,
}

export query list(user: User?, db: State, now: Now) -> List<Summary> by anyone {
  access.competitions(db).map(((id, competition)) => summary(db, user, now, id, competition))
}

export query one(user: User?, db: State, now: Now, id: Text) -> Summary by anyone {
  summary(db, user, now, id, access.competition(db, id))
}

fn summary(db: State, user: User?, now: Moment, id: Str, competition: Competition) -> Summary {
  // The only poet who is named is the saved winner, and "withheld" means that there's none.
  claim match competition.stage {
    :announced(Announcement { winner: some(winner), .. }) => result.phase == :chaired(winner.name)
    :announced(_) => result.phase is :withheld
    else => result.phase is :open | :closed | :judging
  }

  claim if competition.stage is :open and result.entry_count is not none {
    user is some(known) and known.role >= Role.secretary.rank()
  }

  part = if user is some(known) { access.part_in(db, known, id) } else { Part.onlooker }
  Summary {
    id,
    terms: competition.terms,
    phase: phase_of(competition, now),
    judges: seated_judges(db, id, competition),
    entry_count: access.entry_count(db, part, id, competition.stage),
    part,
  }
}

fn phase_of(competition: Competition, now: Moment) -> Phase {
  match competition.stage {
    :open => if competition.takes_entries(now) { :open } else { :closed }
    :judging => :judging
    :announced(announcement) => if announcement.winner is some(winner) {
      :chaired(winner.name)
    } else {
      :withheld
    }
  }
}

// This maps first and filters afterward, which the proofs in secrecy.stet follow more easily.
fn seated_judges(db: State, id: Str, competition: Competition) -> List<Judge> {
  Seat.all.map(seat => judge_in(db, id, competition, seat)).filter_map(judge => judge)
}

fn judge_in(db: State, id: Str, competition: Competition, seat: Seat) -> Judge? {
  judge_id = try competition.panel.get(seat)
  if access.progress(db, id, judge_id) is :asked { return none }
  Judge { seat, name: db.judge_name(id, competition, seat) }
}
