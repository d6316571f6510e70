// Choosing the judges. A secretary asks someone, who then takes the seat. It's done in two steps so
// that the secretary is never told that someone can't judge, which would give away that they've
// entered.
import calls { Seen }
import server/backend { Staff, Tx, User }
import server/private_rows { Private }
import ../share/seats { Seat }
import ./access
import ./notices
import ./roles { Role }
import ./state { Adjudication, Ballot, Competition, State }

pub type Progress = access.Progress
pub data Holder { id: Text, name: Text, progress: Progress }
pub data Place { key seat: Seat, holder: Holder? }

export query places(staff: Staff, db: State, id: Text) -> List<Place> {
  competition = access.competition_to_run(db, staff, id)
  Seat.all.map(seat => place(db, id, competition, seat))
}

pub fn place(db: State, id: Str, competition: Competition, seat: Seat) -> Place {
  holder = competition.panel.get(seat).map(judge_id => Holder {
    id: judge_id,
    name: db.judge_name(id, competition, seat),
    progress: access.progress(db, id, judge_id),
  })

  Place { seat, holder }
}

export mutation ask(
  staff: Staff,
  edit db: State,
  edit tx: Tx,
  id: Text,
  seat: Seat,
  judge_id: Text,
) {
  var competition = access.competition_to_change(db, staff, tx, id)
  member = tx.members.get(judge_id) else fail calls.not_found("There's no such person.")
  if member.disabled { fail calls.invalid("Their account has been disabled.") }
  if member.role >= Role.secretary.rank() { fail calls.invalid("A secretary can't judge.") }
  if competition.panel.has(judge_id) { fail calls.invalid("They already have one of the seats.") }
  if competition.panel.get(seat) is not none {
    fail calls.invalid("Someone else has just been asked to take that seat.")
  }

  competition.panel = competition.panel.with_seat(seat, judge_id)
  db.competitions.put(id, competition)
  notices.queue(edit tx, :asked_to_judge, id, judge_id)
}

export mutation release(staff: Staff, edit db: State, edit tx: Tx, id: Text, seen: Seen<Place>) {
  var competition = access.competition_to_change(db, staff, tx, id)
  seat = seen.value.seat
  seen.check_unchanged(place(db, id, competition, seat))
  discard_ballot(edit db, id, competition.panel.get(seat))
  competition.panel = competition.panel.with_seat(seat, none)
  db.competitions.put(id, competition)
}

pub fn discard_ballot(edit db: State, id: Str, holder: Text?) {
  judge_id = holder else return
  if access.progress(db, id, judge_id) is :signed {
    fail calls.invalid("They've signed their adjudication, so they can't be replaced.")
  }

  db.ballots.remove((id, judge_id))
  db.lapse_objections_by(id, judge_id)
}

export mutation take_seat(user: User, edit db: State, id: Text) {
  // A second press loses none of the judge's work.
  claim if (old db).ballots.has((id, user.id)) or fails {
    identical(db.ballots, (old db).ballots)
  } else {
    db.ballots.differs_only_at((old db).ballots, (id, user.id))
  }

  access.check_was_asked(db, user, id)
  if access.seat_refusal(db, user, id) is some(reason) { fail calls.forbidden(reason) }
  if db.ballots.has((id, user.id)) { return }
  access.check_not_announced(db, id)
  db.ballots.put((id, user.id), Ballot { adjudication: Private(user.id, Adjudication {}) })
}
