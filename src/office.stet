// What a secretary does from opening a competition until the judges have its poems.
import calls { Edit, Seen }
import server/backend { Staff, Tx }
import ../share/seats { Seat }
import ../share/visible { check_visible }
import ./access
import ./competitions { Terms }
import ./notices
import ./panel
import ./state { Competition, State }

export mutation open(_staff: Staff, edit db: State, edit tx: Tx, terms: Terms) -> Text {
  check_wording(terms)
  check_is_ahead(terms.closes, tx.now)
  id = tx.new_id()
  db.competitions.insert(id, Competition { terms })
  id
}

export mutation set_terms(
  staff: Staff,
  edit db: State,
  edit tx: Tx,
  id: Text,
  change: Edit<Terms>,
) -> Terms {
  competition = competition_before_judging(db, staff, tx, id)
  terms = change.over(competition.terms)
  check_wording(terms)
  if terms.closes != competition.terms.closes { check_is_ahead(terms.closes, tx.now) }
  if not terms.sets_same_task(competition.terms) and db.poems.count_under(id) > 0 {
    fail calls.invalid("Poems have been entered, so the theme and the line limit can't change.")
  }

  db.competitions.put(id, Competition { ..competition, terms })
  terms
}

// This takes the terms that the secretary saw, so that it can't cut short another's extension.
export mutation hand_over(staff: Staff, edit db: State, edit tx: Tx, id: Text, seen: Seen<Terms>) {
  var competition = competition_before_judging(db, staff, tx, id)
  seen.check_unchanged(competition.terms)
  if db.poems.count_under(id) == 0 { fail calls.invalid("There are no poems to hand over.") }

  if competition.takes_entries(tx.now) { competition.terms.closes = tx.now }
  competition.stage = :judging
  db.competitions.put(id, competition)
  for judge_id in Seat.all.filter_map(seat => competition.panel.get(seat)) {
    notices.queue(edit tx, :poems_ready, id, judge_id)
  }
}

export mutation delete(staff: Staff, edit db: State, edit tx: Tx, id: Text, seen: Seen<Terms>) {
  competition = competition_before_judging(db, staff, tx, id)
  seen.check_unchanged(competition.terms)
  if db.poems.count_under(id) > 0 {
    fail calls.invalid("A poem has been entered, so the competition can't be deleted.")
  }

  panel.discard_ballot(edit db, id, competition.panel.senior)
  panel.discard_ballot(edit db, id, competition.panel.second)
  panel.discard_ballot(edit db, id, competition.panel.third)
  db.competitions.remove(id)
}

fn competition_before_judging(db: State, staff: Staff, tx: Tx, id: Str) -> Competition {
  competition = access.competition_to_change(db, staff, tx, id)
  if competition.stage is not :open { fail calls.invalid("The judges already have the poems.") }
  competition
}

fn check_wording(terms: Terms) {
  check_visible(terms.title, "Enter a title.", field: "title")
  check_visible(terms.theme, "Enter a theme.", field: "theme")
}

fn check_is_ahead(closes: Moment, now: Moment) {
  if closes <= now {
    fail calls.invalid("That time has already passed.", field: "closes")
  }
}
