// What a secretary does to open a competition and to change its terms.
import calls { Edit }
import server/backend { Staff, Tx }
import ./access
import ./competitions { Terms }
import ./state { Competition, State }

export mutation open(_staff: Staff, edit db: State, edit tx: Tx, terms: Terms) -> Text {
  check_is_ahead(terms.closes, tx.now)
  id = tx.new_id()
  db.competitions.insert(id, Competition { terms })
  id
}

export mutation set_terms(
  staff: Staff,
  edit db: State,
  edit tx: Tx,
  id: Text,
  change: Edit<Terms>,
) -> Terms {
  competition = access.competition_to_run(db, staff, id)
  terms = change.over(competition.terms)
  if terms.closes != competition.terms.closes { check_is_ahead(terms.closes, tx.now) }
  if not terms.sets_same_task(competition.terms) and db.poems.count_under(id) > 0 {
    fail calls.invalid("Poems have been entered, so the theme and the line limit can't change.")
  }

  db.competitions.put(id, Competition { ..competition, terms })
  terms
}

fn check_is_ahead(closes: Moment, now: Moment) {
  if closes <= now {
    fail calls.invalid("That time has already passed.", field: "closes")
  }
}
