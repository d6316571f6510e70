// The count, the announcement, and what's published with it.
part results_spec

import calls { Seen }
import fields
import server/backend { Staff, Tx, User }
import ../share/poem { Poem }
import ../share/ranking { Ranking }
import ../share/seats { Seat }
import ./access
import ./count { Rankings }
import ./state { Exit, State }

// Where one judge put a poem.
pub data Mark { rank: Int, is_worthy: Bool }

// A poem is `worthy` if most of the judges found it so, and another won.
pub type Verdict = chaired | worthy | not_worthy

pub data Standing {
  key pen_name: Text,
  senior: Mark,
  second: Mark,
  third: Mark,
  total: Int,
  verdict: Verdict,
}

pub Mark is fields.Fields
pub Standing is fields.Fields

pub type Letter = access.Letter

pub data Chaired { name: Text, poem: Poem }

// `chaired` is none if the chair was withheld.
pub data Outcome {
  at: Moment,
  chaired: Chaired?,
  standings: List<Standing>,
  remarks: List<Letter>,
  disqualified_count: Int,
  withdrawn_count: Int,
}

// Returns none until all three judges have signed, and while an objection waits.
export query preview(staff: Staff, db: State, id: Text) -> List<Standing>? {
  claim if succeeds {
    (result is none) == (signed_rankings(db, id) is none or db.has_waiting_objection(id))
  }

  claim if succeeds and db.is_valid() and result is some(rows) { is_signed_count(db, id, rows) }

  access.count_to_announce(db, staff, id).map(count => standings(count))
}

// The secretary passes back the count that they saw, and can't choose its winner.
export mutation announce(
  staff: Staff,
  edit db: State,
  edit tx: Tx,
  id: Text,
  seen: Seen<List<Standing>>,
) {
  // What's announced is the table that the secretary confirmed.
  claim if succeeds and (old db).is_valid() { is_signed_count(old db, id, seen.value) }
  claim if succeeds { db.is_announced(id) }

  if access.competition_to_change(db, staff, tx, id).stage is :open {
    fail calls.invalid("The judges haven't been given the poems yet.")
  }

  if db.has_waiting_objection(id) {
    fail calls.invalid("Every objection has to be ruled on before the result is announced.")
  }

  count = access.count_to_announce(db, staff, id)
    else fail calls.invalid("All three judges have to sign before the result is announced.")
  seen.check_unchanged(standings(count))
  db.announce(tx, id, count.rankings.winner())
  db.tell_poets(edit tx, id)
}

// Returns none until it's announced.
export query outcome(_user: User?, db: State, id: Text) -> Outcome? by anyone {
  claim succeeds == db.competitions.has(id)
  claim if succeeds { (result is not none) == db.is_announced(id) }
  claim if succeeds and db.is_valid() and result is some(shown) {
    is_signed_count(db, id, shown.standings)
  }

  claim if succeeds and db.is_valid() and result is some(shown) { is_as_announced(db, id, shown) }
  claim if succeeds and db.is_valid() and result is some(shown) {
    are_remarks(db, id, shown.remarks)
  }

  claim if succeeds and result is some(shown) {
    shown.disqualified_count == count_of_exit(db, id, :disqualified)
      and shown.withdrawn_count == count_of_exit(db, id, :withdrawn)
  }

  published = try access.published(db, id)
  Outcome {
    at: published.announcement.at,
    chaired: chaired(published),
    standings: standings(published.count),
    remarks: published.remarks,
    disqualified_count: db.exit_count(id, :disqualified),
    withdrawn_count: db.exit_count(id, :withdrawn),
  }
}

export query my_comments(user: User, db: State, id: Text) -> List<Letter> {
  claim succeeds == db.competitions.has(id)
  claim if succeeds and db.is_valid() {
    if db.is_announced(id) and db.own_poem_id(user, id) is some(poem_id) and db.is_in(id, poem_id) {
      are_comments_on(db, id, poem_id, result)
    } else {
      result.is_empty()
    }
  }

  access.own_comments(db, user, id)
}

fn chaired(published: access.Published) -> Chaired? {
  Chaired { name: try published.announcement.winner?.name, poem: try published.winning_poem }
}

fn standings(count: access.Count) -> List<Standing> {
  spec poem_ids = count.rankings.standings()
  claim result.size == poem_ids.size
  claim every at in 0..result.size { result[at].pen_name == count.pen_names.get(poem_ids[at]) }
  claim if count.rankings.have_same_poems() {
    every at in 0..result.size { is_row_of(count.rankings, poem_ids[at], result[at]) }
  }

  claim if count.rankings.have_same_poems() and count.rankings.senior.order.all_distinct(it => it) {
    can_be_checked(result)
  }

  (rankings, winner) = (count.rankings, count.rankings.winner())
  rankings.standings().map(poem => Standing {
    pen_name: count.pen_names.get(poem) else panic("only an entered poem is ranked"),
    senior: mark(rankings.senior, poem),
    second: mark(rankings.second, poem),
    third: mark(rankings.third, poem),
    total: rankings.total(poem),
    verdict: if winner == poem {
      :chaired
    } else if rankings.is_worthy(poem) {
      :worthy
    } else {
      :not_worthy
    },
  })
}

fn mark(ranking: Ranking, poem: Str) -> Mark {
  claim if ranking.order.has(poem) { is_mark_of(ranking, poem, result) }

  Mark { rank: ranking.rank_of(poem), is_worthy: ranking.finds_worthy(poem) }
}
