// Who may read the judges' signed work: the secretary sees the count, each poet their own comments,
// and everyone what's published.
part of access

// The three rankings, and the pen name for each poem's id.
pub data Count { rankings: Rankings, pen_names: Map<Text, Text> }

// Something that a judge wrote, over their name.
pub data Letter { key seat: Seat, judge: Text, text: Text }

pub data Published {
  announcement: Announcement,
  count: Count,
  remarks: List<Letter>,
  winning_poem: Poem?,
}

// Returns none until all three judges have signed, and while an objection waits.
pub fn count_to_announce(db: State, staff: Staff, id: Str) -> Count? {
  claim if succeeds { is_impartial(db, staff, id) }

  saved = competition_to_run(db, staff, id)
  if db.has_waiting_objection(id) { none } else { count_of(db, id, saved) }
}

pub fn published(db: State, id: Str) -> Published? {
  claim if succeeds and result is not none { db.is_announced(id) }

  saved = competition(db, id)
  :announced(announcement) = saved.stage else return none
  Published {
    announcement,
    count: count_of(db, id, saved) else panic("it was announced with three signatures"),
    remarks: letters(db, id, saved, adjudication => adjudication.remarks)
      .filter(letter => is_visible(letter.text)),
    winning_poem: announcement.winner.map(winner => read_poem(db.poems, id, winner.poem_id)),
  }
}

pub fn own_comments(db: State, user: User, id: Str) -> List<Letter> {
  claim if succeeds and not result.is_empty() {
    db.is_announced(id) and db.own_poem_id(user, id) is not none
  }

  saved = competition(db, id)
  if saved.stage is not :announced(_) { return [] }
  poem_id = db.own_poem_id(user, id) else return []
  if db.exits.has((id, poem_id)) { return [] }
  letters(db, id, saved, adjudication => adjudication.comments.get(poem_id) else "")
}

fn count_of(db: State, id: Str, saved: Competition) -> Count? {
  claim result?.rankings == db.signed_rankings(id, saved.panel)
  claim if result is some(count) {
    every poem_id, pen_name in count.pen_names { pen_name == db.saved_poem(id, poem_id)?.pen_name }
  }

  claim if db.is_valid() and result is some(count) {
    db.lists_each_poem_once(id, count.rankings.senior.order) and count.rankings.have_same_poems()
  }

  Count {
    rankings: try db.signed_rankings(id, saved.panel),
    pen_names: pen_names(db.poems, id, db.poem_ids(id)),
  }
}

fn pen_names(poems: Poems, id: Str, poem_ids: [Text]) -> Map<Text, Text> {
  Map.of(poem_ids, poem_id => (poem_id, Text(read_poem(poems, id, poem_id).pen_name)))
}

// The ballots are read outside any loop, so that the proofs in secrecy.stet can follow them.
fn letters(db: State, id: Str, saved: Competition, pick: fn(Adjudication) -> Text) -> List<Letter> {
  var found = List<Letter>()
  if letter_from(db, id, saved, :senior, pick) is some(senior) { found.push(senior) }
  if letter_from(db, id, saved, :second, pick) is some(second) { found.push(second) }
  if letter_from(db, id, saved, :third, pick) is some(third) { found.push(third) }
  found
}

fn letter_from(
  db: State,
  id: Str,
  saved: Competition,
  seat: Seat,
  pick: fn(Adjudication) -> Text,
) -> Letter? {
  judge_id = try saved.panel.get(seat)
  Letter {
    seat,
    judge: db.judge_name(id, saved, seat),
    text: pick(try db.signed_adjudication(id, judge_id)),
  }
}
